// Compares the model of a pass with the functions that the routes call. It needs no server, so it
// tries many more runs than the other tests here, and can start a pass near its limit on moves.
import /src/gateway
import /src/meter { Period }
import /src/outages
import /src/passes
import /src/state { Mast, Sheet, State }
import ./pass { Age, Choice, ModelPass, Pause }

type Step =
  | wait(Pause)
  | enter(voucher: Choice, device: Choice, mast: Choice)
  | outage(mast: Choice, ended_ago: Pause, length: Age)
  | leave_one_move(voucher: Choice)

fn new_register() -> State {
  var register = State()
  for mast in ["0", "1"] { register.masts.insert(mast, Mast { place: "Roof" }) }

  register.sheets.insert("s", Sheet {
    minutes: 1,
    size: 2,
    issued_at: Moment.epoch(),
    holder: "ann",
  })

  register
}

fn expect_same(register: State, model: [ModelPass], now: Int) {
  for at, pass in model {
    expect (register.passes.get(("s", at + 1))?.meter.seconds_left(now) else 60) == pass.left
    expect (register.passes.get(("s", at + 1))?.moves else 0) == pass.entries
  }

  for device in 0..2 {
    for mast in 0..2 {
      longest =
        model.filter(pass => pass.device_and_mast == (device, mast)).map(pass => pass.left).max()
      admitting = gateway.admitting_pass(register, "{mast}", "{device}", now)
      expect admitting.map(id => model[id.1 - 1].left) == longest
    }
  }
}

test "passes, outages and gateways match a second-by-second model" (steps: List<Step>) {
  // It begins just before midnight, since passes are indexed by day.
  var register = new_register(), model = List.filled(2, ModelPass {}), now = 86_400 - 40
  for step in steps {
    match step {
      :wait(seconds) => for _ in 0..seconds {
        for edit pass in model { pass.tick(now) }

        now += 1
      }
      :enter(voucher, device, mast) => {
        was_accepted = {
          passes.connect(
            edit register,
            ("s", voucher + 1),
            "{device}",
            "{mast}",
            Moment.from_seconds(now),
          )
          true
        } catch _ {
          false
        }

        expect was_accepted == model[voucher].enter(device, mast)
      }
      :leave_one_move(voucher) => if register.passes.update(("s", voucher + 1), pass => {
        pass.moves = 4_999
      }) {
        model[voucher].entries = 4_999
      }
      :outage(mast, ended_ago, length) => {
        (from, until) = (now - ended_ago - length, now - ended_ago)
        repaid = [model[0].repay(mast, from, until), model[1].repay(mast, from, until)]
        expect outages.repay_passes(edit register, "{mast}", Period { from, until }, now)
          == (repaid.count(seconds => seconds > 0), repaid.sum())
      }
    }

    expect_same(register, model, now)
  }
}
