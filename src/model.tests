// Compares the register with a plain model, which is written from SPEC.md's words and lives through
// each second in turn.
import ./gateway
import ./meter { Period }
import ./outages
import ./passes
import ./state { Mast, Sheet, State }

// Everything comes in twos, so that steps often meet.
type Choice = Int where 0 <= it <= 1
type Pause = Int where 0 <= it <= 70
type Age = Int where 0 <= it <= 150

type Step =
  | wait(Pause)
  | enter(voucher: Choice, device: Choice, mast: Choice)
  | outage(mast: Choice, ended_ago: Pause, length: Age)

data Tick { time: Int, mast: Int, is_repaid: Bool = false }
data ModelPass { left: Int = 60, device_and_mast: (Int, Int)? = none, ticks: List<Tick> = [] }

fn ModelPass.tick(edit self, time: Int) {
  (_, mast) = @device_and_mast else return
  @ticks.push(Tick { time, mast })
  @left -= 1
  if @left == 0 { @device_and_mast = none }
}

fn ModelPass.repay(edit self, mast: Int, from: Int, until: Int) -> Int {
  var repaid = 0
  for edit tick in @ticks {
    if tick.mast == mast and from <= tick.time < until and not tick.is_repaid {
      tick.is_repaid = true
      repaid += 1
    }
  }

  @left += repaid
  repaid
}

fn new_register() -> State {
  var register = State()
  for mast in ["0", "1"] { register.masts.insert(mast, Mast { place: "Roof" }) }

  register.sheets.insert("s", Sheet {
    minutes: 1,
    size: 2,
    issued_at: Moment.epoch(),
    holder: "ann",
  })

  register
}

fn expect_same(register: State, model: [ModelPass], now: Int) {
  for at, pass in model {
    expect (register.passes.get(("s", at + 1))?.meter.seconds_left(now) else 60) == pass.left
  }

  for device in 0..2 {
    for mast in 0..2 {
      longest =
        model.filter(pass => pass.device_and_mast == (device, mast)).map(pass => pass.left).max()
      admitting = gateway.admitting_pass(register, "{mast}", "{device}", now)
      expect admitting.map(id => model[id.1 - 1].left) == longest
    }
  }
}

test "passes, outages and gateways match a second-by-second model" (steps: List<Step>) {
  // It begins just before midnight, since passes are indexed by day.
  var register = new_register(), model = List.filled(2, ModelPass {}), now = 86_400 - 40
  for step in steps {
    match step {
      :wait(seconds) => for _ in 0..seconds {
        for edit pass in model { pass.tick(now) }

        now += 1
      }
      :enter(voucher, device, mast) => {
        was_accepted = {
          passes.connect(
            edit register,
            ("s", voucher + 1),
            "{device}",
            "{mast}",
            Moment.from_seconds(now),
          )
          true
        } catch _ {
          false
        }

        expect was_accepted == (model[voucher].left > 0)
        if was_accepted { model[voucher].device_and_mast = (device, mast) }
      }
      :outage(mast, ended_ago, length) => {
        (from, until) = (now - ended_ago - length, now - ended_ago)
        repaid = [model[0].repay(mast, from, until), model[1].repay(mast, from, until)]
        expect outages.repay_passes(edit register, "{mast}", Period { from, until }, now)
          == (repaid.count(seconds => seconds > 0), repaid.sum())
      }
    }

    expect_same(register, model, now)
  }
}
