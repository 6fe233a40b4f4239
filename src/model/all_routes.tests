// Compares the server with the model over every route that changes a sheet, a pass, an outage or a
// balance.
import server/scenarios { power_loss, start, wait }
import /src/scenes { with_server }
import ./pass { Age, Choice, Pause }
import ./world { ModelPrice, Seller, World }

type Action =
  | wait(Pause)
  | sell(by: Seller, sheet: Choice, voucher: Choice)
  | undo(by: Seller, sheet: Choice, voucher: Choice)
  | pass_on(by: Seller, sheet: Choice, to: Choice)
  | theft(by: Seller, shop: Choice)
  | enter(sheet: Choice, voucher: Choice, device: Choice, mast: Choice)
  | outage(mast: Choice, ended_ago: Pause, length: Age)
  | begin_outage(mast: Choice, began_ago: Age)
  | end_outage(is_oldest: Bool, ended_ago: Pause?)
  | power_loss

fn act(edit world: World, action: Action) {
  match action {
    :wait(seconds) => {
      wait(seconds * 1s)
      world.next_second()
    }
    :sell(by, sheet, voucher) => world.sell(by, sheet, voucher)
    :undo(by, sheet, voucher) => world.undo(by, sheet, voucher)
    :pass_on(by, sheet, to) => world.pass_on(by, sheet, to)
    :theft(by, shop) => world.report_theft(by, shop)
    :enter(sheet, voucher, device, mast) => world.enter(sheet, voucher, device, mast)
    :outage(mast, ended_ago, length) => world.report_outage(:technician, mast, ended_ago, length)
    :begin_outage(mast, began_ago) => world.begin_outage(:technician, mast, began_ago)
    :end_outage(is_oldest, ended_ago) => if not world.ongoing.is_empty() {
      world.end_outage(:technician, if is_oldest { 0 } else { world.ongoing.size - 1 }, ended_ago)
    }
    :power_loss => {
      power_loss()
      start([])
      world.next_second()
    }
  }
}

type Cents = Int where 0 <= it <= 500

// Staff take one of these after each action, so that money doesn't crowd out the rest. A price is
// the commission plus what's due.
type MoneyAction =
  | price(sheet: Choice, commission: Cents, due: Cents)
  | bill(shop: Choice)
  | pay(shop: Choice, amount: Cents, receipt: Choice, is_upper_case: Bool)
  | void(shop: Choice, is_oldest: Bool)

fn handle_money(edit world: World, action: MoneyAction) {
  match action {
    :price(sheet, commission, due) => world.price(sheet, ModelPrice { commission, due })
    :bill(shop) => world.bill(shop)
    :pay(shop, amount, receipt, is_upper_case) => world.pay(shop, amount, receipt, is_upper_case)
    :void(shop, is_oldest) => if not world.payments.is_empty() {
      world.void(shop, if is_oldest { 0 } else { world.payments.size - 1 })
    }
  }
}

test "the server's routes match the model" (actions: [Action; 24], money: [MoneyAction; 26])
    with scenarios {
  set_time_limit(5m)
  with_server(() => {
    var world = World()

    // With a pass and an outage under way, an early theft still leaves something to repay.
    opening: List<Action> = [:enter(0, 0, 0, 0), :begin_outage(0, 0)]
    for at, action in opening + actions {
      world.next_second()
      act(edit world, action)
      handle_money(edit world, money[at])
      for shop in 0..2 { world.expect_same_balance(shop) }

      for sheet in world.sheets { world.expect_same_vouchers(sheet) }

      world.expect_same_admissions()
      expect Clock.now().seconds() == world.now
    }
  })
}
