// In all_routes.tests, a theft or an activation soon puts most sales past undoing. Here only a
// statement does, and every step is on one sheet.
import server/scenarios
import /src/scenes { with_server }
import ./pass { Choice }
import ./world { ModelPrice, Seller, World }

type Step =
  | sell(voucher: Choice)
  | undo(by: Seller, voucher: Choice)
  | pass_on(to: Choice)
  | bill(shop: Choice)

test "undos between statements match the model" (steps: [Step; 16], priced_at: Choice)
    with scenarios {
  set_time_limit(5m)
  with_server(() => {
    var world = World()
    for at, step in steps {
      if at == priced_at * 8 { world.price(0, ModelPrice { commission: 200, due: 1800 }) }
      match step {
        :sell(voucher) => world.sell(:admin, 0, voucher)
        :undo(by, voucher) => world.undo(by, 0, voucher)
        :pass_on(to) => world.pass_on(:admin, 0, to)
        :bill(shop) => world.bill(shop)
      }

      for shop in 0..2 { world.expect_same_balance(shop) }

      world.expect_same_vouchers(world.sheets[0])
    }
  })
}
