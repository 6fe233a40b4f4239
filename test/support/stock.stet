// A shop with a great many sheets, for the scripts in test/ and slow/ that try one.
import tasks
import web
import ./api { Balance, NewSheet }
import ./built { Server }

pub const price = 2000

// Returns the ids of the shop's new sheets, each of one voucher.
pub fn issue_stock(admin: web.Client, shop: Str, count: Int) -> List<Text> {
  single = NewSheet { shop, size: 1, price }
  tasks.map(List.filled(count, 0), max_tasks: 64, _ => api.issue_sheet(admin, single))
}

// Runs the built server with a shop that holds far more sheets than a request's usual limits would
// let it cancel. Its theft report has to reach them all, since a report can't ask for less.
pub fn rob_shop(sheet_count: Int) {
  var server = Server.start()
  (admin, customer) = (server.log_in("owner"), server.customer())
  api.add_mast(admin)
  _ = api.add_account(admin, "gate", "gateway")
  shop = api.add_account(admin, "ann", "shop")
  (ann, gateway) = (server.log_in("ann"), server.log_in("gate"))

  sheets = issue_stock(admin, shop, sheet_count)
  api.sell(ann, sheets[0], 1)
  (canceled, answers) = tasks.race(
    () => api.report_theft(ann, shop) catch failure { panic("the report failed: {failure}") },
    () => api.keep_asking(gateway),
  )
  if canceled != sheet_count - 1 { panic("the report missed a sheet") }
  if answers < 10 { panic("the gateway had to wait for the report") }

  for restarts in [false, true] {
    if restarts { server.kill_and_restart() }

    _ = api.activate(customer, api.codes_on(admin, sheets[0])[0])
    for at in [1, sheet_count / 2, sheet_count - 1] {
      stolen = api.codes_on(admin, sheets[at])[0]
      if api.enter(customer, stolen) is not :refused(409, "canceled") {
        panic("a stolen code works")
      }
    }

    if api.balance(ann, shop)
        != (Balance { owed: 0, unbilled: price, unpriced_sales: 0, stock: 0 }) {
      panic("the shop's balance is wrong")
    }
  }

  if api.report_theft(ann, shop) != 0 { panic("a voucher was canceled twice") }
  server.stop()
}
