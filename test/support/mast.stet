// Runs the built server with many passes at one mast. Both ways of ending an outage have to reach
// them all, since a report can't be split by pass.
import tasks
import web
import ./api { largest_sheet, NewSheet }
import ./built { Server }

// Issues a sheet of day passes and activates them all. Returns one of its codes.
fn fill_sheet(admin: web.Client, customer: web.Client, shop: Str) -> Text {
  sheet = api.issue_sheet(admin, NewSheet { shop, size: largest_sheet, minutes: 24 * 60 })
  codes = api.codes_on(admin, sheet)
  for at, code in codes { _ = api.activate(customer, code, "phone-{at}") }

  codes[0]
}

// The mast has a pass for each voucher on that many full sheets.
pub fn repay_passes(sheets: Int) {
  var server = Server.start()
  (admin, customer) = (server.log_in("owner"), server.customer())
  api.add_mast(admin)
  shop = api.add_account(admin, "ann", "shop")
  codes = tasks.map(List.filled(sheets, shop), max_tasks: 32, id => fill_sheet(admin, customer, id))

  // Every pass loses each of the next two seconds.
  began = Clock.now()
  _ = tasks.sleep(2100ms)
  past = api.report_outage(admin, began, began + 1s)
  if past.seconds_repaid != sheets * largest_sheet { panic("the report missed a pass") }

  id = api.report_outage(admin, began + 1s, until: none).id
  ended = api.end_outage(admin, id, began + 2s)
  if ended.seconds_repaid != sheets * largest_sheet { panic("the end missed a pass") }

  server.kill_and_restart()
  for code in codes {
    if api.inquire(customer, code).seconds_repaid != 2 { panic("a repayment is lost") }
  }

  server.stop()
}
