// Runs the built server with the largest sheet, the longest pass and the longest outage, and kills
// it to see that what it saved is really on the disk.
import tasks
import ./support/api { largest_sheet, NewSheet }
import ./support/built { Server }

const longest_pass = 366 * 24 * 60
const longest_outage = 90 * 24h

fn main() {
  var server = Server.start()
  (admin, customer) = (server.log_in("owner"), server.customer())
  api.add_mast(admin)
  shop = api.add_account(admin, "ann", "shop")

  largest = NewSheet { shop, size: largest_sheet, minutes: longest_pass }
  used = api.codes_on(admin, api.issue_sheet(admin, largest))
  stolen = api.codes_on(admin, api.issue_sheet(admin, largest))
  for at, code in used { _ = api.activate(customer, code, "phone-{at}") }

  _ = tasks.sleep(1100ms)  // so that even the last pass has a second to lose
  now = Clock.now()
  outage = api.report_outage(admin, now - longest_outage, now)
  if outage.passes_extended != largest_sheet { panic("the outage missed a pass") }
  if api.report_theft(admin, shop) != largest_sheet {
    panic("the theft canceled the wrong vouchers")
  }

  server.kill_and_restart()
  pass = api.inquire(customer, used[0])
  if pass.status != "running" or pass.seconds_repaid == 0 { panic("the repaid pass is lost") }
  if api.inquire(customer, stolen[0]).status != "canceled" { panic("the theft report is lost") }
  again = api.report_outage(admin, now - longest_outage, now)
  if again.passes_extended != 0 { panic("the outage was repaid twice") }

  server.stop()
}
