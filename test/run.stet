// Runs the built server with the largest sheet, the longest pass and the longest outage, and kills
// it to see that what it saved is really on the disk.
import json { Json }
import tasks
import web
import ./support/built { Server }

data Created is Json { id: Text }
data Voucher is Json { code: Text }
data Printout is Json { vouchers: List<Voucher> }
data Pass is Json { status: Text, seconds_repaid: Int }
data Outage is Json { passes_extended: Int }
data Theft is Json { canceled: Int }

const largest_sheet = 500
const longest_pass = 366 * 24 * 60
const longest_outage = 90 * 24h

fn issue_codes(api: web.Client, shop: Str) -> List<Text> {
  body = json.object().put("shop", shop).put("minutes", longest_pass).put("size", largest_sheet)
  sheet = api.post_json<Created>("/sheets", body.finish()).id
  api.get_json<Printout>("/sheets/{sheet}/codes").vouchers.map(voucher => voucher.code)
}

fn inquire(api: web.Client, code: Str) -> Pass {
  api.post_json<Pass>("/pass/status", json.object().put("code", code).finish())
}

fn main() {
  var server = Server.start()
  api = server.log_in("owner")
  _ = api.post_json<Created>("/masts", `{"id":"kibera","place":"Market roof"}`)
  shop =
    api.post_json<Created>("/accounts", `{"name":"ann","password":"ann password","role":"shop"}`).id

  (used, stolen) = (issue_codes(api, shop), issue_codes(api, shop))
  for at, code in used {
    body = json.object().put("code", code).put("device", "phone-{at}").put("mast", "kibera")
    _ = api.post_json<Pass>("/pass/connect", body.finish())
  }

  _ = tasks.sleep(1100ms)  // so that even the last pass has a second to lose
  now = Clock.now()
  period = json.object().put("from", "{now - longest_outage}").put("until", "{now}").finish()
  outage = api.post_json<Outage>("/masts/kibera/outages", period)
  if outage.passes_extended != largest_sheet { panic("the outage missed a pass") }
  theft = api.post_json<Theft>("/shops/{shop}/thefts", `{}`)
  if theft.canceled != largest_sheet { panic("the theft canceled the wrong vouchers") }

  server.kill_and_restart()
  pass = inquire(api, used[0])
  if pass.status != "running" or pass.seconds_repaid == 0 { panic("the repaid pass is lost") }
  if inquire(api, stolen[0]).status != "canceled" { panic("the theft report is lost") }
  again = api.post_json<Outage>("/masts/kibera/outages", period)
  if again.passes_extended != 0 { panic("the outage was repaid twice") }

  server.stop()
}
