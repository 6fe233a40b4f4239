// Runs the built server with far more passes at one mast than a request's usual limits would let it
// repay. Both ways of ending an outage have to reach them all, since a report can't be split by
// pass.
import json { Json }
import tasks
import web
import ./support/built { Server }

data Created is Json { id: Text }
data Voucher is Json { code: Text }
data Printout is Json { vouchers: List<Voucher> }
data Pass is Json { seconds_repaid: Int }
data Outage is Json { seconds_repaid: Int }

const sheets = 300
const sheet_size = 500

// Issues a sheet of day passes and activates them all. Returns one of its codes.
fn fill_sheet(api: web.Client, shop: Str) -> Text {
  body = json.object().put("shop", shop).put("minutes", 24 * 60).put("size", sheet_size)
  sheet = api.post_json<Created>("/sheets", body.finish()).id
  vouchers = api.get_json<Printout>("/sheets/{sheet}/codes").vouchers
  for at, voucher in vouchers {
    wanted = json.object().put("code", voucher.code).put("device", "phone-{at}")
    _ = api.post_json<Pass>("/pass/connect", wanted.put("mast", "kibera").finish())
  }

  vouchers[0].code
}

fn main() {
  var server = Server.start()
  api = server.log_in("owner")
  _ = api.post_json<Created>("/masts", `{"id":"kibera","place":"Market roof"}`)
  shop =
    api.post_json<Created>("/accounts", `{"name":"ann","password":"ann password","role":"shop"}`).id
  codes = tasks.map(List.filled(sheets, shop), max_tasks: 32, id => fill_sheet(api, id))

  // Every pass loses each of the next two seconds.
  began = Clock.now()
  _ = tasks.sleep(2100ms)
  period = json.object().put("from", "{began}").put("until", "{began + 1s}").finish()
  past = api.post_json<Outage>("/masts/kibera/outages", period)
  if past.seconds_repaid != sheets * sheet_size { panic("the report missed a pass") }

  start_only = json.object().put("from", "{began + 1s}").finish()
  id = api.post_json<Created>("/masts/kibera/outages", start_only).id
  end = json.object().put("until", "{began + 2s}").finish()
  ended = api.post_json<Outage>("/masts/kibera/outages/{id}/end", end)
  if ended.seconds_repaid != sheets * sheet_size { panic("the end missed a pass") }

  server.kill_and_restart()
  for code in codes {
    pass = api.post_json<Pass>("/pass/status", json.object().put("code", code).finish())
    if pass.seconds_repaid != 2 { panic("a repayment is lost") }
  }

  server.stop()
}
