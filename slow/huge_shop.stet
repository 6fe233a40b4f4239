// Sends each request that has to cover all of a shop's sheets, to a shop that has a million. None
// of them can ask for less, so none may be refused for its size, or keep a gateway waiting.
//
//     stet build && stet build slow/huge_shop.stet --dev -o tmp/huge_shop
//     DATA=$(mktemp -d) PROGRAM=tmp/main URL=http://127.0.0.1:8080 tmp/huge_shop 2> tmp/log
import exec
import settings
import tasks
import web
import /test/large_stock { add_account, issue_stock, keep_asking, price, sell, signed_in, start }

const sheet_count = 1_000_000
const sold = sheet_count / 2

// Checks that the reply has this field and value, and that the gateway was answered meanwhile.
fn check_reply(
  staff: web.Client,
  gateway: web.Client,
  method: Str,
  path: Url,
  field: Str,
  value: Int,
) {
  request = web.Request { method, timeout: 5m }
  (sent, answers) = tasks.race(() => staff.send(path, request), () => keep_asking(gateway))
  body = sent.require_success(request).body.utf8_lossy()
  wanted = "\"{field}\":{value}"
  if not (body.contains("{wanted},") or body.contains("{wanted}}")) { panic("{field} is wrong") }
  if answers < 10 { panic("the gateway had to wait") }
}

fn main() {
  url = settings.url("URL") else panic("URL isn't set")
  var server = start()
  staff = signed_in(url, "owner")
  _ = staff.post("/masts", :json(`{"id":"kibera","place":"Market roof"}`))
  _ = add_account(staff, "gate", "gateway")
  gateway = signed_in(url, "gate")
  shop = add_account(staff, "ann", "shop")
  sheets = issue_stock(staff, shop, sheet_count)
  _ = tasks.map(sheets[..sold], max_tasks: 64, sheet => sell(staff, sheet))

  check_reply(staff, gateway, "GET", "/shops/{shop}/balance", "stock", sheet_count - sold)
  check_reply(staff, gateway, "POST", "/shops/{shop}/statements", "sold", sold)
  check_reply(staff, gateway, "GET", "/balances", "owed", sold * price)
  check_reply(staff, gateway, "POST", "/shops/{shop}/thefts", "canceled", sheet_count - sold)
  check_reply(staff, gateway, "POST", "/shops/{shop}/thefts", "canceled", 0)
  check_reply(staff, gateway, "GET", "/shops/{shop}/balance", "stock", 0)
  if exec.stop(server, :term, 30s) is not :exited(0) { panic("the server didn't stop cleanly") }
}
