// Sends each request that has to cover all of a shop's sheets, or all of a mast's passes, when
// there are over a million. Each write then needs more than the 10 s of CPU time that a route gets
// by default. None may be refused for its size, or keep a gateway waiting. It needs about 4 GB.
//
//     stet build && stet build slow/huge_shop.stet --dev -o tmp/huge_shop
//     DATA=$(mktemp -d) PROGRAM=tmp/main URL=http://127.0.0.1:8080 tmp/huge_shop 2> tmp/log
import json
import tasks
import web
import /test/support/api
import /test/support/built { Server }
import /test/support/stock { issue_stock, price }

const sheet_count = 1_500_000
const sold = 1_250_000

data Callers { admin: web.Client, gateway: web.Client }

// Returns whether the reply has this field and value, and the gateway was answered meanwhile.
fn Callers.check(self, path: Url, request: web.Request, field: Str, value: Int) -> Bool {
  (sent, answers) = tasks.race(() => @admin.send(path, request), () => api.keep_asking(@gateway))
  Console.print("{field}: status {sent.status() else 0}, and {answers} answers to the gateway")
  :response(reply) = sent else return false
  (body, wanted) = (reply.body.utf8_lossy(), "\"{field}\":{value}")
  (body.contains("{wanted},") or body.contains("{wanted}}")) and answers >= 10
}

fn main() {
  server = Server.start()
  (admin, customer) = (server.log_in("owner"), server.customer())
  api.add_mast(admin)
  _ = api.add_account(admin, "gate", "gateway")
  shop = api.add_account(admin, "ann", "shop")
  sheets = issue_stock(admin, shop, sheet_count)
  _ = tasks.map(sheets[..sold], max_tasks: 64, sheet => {
    api.activate(customer, api.codes_on(admin, sheet)[0])
  })

  // Every pass loses the next second.
  began = Clock.now()
  _ = tasks.sleep(1100ms)
  period = json.object().put("from", "{began}").put("until", "{began + 1s}").finish()

  callers = Callers { admin, gateway: server.log_in("gate") }
  get = web.Request { timeout: 5m }
  post = web.Request { method: "POST", timeout: 5m }
  outage = web.Request { ..post, body: :json(period) }
  passed = [
    callers.check("/masts/kibera/outages", outage, "seconds_repaid", sold),
    callers.check("/shops/{shop}/balance", get, "stock", sheet_count - sold),
    callers.check("/shops/{shop}/statements", post, "sold", sold),
    callers.check("/balances", get, "owed", sold * price),
    callers.check("/shops/{shop}/thefts", post, "canceled", sheet_count - sold),
    callers.check("/shops/{shop}/thefts", post, "canceled", 0),
    callers.check("/shops/{shop}/balance", get, "stock", 0),
  ]

  server.stop(time_limit: 30s)
  if passed.has(false) { panic("a request failed") }
}
