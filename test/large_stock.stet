// Runs the built server with a shop that holds far more sheets than a request's usual limits would
// let it cancel. Its theft report has to reach them all, since a report can't ask for less.
import json { Json }
import tasks
import web
import ./support/built { Server }

data Created is Json { id: Text }
data Voucher is Json { code: Text }
data Printout is Json { vouchers: List<Voucher> }
data Theft is Json { canceled: Int }
data Balance is Json { unbilled: Int, stock: Int }
data Pass is Json { status: Text }
data Refusal is Json { error: Text }

pub const price = 2000

pub fn add_account(staff: web.Client, name: Str, role: Str) -> Text {
  body = json.object().put("name", name).put("password", "{name} password").put("role", role)
  staff.post_json<Created>("/accounts", body.finish()).id
}

// Returns the ids of the shop's new sheets, each of one voucher.
pub fn issue_stock(staff: web.Client, shop: Str, count: Int) -> List<Text> {
  body =
    json.object().put("shop", shop).put("minutes", 60).put("size", 1).put("price", price).finish()
  tasks.map(List.filled(count, 0), max_tasks: 64, _ => {
    staff.post_json<Created>("/sheets", body).id
  })
}

fn sell(client: web.Client, sheet: Str) {
  _ = client.request("/sheets/{sheet}/vouchers/1/sale", web.Request { method: "PUT" })
}

// Returns the pass's status, or the error if the sheet's code is refused with 409.
pub fn enter(staff: web.Client, sheet: Str) -> Text {
  code = staff.get_json<Printout>("/sheets/{sheet}/codes").vouchers[0].code
  body = json.object().put("code", code).put("device", "phone").put("mast", "kibera").finish()
  customer = web.Client { site: staff.site }
  :response(reply) = customer.send("/pass/connect", web.Request {
    method: "POST",
    body: :json(body),
  }) else panic("an entry got no reply")

  if reply.status == 409 {
    reply.parse_json<Refusal>().error
  } else {
    reply.parse_json<Pass>().status
  }
}

// Returns how many vouchers were canceled.
fn report_theft(client: web.Client, shop: Str) -> Int {
  request = web.Request { method: "POST", timeout: 5m }
  :response(reply) =
    client.send("/shops/{shop}/thefts", request) else panic("a report got no reply")
  if reply.status != 201 { panic("a report got {reply.status}") }
  (reply.parse_json<Theft>() catch _ { panic("a report's reply has no count") }).canceled
}

// Returns how many answers the gateway got before this task was canceled.
pub fn keep_asking(gateway: web.Client) -> Int {
  var answers = 0
  loop {
    sent = gateway.send("/masts/kibera/devices/phone", web.Request {})
    if tasks.is_canceled() { return answers }
    if sent.status() != 200 { panic("the gateway was refused") }
    answers += 1
    _ = tasks.sleep(10ms)
  }
}

pub fn rob_shop(sheet_count: Int) {
  var server = Server.start()
  staff = server.log_in("owner")
  _ = staff.post_json<Created>("/masts", `{"id":"kibera","place":"Market roof"}`)
  _ = add_account(staff, "gate", "gateway")
  shop = add_account(staff, "ann", "shop")
  (ann, gateway) = (server.log_in("ann"), server.log_in("gate"))

  sheets = issue_stock(staff, shop, sheet_count)
  sell(ann, sheets[0])
  (canceled, answers) = tasks.race(() => report_theft(ann, shop), () => keep_asking(gateway))
  if canceled != sheet_count - 1 { panic("the report missed a sheet") }
  if answers < 10 { panic("the gateway had to wait for the report") }

  for restarts in [false, true] {
    if restarts { server.kill_and_restart() }

    if enter(staff, sheets[0]) != "running" { panic("the sold code doesn't work") }
    for at in [1, sheet_count / 2, sheet_count - 1] {
      if enter(staff, sheets[at]) != "canceled" { panic("a stolen code works") }
    }

    if ann.get_json<Balance>("/shops/{shop}/balance") != (Balance { unbilled: price, stock: 0 }) {
      panic("the shop's balance is wrong")
    }
  }

  if report_theft(ann, shop) != 0 { panic("a voucher was canceled twice") }
  server.stop()
}

// This is enough on the gate's development build. slow/larger_stock.stet has more.
fn main() { rob_shop(100_000) }
