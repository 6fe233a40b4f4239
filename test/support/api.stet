// The requests that the scripts in test/ and slow/ share.
import json { Json }
import tasks
import web

// How a request that may be refused has ended. Any other request fails if it's refused.
pub type Outcome<T> = accepted(T) | refused(status: Int, error: Text)

data Refusal is Json { error: Text }

pub fn attempt<T: Json + Owned>(
  client: web.Client,
  path: Url,
  request: web.Request,
  success: Int = 200,
) -> Outcome<T> {
  :response(reply) = client.send(path, request) else panic("a request got no reply")
  if reply.status == success { return :accepted(reply.parse_json<T>()) }
  :refused(reply.status, reply.parse_json<Refusal>().error)
}

pub data Created is Json { id: Text }

pub fn add_mast(admin: web.Client, id: Str = "kibera") {
  _ = admin.post_json<Created>("/masts", json.object().put("id", id).put("place", "Roof").finish())
}

// Returns the account's id.
pub fn add_account(admin: web.Client, name: Str, role: Str) -> Text {
  body = json.object().put("name", name).put("password", "{name} password").put("role", role)
  admin.post_json<Created>("/accounts", body.finish()).id
}

pub const largest_sheet = 500

pub data NewSheet {
  shop: Text,
  size: Int,
  minutes: Int = 60,
  price: Int? = none,
  commission: Int? = none,
}

pub NewSheet is Json

// Returns the sheet's id.
pub fn issue_sheet(admin: web.Client, new: NewSheet) -> Text {
  admin.post_json<Created>("/sheets", json.encode(new)).id
}

data Printed is Json { code: Text }
data Printout is Json { vouchers: List<Printed> }

pub fn codes_on(admin: web.Client, sheet: Str) -> List<Text> {
  admin.get_json<Printout>("/sheets/{sheet}/codes").vouchers.map(voucher => voucher.code)
}

pub fn sell(client: web.Client, sheet: Str, number: Int) {
  _ = client.request("/sheets/{sheet}/vouchers/{number}/sale", web.Request { method: "PUT" })
}

pub data Pass is Json { status: Text, seconds_left: Int, seconds_repaid: Int }

pub fn enter(
  customer: web.Client,
  code: Str,
  device: Str = "phone",
  mast: Str = "kibera",
) -> Outcome<Pass> {
  body = json.object().put("code", code).put("device", device).put("mast", mast).finish()
  attempt<Pass>(customer, "/pass/connect", web.Request { method: "POST", body: :json(body) })
}

// Enters a code that has to work.
pub fn activate(customer: web.Client, code: Str, device: Str = "phone") -> Pass {
  :accepted(pass) = enter(customer, code, device) else panic("a good code was refused")
  if pass.status != "running" { panic("an entry didn't start its pass") }
  pass
}

pub fn inquire(customer: web.Client, code: Str) -> Pass {
  customer.post_json<Pass>("/pass/status", json.object().put("code", code).finish())
}

// A request that covers a whole mast or shop may take longer than a client's usual 10 s.
const bulk_timeout = 5m

pub data Outage is Json { id: Text, passes_extended: Int?, seconds_repaid: Int? }

data Period is Json { from: Moment, until: Moment? }

pub fn report_outage(client: web.Client, from: Moment, until: Moment?) -> Outage {
  post_outage(client, "/masts/kibera/outages", json.encode(Period { from, until }))
}

pub fn end_outage(client: web.Client, id: Str, until: Moment) -> Outage {
  body = json.object().put("until", "{until}").finish()
  post_outage(client, "/masts/kibera/outages/{id}/end", body)
}

fn post_outage(client: web.Client, path: Url, body: json.Whole) -> Outage {
  request = web.Request { method: "POST", body: :json(body), timeout: bulk_timeout }
  client.request(path, request).parse_json<Outage>()
}

data Theft is Json { canceled: Int }

// Returns how many vouchers were canceled.
pub fn report_theft(client: web.Client, shop: Str) -> Int {
  request = web.Request { method: "POST", timeout: bulk_timeout }
  reply = client.request("/shops/{shop}/thefts", request)
  if reply.status != 201 { panic("a report got {reply.status}") }
  reply.parse_json<Theft>().canceled
}

pub data Balance is Json { owed: Int, unbilled: Int, unpriced_sales: Int, stock: Int }

pub fn balance(client: web.Client, shop: Str) -> Balance {
  client.get_json<Balance>("/shops/{shop}/balance")
}

// Returns how many answers the gateway got before this task was canceled.
pub fn keep_asking(gateway: web.Client) -> Int {
  var answers = 0
  loop {
    sent = gateway.send("/masts/kibera/devices/phone", web.Request {})
    if tasks.is_canceled() { return answers }
    if sent.status() != 200 { panic("the gateway was refused") }
    answers += 1
    _ = tasks.sleep(10ms)
  }
}
