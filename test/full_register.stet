// Runs the built server out of memory, which a scene can't do. Its refusals mustn't tell someone
// who has a code whether they've guessed its pass's mast.
import json { Json }
import tasks
import uuid
import web
import ./support/built { Server }

data Created is Json { id: Text }
data Voucher is Json { code: Text }
data Printout is Json { vouchers: List<Voucher> }
data Admission is Json { is_allowed: Bool }

// A pass takes more room at a mast with a longer id.
const masts: [Str; 3] = ["a-mast-with-a-very-long-id", "kibera-market", "k"]

// This and the next two functions return none or false if there's no room for the write.
fn post(client: web.Client, path: Url, body: json.Whole) -> web.Response? {
  request = web.Request { method: "POST", body: :json(body) }
  sent = client.send(path, request)
  if sent.status() == 507 { none } else { sent.require_success(request) }
}

fn issue_codes(api: web.Client, shop: Str) -> List<Text>? {
  body = json.object().put("shop", shop).put("minutes", 366 * 24 * 60).put("size", 500).finish()
  sheet = (try post(api, "/sheets", body)).parse_json<Created>().id
  api.get_json<Printout>("/sheets/{sheet}/codes").vouchers.map(voucher => voucher.code)
}

fn enter(api: web.Client, code: Str, mast: Str, has_key: Bool) -> Bool {
  body = json.object().put("code", code).put("device", "phone").put("mast", mast).finish()
  var customer = web.Client { site: api.site }
  if has_key {
    customer.headers.push(("idempotency-key", "{uuid.v4(Random.bytes(16))}"))
  }

  post(customer, "/pass/connect", body) is not none
}

// Issues sheets until there's no room to activate a code, and then a few more if they fit.
fn fill(api: web.Client, shop: Str, has_key: Bool) {
  while issue_codes(api, shop) is some(codes) and enter(api, codes[0], masts[0], has_key) {}

  for _ in 0..40 { _ = issue_codes(api, shop) }
}

fn main() {
  server = Server.start(memory: "128M")
  api = server.log_in("owner")
  for mast in masts {
    _ = api.post_json<Created>(
      "/masts",
      json.object().put("id", mast).put("place", "Roof").finish(),
    )
  }

  shop =
    api.post_json<Created>("/accounts", `{"name":"ann","password":"ann password","role":"shop"}`).id
  codes = issue_codes(api, shop) else panic("the register began full")
  hidden = codes[100]
  if not enter(api, hidden, masts[1], has_key: false) { panic("the pass didn't start") }

  // If the store saved this many keys, it would run out of room sooner for requests that have one.
  _ = tasks.map(codes[..100], max_tasks: 16, code => {
    for _ in 0..=100 {
      if not enter(api, code, masts[0], has_key: true) { panic("an entry was refused early") }
    }
  })

  for has_key in [true, false] {
    fill(api, shop, has_key)
    for mast in masts {
      if enter(api, hidden, mast, has_key) { panic("a full register accepted one guess") }
    }
  }

  admission = api.get_json<Admission>("/masts/{masts[1]}/devices/phone")
  if not admission.is_allowed { panic("the pass stopped working") }
  server.stop()
}
