// Runs the built server out of memory, which a scene can't do. Its refusals mustn't tell someone
// who has a code whether they've guessed its pass's mast.
import exec
import json { Json }
import settings
import tasks
import uuid
import web

data Login is Json { token: Text }
data Created is Json { id: Text }
data Voucher is Json { code: Text }
data Printout is Json { vouchers: List<Voucher> }
data Admission is Json { is_allowed: Bool }

// A pass takes more room at a mast with a longer id.
const masts: [Str; 3] = ["a-mast-with-a-very-long-id", "kibera-market", "k"]

// Starts the server, and waits until it says that it's ready.
fn start() -> exec.Child {
  program = settings.program("PROGRAM") else panic("PROGRAM isn't set")
  options = exec.Start {
    output: :pipe,
    error: :inherit,
    env: [
      exec.Variable { name: "ADMIN_NAME", value: "owner" },
      exec.Variable { name: "ADMIN_PASSWORD", value: "owner password" },
      exec.Variable { name: "STET_MEMORY", value: "128M" },
    ],
    overrides: exec.any_environment(),
  }

  :started(server) = exec.start(program, options) else panic("the server didn't start")
  if Exec.stream(server, :output)?.next() is none { panic("the server didn't start") }
  server
}

// This and the next two functions return none or false if there's no room for the write.
fn post(client: web.Client, path: Url, body: json.Whole) -> web.Response? {
  request = web.Request { method: "POST", body: :json(body) }
  sent = client.send(path, request)
  if sent.status() == 507 { none } else { sent.require_success(request) }
}

fn issue_codes(api: web.Client, shop: Str) -> List<Text>? {
  body = json.object().put("shop", shop).put("minutes", 366 * 24 * 60).put("size", 500).finish()
  sheet = (try post(api, "/sheets", body)).parse_json<Created>().id
  api.get_json<Printout>("/sheets/{sheet}/codes").vouchers.map(voucher => voucher.code)
}

fn enter(api: web.Client, code: Str, mast: Str, has_key: Bool) -> Bool {
  body = json.object().put("code", code).put("device", "phone").put("mast", mast).finish()
  var customer = web.Client { site: api.site }
  if has_key {
    customer.headers.push(("idempotency-key", "{uuid.v4(Random.bytes(16))}"))
  }

  post(customer, "/pass/connect", body) is not none
}

// Issues sheets until there's no room to activate a code, and then a few more if they fit.
fn fill(api: web.Client, shop: Str, has_key: Bool) {
  while issue_codes(api, shop) is some(codes) and enter(api, codes[0], masts[0], has_key) {}

  for _ in 0..40 { _ = issue_codes(api, shop) }
}

fn main() {
  url = settings.url("URL") else panic("URL isn't set")
  var api = web.Client { site: web.site(url) }, server = start()
  login = api.post_json<Login>("/login", `{"name":"owner","password":"owner password"}`)
  api.auth = web.bearer_from_secret(copy login.token, url)
  for mast in masts {
    _ = api.post_json<Created>(
      "/masts",
      json.object().put("id", mast).put("place", "Roof").finish(),
    )
  }

  shop =
    api.post_json<Created>("/accounts", `{"name":"ann","password":"ann password","role":"shop"}`).id
  codes = issue_codes(api, shop) else panic("the register began full")
  hidden = codes[100]
  if not enter(api, hidden, masts[1], has_key: false) { panic("the pass didn't start") }

  // If the store saved this many keys, it would run out of room sooner for requests that have one.
  _ = tasks.map(codes[..100], max_tasks: 16, code => {
    for _ in 0..=100 {
      if not enter(api, code, masts[0], has_key: true) { panic("an entry was refused early") }
    }
  })

  for has_key in [true, false] {
    fill(api, shop, has_key)
    for mast in masts {
      if enter(api, hidden, mast, has_key) { panic("a full register accepted one guess") }
    }
  }

  admission = api.get_json<Admission>("/masts/{masts[1]}/devices/phone")
  if not admission.is_allowed { panic("the pass stopped working") }
  if exec.stop(server, :term, 10s) is not :exited(0) { panic("the server didn't stop cleanly") }
}
