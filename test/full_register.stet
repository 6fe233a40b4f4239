// Runs the built server out of memory, which a scene can't do. Its refusals mustn't tell someone
// who has a code whether they've guessed its pass's mast.
import json { Json }
import tasks
import uuid
import web
import ./support/api { largest_sheet, NewSheet, Outcome }
import ./support/built { Server }

data Admission is Json { is_allowed: Bool }

// A pass takes more room at a mast with a longer id.
const masts: [Str; 3] = ["a-mast-with-a-very-long-id", "kibera-market", "k"]

// Returns none if there was no room for the write.
fn unless_full<T>(take outcome: Outcome<T>) -> T? {
  match take outcome {
    :accepted(reply) => reply
    :refused(507, _) => none
    :refused(status, _) => panic("a write got {status}")
  }
}

fn issue_codes(admin: web.Client, shop: Str) -> List<Text>? {
  body = json.encode(NewSheet { shop, size: largest_sheet, minutes: 366 * 24 * 60 })
  request = web.Request { method: "POST", body: :json(body) }
  sheet = try unless_full(api.attempt<api.Created>(admin, "/sheets", request, success: 201))
  api.codes_on(admin, sheet.id)
}

fn can_enter(server: Server, code: Str, mast: Str, has_key: Bool) -> Bool {
  var customer = server.customer()
  if has_key {
    customer.headers.push(("idempotency-key", "{uuid.v4(Random.bytes(16))}"))
  }

  unless_full(api.enter(customer, code, mast: mast)) is not none
}

// Issues sheets until there's no room to activate a code, and then a few more if they fit.
fn fill(server: Server, admin: web.Client, shop: Str, has_key: Bool) {
  while issue_codes(admin, shop) is some(codes)
    and can_enter(server, codes[0], masts[0], has_key) {}

  for _ in 0..40 { _ = issue_codes(admin, shop) }
}

fn main() {
  server = Server.start(memory: "128M")
  admin = server.log_in("owner")
  for mast in masts { api.add_mast(admin, mast) }

  shop = api.add_account(admin, "ann", "shop")
  codes = issue_codes(admin, shop) else panic("the register began full")
  hidden = codes[100]
  if not can_enter(server, hidden, masts[1], has_key: false) { panic("the pass didn't start") }

  // If the store saved this many keys, it would run out of room sooner for requests that have one.
  _ = tasks.map(codes[..100], max_tasks: 16, code => {
    for _ in 0..=100 {
      if not can_enter(server, code, masts[0], has_key: true) {
        panic("an entry was refused early")
      }
    }
  })

  for has_key in [true, false] {
    fill(server, admin, shop, has_key)
    for mast in masts {
      if can_enter(server, hidden, mast, has_key) { panic("a full register accepted one guess") }
    }
  }

  admission = admin.get_json<Admission>("/masts/{masts[1]}/devices/phone")
  if not admission.is_allowed { panic("the pass stopped working") }
  server.stop()
}
