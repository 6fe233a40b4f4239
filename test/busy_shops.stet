// Runs the built server with two shops that each sell 100,000 vouchers. One is billed once, and the
// other again and again while it sells. A third undoes its sales as its customers enter their
// codes.
import json { Json }
import tasks
import web
import ./support/built { Server }

data Created is Json { id: Text }
data Statement is Json { number: Int, sold: Int, due: Int }
data Statements is Json { statements: List<Statement>, next: Text? }
data Line is Json { sheet: Text, sold: Int, due: Int }
data Lines is Json { lines: List<Line>, next: Text? }
data Balance is Json { owed: Int, unbilled: Int, stock: Int }
data Balances is Json { balances: List<Balance> }
data Stock is Json { unpriced_sales: Int, stock: Int }
data Printed is Json { number: Int, code: Text }
data Printout is Json { vouchers: List<Printed> }
data Voucher is Json { status: Text, undone_by: Text? }
data Vouchers is Json { vouchers: List<Voucher> }
data Pass is Json { status: Text, seconds_left: Int }
data Refusal is Json { error: Text }

const sheet_size = 500

// Returns the new shop's id, and those of its 200 sheets.
fn add_shop(api: web.Client, name: Str) -> (Text, List<Text>) {
  account = json.object().put("name", name).put("password", "{name} password").put("role", "shop")
  shop = api.post_json<Created>("/accounts", account.finish()).id
  terms = json.object().put("shop", shop).put("minutes", 60).put("size", sheet_size)
  body = terms.put("price", 1000).put("commission", 100).finish()
  var sheets = List<Text>()
  for _ in 0..200 { sheets.push(api.post_json<Created>("/sheets", body).id) }

  (shop, sheets)
}

fn sell_all(api: web.Client, sheet: Str) {
  for number in 1..=sheet_size {
    _ = api.request("/sheets/{sheet}/vouchers/{number}/sale", web.Request { method: "PUT" })
  }
}

fn bill(api: web.Client, shop: Str) {
  request = web.Request { method: "POST" }
  sent = api.send("/shops/{shop}/statements", request)
  if sent.status() != 409 { _ = sent.require_success(request) }
}

fn check_statements(api: web.Client, shop: Str) {
  var made = List<Statement>(), cursor: Text = ""
  loop {
    page = api.get_json<Statements>("/shops/{shop}/statements?from={cursor}")
    made.extend(page.statements)
    cursor = page.next else break
  }

  for at, statement in made {
    if statement.number != at + 1 { panic("the numbers have a gap") }
  }

  if made.sum(it => it.sold) != 100_000 or made.sum(it => it.due) != 90_000_000 {
    panic("the statements don't add up to the sales")
  }
}

// Returns false if the code had been activated.
fn undo(api: web.Client, sheet: Str, number: Int) -> Bool {
  request = web.Request { method: "DELETE" }
  :response(reply) =
    api.send("/sheets/{sheet}/vouchers/{number}/sale", request) else panic("an undo got no reply")
  if reply.status == 200 { return true }
  if reply.status != 409 or reply.parse_json<Refusal>().error != "activated" {
    panic("an undo was refused for the wrong reason")
  }

  false
}

fn enter(api: web.Client, code: Str) {
  body = json.object().put("code", code).put("device", "phone").put("mast", "kibera").finish()
  customer = web.Client { site: api.site }
  if customer.post_json<Pass>("/pass/connect", body)
      != (Pass { status: "running", seconds_left: 3600 }) {
    panic("an entry didn't start its pass")
  }
}

fn undo_while_codes_are_entered(api: web.Client) {
  _ = api.post_json<Created>("/masts", `{"id":"kibera","place":"Roof"}`)
  shop =
    api.post_json<Created>("/accounts", `{"name":"cy","password":"cy password","role":"shop"}`).id
  terms = json.object().put("shop", shop).put("minutes", 60).put("size", sheet_size).finish()
  sheet = api.post_json<Created>("/sheets", terms).id
  sell_all(api, sheet)
  sold_out = Stock { unpriced_sales: sheet_size, stock: 0 }
  if api.get_json<Stock>("/shops/{shop}/balance") != sold_out { panic("a sale is missing") }

  printed = api.get_json<Printout>("/sheets/{sheet}/codes").vouchers
  were_undone = tasks.map(printed, max_tasks: 16, voucher => {
    // Each of the two gets a turn at being sent first.
    tasks
      .map_index(2, at => {
        if at == voucher.number % 2 { return undo(api, sheet, voucher.number) }
        enter(api, voucher.code)
        false
      })
      .has(true)
  })

  listed = api.get_json<Vouchers>("/sheets/{sheet}/vouchers").vouchers
  for at, voucher in listed {
    if voucher.status != "sold" or (voucher.undone_by is not none) != were_undone[at] {
      panic("a voucher isn't as its replies said")
    }
  }

  if api.get_json<Stock>("/shops/{shop}/balance") != sold_out { panic("an undo lost a sale") }
}

fn main() {
  var server = Server.start()
  api = server.log_in("owner")

  (ann, anns_sheets) = add_shop(api, "ann")
  _ = tasks.map(anns_sheets, max_tasks: 32, sheet => sell_all(api, sheet))
  bill(api, ann)

  (bo, bos_sheets) = add_shop(api, "bo")
  _ = tasks.map(bos_sheets, max_tasks: 32, sheet => {
    sell_all(api, sheet)
    _ = tasks.map([bo, bo], shop => bill(api, shop))
  })

  bill(api, bo)

  server.kill_and_restart()
  for shop in [ann, bo] { check_statements(api, shop) }

  lines = anns_sheets.sorted().map(sheet => Line { sheet, sold: sheet_size, due: 450_000 })
  if api.get_json<Lines>("/shops/{ann}/statements/1/lines?limit=200")
      != (Lines { lines, next: none }) {
    panic("one statement didn't bill every sheet")
  }

  settled = Balance { owed: 90_000_000, unbilled: 0, stock: 0 }
  if api.get_json<Balances>("/balances").balances != [settled, settled] {
    panic("a balance is wrong")
  }

  undo_while_codes_are_entered(api)
  server.stop()
}
