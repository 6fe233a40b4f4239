// Runs the built server with two shops that each sell many vouchers. One is billed once, and the
// other again and again while it sells. A third undoes its sales as its customers enter their
// codes.
import json { Json }
import tasks
import web
import ./api { largest_sheet, Balance, NewSheet }
import ./built { Server }

data Statement is Json { number: Int, sold: Int, due: Int }
data Statements is Json { statements: List<Statement>, next: Text? }
data Line is Json { sheet: Text, sold: Int, due: Int }
data Lines is Json { lines: List<Line>, next: Text? }
data Balances is Json { balances: List<Balance> }
data Voucher is Json { status: Text, undone_by: Text? }
data Vouchers is Json { vouchers: List<Voucher> }

// 500 vouchers at a price of 1000, less a commission of 100 each.
const due_per_sheet = 450_000

// Returns the new shop's id, and those of its sheets.
fn add_shop(admin: web.Client, name: Str, sheets: Int) -> (Text, List<Text>) {
  shop = api.add_account(admin, name, "shop")
  full = NewSheet { shop, size: largest_sheet, price: 1000, commission: 100 }
  (shop, List.filled_by(sheets, _ => api.issue_sheet(admin, full)))
}

fn sell_all(admin: web.Client, sheet: Str) {
  for number in 1..=largest_sheet { api.sell(admin, sheet, number) }
}

fn bill(admin: web.Client, shop: Str) {
  request = web.Request { method: "POST" }
  sent = admin.send("/shops/{shop}/statements", request)
  if sent.status() != 409 { _ = sent.require_success(request) }
}

fn check_statements(admin: web.Client, shop: Str, sheets: Int) {
  var made = List<Statement>(), cursor: Text = ""
  loop {
    page = admin.get_json<Statements>("/shops/{shop}/statements?from={cursor}")
    made.extend(page.statements)
    cursor = page.next else break
  }

  for at, statement in made {
    if statement.number != at + 1 { panic("the numbers have a gap") }
  }

  if made.sum(it => it.sold) != sheets * largest_sheet
      or made.sum(it => it.due) != sheets * due_per_sheet {
    panic("the statements don't add up to the sales")
  }
}

// Returns false if the code had been activated.
fn undo(admin: web.Client, sheet: Str, number: Int) -> Bool {
  request = web.Request { method: "DELETE" }
  match api.attempt<Voucher>(admin, "/sheets/{sheet}/vouchers/{number}/sale", request) {
    :accepted(_) => true
    :refused(409, "activated") => false
    :refused(_, _) => panic("an undo was refused for the wrong reason")
  }
}

fn undo_while_codes_are_entered(admin: web.Client, customer: web.Client) {
  api.add_mast(admin)
  shop = api.add_account(admin, "cy", "shop")
  sheet = api.issue_sheet(admin, NewSheet { shop, size: largest_sheet })
  sell_all(admin, sheet)
  sold_out = Balance { owed: 0, unbilled: 0, unpriced_sales: largest_sheet, stock: 0 }
  if api.balance(admin, shop) != sold_out { panic("a sale is missing") }

  codes = api.codes_on(admin, sheet)
  numbers = List.filled_by(largest_sheet, at => at + 1)
  were_undone = tasks.map(numbers, max_tasks: 16, number => {
    // Each of the two gets a turn at being sent first.
    tasks
      .map_index(2, at => {
        if at == number % 2 { return undo(admin, sheet, number) }
        pass = api.activate(customer, codes[number - 1])
        if pass.seconds_left != 3600 { panic("a pass didn't get its whole hour") }
        false
      })
      .has(true)
  })

  listed = admin.get_json<Vouchers>("/sheets/{sheet}/vouchers").vouchers
  for at, voucher in listed {
    if voucher.status != "sold" or (voucher.undone_by is not none) != were_undone[at] {
      panic("a voucher isn't as its replies said")
    }
  }

  if api.balance(admin, shop) != sold_out { panic("an undo lost a sale") }
}

// The two shops each sell that many full sheets. A page of lines holds at most 200.
pub fn sell_and_bill(sheets: Int) {
  var server = Server.start()
  (admin, customer) = (server.log_in("owner"), server.customer())

  (ann, anns_sheets) = add_shop(admin, "ann", sheets)
  _ = tasks.map(anns_sheets, max_tasks: 32, sheet => sell_all(admin, sheet))
  bill(admin, ann)

  (bo, bos_sheets) = add_shop(admin, "bo", sheets)
  _ = tasks.map(bos_sheets, max_tasks: 32, sheet => {
    sell_all(admin, sheet)
    _ = tasks.map([bo, bo], shop => bill(admin, shop))
  })

  bill(admin, bo)

  server.kill_and_restart()
  for shop in [ann, bo] { check_statements(admin, shop, sheets) }

  lines = anns_sheets.sorted().map(sheet => Line { sheet, sold: largest_sheet, due: due_per_sheet })
  if admin.get_json<Lines>("/shops/{ann}/statements/1/lines?limit=200")
      != (Lines { lines, next: none }) {
    panic("one statement didn't bill every sheet")
  }

  settled = Balance { owed: sheets * due_per_sheet, unbilled: 0, unpriced_sales: 0, stock: 0 }
  if admin.get_json<Balances>("/balances").balances != [settled, settled] {
    panic("a balance is wrong")
  }

  undo_while_codes_are_entered(admin, customer)
  server.stop()
}
