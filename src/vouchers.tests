import tasks
import server/scenarios {
  TestClient, anonymous, day, kill, move_clock, power_loss, start, stored_rows, wait,
}
import ./scenes {
  Account, Town, add_account, balance, bill, code_on, enter, inquire, is_online, is_refused,
  new_sheet, pass_on, price_sheet, report_theft, set_up, statuses, totals_in, with_server,
}

with scenarios

test "a voucher is sold once, by the shop that held it then" {
  with_server(() => {
    town = set_up()
    id = new_sheet(town, town.ann)
    first = scenes.sell(town.ann, id, 2)
    expect first.text_at("sold_by") == town.ann.id
    expect pass_on(town.ann.client, id, town.bo).status() == 201

    wait(1m)
    expect scenes.sell(town.bo, id, 2).body == first.body
    expect scenes.sell(town.bo, id, 3).text_at("sold_by") == town.bo.id
    expect statuses(town, id) == "unsold sold sold"
  })
}

test "a shop can't sell a voucher that it doesn't hold" {
  with_server(() => {
    town = set_up()
    id = new_sheet(town, town.ann)
    expect scenes.sell(town.bo, id, 1).status() == 404
    for number in [-1, 0, 4] { expect scenes.sell(town.ann, id, number).status() == 404 }

    expect statuses(town, id) == "unsold unsold unsold"
  })
}

test "a sale or an undo is refused for its caller and its voucher before its query" {
  with_server(() => {
    town = set_up()
    (ann, path) = (town.ann.client, "/sheets/{new_sheet(town, town.ann, size: 3)}/vouchers")
    for (method, status) in [("PUT", "sold"), ("DELETE", "unsold")] {
      with_query = "{path}/1/sale?x=1"
      expect is_refused(town.technician.client.call(method, with_query, ""), 403, "not_allowed")
      expect town.bo.client.call(method, with_query, "").status() == 404
      expect ann.call(method, with_query, "").status() == 400
      expect ann.call(method, "{path}/4/sale?x=1", "").status() == 404

      bare = ann.call(method, "{path}/1/sale?", "")
      expect bare.status() == 200 and bare.text_at("status") == status
    }
  })
}

fn stock_and_unbilled(town: Town, shop: Account) -> (Int, Int) {
  shown = balance(town.admin, shop)
  (shown.stock, shown.unbilled)
}

fn listed(town: Town, sheet: Str, number: Int) -> VoucherView {
  json.decode_strict<Vouchers>(town.admin.get("/sheets/{sheet}/vouchers").body).vouchers[number - 1]
}

// Expects an undo to get 200, with the voucher as its sheet's list shows it.
fn undone(town: Town, client: TestClient, sheet: Str, number: Int) -> VoucherView {
  reply = scenes.undo_sale(client, sheet, number)
  expect reply.status() == 200 and not reply.body.contains("null")
  voucher = json.decode_strict<VoucherView>(reply.body)
  expect voucher == listed(town, sheet, number) and voucher.number == number
  expect voucher is VoucherView { status: :unsold, sold_by: none, sold_at: none, .. }
  voucher
}

// Expects an undo to get 409 and change nothing, and returns its error.
fn refusal(client: TestClient, sheet: Str, number: Int) -> Text {
  before = stored_rows()
  reply = scenes.undo_sale(client, sheet, number)
  expect reply.status() == 409 and stored_rows() == before
  reply.text_at("error")
}

// The functions from here to the next test go on from each other.
fn undo_a_slip(town: Town, njeri: Account, sheet: Str) {
  for number in [1, 2, 7] { expect scenes.sell(njeri, sheet, number).status() == 200 }

  expect stock_and_unbilled(town, njeri) == (7, 5400)
  wait(1m)
  asked_at = Moment.from_ms(Clock.now().ms())  // A change is timed in whole milliseconds.
  seven = undone(town, njeri.client, sheet, 7)
  expect seven.undone_by == njeri.id
    and seven.undone_at is some(at)
    and asked_at <= at <= Clock.now()
  expect stock_and_unbilled(town, njeri) == (8, 3600)

  kill()
  start([])
  expect listed(town, sheet, 7) == seven
  for number in [1, 2] {
    expect listed(town, sheet, number) is VoucherView { status: :sold, undone_by: none, .. }
  }

  expect undone(town, town.admin, sheet, 7) == seven
  expect undone(town, njeri.client, sheet, 9)
    is VoucherView { undone_by: none, undone_at: none, .. }
  expect stock_and_unbilled(town, njeri) == (8, 3600)
}

fn activate_two(town: Town, njeri: Account, sheet: Str, printed_seven: Str) {
  code = code_on(town, sheet, 2)
  expect enter(code).status() == 200
  expect refusal(njeri.client, sheet, 2) == "activated"
  expect scenes.undo_sale(town.admin, sheet, 2).body
    == scenes.undo_sale(njeri.client, sheet, 2).body
  expect inquire(code).text_at("status") == "running" and is_online(town.admin)

  before = listed(town, sheet, 7)
  expect enter(printed_seven).int_at("seconds_left") == 3600
  seven = listed(town, sheet, 7)
  expect seven.status is :sold and seven.sold_by == njeri.id
  expect (seven.undone_by, seven.undone_at) == (before.undone_by, before.undone_at)
  expect stock_and_unbilled(town, njeri) == (7, 5400)
}

fn share_the_sheet(town: Town, njeri: Account, sheet: Str) {
  (sam, otieno) =
    (add_account(town.admin, "sam", "staff"), add_account(town.admin, "otieno", "shop"))
  expect scenes.sell(njeri, sheet, 3).status() == 200
  expect undone(town, sam.client, sheet, 3).undone_by == sam.id

  expect pass_on(njeri.client, sheet, otieno).status() == 201
  expect scenes.undo_sale(njeri.client, sheet, 1).status() == 404
  for client in [otieno.client, sam.client] { expect refusal(client, sheet, 1) == "other_shop" }

  expect refusal(otieno.client, sheet, 2) == "activated"
  resold = scenes.sell(otieno, sheet, 3)
  expect resold.text_at("sold_by") == otieno.id and resold.text_at("undone_by") == sam.id
  expect balance(town.admin, njeri).unbilled == 5400
    and stock_and_unbilled(town, otieno) == (6, 1800)

  expect pass_on(otieno.client, sheet, njeri).status() == 201
  _ = undone(town, njeri.client, sheet, 1)
  expect stock_and_unbilled(town, njeri) == (7, 3600)
}

fn ask_wrongly(town: Town, njeri: Account, sheet: Str) {
  expect scenes.sell(njeri, sheet, 4).status() == 200
  (path, before) = ("/sheets/{sheet}/vouchers/4/sale", stored_rows())
  expect town.technician.client.delete(path).status() == 403
  expect anonymous().delete(path).status() == 401
  expect njeri.client.call("DELETE", path, `{"number":5}`).status() == 400
  expect njeri.client.delete("{path}?reason=slip").status() == 400
  for number in [0, 11] {
    expect scenes.undo_sale(njeri.client, sheet, number).status() == 404
  }

  expect scenes.undo_sale(town.admin, "missing", 4).status() == 404
  expect stored_rows() == before and listed(town, sheet, 4).status is :sold
}

test "a shop undoes its own mistaken sales, and none that a customer or another shop has" {
  with_server(() => {
    town = set_up()
    njeri = add_account(town.admin, "njeri", "shop")
    sheet = new_sheet(town, njeri, size: 10, price: 2000, commission: 200)
    printed_seven = code_on(town, sheet, 7)
    undo_a_slip(town, njeri, sheet)
    activate_two(town, njeri, sheet, printed_seven)
    share_the_sheet(town, njeri, sheet)
    ask_wrongly(town, njeri, sheet)
  })
}

test "an old sale can be undone unless it was activated, and only the latest undo shows" {
  with_server(() => {
    town = set_up()
    sheet = new_sheet(town, town.ann)
    expect scenes.sell(town.ann, sheet, 1).status() == 200
    first = undone(town, town.ann.client, sheet, 1)
    code = code_on(town, sheet, 2)
    expect scenes.sell(town.ann, sheet, 1).status() == 200 and enter(code).status() == 200

    move_clock(29 * day)
    expect inquire(code).text_at("status") == "expired"
    expect refusal(town.ann.client, sheet, 2) == "activated"
    latest = undone(town, town.admin, sheet, 1)
    expect latest.undone_by != first.undone_by and latest.undone_at != first.undone_at
  })
}

test "a sale that's on a statement can't be undone, and a later one can, whatever the clock does" {
  with_server(() => {
    town = set_up()
    (ann, sheet) = (town.ann, new_sheet(town, town.ann, price: 2000, commission: 200))
    expect scenes.sell(ann, sheet, 2).status() == 200 and bill(town.admin, ann).status() == 201
    move_clock(each(-1h, 1h))
    for number in [1, 3] { expect scenes.sell(ann, sheet, number).status() == 200 }

    for client in [ann.client, town.admin] { expect refusal(client, sheet, 2) == "billed" }

    _ = undone(town, ann.client, sheet, 1)
    expect totals_in(bill(town.admin, ann)) == (1, 2000, 200, 1800)
    expect refusal(ann.client, sheet, 3) == "billed"

    // The other shop isn't told what's on this one's statements.
    expect pass_on(ann.client, sheet, town.bo).status() == 201
    expect refusal(town.bo.client, sheet, 2) == "other_shop"
  })
}

test "a sale that a statement left out for want of a price can be undone" {
  with_server(() => {
    town = set_up()
    (ann, unpriced) = (town.ann, new_sheet(town, town.ann))
    for sheet in [unpriced, new_sheet(town, ann, price: 2000, commission: 200)] {
      expect scenes.sell(ann, sheet, 1).status() == 200
    }

    expect bill(town.admin, ann).status() == 201
    expect price_sheet(town.admin, unpriced, 500, 0).status() == 200
    _ = undone(town, ann.client, unpriced, 1)
    expect bill(town.admin, ann).text_at("error") == "nothing_to_bill"
  })
}

test "a theft report cancels a voucher that was undone before it, and none is undone after it" {
  with_server(() => {
    town = set_up()
    (ann, sheet) = (town.ann.client, new_sheet(town, town.ann))
    for number in [1, 2] { expect scenes.sell(town.ann, sheet, number).status() == 200 }

    _ = undone(town, ann, sheet, 1)
    expect report_theft(ann, town.ann).int_at("canceled") == 2
    for client in [ann, town.admin] { expect refusal(client, sheet, 2) == "stolen" }

    canceled = scenes.undo_sale(ann, sheet, 3)
    expect canceled.status() == 200 and canceled.body == `{"number":3,"status":"canceled"}`
    expect statuses(town, sheet) == "canceled sold canceled"
    expect enter(code_on(town, sheet, 2)).status() == 200
  })
}

// test/busy_shops.stet does this with a sheet of 500.
test "an undo that races its customer's first entry leaves the voucher sold and its pass whole" {
  with_server(() => {
    town = set_up()
    sheet = new_sheet(town, town.ann, size: 1)
    code = code_on(town, sheet, 1)
    expect scenes.sell(town.ann, sheet, 1).status() == 200
    replies = simulate(only: [], () => tasks.map_index(2, at => match at {
      0 => scenes.undo_sale(town.ann.client, sheet, 1)
      else => enter(code)
    }))

    was_undone = listed(town, sheet, 1).undone_by is not none
    expect if was_undone {
      replies[0].status() == 200
    } else {
      replies[0].text_at("error") == "activated"
    }

    expect replies[1].int_at("seconds_left") == 3600 and is_online(town.admin)
    expect inquire(code).text_at("ends_at") == replies[1].text_at("ends_at")
    expect statuses(town, sheet) == "sold" and balance(town.admin, town.ann).unpriced_sales == 1
  })
}

test "an undo that races a statement or a theft report either comes first or is refused" {
  with_server(() => {
    town = set_up()
    sheet = new_sheet(town, town.ann, size: 1, price: 2000, commission: 200)
    expect scenes.sell(town.ann, sheet, 1).status() == 200
    replies = simulate(only: [], () => tasks.map_index(3, at => match at {
      0 => scenes.undo_sale(town.ann.client, sheet, 1)
      1 => bill(town.admin, town.ann)
      else => report_theft(town.admin, town.ann)
    }))

    outcome =
      (statuses(town, sheet), balance(town.admin, town.ann).billed, replies[2].int_at("canceled"))
    if replies[0].status() == 200 {
      expect outcome == ("canceled", 0, 1)
    } else {
      expect replies[0].text_at("error") is "billed" | "stolen" and outcome == ("sold", 1800, 0)
    }
  })
}

test "whatever fails, an undo is saved whole or not at all, and is kept once it's acknowledged" {
  set_time_limit(5m)
  with_server(() => {
    town = set_up()
    sheet = new_sheet(town, town.ann, size: 1)
    expect scenes.sell(town.ann, sheet, 1).status() == 200
    reply = simulate(() => scenes.undo_sale(town.ann.client, sheet, 1))

    power_loss()
    start([])
    voucher = listed(town, sheet, 1)
    expect (voucher.status is :unsold) == (voucher.undone_by == town.ann.id)
    if reply.end is :status(200) { expect voucher.status is :unsold }
  })
}
