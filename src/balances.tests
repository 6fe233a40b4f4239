import json
import server/scenarios { kill, start }
import ./scenes {
  Account, Figures, Town, add_account, balance, bill, code_on, enter, is_refused, new_sheet,
  pass_on, pay, price_sheet, report_theft, sell, set_up, statuses, totals_in, void_payment,
  with_server,
}

with scenarios

// The functions from here to the next test go on from each other.
fn share_a_sheet(town: Town, njeri: Account, otieno: Account) -> Text {
  sheet = new_sheet(town, njeri, size: 20, price: 2000, commission: 200)
  for number in 1..=3 { expect sell(njeri, sheet, number).status() == 200 }

  for number in [3, 4] { expect enter(code_on(town, sheet, number)).status() == 200 }

  expect njeri.client.get("/shops/{njeri.id}/balance").body
    == `{"billed":0,"paid":0,"owed":0,"unbilled":7200,"unpriced_sales":0,"stock":16}`

  expect pass_on(njeri.client, sheet, otieno).status() == 201
  for number in 4..=6 { expect sell(otieno, sheet, number).status() == 200 }

  expect balance(town.admin, njeri) is Figures { unbilled: 7200, stock: 0, .. }
  expect balance(town.admin, otieno) is Figures { unbilled: 3600, stock: 14, .. }
  sheet
}

fn bill_around_a_theft(town: Town, njeri: Account, otieno: Account, sheet: Str) {
  path = "/shops/{njeri.id}/statements"
  first = bill(town.admin, njeri)
  expect first.status() == 201 and first.int_at("number") == 1
  expect totals_in(first) == (4, 8000, 800, 7200)
  lines = njeri.client.get("{path}/1/lines")
  expect lines.int_at("lines.size") == 1 and lines.text_at("lines.0.sheet") == sheet
  expect totals_in(lines, "lines.0.") == totals_in(first)
  expect njeri.client.get("/sheets/{sheet}").status() == 404
  expect is_refused(bill(town.admin, njeri), 409, "nothing_to_bill")
  expect balance(town.admin, njeri) is Figures { billed: 7200, owed: 7200, unbilled: 0, .. }

  expect pass_on(otieno.client, sheet, njeri).status() == 201
  expect sell(njeri, sheet, 7).status() == 200
  expect report_theft(njeri.client, njeri).int_at("canceled") == 13
  expect balance(town.admin, njeri).stock == 0
  second = bill(town.admin, njeri)
  expect second.int_at("number") == 2 and totals_in(second) == (1, 2000, 200, 1800)
  expect njeri.client.get(path).json_at("statements.0") == first.body
  expect njeri.client.get("{path}/1/lines").body == lines.body

  expect town.admin.post("/accounts/{otieno.id}/disable", "").status() == 204
  last = bill(town.admin, otieno)
  expect last.int_at("number") == 1 and totals_in(last) == (2, 4000, 400, 3600)
}

fn move_a_receipt(town: Town, njeri: Account, otieno: Account) {
  mistake = pay(town.admin, njeri, 10_000, "QAB12CD34E")
  expect mistake.status() == 201 and balance(town.admin, njeri).owed == -1000
  expect pay(town.admin, otieno, 1000, "qab12cd34e").text_at("error") == "duplicate_reference"
  expect void_payment(town.admin, njeri, mistake.text_at("id")).status() == 200
  expect njeri.client.get("/shops/{njeri.id}/payments").json_at("payments.0.voided") == "true"
  expect pay(town.admin, otieno, 1000, "qab12cd34e").status() == 201
  expect void_payment(town.admin, njeri, mistake.text_at("id")).status() == 200

  for restarts in [false, true] {
    if restarts {
      kill()
      start([])
    }

    expect pay(town.admin, otieno, 1000, "qab12cd34e").text_at("error") == "duplicate_reference"
    listed = json.decode<BalancePage>(town.admin.get("/balances").body).balances
    expect listed.map(item => (copy item.shop, item.balance.value.owed))
      == [(town.ann.id, 0), (town.bo.id, 0), (njeri.id, 9000), (otieno.id, 2600)]
  }
}

fn price_late(town: Town, njeri: Account) {
  sheet = new_sheet(town, njeri, size: 5)
  for number in [1, 2] { expect sell(njeri, sheet, number).status() == 200 }

  expect report_theft(njeri.client, njeri).int_at("canceled") == 3
  expect balance(town.admin, njeri) is Figures { unpriced_sales: 2, unbilled: 0, .. }
  expect is_refused(bill(town.admin, njeri), 409, "nothing_to_bill")

  expect price_sheet(town.admin, sheet, 5000, 500).status() == 200
  expect balance(town.admin, njeri) is Figures { unpriced_sales: 0, unbilled: 9000, .. }
  expect statuses(town, sheet) == "sold sold canceled canceled canceled"
  expect price_sheet(town.admin, sheet, 5000, 500).text_at("error") == "priced"
  third = bill(town.admin, njeri)
  expect third.int_at("number") == 3 and totals_in(third) == (2, 10_000, 1000, 9000)

  expect sell(njeri, new_sheet(town, njeri, price: 0, commission: 0), 1).status() == 200
  fourth = bill(town.admin, njeri)
  expect fourth.int_at("number") == 4 and totals_in(fourth) == (1, 0, 0, 0)
}

test "two shops settle up over a shared sheet, a theft, a mistaken payment and a late price" {
  with_server(() => {
    town = set_up()
    otieno = add_account(town.admin, "otieno", "shop")
    njeri = add_account(town.admin, "njeri", "shop")
    sheet = share_a_sheet(town, njeri, otieno)
    bill_around_a_theft(town, njeri, otieno, sheet)
    move_a_receipt(town, njeri, otieno)
    price_late(town, njeri)
  })
}

test "a shop reads only its own balance, and only staff list them all" {
  with_server(() => {
    town = set_up()
    readers = [town.admin, town.ann.client, town.bo.client, town.technician.client]
    expect readers.map(reader => reader.get("/shops/{town.ann.id}/balance").status())
      == [200, 200, 404, 403]
    expect readers.map(reader => reader.get("/balances").status()) == [200, 403, 403, 403]
    expect town.admin.get("/shops/{town.technician.id}/balance").status() == 404
  })
}

test "balances come in pages by name, even if a shop joins in between" {
  with_server(() => {
    town = set_up()
    for name in ["Zawadi", "Mama & Sons", "cy", "Amani"] {
      _ = scenes.ask_for_account(town.admin, name, "shop")
    }

    limit = each(1, 2, 4, 6, 7)
    var names = List<Text>(), cursor: Text? = ""
    while copy cursor is some(from) {
      page = json.decode<BalancePage>(town.admin.get("/balances?limit={limit}&from={from}").body)
      expect page.balances.size == min(limit, 6 - names.size) and names.size < 6
      names += page.balances.map(item => item.name)
      cursor = page.next
      _ = add_account(town.admin, "aa{names.size}", "shop")
    }

    expect names == ["Amani", "ann", "bo", "cy", "Mama & Sons", "Zawadi"]
    expect town.admin.get("/balances?from=nonsense").body == town.admin.get("/balances").body
  })
}
