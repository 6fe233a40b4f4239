// A plain model of the whole register, beside a server that it reaches only by its routes. Each
// action sends a request, checks the reply against the model, and then updates the model.
import json
import server/scenarios { Reply, anonymous, day, wait }
import /src/scenes {
  Account, Figures, Town, balance, bill, code_on, end_outage, enter, inquire, is_refused, new_sheet,
  pass_on, pay, price_sheet, report_ongoing, report_outage, report_theft, sell, set_up, totals_in,
  undo_sale, void_payment,
}
import ./pass { Choice, ModelPass }

const masts: [Str; 2] = ["kibera", "mathare"]

// Who sends a request. The admin stands for staff.
pub type Actor = admin | technician | shop(Choice)

// Those whose role lets them act on a sheet, and on an outage.
pub type Seller = Actor where it is not :technician
pub type Reporter = Actor where it is not :shop(_)

pub data ModelVoucher {
  code: Text,
  sold_by: Int? = none,
  pass: ModelPass? = none,
  is_billed: Bool = false,
  undone_by: Text? = none,
}

pub data ModelPrice { commission: Int, due: Int }

pub data ModelSheet {
  id: Text,
  holder: Int,
  is_stolen: Bool = false,
  vouchers: List<ModelVoucher>,
  price: ModelPrice? = none,
}

pub data ModelPayment { id: Text, shop: Int, amount: Int, receipt: Int, is_voided: Bool = false }
pub data Ongoing { id: Text, mast: Int, from: Int }

pub data World {
  town: Town,
  admin_id: Text,
  now: Int,
  sheets: List<ModelSheet>,
  ongoing: List<Ongoing> = [],
  statements_made: [Int; 2] = [0, 0],
  payments: List<ModelPayment> = [],
}

// Each shop starts with a sheet of two vouchers for a minute.
pub fn World.new() -> World {
  town = set_up()
  var sheets = List<ModelSheet>()
  for holder, shop in [town.ann, town.bo] {
    id = new_sheet(town, shop, minutes: 1, size: 2)
    vouchers = [1, 2].map(number => ModelVoucher { code: code_on(town, id, number) })
    sheets.push(ModelSheet { id, holder, vouchers })
  }

  admin_id = anonymous().post("/login", "name=owner&password=owner+password", :form).text_at("id")
  World { town, admin_id, now: Clock.now().seconds(), sheets }
}

fn World.shop(self, shop: Int) -> Account {
  if shop == 0 { @town.ann } else { @town.bo }
}

fn World.account(self, actor: Actor) -> Account {
  match actor {
    :admin => Account { id: @admin_id, client: @town.admin }
    :technician => @town.technician
    :shop(shop) => @shop(shop)
  }
}

// Waits for a new second to begin, so that an action and the checks after it all fall within one.
pub fn World.next_second(edit self) {
  next = Clock.now().seconds() + 1
  wait(Moment.from_seconds(next) + 10ms - Clock.now())
  expect Clock.now().seconds() == next
  for edit sheet in @sheets {
    for edit voucher in sheet.vouchers {
      if edit voucher.pass is some(pass) {
        for time in @now..next { pass.tick(time) }
      }
    }
  }

  @now = next
}

pub fn World.sell(edit self, by: Seller, at: Int, number: Int) {
  reply = sell(@account(by), @sheets[at].id, number + 1)
  edit sheet = @sheets[at]
  if by is :shop(shop) and shop != sheet.holder {
    expect reply.status() == 404
  } else if sheet.is_stolen and sheet.vouchers[number].sold_by is none {
    expect reply.text_at("error") == "canceled"
  } else {
    expect reply.status() == 200
    sheet.vouchers[number].sold_by = sheet.vouchers[number].sold_by else sheet.holder
  }
}

pub fn World.undo(edit self, by: Seller, at: Int, number: Int) {
  caller = @account(by)
  reply = undo_sale(caller.client, @sheets[at].id, number + 1)
  edit sheet = @sheets[at]
  edit voucher = sheet.vouchers[number]
  if by is :shop(shop) and shop != sheet.holder {
    expect reply.status() == 404
  } else if voucher.sold_by is none {
    expect reply.status() == 200
  } else if voucher.pass is not none {
    expect reply.text_at("error") == "activated"
  } else if voucher.sold_by != sheet.holder {
    expect reply.text_at("error") == "other_shop"
  } else if sheet.is_stolen or voucher.is_billed {
    expect reply.text_at("error") == if sheet.is_stolen { "stolen" } else { "billed" }
  } else {
    expect reply.text_at("status") == "unsold"
    voucher.sold_by = none
    voucher.undone_by = caller.id
  }
}

pub fn World.pass_on(edit self, by: Seller, at: Int, to: Int) {
  reply = pass_on(@account(by).client, @sheets[at].id, @shop(to))
  edit sheet = @sheets[at]
  if by is :shop(shop) and shop != sheet.holder {
    expect reply.status() == 404
  } else if sheet.is_stolen or to == sheet.holder {
    expect reply.text_at("error") == if sheet.is_stolen { "stolen" } else { "same_shop" }
  } else {
    expect reply.status() == 201
    sheet.holder = to
  }
}

pub fn World.report_theft(edit self, by: Seller, shop: Int) {
  reply = report_theft(@account(by).client, @shop(shop))
  if by is :shop(other) and other != shop {
    expect reply.status() == 404
    return
  }

  var canceled = 0
  for edit sheet in @sheets {
    if sheet.holder != shop or sheet.is_stolen { continue }
    sheet.is_stolen = true
    canceled += sheet.vouchers.count(voucher => voucher.sold_by is none)
  }

  expect reply.int_at("canceled") == canceled
}

pub fn World.enter(edit self, at: Int, number: Int, device: Int, mast: Int) {
  edit sheet = @sheets[at]
  edit voucher = sheet.vouchers[number]
  reply = enter(voucher.code, "phone-{device}", masts[mast])
  var pass = voucher.pass else ModelPass {}
  if sheet.is_stolen and voucher.sold_by is none {
    expect reply.text_at("error") == "canceled"
  } else if pass.left == 0 {
    expect reply.text_at("error") == "expired"
  } else {
    expect reply.int_at("seconds_left") == pass.left
    expect pass.enter(device, mast)
    voucher.pass = pass
    voucher.sold_by = voucher.sold_by else sheet.holder
  }
}

fn World.expect_repaid(edit self, reply: Reply, mast: Int, from: Int, until: Int) {
  var repaid = List<Int>()
  for edit sheet in @sheets {
    for edit voucher in sheet.vouchers {
      if edit voucher.pass is some(pass) { repaid.push(pass.repay(mast, from, until)) }
    }
  }

  expect reply.int_at("passes_extended") == repaid.count(seconds => seconds > 0)
  expect reply.int_at("seconds_repaid") == repaid.sum()
}

// Checks the reply to a report that gives an outage its end. Returns whether it was accepted.
fn World.expect_repaid_or_refused(
  edit self,
  reply: Reply,
  by: Reporter,
  mast: Int,
  from: Int,
  until: Int,
) -> Bool {
  length = (until - from) * 1s
  if length < 0s or length > 90 * day {
    expect reply.text_at("error") == "bad_period"
    return false
  }

  if length > 72h and by is :technician {
    expect is_refused(reply, 403, "needs_staff")
    return false
  }

  @expect_repaid(reply, mast, from, until)
  true
}

pub fn World.report_outage(edit self, by: Reporter, mast: Int, ended_ago: Int, length: Int) {
  (from, until) = (@now - ended_ago - length, @now - ended_ago)
  client = @account(by).client
  reply = report_outage(client, Moment.from_seconds(from), Moment.from_seconds(until), masts[mast])
  _ = @expect_repaid_or_refused(reply, by, mast, from, until)
}

pub fn World.begin_outage(edit self, by: Reporter, mast: Int, began_ago: Int) {
  from = @now - began_ago
  id = report_ongoing(@account(by).client, Moment.from_seconds(from), masts[mast]).text_at("id")
  @ongoing.push(Ongoing { id, mast, from })
}

pub fn World.end_outage(edit self, by: Reporter, at: Int, ended_ago: Int?) {
  Ongoing { id, mast, from } = copy @ongoing[at]
  until = @now - (ended_ago else 0)
  sent_end = ended_ago.map(_ => Moment.from_seconds(until))
  reply = end_outage(@account(by).client, id, sent_end, masts[mast])
  if @expect_repaid_or_refused(reply, by, mast, from, until) { @ongoing.remove(at) }
}

pub fn World.price(edit self, at: Int, price: ModelPrice) {
  reply = price_sheet(@town.admin, @sheets[at].id, price.commission + price.due, price.commission)
  if @sheets[at].price is none {
    expect reply.status() == 200
    @sheets[at].price = price
  } else {
    expect reply.text_at("error") == "priced"
  }
}

// This marks each voucher as it bills it, where the register only keeps counts.
pub fn World.bill(edit self, shop: Int) {
  reply = bill(@town.admin, @shop(shop))
  var billed = List<(Text, ModelPrice)>()
  for edit sheet in @sheets {
    price = sheet.price else continue
    for edit voucher in sheet.vouchers {
      if voucher.sold_by != shop or voucher.is_billed { continue }
      voucher.is_billed = true
      billed.push((sheet.id, price))
    }
  }

  if billed.is_empty() {
    expect reply.text_at("error") == "nothing_to_bill"
    return
  }

  @statements_made[shop] += 1
  expect reply.int_at("number") == @statements_made[shop] and totals_in(reply) == totals_of(billed)
  lines = @town.admin.get("/shops/{@shop(shop).id}/statements/{@statements_made[shop]}/lines")
  ids = Set.of(billed.map(sale => sale.0)).keys().sorted()
  expect lines.int_at("lines.size") == ids.size
  for at, id in ids {
    expect lines.text_at("lines.{at}.sheet") == id
    expect totals_in(lines, "lines.{at}.") == totals_of(billed.filter(sale => sale.0 == id))
  }
}

fn totals_of(sales: [(Text, ModelPrice)]) -> (Int, Int, Int, Int) {
  (commission, due) = (sales.sum(sale => sale.1.commission), sales.sum(sale => sale.1.due))
  (sales.size, commission + due, commission, due)
}

pub fn World.pay(edit self, shop: Int, amount: Int, receipt: Int, is_upper_case: Bool) {
  reference = if is_upper_case { "QAB{receipt}" } else { "qab{receipt}" }
  reply = pay(@town.admin, @shop(shop), amount, reference)
  if amount == 0 {
    expect reply.status() == 400
  } else if @payments.any(payment => payment.receipt == receipt and not payment.is_voided) {
    expect reply.text_at("error") == "duplicate_reference"
  } else {
    @payments.push(ModelPayment { id: reply.text_at("id"), shop, amount, receipt })
  }
}

pub fn World.void(edit self, shop: Int, at: Int) {
  reply = void_payment(@town.admin, @shop(shop), @payments[at].id)
  if @payments[at].shop == shop {
    expect reply.status() == 200
    @payments[at].is_voided = true
  } else {
    expect reply.status() == 404
  }
}

// Returns the status that its shop sees, and the one that its customer does.
fn ModelVoucher.statuses(self, is_stolen: Bool) -> (Text, Text) {
  if @sold_by is none {
    return if is_stolen { ("canceled", "canceled") } else { ("unsold", "unused") }
  }

  pass = @pass else return ("sold", "unused")
  if pass.left == 0 { return ("sold", "expired") }
  if pass.device_and_mast is none { ("sold", "paused") } else { ("sold", "running") }
}

data Names is json.Json { sold_by: Text?, undone_by: Text? }

pub fn World.expect_same_vouchers(self, sheet: ModelSheet) {
  path = "/sheets/{sheet.id}/vouchers"
  expect @shop(1 - sheet.holder).client.get(path).status() == 404
  listed = @shop(sheet.holder).client.get(path)
  for at, voucher in sheet.vouchers {
    (for_shop, for_customer) = voucher.statuses(sheet.is_stolen)
    expect listed.text_at("vouchers.{at}.status") == for_shop
    expect json.decode<Names>(listed.json_at("vouchers.{at}")) == (Names {
      sold_by: voucher.sold_by.map(shop => @shop(shop).id),
      undone_by: voucher.undone_by,
    })

    shown = inquire(voucher.code)
    expect shown.text_at("status") == for_customer
    if voucher.pass is some(pass) {
      expect shown.int_at("seconds_left") == pass.left
      expect shown.int_at("seconds_repaid") == pass.ticks.count(tick => tick.is_repaid)
    }
  }
}

pub fn World.expect_same_admissions(self) {
  activated = @sheets.flat_map(sheet => sheet.vouchers.filter_map(voucher => voucher.pass))
  for device in 0..2 {
    for mast in 0..2 {
      longest = activated
        .filter(pass => pass.device_and_mast == (device, mast))
        .map(pass => pass.left)
        .max()
      admission = @town.admin.get("/masts/{masts[mast]}/devices/phone-{device}")
      expect admission.json_at("is_allowed") == "{longest is not none}"
      expect admission.int_at("seconds_left") == (longest else 0)
    }
  }
}

pub fn World.expect_same_balance(self, shop: Int) {
  var billed = 0, unbilled = 0, unpriced_sales = 0, stock = 0
  for sheet in @sheets {
    for voucher in sheet.vouchers {
      if sheet.holder == shop and voucher.statuses(sheet.is_stolen).0 == "unsold" { stock += 1 }
      if voucher.sold_by != shop { continue }
      match sheet.price {
        none => unpriced_sales += 1
        some(price) if voucher.is_billed => billed += price.due
        some(price) => unbilled += price.due
      }
    }
  }

  counted = @payments.filter(payment => payment.shop == shop and not payment.is_voided)
  paid = counted.sum(payment => payment.amount)
  expect balance(@shop(shop).client, @shop(shop))
    == (Figures { billed, paid, owed: billed - paid, unbilled, unpriced_sales, stock })
}
