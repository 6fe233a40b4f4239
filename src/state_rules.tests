// These tests break each rule in `State.rules` on purpose. The routes never do, so nothing else
// would notice if a rule were weakened. Each names the rule, so that another can't stand in for it.
// The fixtures come first, and then the tests, in about the order of the rules.

// ## Rows

// Every change is made at this time.
const now = 1000
const at = Moment.from_seconds(now)

const pricing = Pricing { price: 100, commission: 10 }

fn new_sheet() -> Sheet { Sheet { minutes: 1, size: 3, issued_at: at, holder: "ann" } }
fn sale() -> Sale { Sale { shop: "ann", at, billed_before: 0 } }
fn theft() -> Theft { Theft { canceled: 1, reported_by: "ann", at } }
fn handover() -> Handover { Handover { from: "ann", to: "bo", recorded_by: "ann", at } }
fn totals(sold: Int) -> Totals { Totals { sold, gross: sold * 100, commission: sold * 10 } }
fn statement(sold: Int) -> Statement { Statement { totals: totals(sold), made_by: "sam", at } }
fn ongoing() -> Outage { Outage { from: 110, reported_by: "tom", reported_at: at } }

fn ended(until: Time, passes_extended: Int = 0, seconds_repaid: Int = 0) -> Outage {
  end = OutageEnd { until, reported_by: "tom", passes_extended, seconds_repaid }
  Outage { ..ongoing(), end }
}

fn pass(seconds: meter.Seconds = 60, began: Time = now) -> Pass {
  var meter = Meter(seconds, began)
  meter.connect("kibera", began)
  Pass { device: "phone", meter }
}

fn spent_pass() -> Pass { pass(began: 100) }

fn payment() -> Payment {
  Payment { amount: 100, reference: "QAB", recorded_by: "sam", at }
}

fn voided() -> Payment { Payment { ..payment(), voided_by: "sam" } }

// ## Registers to start from

// Ann holds the sheets "good", which she got from Bo, and "stolen". She has sold vouchers 1 and 2
// of "good", and the first of those is spent.
fn register() -> State {
  var state = State {}
  for id in ["kibera", "mathare"] { state.masts.insert(id, Mast { place: "Roof" }) }

  state.sheets.insert("good", new_sheet())
  state.handovers.insert(("good", 0), Handover { from: "bo", to: "ann", recorded_by: "bo", at })
  state.codes.insert(("good", 1), "code")
  for number in [1, 2] { state.sales.insert(("good", number), sale()) }

  state.passes.insert(("good", 1), spent_pass())
  state.sheets.insert("stolen", Sheet { ..new_sheet(), theft: "earlier" })
  state.thefts.insert(("ann", "earlier"), theft())
  state.outages.insert(("kibera", "ongoing"), ongoing())
  state.outages.insert(("mathare", "over"), ended(120))
  state
}

// "good" is priced, and Ann has been billed for one of her two sales.
fn billed_register() -> State {
  var state = register()
  set_pricing(edit state, "good", pricing)
  state.statements.insert(("ann", 1), statement(1))
  state.lines.insert(("ann", 1, "good"), totals(1))
  state.billed_sales.insert(("ann", "good"), 1)
  state
}

// Counting those in `register`, Ann has made this many handovers and theft reports today, and Tom
// this many outage reports.
fn busy_register(count: Int) -> State {
  var state = register()
  for number in 0..count { state.handovers.insert(("busy", number), handover()) }

  for number in 1..count { state.thefts.insert(("ann", "{number}"), theft()) }

  for number in 2..count { state.outages.insert(("kibera", "{number}"), ongoing()) }

  state
}

// ## Edits

fn set_pricing(edit state: State, id: Str, to: Pricing?) {
  expect state.sheets.update(id, sheet => { sheet.pricing = to })
}

fn pass_to_bo(edit state: State, record: Handover, place: Int = 1) {
  state.sheets.put("good", Sheet { ..new_sheet(), holder: "bo" })
  state.handovers.insert(("good", place), record)
}

fn undo_sale(edit state: State, by: Str, id: VoucherId = ("good", 2)) {
  state.sales.remove(id)
  state.undos.put(id, Undo { by, at })
}

fn mark_stolen(edit state: State, theft_id: Str) {
  expect state.sheets.update("good", sheet => { sheet.theft = theft_id })
}

fn report_theft(edit state: State, shop: Str, report: Theft) {
  mark_stolen(edit state, "new")
  state.thefts.insert((shop, "new"), report)
}

// Gives the spent pass back the 10 seconds from 110 to 120.
fn repay(edit state: State) {
  var repaid = spent_pass()
  expect repaid.meter.repay("kibera", Period { from: 110, until: 120 }, now) == 10
  state.passes.put(("good", 1), repaid)
}

// Bills Ann for her second sale, unless an argument says otherwise.
fn bill_ann(edit state: State, made: Statement, line: Totals, number: Int = 2, count: Int = 2) {
  state.statements.insert(("ann", number), made)
  state.lines.insert(("ann", number, "good"), line)
  state.billed_sales.put(("ann", "good"), count)
}

// ## Running the rules

// Returns the name of the first rule that the change breaks.
fn broken_from(before: State, user_id: Str, role: access.Role, make_edit: fn(edit State)) -> Text? {
  var after = copy before, tx = saved_state.fake_tx(user_id, at, role.rank)
  make_edit(edit after)
  saved_state.run_rules(before, after, edit tx)
  tx.broken_rule.map(rule => "{rule.text()}")
}

fn broken_by(user_id: Str, role: access.Role, make_edit: fn(edit State)) -> Text? {
  broken_from(register(), user_id, role, make_edit)
}

fn by_staff(make_edit: fn(edit State)) -> Text? { broken_by("sam", :staff, make_edit) }
fn by_ann(make_edit: fn(edit State)) -> Text? { broken_by("ann", :shop, make_edit) }
fn by_tom(make_edit: fn(edit State)) -> Text? { broken_by("tom", :technician, make_edit) }

fn after_billing(make_edit: fn(edit State)) -> Text? {
  broken_from(billed_register(), "sam", :staff, make_edit)
}

// Sam changes a payment from one row to another, where none is no row.
fn changing_payment(from: Payment?, to: Payment?, role: access.Role = :staff) -> Text? {
  var before = register()
  if from is some(row) { before.payments.insert(("ann", "id"), row) }
  broken_from(before, "sam", role, state => {
    if to is some(row) {
      state.payments.put(("ann", "id"), row)
    } else {
      state.payments.remove(("ann", "id"))
    }
  })
}

// ## Tests

test "what's on record is never changed" {
  rule = "records are final"
  expect by_staff(state => state.masts.put("kibera", Mast { place: "Tower" })) == rule
  expect by_staff(state => state.handovers.put(("good", 0), handover())) == rule
  expect by_staff(state => state.codes.put(("good", 1), "another")) == rule
  expect by_staff(state => state.sales.put(("good", 1), Sale { ..sale(), shop: "bo" })) == rule

  recounted = Theft { ..theft(), canceled: 0 }
  expect by_staff(state => state.thefts.put(("ann", "earlier"), recounted)) == rule
  for outage in [ended(130), ongoing()] {
    expect by_staff(state => state.outages.put(("mathare", "over"), outage)) == rule
  }
}

test "what's on record is never removed" {
  rule = "records are final"
  expect by_staff(state => state.masts.remove("kibera")) == rule
  expect by_staff(state => state.handovers.remove(("good", 0))) == rule
  expect by_staff(state => state.codes.remove(("good", 1))) == rule
  expect by_staff(state => state.thefts.remove(("ann", "earlier"))) == rule
  expect by_staff(state => state.outages.remove(("mathare", "over"))) == rule
}

test "a statement and its lines are never changed or removed" {
  rule = "records are final"
  expect after_billing(state => state.statements.put(("ann", 1), statement(2))) == rule
  expect after_billing(state => state.lines.put(("ann", 1, "good"), totals(2))) == rule
  expect after_billing(state => state.statements.remove(("ann", 1))) == rule
  expect after_billing(state => state.lines.remove(("ann", 1, "good"))) == rule
}

test "only staff issue a sheet" {
  role = each(access.Role.all)
  broken = broken_by("ann", role, state => state.sheets.insert("new", new_sheet()))
  expect broken == if role is :staff | :admin { none } else { some("only staff issue a sheet") }
}

test "a sheet keeps its vouchers and their value" {
  rule = "a sheet's terms are fixed"
  expect by_staff(state => state.sheets.put("good", Sheet { ..new_sheet(), minutes: 2 })) == rule
  expect by_staff(state => state.sheets.put("good", Sheet { ..new_sheet(), size: 1 })) == rule
  expect by_staff(state => state.sheets.remove("good")) == rule
  backdated = Sheet { ..new_sheet(), issued_at: at - 1s }
  expect by_staff(state => state.sheets.put("good", backdated)) == rule
}

test "only staff price a sheet, even a stolen one" {
  (role, id) = (each(access.Role.all), each("good", "stolen"))
  broken = broken_by("ann", role, state => set_pricing(edit state, id, pricing))
  expect broken == if role is :staff | :admin { none } else { some("only staff price a sheet") }
}

test "a sheet keeps its price and commission" {
  var before = register()
  id = each("good", "stolen")
  set_pricing(edit before, id, pricing)
  other: Pricing? =
    each(none, Pricing { ..pricing, price: 99 }, Pricing { ..pricing, commission: 9 })
  expect broken_from(before, "sam", :staff, state => set_pricing(edit state, id, other))
    == "a sheet's terms are fixed"
}

test "only its shop or staff change a sheet" {
  expect by_ann(state => pass_to_bo(edit state, handover())) is none
  by_sam = Handover { ..handover(), recorded_by: "sam" }
  expect by_staff(state => pass_to_bo(edit state, by_sam)) is none
  by_bo = Handover { ..handover(), recorded_by: "bo" }
  expect broken_by("bo", :shop, state => pass_to_bo(edit state, by_bo))
    == "only its shop or staff change a sheet"
}

test "a code is issued with its sheet, for one of its vouchers" {
  rule = "codes are issued with their sheet"
  expect by_staff(state => state.codes.insert(("good", 2), "late")) == rule
  expect by_staff(state => state.codes.insert(("missing", 1), "stray")) == rule

  number = each(0..5)
  broken = by_staff(state => {
    state.sheets.insert("new", new_sheet())
    state.codes.insert(("new", number), "fresh")
  })

  expect broken == if number is 1..=3 { none } else { some(rule) }
}

test "a sheet changes hands exactly as its trail says" {
  rule = "a sheet moves by a handover"
  expect by_ann(state => state.sheets.put("good", Sheet { ..new_sheet(), holder: "bo" })) == rule
  for record in [handover(), Handover { ..handover(), to: "ann" }] {
    expect by_ann(state => state.handovers.insert(("good", 1), record)) == rule
  }

  for record in [
    Handover { ..handover(), from: "cy" },
    Handover { ..handover(), to: "cy" },
    Handover { ..handover(), recorded_by: "bo" },
    Handover { ..handover(), at: at - 1s },
  ] {
    expect by_ann(state => pass_to_bo(edit state, record)) == rule
  }

  expect by_ann(state => pass_to_bo(edit state, handover(), place: 2)) == rule
  recorded_twice = by_ann(state => {
    for place in [1, 2] { pass_to_bo(edit state, handover(), place) }
  })

  expect recorded_twice == rule
}

test "a sale is of a real voucher, and is credited to the shop that holds it" {
  rule = "a sale is its holder's"
  expect by_ann(state => state.sales.insert(("good", 3), sale())) is none
  for wrong in [Sale { ..sale(), shop: "bo" }, Sale { ..sale(), at: at - 1s }] {
    expect by_staff(state => state.sales.insert(("good", 3), wrong)) == rule
  }

  id: VoucherId = each(("good", 0), ("good", 4), ("missing", 1))
  expect by_staff(state => state.sales.insert(id, sale())) == rule
}

test "a sale notes how many were billed before it" {
  billed_before: Int? = each(none, 0, 1, 2)
  broken = after_billing(state => state.sales.insert(("good", 3), Sale { ..sale(), billed_before }))
  expect broken == if billed_before == 1 { none } else { some("a sale is its holder's") }
}

test "anyone but its shop or staff records a sale only by activating the voucher" {
  role: access.Role = each(:shop, :technician, :gateway)
  expect broken_by("bo", role, state => state.sales.insert(("good", 3), sale()))
    == "a sale is its holder's"
  activation = broken_by("bo", role, state => {
    state.sales.insert(("good", 3), sale())
    state.passes.insert(("good", 3), pass())
  })

  expect activation is none
}

test "a sale can't be undone once its code is activated, even in the same change" {
  rule = "an activated sale stands"
  expect by_staff(state => undo_sale(edit state, "sam", ("good", 1))) == rule
  at_once = by_staff(state => {
    state.passes.insert(("good", 2), pass())
    undo_sale(edit state, "sam")
  })

  expect at_once == rule
}

test "a sale can't be undone once it's billed, even in the same change" {
  rule = "a billed sale stands"
  expect after_billing(state => undo_sale(edit state, "sam")) == rule

  var before = billed_register()
  before.sales.put(("good", 2), Sale { ..sale(), billed_before: 1 })
  expect broken_from(before, "sam", :staff, state => undo_sale(edit state, "sam")) is none
  at_once = broken_from(before, "sam", :staff, state => {
    bill_ann(edit state, statement(1), totals(1))
    undo_sale(edit state, "sam")
  })

  expect at_once == rule
}

test "an undo can't leave a shop billed for more than it has sold" {
  var before = billed_register()
  before.billed_sales.put(("ann", "good"), 2)
  before.sales.put(("good", 2), Sale { ..sale(), billed_before: 2 })
  expect broken_from(before, "sam", :staff, state => undo_sale(edit state, "sam"))
    == "no more is billed than is sold"
}

test "only its shop or staff undo a sale, and only while that shop has the sheet" {
  rule = "an undo is its seller's"
  expect by_ann(state => undo_sale(edit state, "ann")) is none
  role = each(access.Role.all)
  expect broken_by("bo", role, state => undo_sale(edit state, "bo"))
    == if role is :staff | :admin { none } else { some(rule) }

  var passed_on = register()
  pass_to_bo(edit passed_on, handover())
  for by in ["ann", "bo"] {
    expect broken_from(passed_on, by, role, state => undo_sale(edit state, by)) == rule
  }
}

test "a voucher's record of an undo changes exactly when its sale is removed" {
  rule = "an undo is on record"
  id = ("good", 2)
  expect by_ann(state => state.sales.remove(id)) == rule
  expect by_ann(state => undo_sale(edit state, "bo")) == rule
  expect by_ann(state => undo_sale(edit state, "ann", ("good", 3))) == rule
  expect by_ann(state => state.undos.insert(id, Undo { by: "ann", at })) == rule

  var before = register()
  before.undos.insert(id, Undo { by: "ann", at: at - 1s })
  expect broken_from(before, "ann", :shop, state => state.sales.remove(id)) == rule
  expect broken_from(before, "ann", :shop, state => state.undos.remove(id)) == rule
}

test "a sale on a stolen sheet can't be undone" {
  var before = register()
  before.sales.insert(("stolen", 1), sale())
  expect broken_from(before, "sam", :staff, state => undo_sale(edit state, "sam", ("stolen", 1)))
    == "a theft is final"
}

test "a theft is final" {
  rule = "a theft is final"
  expect by_staff(state => state.sales.insert(("good", 3), sale())) is none
  expect by_staff(state => state.sales.insert(("stolen", 3), sale())) == rule
  expect by_staff(state => state.sheets.put("stolen", new_sheet())) == rule
  priced_and_moved = by_staff(state => {
    state.sheets.put("stolen", Sheet { ..new_sheet(), theft: "earlier", pricing, holder: "bo" })
    state.handovers.insert(("stolen", 0), Handover { ..handover(), recorded_by: "sam" })
  })

  expect priced_and_moved == rule
}

test "a sheet is marked stolen only by a new report for the shop that held it" {
  rule = "a stolen sheet has a report"
  expect by_ann(state => report_theft(edit state, "ann", theft())) is none
  for id in ["missing", "earlier"] { expect by_ann(state => mark_stolen(edit state, id)) == rule }

  expect by_ann(state => report_theft(edit state, "bo", theft())) == rule
  moved_too = by_staff(state => {
    pass_to_bo(edit state, Handover { ..handover(), recorded_by: "sam" })
    report_theft(edit state, "bo", Theft { ..theft(), reported_by: "sam" })
  })

  expect moved_too == rule
}

test "a theft is reported by its shop or staff, under their own name" {
  rule = "a theft report is its shop's"
  (by_sam, by_bo) =
    (Theft { ..theft(), reported_by: "sam" }, Theft { ..theft(), reported_by: "bo" })
  expect by_staff(state => report_theft(edit state, "ann", by_sam)) is none
  expect broken_by("bo", :shop, state => state.thefts.insert(("cy", "new"), by_bo)) == rule
  expect by_staff(state => report_theft(edit state, "ann", theft())) == rule
  expect by_ann(state => report_theft(edit state, "ann", Theft { ..theft(), at: at - 1s })) == rule
}

test "a theft report leaves none of its shop's sheets unmarked" {
  expect by_ann(state => state.thefts.insert(("ann", "new"), theft()))
    == "a theft report covers the whole stock"
}

test "an outage that's still going on can only be ended" {
  rule = "an outage keeps its start"
  expect by_tom(state => state.outages.put(("kibera", "ongoing"), ended(110))) is none
  expect by_tom(state => state.outages.remove(("kibera", "ongoing"))) == rule
  for outage in [
    Outage { ..ongoing(), from: 111 },
    Outage { ..ongoing(), reported_by: "sam" },
    Outage { ..ongoing(), reported_at: at - 1s },
    Outage { ..ended(200), from: 200 },
  ] {
    expect by_tom(state => state.outages.put(("kibera", "ongoing"), outage)) == rule
  }
}

test "only a technician or staff report an outage, or end one" {
  (role, id) = (each(access.Role.all), each("new", "ongoing"))
  broken = broken_by("tom", role, state => state.outages.put(("kibera", id), ended(110)))
  expect broken
    == if role is :shop | :gateway { some("an outage is a technician's report") } else { none }
}

test "an outage is at a known mast, in the past, and under its reporter's name" {
  rule = "an outage is a technician's report"
  expect by_tom(state => state.outages.insert(("mathare", "new"), Outage {
    ..ended(now),
    from: now,
  })) is none

  expect by_tom(state => state.outages.insert(("kisumu", "new"), ongoing())) == rule
  expect by_staff(state => state.outages.put(("kibera", "ongoing"), ended(110))) == rule
  for outage in [
    Outage { ..ongoing(), from: now + 1 },
    Outage { ..ongoing(), reported_by: "sam" },
    Outage { ..ongoing(), reported_at: at - 1s },
    ended(109),
    ended(now + 1),
  ] {
    expect by_tom(state => state.outages.insert(("mathare", "new"), outage)) == rule
  }
}

test "only staff report or end an outage of over 72 hours" {
  role = each(access.Role.technician, :staff, :admin)
  (is_new, excess) = (each(true, false), each(0, 1))
  id = ("kibera", "long")
  outage = Outage { ..ended(now), from: now - 259_200 - excess }
  var before = register()
  if not is_new { before.outages.insert(id, Outage { ..outage, end: none }) }

  expect broken_from(before, "tom", role, state => state.outages.put(id, outage))
    == if role is :technician and excess > 0 { some("only staff end a long outage") } else { none }
}

test "a pass is for a sold voucher, has its sheet's minutes, and is kept" {
  rule = "a pass is paid for"
  moved = Pass { ..spent_pass(), device: "laptop" }
  expect by_staff(state => state.passes.put(("good", 1), moved)) is none
  expect by_staff(state => state.passes.insert(("good", 2), pass())) is none

  expect by_staff(state => state.passes.insert(("good", 3), pass())) == rule
  expect by_staff(state => state.passes.remove(("good", 1))) == rule
  (number, seconds) = (each(1, 2), each(1, 59, 61))
  expect by_staff(state => state.passes.put(("good", number), pass(seconds))) == rule
}

test "a pass can't be given a fresh meter, or one that starts early or late" {
  rule = "a pass gains only what's repaid"
  expect by_staff(state => state.passes.put(("good", 1), pass())) == rule
  for began in [now - 1, now + 1] {
    expect by_staff(state => state.passes.insert(("good", 2), pass(began: began))) == rule
  }
}

test "a pass can't have time taken away, even if it was repaid" {
  var before = register()
  repay(edit before)
  before.passes.insert(("good", 2), pass())
  id = ("good", each(1, 2))
  expect broken_from(before, "sam", :staff, state => state.passes.put(id, spent_pass()))
    == "a pass gains only what's repaid"
}

test "time is repaid only as an outage ends, and as much as its record says" {
  rule = "repaid time is an outage's"
  expect by_tom(repay) == rule
  expect by_tom(state => state.outages.put(("kibera", "ongoing"), ended(120, 1, 10))) == rule

  seconds = each(9, 10, 11)
  broken = by_tom(state => {
    repay(edit state)
    state.outages.put(("kibera", "ongoing"), ended(120, 1, seconds))
  })

  expect broken == if seconds == 10 { none } else { some(rule) }
}

test "an account adds only so many records of each kind in a day" {
  count = each(4_999, 5_000)
  before = busy_register(count)
  broken = if count < 5_000 { none } else { some("an account keeps to its allowance") }
  expect broken_from(before, "ann", :shop, state => pass_to_bo(edit state, handover())) == broken

  empty = Theft { ..theft(), canceled: 0 }
  expect broken_from(before, "ann", :shop, state => report_theft(edit state, "ann", empty))
    == broken
  expect broken_from(before, "tom", :technician, state => {
    state.outages.insert(("mathare", "new"), ongoing())
  }) == broken
}

test "only staff make a statement, under their own name, with the next number" {
  rule = "staff make statements in turn"
  role = each(access.Role.all)
  broken = broken_from(billed_register(), "sam", role, state => {
    bill_ann(edit state, statement(1), totals(1))
  })

  expect broken == if role is :staff | :admin { none } else { some(rule) }
  expect after_billing(state => bill_ann(edit state, statement(1), totals(1), number: 3)) == rule
  for made in [
    Statement { ..statement(1), made_by: "bo" },
    Statement { ..statement(1), at: at - 1s },
  ] {
    expect after_billing(state => bill_ann(edit state, made, totals(1))) == rule
  }
}

test "a line bills just its shop's unbilled sales, at its sheet's price and commission" {
  rule = "a line is its sheet's unbilled sales"
  for line in [
    totals(0),
    totals(2),
    Totals { ..totals(1), gross: 99 },
    Totals { ..totals(1), commission: 0 },
  ] {
    made = Statement { ..statement(1), totals: line }
    expect after_billing(state => bill_ann(edit state, made, line)) == rule
  }

  unpriced = by_staff(state => bill_ann(edit state, statement(2), totals(2), number: 1))
  no_statement = after_billing(state => state.lines.insert(("ann", 2, "good"), totals(1)))
  wrong_shop = after_billing(state => {
    state.statements.insert(("bo", 1), statement(1))
    state.lines.insert(("bo", 1, "good"), totals(1))
  })

  expect unpriced == rule and no_statement == rule and wrong_shop == rule
}

test "a sale counts as billed exactly when it goes on a line" {
  rule = "billed sales are those on lines"
  count = each(0, 3)
  expect after_billing(state => bill_ann(edit state, statement(1), totals(1), count: count)) == rule
  expect after_billing(state => state.billed_sales.put(("ann", "good"), count)) == rule
  expect after_billing(state => state.billed_sales.remove(("ann", "good"))) == rule
}

test "a statement has lines, and its totals are theirs" {
  rule = "a statement adds up its lines"
  for sold in [0, 1] {
    expect after_billing(state => state.statements.insert(("ann", 2), statement(sold))) == rule
  }

  right = totals(1)
  for wrong in [
    Totals { ..right, sold: 2 },
    Totals { ..right, gross: 99 },
    Totals { ..right, commission: 0 },
  ] {
    made = Statement { ..statement(1), totals: wrong }
    expect after_billing(state => bill_ann(edit state, made, right)) == rule
  }

  shared_line = after_billing(state => {
    bill_ann(edit state, statement(1), right)
    state.statements.insert(("bo", 1), statement(1))
  })

  expect shared_line == rule
}

test "only staff record or void a payment" {
  role = each(access.Role.all)
  broken = if role is :staff | :admin { none } else { some("staff record and void payments") }
  expect changing_payment(none, payment(), role) == broken
  expect changing_payment(payment(), voided(), role) == broken
}

test "a payment is under its recorder's name, and can only be voided, once" {
  rule = "staff record and void payments"
  for new in [
    voided(),
    Payment { ..payment(), recorded_by: "bo" },
    Payment { ..payment(), at: at - 1s },
  ] {
    expect changing_payment(none, new) == rule
  }

  for changed in [
    Payment { ..payment(), amount: 1 },
    Payment { ..voided(), reference: "X" },
    Payment { ..voided(), voided_by: "bo" },
  ] {
    expect changing_payment(payment(), changed) == rule
  }

  expect changing_payment(each(payment(), voided()), none) == rule
  expect changing_payment(Payment { ..voided(), voided_by: "sue" }, each(payment(), voided()))
    == rule
}
