// These tests break each rule in `State.rules` on purpose. The routes never do, so nothing else
// would notice if a rule were weakened.

fn new_sheet() -> Sheet {
  Sheet { minutes: 1, size: 2, issued_at: Moment.epoch(), holder: "ann" }
}

fn sale() -> Sale { Sale { shop: "ann", at: Moment.epoch() } }
fn pass(seconds: meter.Seconds) -> Pass { Pass { device: "phone", meter: Meter(seconds, 0) } }

// Ann holds the sheets "good" and "stolen". She has sold voucher 1 of "good", which is activated.
fn is_allowed(user_id: Str, role: access.Role, make_edit: fn(edit State)) -> Bool {
  var before = State {}
  before.sheets.insert("good", new_sheet())
  before.sheets.insert("stolen", Sheet { ..new_sheet(), theft: "report" })
  before.codes.insert(("good", 1), "code")
  before.sales.insert(("good", 1), sale())
  before.passes.insert(("good", 1), pass(60))

  var after = copy before, tx = saved_state.fake_tx(user_id, Moment.epoch(), role.rank)
  make_edit(edit after)
  saved_state.run_rules(before, after, edit tx)
  tx.broken_rule is none
}

fn staff_may(make_edit: fn(edit State)) -> Bool { is_allowed("sam", :staff, make_edit) }

test "a sale or a code is never changed or removed" {
  expect not staff_may(state => state.sales.remove(("good", 1)))
  expect not staff_may(state => state.codes.put(("good", 1), "another"))
}

test "only staff issue a sheet" {
  expect staff_may(state => state.sheets.insert("new", new_sheet()))
  expect not is_allowed("ann", :shop, state => state.sheets.insert("new", new_sheet()))
}

test "a sheet keeps its vouchers and their value" {
  expect not staff_may(state => state.sheets.put("good", Sheet { ..new_sheet(), minutes: 2 }))
  expect not staff_may(state => state.sheets.put("good", Sheet { ..new_sheet(), size: 1 }))
  expect not staff_may(state => state.sheets.remove("good"))
}

test "only its shop or staff change a sheet" {
  moved = Sheet { ..new_sheet(), holder: "bo" }
  expect is_allowed("ann", :shop, state => state.sheets.put("good", moved))
  expect staff_may(state => state.sheets.put("good", moved))
  expect not is_allowed("bo", :shop, state => state.sheets.put("good", moved))
}

test "a theft is final" {
  expect staff_may(state => state.sales.insert(("good", 2), sale()))
  expect not staff_may(state => state.sales.insert(("stolen", 2), sale()))
  expect not staff_may(state => state.sheets.put("stolen", new_sheet()))
}

test "a pass is for a sold voucher, has its sheet's minutes, and is kept" {
  expect staff_may(state => state.passes.put(("good", 1), Pass { ..pass(60), device: "laptop" }))
  expect not staff_may(state => state.passes.insert(("good", 2), pass(60)))
  expect not staff_may(state => state.passes.put(("good", 1), pass(61)))
  expect not staff_may(state => state.passes.remove(("good", 1)))
}
