// The rules that every change follows, whichever route makes it, including any that's added later.
// A rule is enforced in one of three ways:
//
// - Most are checked at each change by `keeps_rule`, and proved by the `proved require kept` after
//   it. Without that line, a rule would only be checked. Each has its own, so that a proof that
//   fails points at its rule.
// - A `guard_rule` is checked at each change, and isn't proved.
// - Those under `if not tx.skips_proof` are proved, and never run.
//
// The rules do their own counting, and repeat the 72 hours, so that a slip in a handler can't
// change them too.
part of state

pub State is saved_state.Stored {
  keeps_members = true

  fn rules(before: State, after: State, edit tx: Tx) {
    // A new table won't compile until it's listed here.
    State {
      masts: _,
      sheets: _,
      handovers: _,
      codes: _,
      sales: _,
      undos: _,
      thefts: _,
      passes: _,
      outages: _,
      statements: _,
      lines: _,
      billed_sales: _,
      payments: _,
    } = after

    // Records of every kind
    var kept = tx.keeps_rule("records are final", records_are_final(before, after))
    proved require kept

    // Sheets and handovers
    kept = tx.keeps_rule("only staff issue a sheet", staff_issue(before, after, tx))
    proved require kept
    kept = tx.keeps_rule("only staff price a sheet", staff_price(before, after, tx))
    proved require kept
    kept = tx.keeps_rule("a sheet's terms are fixed", terms_are_fixed(before, after))
    proved require kept
    kept = tx.keeps_rule("only its shop or staff change a sheet", holder_changes(before, after, tx))
    proved require kept
    kept = tx.keeps_rule("codes are issued with their sheet", codes_are_issued(before, after))
    proved require kept
    kept = tx.keeps_rule("a sheet moves by a handover", trails_match(before, after, tx))
    proved require kept

    // Sales and undos
    kept = tx.keeps_rule("a sale is its holder's", holder_sells(before, after, tx))
    proved require kept
    kept = tx.keeps_rule("an activated sale stands", activated_sales_stand(before, after))
    proved require kept
    kept = tx.keeps_rule("a billed sale stands", billed_sales_stand(before, after))
    proved require kept
    kept = tx.keeps_rule("an undo is its seller's", seller_undoes(before, after, tx))
    proved require kept
    kept = tx.keeps_rule("an undo is on record", undos_match(before, after, tx))
    proved require kept
    tx.guard_rule("no more is billed than is sold", bills_are_covered(before, after))

    // Thefts
    kept = tx.keeps_rule("a theft is final", thefts_are_final(before, after))
    proved require kept
    kept = tx.keeps_rule("a stolen sheet has a report", marks_are_reported(before, after))
    proved require kept
    kept = tx.keeps_rule("a theft report is its shop's", shop_reports(before, after, tx))
    proved require kept
    kept = tx.keeps_rule("a theft report covers the whole stock", stock_is_covered(before, after))
    proved require kept

    // Outages
    kept = tx.keeps_rule("an outage keeps its start", starts_are_fixed(before, after))
    proved require kept
    kept =
      tx.keeps_rule("an outage is a technician's report", technicians_report(before, after, tx))
    proved require kept
    kept = tx.keeps_rule("only staff end a long outage", staff_end_long_outages(before, after, tx))
    proved require kept

    // Passes
    kept = tx.keeps_rule("a pass is paid for", passes_are_paid_for(before, after))
    proved require kept
    kept = tx.keeps_rule(
      "a pass gains only what's repaid",
      time_is_kept(before, after, tx.now.seconds()),
    )
    proved require kept
    kept = tx.keeps_rule("repaid time is an outage's", repayments_add_up(before, after))
    proved require kept

    // The daily allowance
    kept = tx.keeps_rule("an account keeps to its allowance", allowances_hold(before, after, tx))
    proved require kept

    // Statements and payments
    kept = tx.keeps_rule("staff make statements in turn", staff_bill(before, after, tx))
    proved require kept
    kept = tx.keeps_rule("a line is its sheet's unbilled sales", lines_are_true(before, after))
    proved require kept
    kept = tx.keeps_rule("billed sales are those on lines", billed_sales_match(before, after))
    proved require kept
    kept = tx.keeps_rule("a statement adds up its lines", statements_add_up(before, after))
    proved require kept
    kept = tx.keeps_rule("staff record and void payments", staff_take_payments(before, after, tx))
    proved require kept

    // These speak of every pass, second or payment, so they'd be too slow to run.
    if not tx.skips_proof {
      proved require ended_outages_are_repaid(before, after, tx.now.seconds())
      proved require charges_stand(before, after, tx.now.seconds())
      proved require only_staff_repay_much(before, after, tx)
      proved require receipts_count_once(before, after)
    }
  }
}

// ## Records of every kind

fn records_are_final(before: State, after: State) -> Bool {
  // A sale is never edited, but an undo removes one. The rules on undos say when it may.
  no_sale_is_edited =
    after.sales.all_changes(before.sales, (_, old_sale, sale) => old_sale is none or sale is none)

  // An outage is final once it has ended. Until then, `starts_are_fixed` covers it.
  ended_outages_stay = after.outages.all_old_rows(before.outages, outage => outage.end is none)

  no_sale_is_edited
    and ended_outages_stay
    and after.masts.all_old_rows(before.masts, _ => false)
    and after.handovers.all_old_rows(before.handovers, _ => false)
    and after.thefts.all_old_rows(before.thefts, _ => false)
    and after.codes.all_old_rows(before.codes, _ => false)
    and after.statements.all_old_rows(before.statements, _ => false)
    and after.lines.all_old_rows(before.lines, _ => false)
}

// ## Sheets and handovers

fn staff_issue(before: State, after: State, tx: Tx) -> Bool {
  access.is_staff(tx.role)
    or after.sheets.all_changes(before.sheets, (_, old_sheet, _) => old_sheet is not none)
}

fn staff_price(before: State, after: State, tx: Tx) -> Bool {
  access.is_staff(tx.role) or after.sheets.all_changes(before.sheets, (_, old_sheet, sheet) => {
    sheet?.pricing == old_sheet?.pricing
  })
}

fn terms_are_fixed(before: State, after: State) -> Bool {
  after.sheets.all_changes(before.sheets, (_, old_sheet, sheet) => {
    known = old_sheet else return true
    saved = sheet else return false
    saved.minutes == known.minutes
      and saved.size == known.size
      and saved.issued_at == known.issued_at
      and (known.pricing is none or saved.pricing == known.pricing)
  })
}

fn holder_changes(before: State, after: State, tx: Tx) -> Bool {
  after.sheets.all_old_rows(before.sheets, sheet => acts_for(sheet.holder, tx))
}

fn acts_for(shop: Str, tx: Tx) -> Bool { shop == tx.user_id or access.is_staff(tx.role) }

// A code that was added later, or past the end of its sheet, would be time that nobody paid for.
fn codes_are_issued(before: State, after: State) -> Bool {
  after.codes.all_changes(before.codes, (id, _, _) => {
    not before.sheets.has(id.0)
      and after.sheets.get(id.0) is some(sheet)
      and 1 <= id.1 <= sheet.size
  })
}

// Each change of holder goes on the end of the sheet's trail, and nothing else does.
fn trails_match(before: State, after: State, tx: Tx) -> Bool {
  moves_are_recorded = after.sheets.all_changes(before.sheets, (id, old_sheet, sheet) => {
    if old_sheet is none or sheet?.holder == old_sheet?.holder { return true }
    next = (id, before.handovers.count_under(id))
    after.handovers.has(next) and not before.handovers.has(next)
  })

  records_are_true = after.handovers.all_changes(before.handovers, ((id, place), _, row) => {
    handover = row else return false
    place == before.handovers.count_under(id)
      and before.sheets.get(id)?.holder == handover.from
      and after.sheets.get(id)?.holder == handover.to
      and handover.from != handover.to
      and handover.recorded_by == tx.user_id
      and handover.at == tx.now
  })

  moves_are_recorded and records_are_true
}

// ## Sales and undos

// A sale is credited to the shop that holds the voucher. That shop or staff record it, or else the
// customer does, by activating it.
fn holder_sells(before: State, after: State, tx: Tx) -> Bool {
  after.sales.all_changes(before.sales, (id, _, row) => {
    sale = row else return true
    sheet = before.sheets.get(id.0) else return false
    1 <= id.1 <= sheet.size
      and sale.shop == sheet.holder
      and sale.at == tx.now
      and sale.billed_before == after.billed_to(sale.shop, id.0)
      and (acts_for(sheet.holder, tx) or after.passes.has(id))
  })
}

fn activated_sales_stand(before: State, after: State) -> Bool {
  after.sales.all_changes(
    before.sales,
    (id, _, sale) => sale is not none or not after.passes.has(id),
  )
}

// That includes a sale which the same change bills.
fn billed_sales_stand(before: State, after: State) -> Bool {
  after.sales.all_changes(before.sales, (id, old_sale, _) => {
    undone = old_sale else return true
    not before.is_billed(id)
      and after.billed_to(undone.shop, id.0) == before.billed_to(undone.shop, id.0)
  })
}

// The shop that's credited with a sale, or staff, undo it, and only while that shop has the sheet.
fn seller_undoes(before: State, after: State, tx: Tx) -> Bool {
  after.sales.all_changes(before.sales, (id, old_sale, _) => {
    undone = old_sale else return true
    acts_for(undone.shop, tx) and before.sheets.get(id.0)?.holder == undone.shop
  })
}

// Each sale that's removed leaves who did it and when, and nothing else changes that record.
fn undos_match(before: State, after: State, tx: Tx) -> Bool {
  removals_are_recorded = after.sales.all_changes(before.sales, (id, _, sale) => {
    sale is not none or after.undos.get(id) == (Undo { by: tx.user_id, at: tx.now })
  })

  records_are_true = after.undos.all_changes(before.undos, (id, _, _) => {
    before.sales.has(id) and not after.sales.has(id)
  })

  removals_are_recorded and records_are_true
}

// This doesn't rely on `is_billed`. If an undo left a count ahead of its sales, the shop would have
// paid for an unsold voucher, and its next sale would be skipped.
fn bills_are_covered(before: State, after: State) -> Bool {
  after.sales.all_changes(before.sales, (id, old_sale, _) => {
    undone = old_sale else return true
    after.billed_to(undone.shop, id.0) <= after.sales_by(undone.shop, id.0)
  })
}

// ## Thefts

// A stolen sheet stays as it is, apart from being priced, and no sale on it is made or undone.
fn thefts_are_final(before: State, after: State) -> Bool {
  sheets_stay = after.sheets.all_changes(before.sheets, (_, old_sheet, sheet) => {
    known = old_sheet else return true
    known.theft is none or sheet == Sheet { ..known, pricing: sheet?.pricing }
  })

  sheets_stay
    and after.sales.all_changes(before.sales, (id, _, _) => before.sheets.get(id.0)?.theft is none)
}

// A sheet is marked only by a report that's being made now, for the shop that holds it.
fn marks_are_reported(before: State, after: State) -> Bool {
  after.sheets.all_changes(before.sheets, (_, old_sheet, sheet) => {
    saved = sheet else return true
    theft_id = saved.theft else return true
    if old_sheet?.theft == theft_id { return true }
    old_sheet?.holder == saved.holder
      and after.thefts.has((saved.holder, theft_id))
      and not before.thefts.has((saved.holder, theft_id))
  })
}

fn shop_reports(before: State, after: State, tx: Tx) -> Bool {
  after.thefts.all_changes(before.thefts, ((shop, _), _, theft) => {
    acts_for(shop, tx) and theft?.reported_by == tx.user_id and theft?.at == tx.now
  })
}

fn stock_is_covered(before: State, after: State) -> Bool {
  after.thefts.all_changes(before.thefts, ((shop, _), _, _) => {
    held = after.sheets.all_with_key(it => it.holder, shop).keys()
    held.all(id => after.sheets.get(id)?.theft is not none)
  })
}

// ## Outages

// All that can happen to an outage that's still going on is that it ends.
fn starts_are_fixed(before: State, after: State) -> Bool {
  after.outages.all_changes(before.outages, (_, old_outage, outage) => {
    known = old_outage else return true
    outage is some(saved) and saved == Outage { ..known, end: saved.end }
  })
}

// A technician or staff report each start and end, under their own name, and never ahead of time.
fn technicians_report(before: State, after: State, tx: Tx) -> Bool {
  now = tx.now.seconds()
  after.outages.all_changes(before.outages, ((mast, _), old_outage, outage) => {
    saved = outage else return false
    is_start_valid = old_outage is not none
      or (after.masts.has(mast)
        and saved.from <= now
        and saved.reported_by == tx.user_id
        and saved.reported_at == tx.now)
    is_end_valid = saved.end is not some(end)
      or (saved.from <= end.until <= now and end.reported_by == tx.user_id)
    access.is_technician_or_staff(tx.role) and is_start_valid and is_end_valid
  })
}

// That includes an outage that's first reported with its end.
fn staff_end_long_outages(before: State, after: State, tx: Tx) -> Bool {
  access.is_staff(tx.role) or after.outages.all_changes(before.outages, (_, _, outage) => {
    saved = outage else return true
    saved.end is not some(end) or end.until - saved.from <= 72 * 3_600
  })
}

// ## Passes

// A pass is for a sold voucher, has its sheet's minutes, and is never removed.
fn passes_are_paid_for(before: State, after: State) -> Bool {
  after.passes.all_changes(before.passes, (id, old_pass, pass) => {
    if old_pass is some(known) { return pass?.meter.bought == known.meter.bought }
    after.sales.has(id)
      and pass is some(saved)
      and after.sheets.get(id.0) is some(sheet)
      and saved.meter.bought == sheet.minutes * 60
  })
}

// A new pass starts now, with all of its time. After that, a change adds just what it repays. A
// meter that's set ahead would run for free until the clock caught up.
fn time_is_kept(before: State, after: State, now: Time) -> Bool {
  after.passes.all_changes(before.passes, (_, old_pass, pass) => {
    saved = pass?.meter else return false
    known = old_pass?.meter else Meter(saved.bought, now)
    saved.repaid >= known.repaid
      and saved.seconds_left(now) - known.seconds_left(now) == saved.repaid - known.repaid
      and max(saved.as_of, now) == max(known.as_of, now)
  })
}

fn repayments_add_up(before: State, after: State) -> Bool {
  after.passes.total_change(before.passes, pass => pass.meter.repaid)
    == after.outages.total_change(before.outages, outage => outage.end?.seconds_repaid else 0)
}

// ## The daily allowance

// These are the rows that an account could add without end. The rest are limited by the sheets that
// staff issue, and so is a theft report that cancels something.
fn allowances_hold(before: State, after: State, tx: Tx) -> Bool {
  if access.is_staff(tx.role) { return true }

  today = authorship(tx.user_id, tx.now)
  handovers_fit = after.handovers.all_changes(before.handovers, (_, _, _) => {
    after.handovers.count_by(it => it.author, today) <= access.daily_allowance
  })

  thefts_fit = after.thefts.all_changes(before.thefts, (_, _, theft) => {
    (theft?.canceled else 0) > 0
      or after.thefts.count_by(it => it.author, today) <= access.daily_allowance
  })

  outages_fit = after.outages.all_changes(before.outages, (_, old_outage, _) => {
    old_outage is not none
      or after.outages.count_by(it => it.author, today) <= access.daily_allowance
  })

  handovers_fit and thefts_fit and outages_fit
}

// ## Statements and payments

fn staff_bill(before: State, after: State, tx: Tx) -> Bool {
  after.statements.all_changes(before.statements, ((shop, number), _, row) => {
    statement = row else return false
    access.is_staff(tx.role)
      and number == before.statements.count_under(shop) + 1
      and statement.made_by == tx.user_id
      and statement.at == tx.now
  })
}

// A line is on a new statement, and bills the rest of that shop's sales from its sheet.
fn lines_are_true(before: State, after: State) -> Bool {
  after.lines.all_changes(before.lines, ((shop, number, sheet), _, row) => {
    line = row else return false
    pricing = before.sheets.get(sheet)?.pricing else return false
    after.statements.has((shop, number))
      and not before.statements.has((shop, number))
      and line.sold > 0
      and line.sold == before.sales_by(shop, sheet) - before.billed_to(shop, sheet)
      and line.gross == line.sold * pricing.price
      and line.commission == line.sold * pricing.commission
  })
}

// A count that fell behind its lines would bill a sale twice, and one that ran ahead would skip
// one.
fn billed_sales_match(before: State, after: State) -> Bool {
  lines_are_counted = after.lines.all_changes(before.lines, ((shop, _, sheet), _, _) => {
    after.billed_to(shop, sheet) == before.sales_by(shop, sheet)
  })

  counts_have_lines = after.billed_sales.all_changes(before.billed_sales, ((shop, sheet), _, _) => {
    id = (shop, before.next_statement(shop), sheet)
    after.lines.has(id) and not before.lines.has(id)
  })

  lines_are_counted and counts_have_lines
}

fn statements_add_up(before: State, after: State) -> Bool {
  after.statements.all_changes(before.statements, (id, _, statement) => {
    totals = statement?.totals else return false
    totals.sold > 0
      and after.lines.all_changes(before.lines, ((shop, number, _), _, _) => (shop, number) == id)
      and after.lines.total_change(before.lines, sold_of) == totals.sold
      and after.lines.total_change(before.lines, gross_of) == totals.gross
      and after.lines.total_change(before.lines, commission_of) == totals.commission
  })
}

// All that can happen to a payment is that it's voided, once.
fn staff_take_payments(before: State, after: State, tx: Tx) -> Bool {
  after.payments.all_changes(before.payments, (_, old_payment, payment) => {
    saved = payment else return false
    access.is_staff(tx.role)
      and if old_payment is some(known) {
        known.voided_by is none and saved == Payment { ..known, voided_by: tx.user_id }
      } else {
        saved.recorded_by == tx.user_id and saved.at == tx.now and saved.voided_by is none
      }
  })
}

// ## The rules that are only proved

// The change that ends an outage repays every pass for it, and records how many and how much.
spec fn ended_outages_are_repaid(before: State, after: State, now: Time) -> Bool {
  every mast: Text, id: Text {
    if before.outages.row((mast, id))?.end is none
        and after.outages.row((mast, id)) is some(outage)
        and outage.end is some(end) {
      outage.from <= end.until
        and is_repaid_in_full(
          before,
          after,
          mast,
          Period { from: outage.from, until: end.until },
          end,
          now,
        )
    }
  }
}

spec fn is_repaid_in_full(
  before: State,
  after: State,
  mast: Str,
  period: Period,
  end: OutageEnd,
  now: Time,
) -> Bool {
  all_are_repaid = every id: VoucherId {
    if before.passes.row(id) is some(known) {
      after.passes.row(id) is some(saved) and is_made_good(known, saved, mast, period, now)
    }
  }

  all_are_repaid
    and after.passes.sum_change(before.passes, pass => Int(pass.is_owed(mast, period)))
      == -end.passes_extended
    and after.passes.sum_change(before.passes, pass => pass.meter.repaid) == end.seconds_repaid
}

// Any other change repays nothing, and leaves when and where each pass has run as it was.
spec fn charges_stand(before: State, after: State, now: Time) -> Bool {
  ends_no_outage = every mast: Text, id: Text {
    after.outages.row((mast, id))?.end == before.outages.row((mast, id))?.end
  }

  every id: VoucherId, place: Text, time: Int {
    if ends_no_outage and time < now and before.passes.row(id) is some(known) {
      after.passes.row(id) is some(saved)
        and saved.meter.repaid == known.meter.repaid
        and saved.meter.is_charged(place, time) == known.meter.is_charged(place, time)
    }
  }
}

// Whatever anyone else sends, no pass gets back more than 72 hours by it.
spec fn only_staff_repay_much(before: State, after: State, tx: Tx) -> Bool {
  every id: VoucherId {
    if not access.is_staff(tx.role) and before.passes.row(id) is some(known) {
      after.passes.row(id) is some(saved) and saved.meter.repaid - known.meter.repaid <= 72 * 3_600
    }
  }
}

// No new payment has the reference of another that counts, whichever shop that's for.
spec fn receipts_count_once(before: State, after: State) -> Bool {
  every id: (Text, Text), other_id: (Text, Text) {
    if before.payments.row(id) is none
        and after.payments.row(id) is some(new)
        and after.payments.row(other_id) is some(other)
        and other.reference.lower_ascii() == new.reference.lower_ascii() {
      other_id == id or other.voided_by is not none
    }
  }
}
