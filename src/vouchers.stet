// What has become of each voucher on a sheet, and recording or undoing a sale.
import error
import json { Json }
import server/http { Request, Response, SignedIn }
import server/saved_state { Tx }
import server/verbs { Verbs }
import ./inputs
import ./sheets
import ./state { database, Sale, Sheet, State, Status, Undo, VoucherId }

pub fn add_routes(edit router: http.Router<Text>) {
  router.read("GET /sheets/:id/vouchers", list)
  router.write("PUT /sheets/:id/vouchers/:number/sale", sell)
  router.write("DELETE /sheets/:id/vouchers/:number/sale", undo)
}

// Records that the sheet's shop has sold this voucher. If a sale is already on record, that stands.
pub fn record_sale(edit state: State, id: VoucherId, sheet: Sheet, now: Moment) {
  require 1 <= id.1 <= sheet.size

  match state.status(id) {
    :unsold => {
      billed_before = state.billed_to(sheet.holder, id.0)
      state.sales.insert(id, Sale { shop: sheet.holder, at: now, billed_before })
    }
    :sold => {}
    :canceled => fail error.conflict("this voucher was reported stolen", code: "canceled")
  }
}

// Makes a voucher unsold again. If it has no sale on record, nothing changes.
fn undo_sale(edit state: State, id: VoucherId, sheet: Sheet, record: Undo) {
  // An undo is refused only for one of these reasons, and never for a sale's age.
  claim fails
    == ((old state).sales.row(id) is some(sale)
      and ((old state).passes.has(id)
        or sale.shop != sheet.holder
        or sheet.theft is not none
        or (old state).is_billed(id)))

  claim if fails or not (old state).sales.has(id) { identical(state, old state) }
  claim if succeeds { not state.sales.has(id) }

  // No customer's pass is touched, and no code or other sale.
  claim identical(state.passes, (old state).passes)
  claim every other: VoucherId { state.code_of(other) == (old state).code_of(other) }
  claim state.sales.differs_only_at((old state).sales, id)

  sale = state.sales.get(id) else return
  if state.passes.has(id) {
    fail error.conflict("this voucher's code has been activated", code: "activated")
  }

  if sale.shop != sheet.holder {
    fail error.conflict("this sale is credited to another shop", code: "other_shop")
  }

  // Either its theft report would cancel a code that was sold, or the thief could use unsold stock.
  if sheet.theft is not none {
    fail error.conflict("this sheet was reported stolen", code: "stolen")
  }

  // A statement never changes, so it would be left billing an unsold voucher.
  if state.is_billed(id) {
    fail error.conflict("this sale is already on a statement", code: "billed")
  }

  state.sales.remove(id)
  state.undos.put(id, record)
}

data VoucherView is Json {
  number: Int,
  status: Status,
  sold_by: Text?,
  sold_at: Moment?,
  undone_by: Text?,
  undone_at: Moment?,
}

data Vouchers is Json { vouchers: List<VoucherView> }

fn view(state: State, id: VoucherId) -> VoucherView {
  (sale, undone) = (state.sales.get(id), state.undos.get(id))
  VoucherView {
    number: id.1,
    status: state.status(id),
    sold_by: sale?.shop,
    sold_at: sale?.at,
    undone_by: undone?.by,
    undone_at: undone?.at,
  }
}

fn list(caller: SignedIn<Text>, request: Request, id: Str) -> Vouchers {
  database.read(request, state => {
    sheet = sheets.find(state, id, caller.id, caller.role)
    Vouchers { vouchers: List.filled_by(sheet.size, at => view(state, (id, at + 1))) }
  })
}

// Makes the checks that recording a sale and undoing one share, and returns the voucher's sheet.
fn check_sale_request(state: State, tx: Tx, request: Request, id: VoucherId) -> Sheet {
  sheet = sheets.find(state, id.0, tx.user_id, tx.role)
  if not (1 <= id.1 <= sheet.size) { fail error.not_found() }
  inputs.require_no_query_or_body(request)
  sheet
}

fn sell(caller: SignedIn<Text>, request: Request, id: Str, number: Int) -> Response {
  database.write(request, caller, (state, tx) => {
    sheet = check_sale_request(state, tx, request, (id, number))
    record_sale(edit state, (id, number), sheet, tx.now)
    http.json_of(200, view(state, (id, number)))
  })
}

fn undo(caller: SignedIn<Text>, request: Request, id: Str, number: Int) -> Response {
  database.write(request, caller, (state, tx) => {
    sheet = check_sale_request(state, tx, request, (id, number))
    undo_sale(edit state, (id, number), sheet, Undo { by: tx.user_id, at: tx.now })
    http.json_of(200, view(state, (id, number)))
  })
}
