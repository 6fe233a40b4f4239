// What has become of each voucher on a sheet, and recording a sale.
import error
import json { Json }
import server/http { Request, Response, SignedIn }
import server/verbs { Verbs }
import ./inputs
import ./sheets
import ./state { database, Sale, Sheet, State, Status, VoucherId }

pub fn add_routes(edit router: http.Router<Text>) {
  router.read("GET /sheets/:id/vouchers", list)
  router.write("PUT /sheets/:id/vouchers/:number/sale", sell)
}

// Records that the sheet's shop has sold this voucher. If a sale is already on record, that stands.
pub fn record_sale(edit state: State, id: VoucherId, sheet: Sheet, now: Moment) {
  require 1 <= id.1 <= sheet.size

  match state.status(id) {
    :unsold => {
      billed_before = state.billed_to(sheet.holder, id.0)
      state.sales.insert(id, Sale { shop: sheet.holder, at: now, billed_before })
    }
    :sold => {}
    :canceled => fail error.conflict("this voucher was reported stolen", code: "canceled")
  }
}

data VoucherView is Json { number: Int, status: Status, sold_by: Text?, sold_at: Moment? }
data Vouchers is Json { vouchers: List<VoucherView> }

fn view(state: State, id: VoucherId) -> VoucherView {
  sale = state.sales.get(id)
  VoucherView { number: id.1, status: state.status(id), sold_by: sale?.shop, sold_at: sale?.at }
}

fn list(caller: SignedIn<Text>, request: Request, id: Str) -> Vouchers {
  database.read(request, state => {
    sheet = sheets.find(state, id, caller.id, caller.role)
    Vouchers { vouchers: List.filled_by(sheet.size, at => view(state, (id, at + 1))) }
  })
}

fn sell(caller: SignedIn<Text>, request: Request, id: Str, number: Int) -> Response {
  database.write(request, caller, (state, tx) => {
    sheet = sheets.find(state, id, tx.user_id, tx.role)
    if not (1 <= number <= sheet.size) { fail error.not_found() }
    inputs.require_no_query_or_body(request)
    record_sale(edit state, (id, number), sheet, tx.now)
    http.json_of(200, view(state, (id, number)))
  })
}
