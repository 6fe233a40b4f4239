// A shop's report of a theft, which cancels the unsold vouchers that it holds.
import json { Json }
import server/http { Created, Reply, Request, Response, SignedIn }
import server/verbs { Verbs }
import ./accounts
import ./allowance
import ./bulk
import ./inputs
import ./paging { Wanted }
import ./state { database, State, Theft }

pub fn add_routes(edit router: http.Router<Text>) {
  router.with(bulk.limits, group => group.write("POST /shops/:shop/thefts", report))
  router.read("GET /shops/:shop/thefts", list)
}

// Returns how many vouchers were canceled. It marks each sheet, and not each voucher (see
// `State.status`). The change still grows with the stock, so the route has `bulk.limits`.
fn cancel_stock(edit state: State, shop: Str, theft_id: Str) -> Int {
  // Nobody loses a voucher that's recorded as sold.
  claim every id: Text, number: Int {
    if (old state).sales.has((id, number)) { state.status((id, number)) is :sold }
  }

  // The thief is left with nothing to sell, and other shops lose nothing.
  claim every id: Text, number: Int {
    if (old state).sheets.row(id) is some(sheet) {
      if sheet.holder == shop {
        state.status((id, number)) is not :unsold
      } else {
        state.status((id, number)) == (old state).status((id, number))
      }
    }
  }

  // Every sheet stays where it was, and only this shop's are marked, with this report.
  claim every id: Text {
    (before, after) = ((old state).sheets.row(id), state.sheets.row(id))
    after?.holder == before?.holder
      and (after?.theft == before?.theft or (after?.holder == shop and after?.theft == theft_id))
  }

  var canceled = 0
  held = state.sheets.all_with_key(it => it.holder, shop).keys()
  for done, id in held {
    invariant every earlier in held[..done] { state.sheets.row(earlier)?.theft is not none }
    invariant every other: Text {
      held.has(other) or state.sheets.row(other) == (old state).sheets.row(other)
    }

    var sheet = state.sheets.get(id) else panic("the index has just given its id")
    if sheet.theft is not none { continue }
    canceled += sheet.size - state.sales.count_under(id)
    sheet.theft = theft_id
    state.sheets.put(id, sheet)
  }

  canceled
}

data TheftView is Json { id: Text, canceled: Int, reported_by: Text, at: Moment }

fn view(id: Str, theft: Theft) -> TheftView {
  TheftView { id, canceled: theft.canceled, reported_by: theft.reported_by, at: theft.at }
}

fn report(caller: SignedIn<Text>, request: Request, shop: Str) -> Response {
  database.write(request, caller, (state, tx) => {
    accounts.require_shop_access(tx.members, shop, tx.user_id, tx.role)
    inputs.require_no_query_or_body(request)  // Either may be meant to name some sheets.
    tx.allow_when_full()

    id = tx.new_id()
    canceled = cancel_stock(edit state, shop, id)
    theft = Theft { canceled, reported_by: tx.user_id, at: tx.now }
    state.thefts.insert((shop, id), theft)

    // The daily allowance never stops a report that cancels something, since each of those uses up
    // a sheet that staff issued.
    if canceled <= 0 { allowance.require_within(state, tx, :thefts) }

    Created(view(id, theft)).respond()
  })
}

data TheftPage is Json { thefts: List<TheftView>, next: Text? }

fn list(caller: SignedIn<Text>, request: Request, shop: Str, wanted: Wanted) -> TheftPage {
  accounts.require_shop_access(database.members(), shop, caller.id, caller.role)
  database.read(request, state => {
    reports = state.thefts.all().under(shop)
    page = reports.page(wanted.from, wanted.limit, ((_, id), theft) => view(id, theft))
    TheftPage { thefts: page.items, next: page.next }
  })
}
