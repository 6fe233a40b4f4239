// Billing a shop for its sales.
import error
import json { Json }
import server/http { Created, Reply, Request, Response, SignedIn, Staff }
import server/verbs { Verbs }
import ./access
import ./accounts
import ./bulk
import ./inputs
import ./paging { Wanted }
import ./state { commission_of, database, gross_of, sold_of, State, Statement, Totals, VoucherId }

pub fn add_routes(edit router: http.Router<Text>) {
  router.with(bulk.limits, group => group.write("POST /shops/:shop/statements", make))
  router.read("GET /shops/:shop/statements", list)
  router.read("GET /shops/:shop/statements/:number/lines", list_lines)
}

// Returns one of the shop's sales from the first sheet after `last` that has any.
fn sale_after(state: State, shop: Str, last: Str) -> VoucherId? {
  claim every id: VoucherId {
    if state.sales.row(id)?.shop == shop and last < id.0 { result is some(next) and next.0 <= id.0 }
  }

  state.sales.all_by(it => it.seller).after((shop, last)).under(shop).limit(1).keys().first()
}

// Returns each sheet on which the shop has a sale, whoever holds it now. It reads one sale of each.
pub fn sheets_sold_from(state: State, shop: Str) -> List<Text> {
  claim every id: VoucherId {
    if state.sales.row(id)?.shop == shop { result.has(id.0) }
  }

  claim every sheet: Text {
    if state.sales_by(shop, sheet) > 0 { result.has(sheet) }
  }

  var found = List<Text>()
  var next: VoucherId? = state.sales.all_by(it => it.seller).under(shop).limit(1).keys().first()
  while next is some((sheet, _)) {
    invariant every id: VoucherId {
      if state.sales.row(id)?.shop == shop {
        found.has(id.0) or (next is some(sale) and sale.0 <= id.0)
      }
    }

    found.push(sheet)
    next = sale_after(state, shop, sheet)
  }

  found
}

// Returns the line that this sheet would have on a statement that was made now.
pub fn next_line(state: State, shop: Str, sheet: Str) -> Totals? {
  sold = state.sales_by(shop, sheet) - state.billed_to(shop, sheet)
  if sold <= 0 { return none }
  pricing = try state.sheets.get(sheet)?.pricing
  Totals { sold, gross: sold * pricing.price, commission: sold * pricing.commission }
}

// Saves the lines of the statement with this number, and returns their totals.
fn add_lines(edit state: State, shop: Str, number: Int) -> Totals {
  claim has_added_lines(old state, state, shop, number)
  claim every sheet: Text { not has_sales_to_bill(state, shop, sheet) }
  claim result.sold >= 0
  claim state.lines.sum_change((old state).lines, sold_of) == result.sold
  claim state.lines.sum_change((old state).lines, gross_of) == result.gross
  claim state.lines.sum_change((old state).lines, commission_of) == result.commission

  var totals = Totals { sold: 0, gross: 0, commission: 0 }
  sheets = sheets_sold_from(state, shop)
  for done, sheet in sheets {
    invariant every earlier in sheets[..done] { not has_sales_to_bill(state, shop, earlier) }
    invariant has_added_lines(old state, state, shop, number) and totals.sold >= 0

    line = next_line(state, shop, sheet) else continue
    state.lines.insert((shop, number, sheet), line)
    state.billed_sales.put((shop, sheet), state.billed_to(shop, sheet) + line.sold)
    totals.sold += line.sold
    totals.gross += line.gross
    totals.commission += line.commission
  }

  totals
}

spec fn has_sales_to_bill(state: State, shop: Str, sheet: Str) -> Bool {
  state.sheets.row(sheet)?.pricing is not none
    and state.billed_to(shop, sheet) < state.sales_by(shop, sheet)
}

// Whether the only new lines are this statement's, and just their sales now count as billed.
spec fn has_added_lines(before: State, after: State, shop: Str, number: Int) -> Bool {
  lines_were_due = every id: (Text, Int, Text) {
    if after.lines.row(id) != before.lines.row(id) {
      id.0 == shop
        and id.1 == number
        and before.lines.row(id) is none
        and after.lines.row(id) is some(line)
        and is_due(before, shop, id.2, line)
        and after.billed_to(shop, id.2) == before.sales_by(shop, id.2)
    }
  }

  counts_have_lines = every id: (Text, Text) {
    if after.billed_sales.row(id) != before.billed_sales.row(id) {
      id.0 == shop
        and after.lines.row((shop, number, id.1)) != before.lines.row((shop, number, id.1))
    }
  }

  lines_were_due and counts_have_lines
}

spec fn is_due(state: State, shop: Str, sheet: Str, line: Totals) -> Bool {
  state.sheets.row(sheet)?.pricing is some(pricing)
    and line.sold > 0
    and line.sold == state.sales_by(shop, sheet) - state.billed_to(shop, sheet)
    and line.gross == line.sold * pricing.price
    and line.commission == line.sold * pricing.commission
}

data StatementView is Json {
  number: Int,
  at: Moment,
  made_by: Text,
  sold: Int,
  gross: Int,
  commission: Int,
  due: Int,
}

fn view(number: Int, statement: Statement) -> StatementView {
  Statement { totals, made_by, at } = statement
  Totals { sold, gross, commission } = totals
  StatementView { number, at, made_by, sold, gross, commission, due: totals.due() }
}

fn make(staff: Staff<Text>, request: Request, shop: Str) -> Response {
  database.write(request, staff, (state, tx) => {
    access.restate_staff(tx.role)
    accounts.require_shop(tx.members, shop)
    inputs.require_no_query_or_body(request)

    number = state.next_statement(shop)
    totals = add_lines(edit state, shop, number)
    if totals.sold == 0 {
      fail error.conflict("no priced sale is waiting to be billed", code: "nothing_to_bill")
    }

    statement = Statement { totals, made_by: tx.user_id, at: tx.now }
    state.statements.insert((shop, number), statement)
    Created(view(number, statement)).respond()
  })
}

data StatementPage is Json { statements: List<StatementView>, next: Text? }

fn list(caller: SignedIn<Text>, request: Request, shop: Str, wanted: Wanted) -> StatementPage {
  accounts.require_shop_access(database.members(), shop, caller.id, caller.role)
  database.read(request, state => {
    made = state.statements.all().under(shop)
    page = made.page(wanted.from, wanted.limit, ((_, number), statement) => view(number, statement))
    StatementPage { statements: page.items, next: page.next }
  })
}

data LineView is Json { sheet: Text, sold: Int, gross: Int, commission: Int, due: Int }
data LinePage is Json { lines: List<LineView>, next: Text? }

fn list_lines(
  caller: SignedIn<Text>,
  request: Request,
  shop: Str,
  number: Int,
  wanted: Wanted,
) -> LinePage {
  accounts.require_shop_access(database.members(), shop, caller.id, caller.role)
  database.read(request, state => {
    if not state.statements.has((shop, number)) { fail error.not_found() }
    lines = state.lines.all().under((shop, number))
    page = lines.page(wanted.from, wanted.limit, ((_, _, sheet), line) => {
      Totals { sold, gross, commission } = line
      LineView { sheet, sold, gross, commission, due: line.due() }
    })

    LinePage { lines: page.items, next: page.next }
  })
}
