// What each shop owes. A balance is worked out from the records each time, so it can't drift.
import format
import json { Json }
import unicode
import server/http { Request, SignedIn, Staff }
import server/verbs { Verbs }
import ./accounts
import ./paging { Wanted }
import ./state { database, State }
import ./statements

pub fn add_routes(edit router: http.Router<Text>) {
  router.read("GET /shops/:shop/balance", show)
  router.read("GET /balances", list)
}

data Balance is Json {
  billed: Int,
  paid: Int,
  owed: Int,
  unbilled: Int,
  unpriced_sales: Int,
  stock: Int,
}

fn balance_of(state: State, shop: Str) -> Balance {
  billed = state.statements.all().under(shop).values().sum(statement => statement.totals.due())
  var paid = 0
  for row in state.payments.all().under(shop) {
    payment = row.value()
    if payment.voided_by is none { paid += payment.amount }
  }

  var unbilled = 0, unpriced_sales = 0
  for sheet in statements.sheets_sold_from(state, shop) {
    if statements.next_line(state, shop, sheet) is some(line) {
      unbilled += line.due()
    } else if state.sheets.get(sheet)?.pricing is none {
      unpriced_sales += state.sales_by(shop, sheet)
    }
  }

  held = state.sheets.all_with_key(it => it.holder, shop)
  var stock = 0
  for row in held {
    sheet = row.value()
    if sheet.theft is none { stock += sheet.size - state.sales.count_under(row.key()) }
  }

  Balance { billed, paid, owed: billed - paid, unbilled, unpriced_sales, stock }
}

fn show(caller: SignedIn<Text>, request: Request, shop: Str) -> Balance {
  accounts.require_shop_access(database.members(), shop, caller.id, caller.role)
  database.read(request, state => balance_of(state, shop))
}

data ShopBalance is Json { shop: Text, name: Text, balance: format.Flat<Balance> }
data BalancePage is Json { balances: List<ShopBalance>, next: Text? }

// As in the store's own pages, a cursor is the last item's id, and any other gets the first page.
fn list(_: Staff<Text>, request: Request, wanted: Wanted) -> BalancePage {
  everyone = database.members()
  database.read(request, state => {
    var shops = everyone.list().items.filter(accounts.is_shop)
    shops.sort_by(shop => unicode.name_key(shop.name))
    last_sent = shops.find_where(shop => shop.id == wanted.from)
    rest = shops[if last_sent is some(at) { at + 1 } else { 0 }..]
    balances = rest.first_items(wanted.limit).map(shop => {
      ShopBalance {
        shop: shop.id,
        name: shop.name,
        balance: format.Flat(balance_of(state, shop.id)),
      }
    })

    next: Text? = if rest.size > wanted.limit { balances.last()?.shop } else { none }
    BalancePage { balances, next }
  })
}
