// Issuing and pricing sheets of vouchers, and finding which shop holds them.
import error
import json { Json }
import server/http { Created, Reply, Request, Response, SignedIn, Staff }
import server/verbs { Verbs }
import ./access { Role }
import ./accounts
import ./inputs
import ./paging { Wanted }
import ./state { database, Minutes, Price, Pricing, Sheet, SheetSize, State }

pub fn add_routes(edit router: http.Router<Text>) {
  router.write("POST /sheets", issue)
  router.write("PUT /sheets/:id/price", set_price)
  router.read("GET /sheets/:id", show)
  router.read("GET /sheets/:id/codes", print)
  router.read("GET /shops/:shop/sheets", list)
}

// Another shop's sheet gets 404, as if it didn't exist.
pub fn find(state: State, id: Str, user_id: Str, rank: Int) -> Sheet {
  claim succeeds
    == (state.sheets.row(id) is some(row)
      and (rank >= Role.staff.rank or (rank == Role.shop.rank and row.holder == user_id)))

  access.require_shop_or_staff(rank)
  sheet = error.found(state.sheets.get(id))
  access.require_acts_for(sheet.holder, user_id, rank)
  sheet
}

data SheetView is Json {
  id: Text,
  shop: Text,
  minutes: Int,
  size: Int,
  issued_at: Moment,
  theft: Text?,
  price: Int?,
  commission: Int?,
}

fn view(id: Str, sheet: Sheet) -> SheetView {
  Sheet { holder, minutes, size, issued_at, theft, pricing } = sheet
  (price, commission) = (pricing?.price, pricing?.commission)
  SheetView { id, shop: holder, minutes, size, issued_at, theft, price, commission }
}

fn checked_pricing(price: Price, sent_commission: Price?) -> Pricing {
  commission = sent_commission else 0
  error.check(commission <= price, "a commission can't be more than the price")
  Pricing { price, commission }
}

data NewSheet is Json {
  shop: Text,
  minutes: Minutes,
  size: SheetSize,
  price: Price?,
  commission: Price?,
}

fn NewSheet.pricing(self) -> Pricing? {
  error.check(@price is not none or @commission is none, "a commission needs a price")
  checked_pricing(try @price, @commission)
}

// The reply has no codes, since replies are stored in case a request is repeated.
fn issue(staff: Staff<Text>, request: Request, new: NewSheet) -> Response {
  database.write(request, staff, (state, tx) => {
    access.restate_staff(tx.role)
    inputs.require_no_query(request)
    accounts.require_open_shop(tx.members, new.shop)
    id = tx.new_id()
    sheet = Sheet {
      minutes: new.minutes,
      size: new.size,
      issued_at: tx.now,
      holder: new.shop,
      pricing: new.pricing(),
    }

    state.sheets.insert(id, sheet)
    for number in 1..=new.size { state.add_code((id, number)) }

    Created(view(id, sheet)).respond()
  })
}

data NewPrice is Json { price: Price, commission: Price? }

fn set_price(staff: Staff<Text>, request: Request, id: Str, new: NewPrice) -> Response {
  pricing = checked_pricing(new.price, new.commission)
  database.write(request, staff, (state, tx) => {
    access.restate_staff(tx.role)
    var sheet = find(state, id, tx.user_id, tx.role)
    inputs.require_no_query(request)
    if sheet.pricing is not none {
      fail error.conflict("this sheet already has a price", code: "priced")
    }

    sheet.pricing = pricing
    state.sheets.put(id, sheet)
    http.json_of(200, view(id, sheet))
  })
}

fn show(caller: SignedIn<Text>, request: Request, id: Str) -> SheetView {
  database.read(request, state => view(id, find(state, id, caller.id, caller.role)))
}

data PrintedVoucher is Json { number: Int, code: Text }
data Printout is Json { sheet: Text, minutes: Int, price: Int?, vouchers: List<PrintedVoucher> }

// This is the only reply that has codes in it. Otherwise a shop could keep those of a sheet that it
// passes on.
fn print(staff: Staff<Text>, request: Request, id: Str) -> Printout {
  database.read(request, state => {
    sheet = find(state, id, staff.id, staff.role)
    vouchers =
      state.codes_on(id, staff.role).map(((number, code)) => PrintedVoucher { number, code })
    Printout { sheet: id, minutes: sheet.minutes, price: sheet.pricing?.price, vouchers }
  })
}

data SheetPage is Json { sheets: List<SheetView>, next: Text? }

fn list(caller: SignedIn<Text>, request: Request, shop: Str, wanted: Wanted) -> SheetPage {
  accounts.require_shop_access(database.members(), shop, caller.id, caller.role)
  database.read(request, state => {
    held = state.sheets.all_with_key(it => it.holder, shop)
    page = held.page(wanted.from, wanted.limit, (id, sheet) => view(id, sheet))
    SheetPage { sheets: page.items, next: page.next }
  })
}
