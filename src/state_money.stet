// Prices, statements and payments, and which sales have been billed.
part of state

pub type Price = Int where 0 <= it <= 10_000_000

// Both are for one voucher. All money is in cents.
pub data Pricing { price: Price, commission: Price } where commission <= price

// What a statement bills, in all or for one sheet. `sold` is a number of vouchers.
pub data Totals { sold: Int, gross: Int, commission: Int }

pub fn Totals.due(self) -> Int { @gross - @commission }

// Rules and claims add lines up by these. With closures, a proof may not see that two sums match.
pub fn sold_of(totals: Totals) -> Int { totals.sold }
pub fn gross_of(totals: Totals) -> Int { totals.gross }
pub fn commission_of(totals: Totals) -> Int { totals.commission }

pub data Statement { totals: Totals, made_by: Text, at: Moment }

pub fn State.next_statement(self, shop: Str) -> Int { @statements.count_under(shop) + 1 }

pub fn State.sales_by(self, shop: Str, sheet: Str) -> Int {
  @sales.count_by(it => it.seller, (shop, sheet))
}

pub fn State.billed_to(self, shop: Str, sheet: Str) -> Int {
  @billed_sales.get((shop, sheet)) else 0
}

// A line bills all of its shop's waiting sales from a sheet, so a sale is billed once the count has
// grown. That saves a statement from having to mark each one.
pub fn State.is_billed(self, id: VoucherId) -> Bool {
  sale = @sales.get(id) else return false
  billed = @billed_to(sale.shop, id.0)
  if sale.billed_before is some(billed_before) { return billed > billed_before }
  billed > 0 and not @follows_billed_sales(sale, id.0)
}

// A sale with no `billed_before` can only be placed by its time, and the clock may have been set
// back. So it must follow as many sales as were billed, and not predate its shop's last statement.
fn State.follows_billed_sales(self, sale: Sale, sheet: Str) -> Bool {
  sales = @sales.all_with_key(it => it.seller, (sale.shop, sheet)).values()
  earlier = sales.count(other => other.billed_before is none and other.at < sale.at)
  earlier >= @billed_to(sale.shop, sheet)
    and @statements.get((sale.shop, @next_statement(sale.shop) - 1)) is some(last)
    and last.at <= sale.at
}

pub type Amount = Int where 1 <= it <= 10_000_000_000

pub type Reference = Text
  where 1 <= it.size <= 40 and it.bytes.all(byte => byte.is_letter() or byte.is_digit()),
    "must be 1 to 40 letters and digits"

pub data Payment {
  amount: Amount,
  reference: Reference,
  recorded_by: Text,
  at: Moment,
  voided_by: Text? = none,
}

pub data PaymentIndexes { reference: store.Index<Text> }

pub PaymentIndexes is store.Indexes<(Text, Text), Payment> {
  fn add_keys(edit self, _id: (Text, Text), payment: Payment) {
    if payment.voided_by is none { @reference.add_unique(payment.reference.lower_ascii()) }
  }
}
