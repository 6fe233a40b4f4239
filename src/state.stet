// The stored data. state_rules.stet has the rules that every change to it follows.
part state_codes, state_rules

import json { Json }
import server/saved_state { Tx }
import server/store
import ./access
import ./codes
import ./meter { Meter, Period, Time }

// Staff choose a mast's id, such as "kibera-2", since technicians and sign-in pages have to know
// it.
pub type MastId = Text
  where 1 <= it.size <= 40 and it.bytes.all(byte => byte is 'a'..='z' | '0'..='9' | '-'),
    "must be 1 to 40 lower-case letters, digits and hyphens"

pub type Place = Text where not it.is_blank() and it.size <= 200, "must be 1 to 200 bytes of text"

pub data Mast { place: Place }

pub type Minutes = Int where 1 <= it <= 366 * 24 * 60
pub type SheetSize = Int where 1 <= it <= 500
pub type Price = Int where 0 <= it <= 10_000_000

// Both are for one voucher. All money is in cents.
pub data Pricing { price: Price, commission: Price } where commission <= price

// A printed sheet of `size` vouchers, each worth `minutes`. `holder` is a shop's account, and
// `theft` is the id of the report that the shop made while it held the sheet.
pub data Sheet {
  minutes: Minutes,
  size: SheetSize,
  issued_at: Moment,
  holder: Text,
  theft: Text? = none,
  pricing: Pricing? = none,
}

pub data SheetIndexes { holder: store.Index<Text> }

pub SheetIndexes is store.Indexes<Text, Sheet> {
  fn add_keys(edit self, _id: Text, sheet: Sheet) { @holder.add(sheet.holder) }
}

// The account that made a record, and the day that it did, for `access.daily_allowance`.
pub type Authorship = (Text, Int)

pub fn authorship(user_id: Str, at: Moment) -> Authorship { (user_id, day_of(at.seconds())) }

pub data RecordIndexes { author: store.Index<Authorship> }

pub data Handover { from: Text, to: Text, recorded_by: Text, at: Moment }

pub RecordIndexes is store.Indexes<(Text, Int), Handover> {
  fn add_keys(edit self, _id: (Text, Int), handover: Handover) {
    @author.add(authorship(handover.recorded_by, handover.at))
  }
}

// A sheet's id, and a voucher's number on it, counting from 1. Unlike its code, this isn't secret.
pub type VoucherId = (Text, Int)

pub data CodeIndexes { code: store.Index<Text> }

pub CodeIndexes is store.Indexes<VoucherId, Text> {
  fn add_keys(edit self, _id: VoucherId, code: Text) { @code.add_unique(code) }
}

// `billed_before` is how many of the shop's sales from that sheet had been billed when this one was
// recorded. Sales from before undoing existed don't have it.
pub data Sale { shop: Text, at: Moment, billed_before: Int? = none }

pub data SaleIndexes { seller: store.Index<(Text, Text)> }  // by shop and sheet

pub SaleIndexes is store.Indexes<VoucherId, Sale> {
  fn add_keys(edit self, id: VoucherId, sale: Sale) { @seller.add((sale.shop, id.0)) }
}

// The latest undoing of a voucher's sale.
pub data Undo { by: Text, at: Moment }

// What a statement bills, in all or for one sheet. `sold` is a number of vouchers.
pub data Totals { sold: Int, gross: Int, commission: Int }

pub fn Totals.due(self) -> Int { @gross - @commission }

// Rules and claims add lines up by these. With closures, a proof may not see that two sums match.
pub fn sold_of(totals: Totals) -> Int { totals.sold }
pub fn gross_of(totals: Totals) -> Int { totals.gross }
pub fn commission_of(totals: Totals) -> Int { totals.commission }

pub data Statement { totals: Totals, made_by: Text, at: Moment }

pub type Amount = Int where 1 <= it <= 10_000_000_000

pub type Reference = Text
  where 1 <= it.size <= 40 and it.bytes.all(byte => byte.is_letter() or byte.is_digit()),
    "must be 1 to 40 letters and digits"

pub data Payment {
  amount: Amount,
  reference: Reference,
  recorded_by: Text,
  at: Moment,
  voided_by: Text? = none,
}

pub data PaymentIndexes { reference: store.Index<Text> }

pub PaymentIndexes is store.Indexes<(Text, Text), Payment> {
  fn add_keys(edit self, _id: (Text, Text), payment: Payment) {
    if payment.voided_by is none { @reference.add_unique(payment.reference.lower_ascii()) }
  }
}

// `canceled` is a number of vouchers.
pub data Theft { canceled: Int, reported_by: Text, at: Moment }

pub RecordIndexes is store.Indexes<(Text, Text), Theft> {
  fn add_keys(edit self, _id: (Text, Text), theft: Theft) {
    @author.add(authorship(theft.reported_by, theft.at))
  }
}

// What the network knows a phone by, such as its MAC address. It's saved in lower case.
pub type Device = Text
  where 1 <= it.size <= 64
      and it.bytes.all(byte => byte.is_letter() or byte.is_digit() or byte is ':' | '-'),
    "must be 1 to 64 letters, digits, colons and hyphens"

// A voucher that has been activated. It has room for just one device. `moves` counts every accepted
// entry of its code, even one that changed nothing, so that it doesn't depend on where the pass
// was.
pub data Pass { device: Text, meter: Meter, moves: Int = 0 }

pub fn Pass.admits(self, device: Str, mast: Str, now: Time) -> Bool {
  @device == device and @meter.is_running_at(mast, now)
}

pub spec fn Pass.is_owed(self, mast: Str, outage: Period) -> Bool {
  @meter.seconds_charged(mast, outage) > 0
}

// Whether `after` is `before` with exactly this outage repaid.
pub spec fn is_made_good(before: Pass, after: Pass, mast: Str, period: Period, now: Time) -> Bool {
  lost = before.meter.seconds_charged(mast, period)

  // It has gained a second for each one that it lost, and none of those can be repaid again.
  is_repaid = after.meter.seconds_left(now) == before.meter.seconds_left(now) + lost
    and after.meter.repaid == before.meter.repaid + lost
    and after.meter.seconds_charged(mast, period) == 0

  // Its other charges stand, so a later report of another outage still finds them.
  keeps_other_charges = every place: Text, time: Int {
    if time < now and not (place == mast and period.from <= time < period.until) {
      after.meter.is_charged(place, time) == before.meter.is_charged(place, time)
    }
  }

  // It goes on running where it was, and uses no move. If it wasn't running, its time waits.
  stays_put = after.device == before.device
    and after.moves == before.moves
    and max(after.meter.as_of, now) == max(before.meter.as_of, now)
    and every place: Text {
      after.meter.is_running_at(place, now) == before.meter.is_running_at(place, now)
    }

  is_repaid and keeps_other_charges and stays_put
}

pub fn day_of(time: Int) -> Int { time.floor_div(24 * 60 * 60) }

pub data PassIndexes {
  connection: store.Index<(Text, Text, Int)>,  // by mast, device and end
  charged: store.Index<(Text, Int)>,  // by mast and day, so a late report reads only its own days
}

pub PassIndexes is store.Indexes<VoucherId, Pass> {
  fn add_keys(edit self, _id: VoucherId, pass: Pass) {
    claim every mast: Text, time: Int {
      if pass.meter.is_charged(mast, time) { @charged.has((mast, day_of(time))) }
    }

    if pass.meter.mast is some(mast) and pass.meter.ends_at() is some(end) {
      @connection.add((mast, pass.device, end))
      add_days(edit @charged, mast, pass.meter.as_of, end)
    }

    for stay in pass.meter.stays { add_days(edit @charged, stay.mast, stay.from, stay.until) }
  }
}

fn add_days(edit index: store.Index<(Text, Int)>, mast: Str, from: Int, until: Int) {
  claim every day in day_of(from)..day_of(until) + 1 { index.has((mast, day)) }
  claim every place: Text, day: Int {
    if (old index).has((place, day)) { index.has((place, day)) }
  }

  for day in day_of(from)..day_of(until) + 1 { index.add((mast, day)) }
}

// An outage has no `end` while it's still going on.
pub data Outage { from: Time, reported_by: Text, reported_at: Moment, end: OutageEnd? = none }

pub RecordIndexes is store.Indexes<(Text, Text), Outage> {
  fn add_keys(edit self, _id: (Text, Text), outage: Outage) {
    @author.add(authorship(outage.reported_by, outage.reported_at))
  }
}

// The counts are of what this report repaid, and leave out what an earlier one already had.
pub data OutageEnd { until: Time, reported_by: Text, passes_extended: Int, seconds_repaid: Int }

pub type State {
  pub masts: store.Table<Text, Mast> = store.Table(),
  pub sheets: store.Table<Text, Sheet, store.InMemory, SheetIndexes> = store.Table(),
  // by sheet, in order
  pub handovers: store.Table<(Text, Int), Handover, store.InMemory, RecordIndexes> = store.Table(),
  codes: store.Table<VoucherId, Text, store.InMemory, CodeIndexes> = store.Table(),
  pub sales: store.Table<VoucherId, Sale, store.InMemory, SaleIndexes> = store.Table(),
  pub undos: store.Table<VoucherId, Undo> = store.Table(),
  // by shop and id
  pub thefts: store.Table<(Text, Text), Theft, store.InMemory, RecordIndexes> = store.Table(),
  pub passes: store.Table<VoucherId, Pass, store.InMemory, PassIndexes> = store.Table(),
  // by mast and id
  pub outages: store.Table<(Text, Text), Outage, store.InMemory, RecordIndexes> = store.Table(),
  // by shop and number
  pub statements: store.Table<(Text, Int), Statement> = store.Table(),
  // by shop, statement and sheet
  pub lines: store.Table<(Text, Int, Text), Totals> = store.Table(),
  // How many sales have been billed, by shop and sheet. A count is enough, since a billed sale is
  // never removed and a sheet has one price.
  pub billed_sales: store.Table<(Text, Text), Size> = store.Table(),
  // by shop and id
  pub payments: store.Table<(Text, Text), Payment, store.InMemory, PaymentIndexes> = store.Table(),
}

pub State is store.Tables

pub fn State.new() -> State { State {} }

pub const database = saved_state.Database<State>.new()

pub type Status = unsold | sold | canceled
pub Status is Json

// A status isn't stored. A sale comes before a theft here, so a report has no way to undo one.
pub fn State.status(self, id: VoucherId) -> Status {
  if @sales.has(id) { return :sold }
  if @sheets.get(id.0)?.theft is none { :unsold } else { :canceled }
}

pub fn State.sales_by(self, shop: Str, sheet: Str) -> Int {
  @sales.count_by(it => it.seller, (shop, sheet))
}

pub fn State.billed_to(self, shop: Str, sheet: Str) -> Int {
  @billed_sales.get((shop, sheet)) else 0
}

// A line bills all of its shop's waiting sales from a sheet, so a sale is billed once the count has
// grown. That saves a statement from having to mark each one.
pub fn State.is_billed(self, id: VoucherId) -> Bool {
  sale = @sales.get(id) else return false
  billed = @billed_to(sale.shop, id.0)
  if sale.billed_before is some(billed_before) { return billed > billed_before }
  billed > 0 and not @follows_billed_sales(sale, id.0)
}

// A sale with no `billed_before` can only be placed by its time, and the clock may have been set
// back. So it must follow as many sales as were billed, and not predate its shop's last statement.
fn State.follows_billed_sales(self, sale: Sale, sheet: Str) -> Bool {
  sales = @sales.all_with_key(it => it.seller, (sale.shop, sheet)).values()
  earlier = sales.count(other => other.billed_before is none and other.at < sale.at)
  earlier >= @billed_to(sale.shop, sheet)
    and @statements.get((sale.shop, @next_statement(sale.shop) - 1)) is some(last)
    and last.at <= sale.at
}

pub fn State.next_statement(self, shop: Str) -> Int { @statements.count_under(shop) + 1 }
