// Sheets, and what happens to them and their vouchers: handovers, sales, undos and thefts.
part of state

pub type Minutes = Int where 1 <= it <= 366 * 24 * 60
pub type SheetSize = Int where 1 <= it <= 500

// A printed sheet of `size` vouchers, each worth `minutes`. `holder` is a shop's account, and
// `theft` is the id of the report that the shop made while it held the sheet.
pub data Sheet {
  minutes: Minutes,
  size: SheetSize,
  issued_at: Moment,
  holder: Text,
  theft: Text? = none,
  pricing: Pricing? = none,
}

pub data SheetIndexes { holder: store.Index<Text> }

pub SheetIndexes is store.Indexes<Text, Sheet> {
  fn add_keys(edit self, _id: Text, sheet: Sheet) { @holder.add(sheet.holder) }
}

pub data Handover { from: Text, to: Text, recorded_by: Text, at: Moment }

pub RecordIndexes is store.Indexes<(Text, Int), Handover> {
  fn add_keys(edit self, _id: (Text, Int), handover: Handover) {
    @author.add(authorship(handover.recorded_by, handover.at))
  }
}

// A sheet's id, and a voucher's number on it, counting from 1. Unlike its code, this isn't secret.
pub type VoucherId = (Text, Int)

// `billed_before` is how many of the shop's sales from that sheet had been billed when this one was
// recorded. Sales from before undoing existed don't have it.
pub data Sale { shop: Text, at: Moment, billed_before: Int? = none }

pub data SaleIndexes { seller: store.Index<(Text, Text)> }  // by shop and sheet

pub SaleIndexes is store.Indexes<VoucherId, Sale> {
  fn add_keys(edit self, id: VoucherId, sale: Sale) { @seller.add((sale.shop, id.0)) }
}

// The latest undoing of a voucher's sale.
pub data Undo { by: Text, at: Moment }

// `canceled` is a number of vouchers.
pub data Theft { canceled: Int, reported_by: Text, at: Moment }

pub RecordIndexes is store.Indexes<(Text, Text), Theft> {
  fn add_keys(edit self, _id: (Text, Text), theft: Theft) {
    @author.add(authorship(theft.reported_by, theft.at))
  }
}

pub type Status = unsold | sold | canceled
pub Status is Json

// A status isn't stored. A sale comes before a theft here, so a report has no way to undo one.
pub fn State.status(self, id: VoucherId) -> Status {
  if @sales.has(id) { return :sold }
  if @sheets.get(id.0)?.theft is none { :unsold } else { :canceled }
}
