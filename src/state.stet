// The stored data. This file lists the tables, and its parts have their rows, by subject.
// state_rules.stet has the rules that every change to them follows.
part state_sheets, state_codes, state_passes, state_repayment, state_money, state_rules

import json { Json }
import server/saved_state { Tx }
import server/store
import ./access
import ./codes
import ./meter { Meter, Period, Time }

pub type State {
  // By id.
  pub masts: store.Table<Text, Mast> = store.Table(),

  // By id.
  pub sheets: store.Table<Text, Sheet, store.InMemory, SheetIndexes> = store.Table(),

  // By sheet, and place on its trail, counting from 0.
  pub handovers: store.Table<(Text, Int), Handover, store.InMemory, RecordIndexes> = store.Table(),

  // Each voucher's secret code, which only state_codes.stet gives out.
  codes: store.Table<VoucherId, Text, store.InMemory, CodeIndexes> = store.Table(),

  // A voucher has a row while it's recorded as sold.
  pub sales: store.Table<VoucherId, Sale, store.InMemory, SaleIndexes> = store.Table(),

  // A voucher has a row once a sale of it has been undone.
  pub undos: store.Table<VoucherId, Undo> = store.Table(),

  // By shop and id.
  pub thefts: store.Table<(Text, Text), Theft, store.InMemory, RecordIndexes> = store.Table(),

  // A voucher has a row once it has been activated.
  pub passes: store.Table<VoucherId, Pass, store.InMemory, PassIndexes> = store.Table(),

  // By mast and id.
  pub outages: store.Table<(Text, Text), Outage, store.InMemory, RecordIndexes> = store.Table(),

  // By shop and number.
  pub statements: store.Table<(Text, Int), Statement> = store.Table(),

  // By shop, statement and sheet.
  pub lines: store.Table<(Text, Int, Text), Totals> = store.Table(),

  // How many sales have been billed, by shop and sheet. A count is enough, since a billed sale is
  // never removed and a sheet has one price.
  pub billed_sales: store.Table<(Text, Text), Size> = store.Table(),

  // By shop and id.
  pub payments: store.Table<(Text, Text), Payment, store.InMemory, PaymentIndexes> = store.Table(),
}

pub State is store.Tables

pub fn State.new() -> State { State {} }

pub const database = saved_state.Database<State>.new()

// The account that made a record, and the day that it did, for `access.daily_allowance`.
pub type Authorship = (Text, Int)

pub fn authorship(user_id: Str, at: Moment) -> Authorship { (user_id, day_of(at.seconds())) }

pub data RecordIndexes { author: store.Index<Authorship> }

pub fn day_of(time: Int) -> Int { time.floor_div(24 * 60 * 60) }
