// Masts, the passes that run at them, and their outages.
part of state

// Staff choose a mast's id, such as "kibera-2", since technicians and sign-in pages have to know
// it.
pub type MastId = Text
  where 1 <= it.size <= 40 and it.bytes.all(byte => byte is 'a'..='z' | '0'..='9' | '-'),
    "must be 1 to 40 lower-case letters, digits and hyphens"

pub type Place = Text where not it.is_blank() and it.size <= 200, "must be 1 to 200 bytes of text"

pub data Mast { place: Place }

// What the network knows a phone by, such as its MAC address. It's saved in lower case.
pub type Device = Text
  where 1 <= it.size <= 64
      and it.bytes.all(byte => byte.is_letter() or byte.is_digit() or byte is ':' | '-'),
    "must be 1 to 64 letters, digits, colons and hyphens"

// A voucher that has been activated. It has room for just one device. `moves` counts every accepted
// entry of its code, even one that changed nothing, so that it doesn't depend on where the pass
// was.
pub data Pass { device: Text, meter: Meter, moves: Int = 0 }

pub fn Pass.admits(self, device: Str, mast: Str, now: Time) -> Bool {
  @device == device and @meter.is_running_at(mast, now)
}

pub data PassIndexes {
  connection: store.Index<(Text, Text, Int)>,  // by mast, device and end
  charged: store.Index<(Text, Int)>,  // by mast and day, so a late report reads only its own days
}

pub PassIndexes is store.Indexes<VoucherId, Pass> {
  fn add_keys(edit self, _id: VoucherId, pass: Pass) {
    claim every mast: Text, time: Int {
      if pass.meter.is_charged(mast, time) { @charged.has((mast, day_of(time))) }
    }

    if pass.meter.mast is some(mast) and pass.meter.ends_at() is some(end) {
      @connection.add((mast, pass.device, end))
      add_days(edit @charged, mast, pass.meter.as_of, end)
    }

    for stay in pass.meter.stays { add_days(edit @charged, stay.mast, stay.from, stay.until) }
  }
}

fn add_days(edit index: store.Index<(Text, Int)>, mast: Str, from: Int, until: Int) {
  claim every day in day_of(from)..day_of(until) + 1 { index.has((mast, day)) }
  claim every place: Text, day: Int {
    if (old index).has((place, day)) { index.has((place, day)) }
  }

  for day in day_of(from)..day_of(until) + 1 { index.add((mast, day)) }
}

// An outage has no `end` while it's still going on.
pub data Outage { from: Time, reported_by: Text, reported_at: Moment, end: OutageEnd? = none }

pub RecordIndexes is store.Indexes<(Text, Text), Outage> {
  fn add_keys(edit self, _id: (Text, Text), outage: Outage) {
    @author.add(authorship(outage.reported_by, outage.reported_at))
  }
}

// The counts are of what this report repaid, and leave out what an earlier one already had.
pub data OutageEnd { until: Time, reported_by: Text, passes_extended: Int, seconds_repaid: Int }
