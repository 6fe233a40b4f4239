// The account of one pass's time. Each second that the customer bought is either still left, or has
// been charged to one moment at one mast.
import server/store

// Whole seconds since 1970. Every Moment fits.
pub type Time = Int where -(1 << 40) <= it <= 1 << 40
pub type Seconds = Int where 0 <= it <= 1 << 40

// This includes `from`, and not `until`.
pub data Period { from: Time, until: Time } where from <= until

// A period that was charged at one mast.
pub data Stay { mast: Text, from: Time, until: Time } where from < until

// `stays` and `left` are as they stood at `as_of`. If there's a `mast`, the pass has been running
// there since, for as long as `left` lasts. So nothing has to be saved as time passes.
pub type Meter {
  pub readonly bought: Seconds,
  pub readonly stays: List<Stay> = [],
  pub readonly left: Seconds,
  pub readonly as_of: Time,
  pub readonly mast: Text? = none,
  pub readonly repaid: Int = 0,  // for all outages so far
}
  // No time is ever lost or made up.
  claim total(@stays) + @left == @bought
  // No moment is charged twice.
  claim is_in_order(@stays)
  claim every stay in @stays { stay.until <= @as_of }

pub Meter is store.Row

spec fn total(stays: [Stay]) -> Int { stays.sum(stay => stay.until - stay.from) }

spec fn is_in_order(stays: [Stay]) -> Bool {
  every i in 1..stays.size { stays[i - 1].until <= stays[i].from }
}

// The meter doesn't run until it's connected.
pub fn Meter.new(bought: Seconds, now: Time) -> Meter {
  claim result.bought == bought and result.left == bought and result.mast is none

  Meter { bought, left: bought, as_of: now }
}

// Whether the customer pays, or as things stand will pay, for the second that begins at `time`, at
// this mast. This is what it means for a pass to be running there.
pub spec fn Meter.is_charged(self, mast: Str, time: Int) -> Bool {
  covers(@stays, mast, time) or (@mast == some(mast) and @as_of <= time < @as_of + @left)
}

pub spec fn Meter.seconds_charged(self, mast: Str, period: Period) -> Int {
  claim (result == 0) == every time in period.from..period.until { not @is_charged(mast, time) }

  times = range_list(period.from, period.until)
  prove every time in period.from..period.until { times[time - period.from] == time }
  times.count(time => @is_charged(mast, time))
}

spec fn covers(stays: [Stay], mast: Str, time: Int) -> Bool {
  stays.any(stay => stay.mast == mast and stay.from <= time < stay.until)
}

pub fn Meter.seconds_left(self, now: Time) -> Seconds {
  // A running pass will be charged for just this much longer. Time that's waiting doesn't drain.
  claim if @mast is none { result == @bought - total(@stays) }
  claim every time: Int {
    start = max(now, @as_of)
    if @mast is some(mast) and time >= start { @is_charged(mast, time) == (time < start + result) }
  }

  if @mast is none or now <= @as_of { @left } else { max(@left - (now - @as_of), 0) }
}

pub fn Meter.is_running_at(self, mast: Str, now: Time) -> Bool {
  // A customer is let on the network exactly when and where they're charged.
  claim if now >= @as_of { result == @is_charged(mast, now) }

  @mast == some(mast) and @seconds_left(now) > 0
}

// Returns when the pass's latest run ends or ended, or none if its time is waiting to be used.
pub fn Meter.ends_at(self) -> Int? {
  if @mast is none { none } else { @as_of + @left }
}

// Runs the pass at this mast from now on, for the time that it has left.
pub fn Meter.connect(edit self, mast: Str, now: Time) {
  claim @bought == old @bought and @seconds_left(now) == (old self).seconds_left(now)
  claim every place: Text, time: Int {
    if time < now {
      @is_charged(place, time) == (old self).is_charged(place, time)
    }
  }

  claim every place: Text {
    @is_running_at(place, now) == (place == mast and @seconds_left(now) > 0)
  }

  // It catches up even at its own mast, since `as_of` shows if the clock is set back.
  @catch_up(now)
  @mast = mast
}

// Moves the time that has been used since `as_of` into the stays. If the clock has been set back,
// the meter waits for it.
fn Meter.catch_up(edit self, now: Time) {
  claim @bought == old @bought and @left == (old self).seconds_left(now)
  claim @as_of == max(old @as_of, now)
  claim @mast == if @left == 0 { none } else { old @mast }
  claim every place: Text, time: Int {
    @is_charged(place, time) == (old self).is_charged(place, time)
  }

  used = @left - @seconds_left(now)
  if @mast is some(mast) and used > 0 {
    add_stay(edit @stays, Stay { mast, from: @as_of, until: @as_of + used })
  }

  @left -= used
  @as_of = max(@as_of, now)
  if @left == 0 { @mast = none }
}

// A stay that continues the last one is joined to it, so a pass that doesn't move doesn't grow.
fn add_stay(edit stays: List<Stay>, take stay: Stay) {
  if stays.last() is some(last) and last.mast == stay.mast and last.until == stay.from {
    stays[stays.size - 1].until = stay.until
  } else {
    stays.push(stay)
  }
}

// Gives back the time that was charged at this mast during an outage, and returns how much that
// was. It stops being charged, so another report of the same time finds nothing to give back.
//
// A running pass ends that much later. An expired one keeps the time until it's connected again.
pub fn Meter.repay(edit self, mast: Str, outage: Period, now: Time) -> Seconds {
  require outage.until <= now

  // One second comes back for each second of the outage in which the pass was running there.
  claim result == (old self).seconds_charged(mast, outage)
  claim @seconds_charged(mast, outage) == 0
  claim @bought == old @bought and @seconds_left(now) == (old self).seconds_left(now) + result
  claim @repaid == old @repaid + result

  // Those seconds are no longer charged, and the rest of the past is as it was.
  claim every place: Text, time: Int {
    if time < now {
      is_lost = place == mast and outage.from <= time < outage.until
      @is_charged(place, time) == ((old self).is_charged(place, time) and not is_lost)
    }
  }

  // Nobody is cut off by a report, and repaid time doesn't drain away while its customer is absent.
  claim @mast == if (old self).seconds_left(now) > 0 { old @mast } else { none }
  claim @as_of == max(old @as_of, now)

  @catch_up(now)
  proof overlaps_are_counted(@stays, mast, outage.from, outage.until)
  proof count_same(
    range_list(outage.from, outage.until),
    time => covers(@stays, mast, time),
    time => (old self).is_charged(mast, time),
  )
  (kept, lost) = without(@stays, mast, outage)
  @stays = kept
  @left += lost
  @repaid += lost
  lost
}

// Cuts the outage out of the stays at this mast. Returns what remains, and how much was cut.
fn without(stays: [Stay], mast: Str, outage: Period) -> (List<Stay>, Int) {
  proved require is_in_order(stays)
  claim is_in_order(result.0)
  claim every stay in result.0 { stay.until <= stays[stays.size - 1].until }
  claim result.1 == stays.sum(stay => overlap(stay, mast, outage.from, outage.until))
  claim total(result.0) + result.1 == total(stays)
  claim every place: Text, time: Int {
    is_lost = place == mast and outage.from <= time < outage.until
    covers(result.0, place, time) == (covers(stays, place, time) and not is_lost)
  }

  var kept = List<Stay>(), lost = 0
  for done, stay in stays {
    invariant every earlier in kept { earlier.until <= stays[done - 1].until }
    invariant total(kept) + lost == total(stays[..done])

    from = max(stay.from, outage.from)
    until = min(stay.until, outage.until)
    if stay.mast != mast or until <= from {
      kept.push(stay)
      continue
    }

    if stay.from < from { kept.push(Stay { ..stay, until: from }) }
    if until < stay.until { kept.push(Stay { ..stay, from: until }) }
    lost += until - from
  }

  (kept, lost)
}

spec fn overlap(stay: Stay, mast: Str, from: Int, until: Int) -> Int {
  if stay.mast == mast { max(min(stay.until, until) - max(stay.from, from), 0) } else { 0 }
}

// Adding up each stay's overlap with a period counts each of the period's seconds at most once.
proof fn overlaps_are_counted(stays: [Stay], mast: Str, from: Int, until: Int) {
  require is_in_order(stays), from <= until
  claim stays.sum(stay => overlap(stay, mast, from, until))
    == range_list(from, until).count(time => covers(stays, mast, time))
  decreases until - from

  if from < until {
    overlaps_are_counted(stays, mast, from, until - 1)
    one_more_second(stays, mast, from, until - 1)
  }
}

proof fn one_more_second(stays: [Stay], mast: Str, from: Int, time: Int) {
  require is_in_order(stays), from <= time
  claim stays.sum(stay => overlap(stay, mast, from, time + 1))
    == stays.sum(stay => overlap(stay, mast, from, time)) + Int(covers(stays, mast, time))
  claim if covers(stays, mast, time) { time < stays[stays.size - 1].until }

  if not stays.is_empty() { one_more_second(stays[..stays.size - 1], mast, from, time) }
}
