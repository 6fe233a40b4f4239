// The account of one pass's time. Each second that the customer bought is either still left, or has
// been charged to one moment at one mast.
import server/store

// Whole seconds since 1970. Every Moment fits.
pub type Time = Int where -(1 << 40) <= it <= 1 << 40
pub type Seconds = Int where 0 <= it <= 1 << 40

// Time that was charged at one mast, from `from` up to but not including `until`.
pub data Stay { mast: Text, from: Time, until: Time } where from < until

// `stays` and `left` are as they stood at `as_of`. If there's a `mast`, the pass has been running
// there since, for as long as `left` lasts. So nothing has to be saved as time passes.
pub type Meter {
  pub readonly bought: Seconds,
  pub readonly stays: List<Stay> = [],
  pub readonly left: Seconds,
  pub readonly as_of: Time,
  pub readonly mast: Text? = none,
}
  // No time is ever lost or made up.
  claim @stays.sum(stay => stay.until - stay.from) + @left == @bought
  // No moment is charged twice.
  claim every i in 1..@stays.size { @stays[i - 1].until <= @stays[i].from }
  claim every stay in @stays { stay.until <= @as_of }

pub Meter is store.Row

// The meter doesn't run until it's connected.
pub fn Meter.new(bought: Seconds, now: Time) -> Meter {
  claim result.bought == bought and result.left == bought and result.mast is none

  Meter { bought, left: bought, as_of: now }
}

// Whether the customer pays, or as things stand will pay, for the second that begins at `time`, at
// this mast. This is what it means for a pass to be running there.
pub spec fn Meter.is_charged(self, mast: Str, time: Int) -> Bool {
  covers(@stays, mast, time) or (@mast == some(mast) and @as_of <= time < @as_of + @left)
}

spec fn covers(stays: [Stay], mast: Str, time: Int) -> Bool {
  stays.any(stay => stay.mast == mast and stay.from <= time < stay.until)
}

pub fn Meter.seconds_left(self, now: Time) -> Seconds {
  if @mast is none or now <= @as_of { @left } else { max(@left - (now - @as_of), 0) }
}

pub fn Meter.is_running_at(self, mast: Str, now: Time) -> Bool {
  // A customer is let on the network exactly when and where they're charged.
  claim if now >= @as_of { result == @is_charged(mast, now) }

  @mast == some(mast) and @seconds_left(now) > 0
}

// Returns when the pass's latest run ends or ended, or none if its time is waiting to be used.
pub fn Meter.ends_at(self) -> Int? {
  if @mast is none { none } else { @as_of + @left }
}

// Runs the pass at this mast from now on, for the time that it has left.
pub fn Meter.connect(edit self, mast: Str, now: Time) {
  claim @bought == old @bought and @seconds_left(now) == (old self).seconds_left(now)
  claim every place: Text, time: Int {
    if time < now {
      @is_charged(place, time) == (old self).is_charged(place, time)
    }
  }

  claim every place: Text {
    @is_running_at(place, now) == (place == mast and @seconds_left(now) > 0)
  }

  if @is_running_at(mast, now) { return }
  @catch_up(now)
  @mast = mast
}

// Moves the time that has been used since `as_of` into the stays. If the clock has been set back,
// the meter waits for it.
fn Meter.catch_up(edit self, now: Time) {
  claim @bought == old @bought and @left == (old self).seconds_left(now)
  claim @as_of == max(old @as_of, now)
  claim @mast == if @left == 0 { none } else { old @mast }
  claim every place: Text, time: Int {
    @is_charged(place, time) == (old self).is_charged(place, time)
  }

  used = @left - @seconds_left(now)
  if @mast is some(mast) and used > 0 {
    @stays.push(Stay { mast, from: @as_of, until: @as_of + used })
  }

  @left -= used
  @as_of = max(@as_of, now)
  if @left == 0 { @mast = none }
}
