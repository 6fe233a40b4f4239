// The specification of a repayment to one pass, for the claims in outages.stet and the rules in
// state_rules.stet. It never runs. Keep it apart from `Meter.repay`, which it checks.
part of state

pub spec fn Pass.is_owed(self, mast: Str, outage: Period) -> Bool {
  @meter.seconds_charged(mast, outage) > 0
}

// Whether `after` is `before` with exactly this outage repaid.
pub spec fn is_made_good(before: Pass, after: Pass, mast: Str, period: Period, now: Time) -> Bool {
  lost = before.meter.seconds_charged(mast, period)

  // It has gained a second for each one that it lost, and none of those can be repaid again.
  is_repaid = after.meter.seconds_left(now) == before.meter.seconds_left(now) + lost
    and after.meter.repaid == before.meter.repaid + lost
    and after.meter.seconds_charged(mast, period) == 0

  // Its other charges stand, so a later report of another outage still finds them.
  keeps_other_charges = every place: Text, time: Int {
    if time < now and not (place == mast and period.from <= time < period.until) {
      after.meter.is_charged(place, time) == before.meter.is_charged(place, time)
    }
  }

  // It goes on running where it was, and uses no move. If it wasn't running, its time waits.
  stays_put = after.device == before.device
    and after.moves == before.moves
    and max(after.meter.as_of, now) == max(before.meter.as_of, now)
    and every place: Text {
      after.meter.is_running_at(place, now) == before.meter.is_running_at(place, now)
    }

  is_repaid and keeps_other_charges and stays_put
}
