// A technician's report of an outage, which repays the passes that it affected.
import error
import json { Json }
import server/http { Created, Reply, Request, Response, SignedIn }
import server/verbs { Verbs }
import ./access
import ./meter { Period, Time }
import ./paging { Wanted }
import ./state { database, day_of, Outage, Pass, State, VoucherId }

pub fn add_routes(edit router: http.Router<Text>) {
  router.write("POST /masts/:mast/outages", report)
  router.read("GET /masts/:mast/outages", list)
}

// Repaid time is never taken back, so this also catches a report whose year is mistyped.
const longest_outage = 90 * 24 * 60 * 60

fn checked_period(from: Time, until: Time, now: Time) -> Period {
  error.check(from <= until, "an outage can't end before it begins", code: "bad_period")
  error.check(until <= now, "an outage can't be in the future", code: "bad_period")
  error.check(
    until - from <= longest_outage,
    "report an outage of over 90 days in parts",
    code: "bad_period",
  )
  Period { from, until }
}

// Returns every pass that was running at the mast during the period, among others from those days.
fn passes_near(state: State, mast: Str, period: Period) -> Set<VoucherId> {
  claim every id: VoucherId, time: Int {
    if period.from <= time < period.until
        and state.passes.row(id) is some(pass)
        and pass.meter.is_charged(mast, time) {
      result.has(id)
    }
  }

  var found = Set<VoucherId>()
  for day in day_of(period.from)..day_of(period.until) + 1 {
    invariant every id: VoucherId, earlier: Int {
      if day_of(period.from) <= earlier < day
          and state.passes.rows_with(it => it.charged, (mast, earlier)).has(id) {
        found.has(id)
      }
    }

    found.extend(state.passes.all_with_key(it => it.charged, (mast, day)).keys())
  }

  found
}

// The pass has gained a second for each one that it lost, and none of those can be repaid again.
spec fn is_made_good(before: Pass, after: Pass, mast: Str, period: Period, now: Time) -> Bool {
  lost = before.meter.seconds_charged(mast, period)
  after.device == before.device
    and after.meter.seconds_left(now) == before.meter.seconds_left(now) + lost
    and after.meter.seconds_charged(mast, period) == 0
}

// Returns how many passes were extended, and by how many seconds in all.
pub fn repay_passes(edit state: State, mast: Str, period: Period, now: Time) -> (Int, Int) {
  require period.until <= now

  // No pass in the register is missed, and none gets more or less than it lost.
  claim every id: VoucherId {
    if (old state).passes.row(id) is some(before) {
      state.passes.row(id) is some(after) and is_made_good(before, after, mast, period, now)
    }
  }

  var passes = 0, seconds = 0
  near = passes_near(state, mast, period).keys()
  for done, id in near {
    invariant every other: VoucherId {
      if (old state).passes.row(other) is some(before) {
        state.passes.row(other) is some(after)
          and if near[..done].has(other) {
            is_made_good(before, after, mast, period, now)
          } else {
            identical(after, before)
          }
      }
    }

    var pass = state.passes.get(id) else panic("the index has just given its id")
    repaid = pass.meter.repay(mast, period, now)
    if repaid == 0 { continue }
    state.passes.put(id, pass)
    passes += 1
    seconds += repaid
  }

  (passes, seconds)
}

data OutageView is Json {
  id: Text,
  from: Moment,
  until: Moment,
  reported_by: Text,
  reported_at: Moment,
  passes_extended: Int,
  seconds_repaid: Int,
}

fn view(id: Str, outage: Outage) -> OutageView {
  Outage { from, until, reported_by, reported_at, passes_extended, seconds_repaid } = outage
  OutageView {
    id,
    from: Moment.from_seconds(from),
    until: Moment.from_seconds(until),
    reported_by,
    reported_at,
    passes_extended,
    seconds_repaid,
  }
}

// Time is counted in whole seconds, and a fraction is dropped.
data NewOutage is Json { from: Moment, until: Moment }

fn report(caller: SignedIn<Text>, request: Request, mast: Str, new: NewOutage) -> Response {
  database.write(request, caller, (state, tx) => {
    access.require_technician_or_staff(tx.role)
    if not state.masts.has(mast) { fail error.not_found() }

    period = checked_period(new.from.seconds(), new.until.seconds(), tx.now.seconds())
    (passes_extended, seconds_repaid) = repay_passes(edit state, mast, period, tx.now.seconds())
    outage = Outage {
      from: period.from,
      until: period.until,
      reported_by: tx.user_id,
      reported_at: tx.now,
      passes_extended,
      seconds_repaid,
    }

    id = tx.new_id()
    state.outages.insert((mast, id), outage)
    Created(view(id, outage)).respond()
  })
}

data OutagePage is Json { outages: List<OutageView>, next: Text? }

// The latest report comes first.
fn list(caller: SignedIn<Text>, request: Request, mast: Str, wanted: Wanted) -> OutagePage {
  access.require_technician_or_staff(caller.role)
  database.read(request, state => {
    if not state.masts.has(mast) { fail error.not_found() }
    reports = state.outages.all().under(mast).reversed()
    page = reports.page(wanted.from, wanted.limit, ((_, id), outage) => view(id, outage))
    OutagePage { outages: page.items, next: page.next }
  })
}
