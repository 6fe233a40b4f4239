// A technician's report of an outage, which repays the passes that it affected.
import error
import json { Json }
import server/http { Created, Reply, Request, Response, SignedIn }
import server/saved_state { Tx }
import server/verbs { Verbs }
import ./access
import ./allowance
import ./bulk
import ./inputs
import ./meter { Period, Time }
import ./paging { Wanted }
import ./state { database, day_of, is_made_good, Outage, OutageEnd, State, VoucherId }

pub fn add_routes(edit router: http.Router<Text>) {
  router.with(bulk.limits, group => {
    group.write("POST /masts/:mast/outages", report)
    group.write("POST /masts/:mast/outages/:id/end", report_end)
  })

  router.read("GET /masts/:mast/outages", list)
}

// Repaid time is never taken back, so this also catches a start whose year is mistyped.
const longest_outage = 90 * 24 * 60 * 60

fn require_valid_period(from: Time, until: Time, now: Time) {
  // However late it's reported, a past outage of up to 90 days is accepted.
  claim succeeds == (from <= until <= now and until - from <= 90 * 86_400)

  error.check(max(from, until) <= now, "an outage can't be in the future", code: "bad_period")
  error.check(from <= until, "an outage can't end before it begins", code: "bad_period")
  error.check(
    until - from <= longest_outage,
    "report an outage of over 90 days in parts",
    code: "bad_period",
  )
}

// Returns every pass that was running at the mast during the period, among others from those days.
fn passes_near(state: State, mast: Str, period: Period) -> Set<VoucherId> {
  claim every id: VoucherId, time: Int {
    if period.from <= time < period.until
        and state.passes.row(id) is some(pass)
        and pass.meter.is_charged(mast, time) {
      result.has(id)
    }
  }

  var found = Set<VoucherId>()
  for day in day_of(period.from)..day_of(period.until) + 1 {
    invariant every id: VoucherId, earlier: Int {
      if day_of(period.from) <= earlier < day
          and state.passes.rows_with(it => it.charged, (mast, earlier)).has(id) {
        found.has(id)
      }
    }

    found.extend(state.passes.all_with_key(it => it.charged, (mast, day)).keys())
  }

  found
}

// Returns how many passes were extended, and by how many seconds in all.
pub fn repay_passes(edit state: State, mast: Str, period: Period, now: Time) -> (Int, Int) {
  require period.until <= now

  // No pass in the register is missed, and none gets more or less than it lost.
  claim every id: VoucherId {
    if (old state).passes.row(id) is some(before) {
      state.passes.row(id) is some(after) and is_made_good(before, after, mast, period, now)
    }
  }

  // The counts are of the passes that were owed time and no longer are, and of what they gained.
  claim state.passes.sum_change((old state).passes, pass => Int(pass.is_owed(mast, period)))
    == -result.0
  claim state.passes.sum_change((old state).passes, pass => pass.meter.repaid) == result.1

  var passes = 0, seconds = 0
  near = passes_near(state, mast, period).keys()
  for done, id in near {
    invariant every other: VoucherId {
      if (old state).passes.row(other) is some(before) {
        state.passes.row(other) is some(after)
          and if near[..done].has(other) {
            is_made_good(before, after, mast, period, now)
          } else {
            identical(after, before)
          }
      }
    }

    invariant state.passes.sum_change((old state).passes, pass => Int(pass.is_owed(mast, period)))
      == -passes
    invariant state.passes.sum_change((old state).passes, pass => pass.meter.repaid) == seconds

    var pass = state.passes.get(id) else panic("the index has just given its id")
    repaid = pass.meter.repay(mast, period, now)
    if repaid == 0 { continue }
    state.passes.put(id, pass)
    passes += 1
    seconds += repaid
  }

  (passes, seconds)
}

// Nothing is repaid until an outage ends, since its end may be reported after the fact too.
fn repay_outage(edit state: State, tx: Tx, mast: Str, from: Time, until: Time) -> OutageEnd {
  now = tx.now.seconds()
  require_valid_period(from, until, now)
  access.require_may_repay(until - from, tx.role)
  (passes_extended, seconds_repaid) = repay_passes(edit state, mast, Period { from, until }, now)
  OutageEnd { until, reported_by: tx.user_id, passes_extended, seconds_repaid }
}

data OutageView is Json {
  id: Text,
  from: Moment,
  until: Moment?,
  reported_by: Text,
  reported_at: Moment,
  ended_by: Text?,
  passes_extended: Int?,
  seconds_repaid: Int?,
}

fn view(id: Str, outage: Outage) -> OutageView {
  Outage { from, reported_by, reported_at, end } = outage
  OutageView {
    id,
    from: Moment.from_seconds(from),
    until: end.map(known => Moment.from_seconds(known.until)),
    reported_by,
    reported_at,
    ended_by: end?.reported_by,
    passes_extended: end?.passes_extended,
    seconds_repaid: end?.seconds_repaid,
  }
}

// Time is counted in whole seconds, and a fraction is dropped.
data NewOutage is Json { from: Moment, until: Moment? }

fn report(caller: SignedIn<Text>, request: Request, mast: Str, new: NewOutage) -> Response {
  database.write(request, caller, (state, tx) => {
    access.require_technician_or_staff(tx.role)
    if not state.masts.has(mast) { fail error.not_found() }
    inputs.require_no_query(request)

    id = tx.new_id()
    var outage = Outage { from: new.from.seconds(), reported_by: tx.user_id, reported_at: tx.now }

    // The row is saved open and then ended, as `report_end` would. With a single save after the
    // repayment, `stet prove` finds no proof of the rule "repaid time is an outage's".
    state.outages.insert((mast, id), outage)
    if new.until is some(until) {
      outage.end = repay_outage(edit state, tx, mast, outage.from, until.seconds())
      state.outages.put((mast, id), outage)
    } else {
      // It's judged as if it ended now, which refuses a start that's in the future or too long ago.
      require_valid_period(outage.from, tx.now.seconds(), tx.now.seconds())
    }

    allowance.require_within(state, tx, :outages)
    Created(view(id, outage)).respond()
  })
}

data NewEnd is Json { until: Moment? }  // If it's left out, the outage has just ended.

fn report_end(
  caller: SignedIn<Text>,
  request: Request,
  mast: Str,
  id: Str,
  new: NewEnd,
) -> Response {
  database.write(request, caller, (state, tx) => {
    access.require_technician_or_staff(tx.role)
    var outage = error.found(state.outages.get((mast, id)))
    inputs.require_no_query(request)
    if outage.end is not none {
      fail error.conflict("this outage has already ended", code: "ended")
    }

    outage.end = repay_outage(edit state, tx, mast, outage.from, (new.until else tx.now).seconds())
    state.outages.put((mast, id), outage)
    http.json_of(200, view(id, outage))
  })
}

data OutagePage is Json { outages: List<OutageView>, next: Text? }

// The latest report comes first.
fn list(caller: SignedIn<Text>, request: Request, mast: Str, wanted: Wanted) -> OutagePage {
  access.require_technician_or_staff(caller.role)
  database.read(request, state => {
    if not state.masts.has(mast) { fail error.not_found() }
    reports = state.outages.all().under(mast).reversed()
    page = reports.page(wanted.from, wanted.limit, ((_, id), outage) => view(id, outage))
    OutagePage { outages: page.items, next: page.next }
  })
}
