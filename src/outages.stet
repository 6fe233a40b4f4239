// A technician's report of an outage, which repays the passes that it affected.
import error
import json { Json }
import server/http { Created, Reply, Request, Response, SignedIn }
import server/verbs { Verbs }
import ./access
import ./meter { Period, Time }
import ./paging { Wanted }
import ./state { database, day_of, Outage, State, VoucherId }

pub fn add_routes(edit router: http.Router<Text>) {
  router.write("POST /masts/:mast/outages", report)
  router.read("GET /masts/:mast/outages", list)
}

// Repaid time is never taken back, so this also catches a report whose year is mistyped.
const longest_outage = 90 * 24 * 60 * 60

fn checked_period(from: Time, until: Time, now: Time) -> Period {
  error.check(from <= until, "an outage can't end before it begins", code: "bad_period")
  error.check(until <= now, "an outage can't be in the future", code: "bad_period")
  error.check(
    until - from <= longest_outage,
    "report an outage of over 90 days in parts",
    code: "bad_period",
  )
  Period { from, until }
}

// Returns every pass that was running at the mast during the period, among others from those days.
fn passes_near(state: State, mast: Str, period: Period) -> List<VoucherId> {
  var found = Set<VoucherId>()
  for day in day_of(period.from)..day_of(period.until) + 1 {
    found.extend(state.passes.all_with_key(it => it.charged, (mast, day)).keys())
  }

  found.keys()
}

// Returns how many passes were extended, and by how many seconds in all.
pub fn repay_passes(edit state: State, mast: Str, period: Period, now: Time) -> (Int, Int) {
  require period.until <= now

  var passes = 0, seconds = 0
  for id in passes_near(state, mast, period) {
    var pass = state.passes.get(id) else panic("the index has just given its id")
    repaid = pass.meter.repay(mast, period, now)
    if repaid == 0 { continue }
    state.passes.put(id, pass)
    passes += 1
    seconds += repaid
  }

  (passes, seconds)
}

data OutageView is Json {
  id: Text,
  from: Moment,
  until: Moment,
  reported_by: Text,
  reported_at: Moment,
  passes_extended: Int,
  seconds_repaid: Int,
}

fn view(id: Str, outage: Outage) -> OutageView {
  Outage { from, until, reported_by, reported_at, passes_extended, seconds_repaid } = outage
  OutageView {
    id,
    from: Moment.from_seconds(from),
    until: Moment.from_seconds(until),
    reported_by,
    reported_at,
    passes_extended,
    seconds_repaid,
  }
}

// Time is counted in whole seconds, and a fraction is dropped.
data NewOutage is Json { from: Moment, until: Moment }

fn report(caller: SignedIn<Text>, request: Request, mast: Str, new: NewOutage) -> Response {
  database.write(request, caller, (state, tx) => {
    access.require_technician_or_staff(tx.role)
    if not state.masts.has(mast) { fail error.not_found() }

    period = checked_period(new.from.seconds(), new.until.seconds(), tx.now.seconds())
    (passes_extended, seconds_repaid) = repay_passes(edit state, mast, period, tx.now.seconds())
    outage = Outage {
      from: period.from,
      until: period.until,
      reported_by: tx.user_id,
      reported_at: tx.now,
      passes_extended,
      seconds_repaid,
    }

    id = tx.new_id()
    state.outages.insert((mast, id), outage)
    Created(view(id, outage)).respond()
  })
}

data OutagePage is Json { outages: List<OutageView>, next: Text? }

// The latest report comes first.
fn list(caller: SignedIn<Text>, request: Request, mast: Str, wanted: Wanted) -> OutagePage {
  access.require_technician_or_staff(caller.role)
  database.read(request, state => {
    if not state.masts.has(mast) { fail error.not_found() }
    reports = state.outages.all().under(mast).reversed()
    page = reports.page(wanted.from, wanted.limit, ((_, id), outage) => view(id, outage))
    OutagePage { outages: page.items, next: page.next }
  })
}
