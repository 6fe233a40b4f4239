// The customer's routes. A customer has no account, and the code is all that they need. It's sent
// in a body, to keep it out of addresses and logs.
import error
import json { Json }
import server/config
import server/http { Anyone, NoLimit, Request, Response }
import server/rate
import server/rules
import server/verbs { Verbs }
import ./codes
import ./meter { Meter, Time }
import ./state { database, Device, MastId, Pass, State, VoucherId }
import ./vouchers

pub fn add_routes(edit router: http.Router<Text>) {
  router.write("POST /pass/connect", enter_code)
  router.read("POST /pass/status", show)
}

// A mast's customers may all share one address, so this counts by voucher. Someone without a good
// code can't save anything.
const connections = rate.Rate { name: "connections", n: 120, per: 1h }

// This keeps whoever has a code from growing its pass's row without end.
pub const max_moves = 5_000

pub fn find_voucher(state: State, typed: Str) -> VoucherId {
  // It finds only the voucher whose printed code is what was typed, and only if that parses.
  claim if succeeds {
    codes.parse(typed) is not none
      and state.code_of(result) is some(code)
      and codes.is_printing_of(code, codes.spelling(typed))
  }

  code = codes.parse(typed) else fail error.bad_request("check the code", code: "mistyped")
  state.voucher_with(code)
    else fail error.new(404, "no voucher has this code", code: "unknown_code")
}

fn require_mast(state: State, mast: Str) {
  error.check(state.masts.has(mast), "no mast has that id", code: "unknown_mast")
}

// Whether it has run out of time, or of moves.
spec fn is_used_up(pass: Pass, now: Time) -> Bool {
  pass.meter.seconds_left(now) == 0 or (pass.moves >= 5_000 and pass.meter.mast is not none)
}

// Starts, moves or resumes a voucher's pass, so that it runs on this device at this mast.
pub fn connect(edit state: State, id: VoucherId, device: Str, mast: Str, now: Moment) {
  // A voucher is refused only for one of these reasons.
  claim fails
    == (not (old state).masts.has(mast)
      or (not (old state).sales.has(id) and (old state).sheets.row(id.0)?.theft is not none)
      or ((old state).passes.row(id) is some(pass) and is_used_up(pass, now.seconds())))

  // No other customer's pass is touched.
  claim every other: VoucherId {
    other == id or identical(state.passes.row(other), (old state).passes.row(other))
  }

  // It works there, and so nowhere else.
  claim if succeeds {
    state.passes.row(id) is some(pass) and pass.admits(device, mast, now.seconds())
  }

  // A canceled code never works, and one that has worked is safe from theft reports.
  claim if succeeds {
    (old state).status(id) is not :canceled and state.sales.has(id)
  }

  // Entering a code again never adds time, or takes any away.
  claim if succeeds and (old state).passes.row(id) is some(before) {
    state.passes.row(id)?.meter.seconds_left(now.seconds())
      == before.meter.seconds_left(now.seconds())
  }

  // Each accepted entry is one move, and a refused one leaves the pass as it was.
  claim if succeeds {
    state.passes.row(id) is some(pass)
      and pass.moves == ((old state).passes.row(id)?.moves else 0) + 1
  } else {
    identical(state.passes.row(id), (old state).passes.row(id))
  }

  require_mast(state, mast)
  sheet = state.sheets.get(id.0) else panic("every voucher is on a sheet")
  vouchers.record_sale(edit state, id, sheet, now)

  time = now.seconds()
  var pass = state.passes.get(id) else Pass { device, meter: Meter(sheet.minutes * 60, time) }
  if pass.meter.seconds_left(time) == 0 {
    fail error.conflict("this pass has expired", code: "expired")
  }

  // This refuses the pass's own mast too, or trying each in turn would find its customer.
  if pass.moves >= max_moves and pass.meter.mast is not none {
    fail error.conflict("this code has been entered too often", code: "too_many_moves")
  }

  pass.device = device
  pass.meter.connect(mast, time)
  pass.moves += 1
  state.passes.put(id, pass)
}

pub type PassStatus = unused | canceled | running | paused | expired

// This leaves out the device and the mast, which would tell whoever sold the code where its
// customer is.
pub data PassView is Json {
  status: PassStatus,
  minutes: Int,
  seconds_left: Int,
  seconds_repaid: Int = 0,
  ends_at: Moment? = none,
}

pub fn view(state: State, id: VoucherId, now: Moment) -> PassView {
  minutes = state.sheets.get(id.0)?.minutes else panic("every voucher is on a sheet")
  if state.status(id) is :canceled {
    return PassView { status: :canceled, minutes, seconds_left: 0 }
  }

  pass = state.passes.get(id)
    else return PassView { status: :unused, minutes, seconds_left: minutes * 60 }

  seconds_left = pass.meter.seconds_left(now.seconds())
  ends_at = pass.meter.ends_at().map(Moment.from_seconds)
  status: PassStatus = if seconds_left == 0 {
    :expired
  } else if ends_at is none {
    :paused
  } else {
    :running
  }

  PassView { status, minutes, seconds_left, seconds_repaid: pass.meter.repaid, ends_at }
}

data Connection is Json { code: Text, device: Device, mast: MastId }

fn enter_code(_: Anyone<NoLimit>, request: Request, wanted: Connection) -> Response {
  // A code never changes its voucher, and a mast is never removed, so it's safe to look them up
  // before the change. Only an entry at a real mast counts toward the hourly limit.
  id = find_voucher(database.state(), wanted.code)
  require_mast(database.state(), wanted.mast)
  rate.enforce(connections, "{id.0}/{id.1}")
  has_room = config.has_memory_for_growth()

  // Saved keys would fill memory, and the store's limit on them refuses only some guesses at a
  // mast.
  database.write(request, rules.no_caller().ignore_idempotency_key(), (state, tx) => {
    was_running = state.passes.get(id)?.meter.mast is not none
    connect(edit state, id, wanted.device.lower_ascii(), wanted.mast, tx.now)

    // A full store refuses only the entries that add data, which would tell where the pass was. So
    // they're all refused a little sooner.
    if was_running and not has_room {
      fail error.new(507, "there's no room to save it", code: "memory")
    }

    http.json_of(200, view(state, id, tx.now))
  })
}

data Inquiry is Json { code: Text }

fn show(_: Anyone, request: Request, inquiry: Inquiry) -> PassView {
  now = Clock.now()
  database.read(request, state => view(state, find_voucher(state, inquiry.code), now))
}
