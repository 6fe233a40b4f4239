// The route that the network's gateways ask before they let a device on, and again while it's on.
import error
import json { Json }
import server/http { Request, SignedIn }
import server/verbs { Verbs }
import ./access
import ./meter { Time }
import ./state { database, Device, State, VoucherId }

pub fn add_routes(edit router: http.Router<Text>) {
  router.read("GET /masts/:mast/devices/:device", check_device)
}

// If several passes are running on this device at this mast, it returns the one that ends last.
pub fn admitting_pass(state: State, mast: Str, device: Str, now: Time) -> VoucherId? {
  // A voucher lets on only the one device that it's saved with, at the mast where it's charged.
  claim if result is some(id) {
    state.passes.row(id) is some(pass)
      and pass.device == device
      and pass.meter.is_running_at(mast, now)
  }

  by_end = state.passes.all_by(it => it.connection).under((mast, device))
  id = try by_end.reversed().limit(1).keys().first()
  pass = state.passes.get(id) else panic("the index has just given its id")
  if pass.admits(device, mast, now) { id } else { none }
}

data Admission is Json { is_allowed: Bool, seconds_left: Int }

fn check_device(caller: SignedIn<Text>, request: Request, mast: Str, device: Device) -> Admission {
  access.require_gateway_or_staff(caller.role)
  now = Clock.now().seconds()
  database.read(request, state => {
    if not state.masts.has(mast) { fail error.not_found() }
    id = admitting_pass(state, mast, device.lower_ascii(), now)
      else return Admission { is_allowed: false, seconds_left: 0 }
    pass = state.passes.get(id) else panic("admitting_pass has just found it")
    Admission { is_allowed: true, seconds_left: pass.meter.seconds_left(now) }
  })
}
