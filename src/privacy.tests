// Each test plays a scene in two worlds that differ only in a secret, and compares all that the
// outsiders are sent. They find each route by themselves.
import server/scenarios { TestClient, anonymous, wait }
import server/two_worlds
import ./scenes { Town, code_on, enter, inquire, new_sheet, pass_on, set_up, with_server }

with scenarios

// two_worlds can't make up a handover, so each outsider tries one here.
fn pass_around(town: Town, sheet: Str, outsiders: [TestClient]) {
  for outsider in outsiders { _ = pass_on(outsider, sheet, town.bo) }

  _ = pass_on(town.bo.client, sheet, town.ann)
}

// In one world a pass is on "phone" at "kibera", and in the other it's on this device at this mast.
fn hide_pass(
  edit worlds: two_worlds.Worlds,
  town: Town,
  outsiders: [TestClient],
  device: Str,
  mast: Str,
) {
  sheet = new_sheet(town, town.ann)
  code = code_on(town, sheet, 1)
  _ = worlds.secretly_either(
    owner: town.staff,
    outsiders: outsiders,
    () => enter(code, "phone", "kibera"),
    () => enter(code, device, mast),
  )

  wait(1m)
  expect inquire(code).text_at("status") == "running"
  pass_around(town, sheet, outsiders)
  worlds.also_get(["/masts/kibera/devices/phone"])
}

test "neither its shop nor anyone with its code can tell a pass's device or mast" {
  set_time_limit(5m)
  two_worlds.run(with_server, worlds => {
    town = set_up()
    hide_pass(edit worlds, town, [town.ann.client, anonymous()], "laptop", "mathare")
  })
}

test "a technician can't tell a pass's device" {
  set_time_limit(5m)
  two_worlds.run(with_server, worlds => {
    town = set_up()
    hide_pass(edit worlds, town, [town.technician.client], "laptop", "kibera")
  })
}

test "only an outage's counts tell a technician anything of a pass's mast" {
  set_time_limit(5m)
  two_worlds.run(
    with_server,
    worlds => {
      town = set_up()
      hide_pass(edit worlds, town, [town.technician.client], "phone", "mathare")
    },
    except: ["POST /masts/:mast/outages", "POST /masts/:mast/outages/:id/end"],
  )
}
