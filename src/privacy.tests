// Each test plays a scene in two worlds that differ only in a secret, and compares all that the
// outsiders are sent. They find each route by themselves.
import json
import server/scenarios { Reply, TestClient, anonymous, wait }
import server/two_worlds
import ./scenes {
  Town, add_account, bill, code_on, enter, inquire, new_code, new_sheet, pass_on, pay, report_theft,
  sell, set_up, undo_sale, with_server,
}

with scenarios

// two_worlds can't make up a handover or a theft report, so each outsider tries them here.
fn pass_on_and_report(town: Town, sheet: Str, outsiders: [TestClient]) {
  for outsider in outsiders { _ = pass_on(outsider, sheet, town.bo) }

  _ = pass_on(town.bo.client, sheet, town.ann)
  for outsider in outsiders { _ = report_theft(outsider, town.ann) }
}

// In one world a pass is on "phone" at "kibera", and in the other it's on this device at this mast.
fn hide_pass(
  edit worlds: two_worlds.Worlds,
  town: Town,
  outsiders: [TestClient],
  device: Str,
  mast: Str,
) {
  sheet = new_sheet(town, town.ann)
  code = code_on(town, sheet, 1)
  _ = worlds.secretly_either(
    owner: town.admin,
    outsiders: outsiders,
    () => enter(code, "phone", "kibera"),
    () => enter(code, device, mast),
  )

  wait(1m)
  expect inquire(code).text_at("status") == "running"
  pass_on_and_report(town, sheet, outsiders)
  worlds.also_get(["/masts/kibera/devices/phone"])
}

test "neither its shop nor anyone with its code can tell a pass's device or mast" {
  set_time_limit(5m)
  two_worlds.run(with_server, worlds => {
    town = set_up()
    hide_pass(edit worlds, town, [town.ann.client, anonymous()], "laptop", "mathare")
  })
}

test "a technician can't tell a pass's device" {
  set_time_limit(5m)
  two_worlds.run(with_server, worlds => {
    town = set_up()
    hide_pass(edit worlds, town, [town.technician.client], "laptop", "kibera")
  })
}

test "only an outage's counts tell a technician anything of a pass's mast" {
  set_time_limit(5m)
  two_worlds.run(
    with_server,
    worlds => {
      town = set_up()
      hide_pass(edit worlds, town, [town.technician.client], "phone", "mathare")
    },
    except: ["POST /masts/:mast/outages", "POST /masts/:mast/outages/:id/end"],
  )
}

// Issues a sheet whose first code begins with this digit.
fn issue_with(town: Town, first_digit: Int) -> Reply {
  Random.below.answer_next(first_digit)
  body = json.object().put("shop", town.ann.id).put("minutes", 60).put("size", 2).finish()
  town.admin.post("/sheets", body)
}

test "nobody but staff can tell a code" {
  set_time_limit(5m)
  two_worlds.run(with_server, worlds => {
    town = set_up()
    gateway = add_account(town.admin, "gate", "gateway").client
    outsiders = [town.ann.client, town.technician.client, gateway, anonymous()]
    issued = worlds.secretly_either(
      owner: town.admin,
      outsiders: outsiders,
      () => issue_with(town, first_digit: 0),
      () => issue_with(town, first_digit: 1),
    )

    sheet = issued.text_at("id")
    expect sell(town.ann, sheet, 1).status() == 200

    // This is from another sheet, since the outsiders try every word that the scene has shown.
    code = new_code(town)
    expect enter(code).status() == 200 and inquire(code).status() == 200
    pass_on_and_report(town, sheet, outsiders)
  })
}

// The access test in main.tests can't judge a trail, which has no names in it.
test "a shop can't follow a sheet that it has passed on" {
  set_time_limit(5m)
  two_worlds.run(with_server, worlds => {
    town = set_up()
    cy = add_account(town.admin, "cy", "shop")
    sheet = new_sheet(town, town.ann)
    expect pass_on(town.ann.client, sheet, town.bo).status() == 201
    _ = worlds.secretly(
      owner: cy.client,
      outsiders: [town.ann.client],
      () => pass_on(town.bo.client, sheet, cy),
    )
    for to in [town.bo, cy] { expect pass_on(town.ann.client, sheet, to).status() == 404 }

    code = code_on(town, sheet, 1)
    expect enter(code).status() == 200 and inquire(code).status() == 200
  })
}

// Nor can it judge a balance, which is all numbers.
test "a shop can't tell what another is billed or pays, even for a sheet that they shared" {
  set_time_limit(5m)
  two_worlds.run(with_server, worlds => {
    town = set_up()
    sheet = new_sheet(town, town.ann, price: 2000, commission: 200)
    code = code_on(town, sheet, 1)
    expect enter(code).status() == 200 and inquire(code).status() == 200
    expect pass_on(town.ann.client, sheet, town.bo).status() == 201
    outsiders = [town.ann.client, town.technician.client]
    _ = worlds.secretly(owner: town.bo.client, outsiders: outsiders, () => {
      expect sell(town.bo, sheet, 2).status() == 200 and bill(town.admin, town.bo).status() == 201
      pay(town.admin, town.bo, 1000, "QAB")
    })

    expect bill(town.admin, town.ann).status() == 201
    for outsider in outsiders {
      _ = pass_on(outsider, sheet, town.bo)
      _ = undo_sale(outsider, sheet, 2)
    }
  })
}
