import tasks
import server/scenarios { day, wait }
import ./scenes {
  add_account, ask_for_account, enter, is_online, new_code, set_up, signed_in, with_server,
}

with scenarios

test "a voucher lets on its latest device, at its latest mast, until it ends" {
  with_server(() => {
    town = set_up()
    gateway = add_account(town.admin, "gate", "gateway").client
    code = new_code(town)
    expect not is_online(gateway)
    expect enter(code).status() == 200
    expect is_online(gateway) and not is_online(gateway, mast: "mathare")

    expect enter(code, "AA:BB:cc:00:11:22").status() == 200
    expect is_online(gateway, "aa:bb:CC:00:11:22") and not is_online(gateway)

    expect enter(code, mast: "mathare").status() == 200
    expect is_online(gateway, mast: "mathare") and not is_online(gateway)
    wait(1h)
    expect not is_online(gateway, mast: "mathare")
  })
}

test "a device's id ignores case, but not its separators" {
  with_server(() => {
    town = set_up()
    gateway = add_account(town.admin, "gate", "gateway").client
    expect enter(new_code(town), "AA:BB").status() == 200
    expect is_online(gateway, "aa:bb")
    expect gateway.get("/masts/kibera/devices/aa-bb").body
      == `{"is_allowed":false,"seconds_left":0}`
  })
}

test "a device with two passes stays on until the later one ends" {
  with_server(() => {
    town = set_up()
    codes = [new_code(town), new_code(town)]
    for code in reverse codes {
      expect enter(code).status() == 200
      wait(40m)
    }

    expect 1195 <= town.admin.get("/masts/kibera/devices/phone").int_at("seconds_left") <= 1200
  })
}

test "of three devices that enter one code at once, only one is let on" {
  with_server(() => {
    town = set_up()
    code = new_code(town)
    replies = simulate(only: [], () => tasks.map_index(3, at => enter(code, "phone-{at}")))
    expect replies.all(reply => reply.status() == 200)
    expect [0, 1, 2].count(at => is_online(town.admin, "phone-{at}")) == 1
  })
}

test "a shop or a technician can't look up a device" {
  with_server(() => {
    town = set_up()
    for asker in [town.ann, town.technician] {
      expect asker.client.get("/masts/kibera/devices/phone").status() == 403
    }

    expect town.admin.get("/masts/kisumu/devices/phone").status() == 404
  })
}

const question = "/masts/kibera/devices/phone"

test "a gateway that asks every day has to log in again after 30 days" {
  with_server(() => {
    gateway = add_account(set_up().admin, "gate", "gateway").client
    for _ in 1..=29 {
      wait(day)
      expect gateway.get(question).status() == 200
    }

    for _ in 30..=31 {
      wait(day)
      expect gateway.get(question).status() == 401
    }

    expect signed_in("gate").get(question).status() == 200
  })
}

test "a 21st login ends the one that has gone unused longest" {
  with_server(() => {
    expect ask_for_account(set_up().admin, "gate", "gateway").status() == 201
    var logins = List<scenarios.TestClient>()
    for _ in 0..20 {
      logins.push(signed_in("gate"))
      wait(5s)
    }

    wait(2m)
    expect logins[0].get(question).status() == 200
    logins.push(signed_in("gate"))
    for at, login in logins {
      expect login.get(question).status() == if at == 1 { 401 } else { 200 }
    }
  })
}
