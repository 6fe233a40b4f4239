import json
import tasks
import server/scenarios { day, kill, move_clock, set_disk_fault, start, stored_rows, wait }
import ./state { Mast, Sheet }
import ./scenes {
  add_mast, code_on, enter, inquire, is_online, is_refused, new_code, new_sheet, report_outage,
  report_theft, sell, set_up, signed_in, statuses, with_server,
}

const minutes_in_year = 366 * 24 * 60

test "a pass runs from when its code is first entered, and then expires" with scenarios {
  with_server(() => {
    code = new_code(set_up())
    wait(3h)
    expect inquire(code).body
      == `{"status":"unused","minutes":60,"seconds_left":3600,"seconds_repaid":0}`
    started = enter(code.lower_ascii().replace("-", " "))
    expect started.text_at("status") == "running" and started.int_at("seconds_left") == 3600
    expect started.is_time_near("ends_at", 1h)

    wait(59m)
    expect enter(code, "laptop", "mathare").text_at("ends_at") == started.text_at("ends_at")
    wait(1m)
    expect inquire(code).text_at("status") == "expired"
    expect enter(code).text_at("error") == "expired"
  })
}

test "a wrong code, mast or device is refused, and spends nothing" with scenarios {
  with_server(() => {
    code = new_code(set_up())
    expect enter("32222-22222-222FK").text_at("error") == "mistyped"
    expect enter("32222-22222-222KF").text_at("error") == "unknown_code"
    expect enter(code, mast: "kisumu").text_at("error") == "unknown_mast"
    expect enter(code, device: "").status() == 400
    expect inquire(code).text_at("status") == "unused"
  })
}

test "after a theft, a code works only if it was sold or already entered" with scenarios {
  with_server(() => {
    town = set_up()
    id = new_sheet(town, town.ann)
    printed = [1, 2, 3].map(number => code_on(town, id, number))
    expect sell(town.ann, id, 1).status() == 200 and enter(printed[1]).status() == 200
    expect report_theft(town.ann.client, town.ann).int_at("canceled") == 1

    expect printed.map(code => enter(code).status()) == [200, 200, 409]
    expect inquire(printed[2]).body
      == `{"status":"canceled","minutes":60,"seconds_left":0,"seconds_repaid":0}`
  })
}

test "a code that's entered during a theft report is either sold or refused" with scenarios {
  with_server(() => {
    town = set_up()
    id = new_sheet(town, town.ann, size: 1)
    code = code_on(town, id, 1)
    replies = simulate(only: [], () => {
      tasks.map_index(2, at => if at == 0 {
        enter(code)
      } else {
        report_theft(town.admin, town.ann)
      })
    })

    outcome = (replies[0].status(), replies[1].int_at("canceled"), statuses(town, id))
    expect outcome is (200, 0, "sold") | (409, 1, "canceled")
  })
}

test "one customer's flood doesn't shut out another at the same address" with scenarios {
  with_server(() => {
    town = set_up()
    (flooded, other) = (new_code(town), new_code(town))
    for _ in 0..120 { expect enter(flooded).status() == 200 }

    expect enter(flooded).status() == 429 and enter(other).status() == 200
  })
}

test "entries at a mast that doesn't exist don't lock a code" with scenarios {
  with_server(() => {
    code = new_code(set_up())
    expect enter("32222-22222-222FK", mast: "nowhere").text_at("error") == "mistyped"
    expect enter("32222-22222-222KF", mast: "nowhere").text_at("error") == "unknown_code"
    for _ in 0..200 {
      expect is_refused(enter(code, mast: "nowhere"), 400, "unknown_mast")
    }

    expect inquire(code).text_at("status") == "unused"
    first = enter(code)
    expect first.status() == 200 and first.int_at("seconds_left") == 3600
    for _ in 1..120 { expect enter(code).status() == 200 }

    expect enter(code).status() == 429
      and is_refused(enter(code, mast: "nowhere"), 400, "unknown_mast")
  })
}

test "a canceled code's refused entries count toward its hourly limit" with scenarios {
  with_server(() => {
    town = set_up()
    code = new_code(town)
    expect report_theft(town.ann.client, town.ann).int_at("canceled") == 1
    for _ in 0..120 { expect is_refused(enter(code), 409, "canceled") }

    expect enter(code).status() == 429
    expect is_refused(enter(code, mast: "nowhere"), 400, "unknown_mast")
    expect inquire(code).text_at("status") == "canceled"
  })
}

type Repeats = Int where it is 1 | 60 | 120

type Entries =
  | at_known_mast(is_kibera: Bool, times: Repeats)
  | at_other_mast(name: Text, times: Repeats)
  | none_for_an_hour

test "a code's hourly limit counts just its entries at real masts" (runs: [Entries; 5])
    with scenarios {
  set_time_limit(5m)
  with_server(() => {
    code = new_code(set_up(), minutes_in_year)
    var counted = 0
    for run in runs[..] + [Entries.at_known_mast(true, 1)] {
      match run {
        :at_known_mast(is_kibera, times) => for _ in 0..times {
          reply = enter(code, mast: if is_kibera { "kibera" } else { "mathare" })
          expect reply.status() == if counted < 120 { 200 } else { 429 }
          counted += 1
        }
        // Few drawn names could be a mast's id, so each is also tried in a form that could.
        :at_other_mast(name, times) => for _ in 0..times {
          expect enter(code, mast: "x{name}").status() == 400
          expect is_refused(enter(code, mast: "kibera-{name.size}"), 400, "unknown_mast")
        }
        :none_for_an_hour => {
          wait(1h + 1s)
          counted = 0
        }
      }
    }
  })
}

test "a pass that has moved too often goes on working, and doesn't say where" {
  var state = State(), meter = Meter(6000, 0)
  for mast in ["a", "b"] { state.masts.insert(mast, Mast { place: "Roof" }) }

  state.sheets.insert("s", Sheet {
    minutes: 100,
    size: 1,
    issued_at: Moment.epoch(),
    holder: "ann",
  })

  meter.connect("b", 0)
  state.passes.insert(("s", 1), Pass { device: "phone", meter, moves: 4_999 })
  connect(edit state, ("s", 1), "phone", "a", Moment.from_seconds(5000))

  // Whoever has the code gets one answer for every guess, so they can't search for its customer.
  (device, mast) = (each("phone", "laptop"), each("a", "b"))
  later = Moment.from_seconds(5001)
  expect connect(edit state, ("s", 1), device, mast, later) fails error.Error { status: 409, .. }
  expect state.passes.get(("s", 1)) is some(pass) and pass.admits("phone", "a", 5001)
}

test "a code is refused after 5,000 entries wherever they were, until it's paused" with scenarios {
  set_time_limit(10m)
  with_server(() => {
    town = set_up()
    (settled, roaming) = (new_code(town, minutes_in_year), new_code(town, minutes_in_year))
    for turn in 0..4_999 {
      expect enter(settled, "phone", "kibera").status() == 200
      expect enter(roaming, "laptop", if turn % 2 == 0 { "mathare" } else { "kibera" }).status()
        == 200
      wait(1m)
    }

    // The last entry is a right guess at one pass's mast, and a wrong guess at the other's.
    customers = [(settled, "phone"), (roaming, "laptop")]
    for (code, device) in customers { expect enter(code, device, "kibera").status() == 200 }

    for restarts in [false, true] {
      if restarts {
        kill()
        start([])
      }

      for (code, device) in customers {
        for mast in ["kibera", "mathare"] {
          expect is_refused(enter(code, device, mast), 409, "too_many_moves")
        }

        expect is_online(town.admin, device, "kibera")
      }
    }

    end = json.decode<Moment>(inquire(roaming).json_at("ends_at"))
    move_clock(366 * day)
    expect enter(roaming).text_at("error") == "expired"
    expect report_outage(signed_in("tom"), end - 1h, end - 1h + 60s).status() == 201
    for (code, device) in customers {
      paused = inquire(code)
      expect paused.text_at("status") == "paused" and paused.int_at("seconds_left") == 60
      resumed = enter(code, device, "mathare")
      expect resumed.status() == 200 and resumed.text_at("status") == "running"
      expect resumed.int_at("seconds_left") == 60
      expect is_refused(enter(code, device, "mathare"), 409, "too_many_moves")
    }
  })
}

test "outages don't use up a pass's moves" with scenarios {
  set_time_limit(10m)
  with_server(() => {
    town = set_up()
    code = new_code(town, minutes_in_year)
    expect enter(code).status() == 200
    began = Clock.now()
    wait(3h)
    for number in 0..5_000 {
      from = began + 1s + 2s * number
      expect report_outage(town.admin, from, from + 1s).status() == 201
    }

    expect inquire(code).int_at("seconds_repaid") == 5_000
    expect enter(code, mast: "mathare").status() == 200
  })
}

test "a clock that's set back doesn't show whether a guess at the mast was right" with scenarios {
  with_server(() => {
    town = set_up()
    (here, elsewhere) = (new_code(town), new_code(town))
    expect enter(here, mast: "kibera").body == enter(elsewhere, mast: "mathare").body
    wait(10m)
    expect enter(here, mast: "kibera").body == enter(elsewhere, mast: "kibera").body
    move_clock(-5m)
    expect inquire(here).body == inquire(elsewhere).body
  })
}

test "a full disk gives one answer to every guess at the mast and the device" with scenarios {
  with_server(() => {
    town = set_up()
    code = new_code(town)
    (longest_device, longest_mast) = ("d".repeat(64), "m".repeat(40))
    add_mast(town.admin, longest_mast)
    expect enter(code, each("phone", longest_device), each("kibera", longest_mast)).status() == 200
    wait(each(0s, 59m))

    set_disk_fault(:full)
    for device in [longest_device, "phone", "p"] {
      for mast in [longest_mast, "mathare", "kibera"] {
        expect enter(code, device, mast).status() == 507
      }
    }
  })
}

test "a customer's idempotency key is ignored, and isn't saved" with scenarios {
  with_server(() => {
    town = set_up()
    code = new_code(town)
    expect enter(code).status() == 200
    rows = stored_rows().size

    client = if each(true, false) { town.ann.client } else { scenarios.anonymous() }
    for (key, mast) in [("a", "mathare"), ("a", "kibera"), ("b", "kibera"), ("a", "mathare")] {
      body = json.object().put("code", code).put("device", "phone").put("mast", mast).finish()
      expect client.with_header("idempotency-key", key).post("/pass/connect", body).status() == 200
      expect is_online(town.admin, "phone", mast)
    }

    expect stored_rows().size == rows
  })
}
