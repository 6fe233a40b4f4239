import tasks
import server/scenarios { day, wait }
import ./scenes {
  enter, inquire, is_online, report_ongoing, report_outage, set_up, start_pass, with_server,
}

with scenarios

test "overlapping outages extend a running pass by the time that it lost" {
  with_server(() => {
    town = set_up()
    tom = town.technician.client
    (code, began) = start_pass(town)
    wait(50m)
    first = report_outage(tom, began - 1h, began + 20m)
    expect first.int_at("passes_extended") == 1 and first.int_at("seconds_repaid") == 1200
    expect report_outage(tom, began + 10m, began + 30m).int_at("seconds_repaid") == 600
    expect report_outage(tom, began, began + 30m).int_at("passes_extended") == 0
    expect report_outage(tom, began, began + 40m, "mathare").int_at("passes_extended") == 0

    pass = inquire(code)
    expect pass.text_at("ends_at") == "{began + 90m}" and pass.int_at("seconds_repaid") == 1800
    expect tom.get("/masts/kibera/outages").json_at("outages.2") == first.body
    wait(39m)
    expect is_online(town.staff)
    wait(1m)
    expect not is_online(town.staff)
  })
}

test "a pass that has expired gets its time back when its customer returns" {
  with_server(() => {
    town = set_up()
    (code, began) = start_pass(town)
    wait(3 * day)
    expect report_outage(town.technician.client, began + 45m, began + 5h).status() == 201

    wait(10 * day)
    expect inquire(code).body
      == `{"status":"paused","minutes":60,"seconds_left":900,"seconds_repaid":900}`
    expect not is_online(town.staff)
    expect enter(code, mast: "mathare").int_at("seconds_left") == 900
    expect is_online(town.staff, mast: "mathare")
    wait(15m)
    expect enter(code).text_at("error") == "expired"
  })
}

test "technicians who report one outage at once repay it once" {
  with_server(() => {
    town = set_up()
    (code, began) = start_pass(town)
    wait(4s)
    replies = simulate(only: [], () => tasks.map_index(3, at => {
      if at == 2 { return enter(code, "laptop", "mathare") }
      report_outage(town.technician.client, began + 1s * at, began + 1s * at + 2s)
    }))

    expect replies[0].int_at("seconds_repaid") + replies[1].int_at("seconds_repaid") == 3
    expect inquire(code).text_at("ends_at") == "{began + 1h + 3s}"
    expect is_online(town.staff, "laptop", "mathare")
  })
}

test "an outage needs a technician, a known mast and a period in the past" {
  with_server(() => {
    town = set_up()
    tom = town.technician.client
    (code, began) = start_pass(town)
    wait(10m)
    expect report_outage(town.ann.client, began, began + 5m).status() == 403
    expect report_outage(tom, began, began + 5m, "kisumu").status() == 404
    for (from, until) in [(5m, 4m), (0m, 11m), (-90 * day, 1s)] {
      expect report_outage(tom, began + from, began + until).text_at("error") == "bad_period"
    }

    expect inquire(code).int_at("seconds_repaid") == 0
  })
}

test "an outage in a mistyped year is accepted, and shows that it extended no passes" {
  with_server(() => {
    town = set_up()
    (_, began) = start_pass(town)
    wait(10m)
    last_year = began - 365 * day
    reply = report_outage(town.technician.client, last_year, last_year + 5m)
    expect reply.status() == 201 and reply.int_at("passes_extended") == 0
  })
}

test "an outage that's still going on is repaid once, when its end is reported" {
  with_server(() => {
    town = set_up()
    tom = town.technician.client
    (code, began) = start_pass(town)
    wait(15m)
    expect report_ongoing(tom, began + 16m).text_at("error") == "bad_period"
    path = "/masts/kibera/outages/{report_ongoing(tom, began + 10m).text_at("id")}/end"
    wait(15m)
    expect inquire(code).int_at("seconds_repaid") == 0
    expect town.ann.client.post(path, `{}`).status() == 403

    body = json.object().put("until", "{began + 25m}").finish()
    expect tom.post(path, body).int_at("seconds_repaid") == 900
    expect tom.post(path, `{}`).text_at("error") == "ended"
    expect inquire(code).text_at("ends_at") == "{began + 75m}"
  })
}

test "a pass that expires during an outage gets back what it had left when that began" {
  with_server(() => {
    town = set_up()
    (code, began) = start_pass(town)
    wait(45m)
    id = report_ongoing(town.technician.client, began + 40m).text_at("id")
    wait(5h)
    expect town.technician.client.post("/masts/kibera/outages/{id}/end", `{}`).status() == 200
    expect enter(code).int_at("seconds_left") == 1200
  })
}

test "a technician can report 5,000 outages in a day, and can always end one" {
  set_time_limit(5m)
  with_server(() => {
    town = set_up()
    tom = town.technician.client
    (code, began) = start_pass(town)
    wait(10m)
    id = report_ongoing(tom, began).text_at("id")
    for _ in 1..5_000 { expect report_ongoing(tom, began).status() == 201 }

    expect report_outage(tom, began, began + 1m).text_at("error") == "daily_limit"
    expect inquire(code).int_at("seconds_repaid") == 0
    body = json.object().put("until", "{began + 5m}").finish()
    expect tom.post("/masts/kibera/outages/{id}/end", body).int_at("seconds_repaid") == 300
    wait(day)
    expect report_outage(tom, began, began + 6m).int_at("seconds_repaid") == 60
  })
}
