import tasks
import server/scenarios { day, kill, start, wait }
import ./scenes {
  add_account, end_outage, enter, inquire, is_online, is_refused, report_ongoing, report_outage,
  set_up, start_pass, with_server,
}

with scenarios

test "overlapping outages extend a running pass by the time that it lost" {
  with_server(() => {
    town = set_up()
    tom = town.technician.client
    (code, began) = start_pass(town)
    wait(50m)
    first = report_outage(tom, began - 1h, began + 20m)
    expect first.int_at("passes_extended") == 1 and first.int_at("seconds_repaid") == 1200
    expect report_outage(tom, began + 10m, began + 30m).int_at("seconds_repaid") == 600
    expect report_outage(tom, began, began + 30m).int_at("passes_extended") == 0
    expect report_outage(tom, began, began + 40m, "mathare").int_at("passes_extended") == 0

    pass = inquire(code)
    expect pass.text_at("ends_at") == "{began + 90m}" and pass.int_at("seconds_repaid") == 1800
    expect tom.get("/masts/kibera/outages").json_at("outages.2") == first.body
    wait(39m)
    expect is_online(town.admin)
    wait(1m)
    expect not is_online(town.admin)
  })
}

test "a pass that has expired gets its time back when its customer returns" {
  with_server(() => {
    town = set_up()
    (code, began) = start_pass(town)
    wait(3 * day)
    expect report_outage(town.technician.client, began + 45m, began + 5h).status() == 201

    wait(10 * day)
    expect inquire(code).body
      == `{"status":"paused","minutes":60,"seconds_left":900,"seconds_repaid":900}`
    expect not is_online(town.admin)
    expect enter(code, mast: "mathare").int_at("seconds_left") == 900
    expect is_online(town.admin, mast: "mathare")
    wait(15m)
    expect enter(code).text_at("error") == "expired"
  })
}

test "technicians who report one outage at once repay it once" {
  with_server(() => {
    town = set_up()
    (code, began) = start_pass(town)
    wait(4s)
    replies = simulate(only: [], () => tasks.map_index(3, at => {
      if at == 2 { return enter(code, "laptop", "mathare") }
      report_outage(town.technician.client, began + 1s * at, began + 1s * at + 2s)
    }))

    expect replies[0].int_at("seconds_repaid") + replies[1].int_at("seconds_repaid") == 3
    expect inquire(code).text_at("ends_at") == "{began + 1h + 3s}"
    expect is_online(town.admin, "laptop", "mathare")
  })
}

test "an outage needs a technician, a known mast and a period in the past" {
  with_server(() => {
    town = set_up()
    tom = town.technician.client
    (code, began) = start_pass(town)
    wait(10m)
    expect report_outage(town.ann.client, began, began + 5m).status() == 403
    expect report_outage(tom, began, began + 5m, "kisumu").status() == 404
    for (from, until) in [(5m, 4m), (0m, 11m), (-90 * day, 1s)] {
      expect report_outage(tom, began + from, began + until).text_at("error") == "bad_period"
    }

    expect inquire(code).int_at("seconds_repaid") == 0
  })
}

test "an outage in a mistyped year is accepted, and shows that it extended no passes" {
  with_server(() => {
    town = set_up()
    (_, began) = start_pass(town)
    wait(10m)
    last_year = began - 365 * day
    reply = report_outage(town.technician.client, last_year, last_year + 5m)
    expect reply.status() == 201 and reply.int_at("passes_extended") == 0
  })
}

test "an outage that's still going on is repaid once, when its end is reported" {
  with_server(() => {
    town = set_up()
    tom = town.technician.client
    (code, began) = start_pass(town)
    wait(15m)
    expect report_ongoing(tom, began + 16m).text_at("error") == "bad_period"
    id = report_ongoing(tom, began + 10m).text_at("id")
    wait(15m)
    expect inquire(code).int_at("seconds_repaid") == 0
    expect end_outage(town.ann.client, id).status() == 403

    expect end_outage(tom, id, began + 25m).int_at("seconds_repaid") == 900
    expect end_outage(tom, id).text_at("error") == "ended"
    expect inquire(code).text_at("ends_at") == "{began + 75m}"
  })
}

test "a pass that expires during an outage gets back what it had left when that began" {
  with_server(() => {
    town = set_up()
    (code, began) = start_pass(town)
    wait(45m)
    id = report_ongoing(town.technician.client, began + 40m).text_at("id")
    wait(5h)
    expect end_outage(town.technician.client, id).status() == 200
    expect enter(code).int_at("seconds_left") == 1200
  })
}

test "a technician can report 5,000 outages in a day, and can always end one" {
  set_time_limit(5m)
  with_server(() => {
    town = set_up()
    tom = town.technician.client
    (code, began) = start_pass(town)
    wait(10m)
    id = report_ongoing(tom, began).text_at("id")
    for _ in 1..5_000 { expect report_ongoing(tom, began).status() == 201 }

    expect report_outage(tom, began, began + 1m).text_at("error") == "daily_limit"
    expect inquire(code).int_at("seconds_repaid") == 0
    expect end_outage(tom, id, began + 5m).int_at("seconds_repaid") == 300
    wait(day)
    expect report_outage(tom, began, began + 6m).int_at("seconds_repaid") == 60
  })
}

// Returns the status, `passes_extended` and `seconds_repaid`.
fn repayment(reply: scenarios.Reply) -> (Int, Int, Int) {
  (reply.status(), reply.int_at("passes_extended"), reply.int_at("seconds_repaid"))
}

fn is_expired_unrepaid(code: Str) -> Bool {
  pass = inquire(code)
  pass.text_at("status") == "expired" and pass.int_at("seconds_repaid") == 0
}

test "a report that starts a month early repays nothing, unless staff send it" {
  with_server(() => {
    town = set_up()
    tom = town.technician.client
    staff = if each(true, false) {
      add_account(town.admin, "sam", "staff").client
    } else {
      town.admin
    }

    (code, _) = start_pass(town, minutes: 1440)
    wait(10 * day)
    now = Clock.now()
    refusal = report_outage(tom, now - 31 * day, now)
    expect is_refused(refusal, 403, "needs_staff")
    expect refusal.text_at("message")
      == "this is over 72 hours, so check the dates, and then ask staff or report it in parts"
    expect is_expired_unrepaid(code)
    expect tom.get("/masts/kibera/outages").int_at("outages.size") == 0

    expect repayment(report_outage(staff, now - 31 * day, now)) == (201, 1, 86_400)
  })
}

test "a technician reports a long outage in parts of at most 72 hours" {
  with_server(() => {
    town = set_up()
    tom = town.technician.client
    (code, began) = start_pass(town, minutes: 30 * 1440, mast: "mathare")
    wait(10 * day)
    expect is_refused(report_outage(tom, began, began + 72h + 1s, "mathare"), 403, "needs_staff")
    expect repayment(report_outage(tom, began, began + 72h, "mathare")) == (201, 1, 259_200)
    expect repayment(report_outage(tom, began + 72h, began + 96h, "mathare")) == (201, 1, 86_400)
    expect inquire(code).int_at("seconds_repaid") == 345_600

    too_long = report_outage(tom, Clock.now() - 91 * day, Clock.now(), "mathare")
    expect is_refused(too_long, 400, "bad_period")
  })
}

test "a forgotten outage stays open until it's given its real end, or staff end it" {
  with_server(() => {
    town = set_up()
    tom = town.technician.client
    began = Moment.from_seconds(Clock.now().seconds())
    forgotten = report_ongoing(tom, began)
    id = forgotten.text_at("id")
    wait(2 * day)
    (code, _) = start_pass(town)
    wait(5 * day)
    expect is_refused(end_outage(tom, id), 403, "needs_staff")
    for restarts in [false, true] {
      if restarts {
        kill()
        start([])
      }

      listed = tom.get("/masts/kibera/outages").json_at("outages.0")
      expect listed == forgotten.body and not listed.contains("until")
      expect is_expired_unrepaid(code)
    }

    expect repayment(end_outage(tom, id, began + 1h)) == (200, 0, 0)
    expect is_refused(end_outage(tom, id), 409, "ended")

    again = report_ongoing(tom, began)
    expect again.status() == 201
    expect repayment(end_outage(town.admin, again.text_at("id"))) == (200, 1, 3600)
  })
}

test "a long outage is refused for any other fault before it's sent to staff" {
  with_server(() => {
    town = set_up()
    tom = town.technician.client
    now = Clock.now()
    period = json.object().put("from", "{now - 5 * day}").put("until", "{now}").finish()
    expect town.ann.client.post("/masts/kibera/outages", period).text_at("error") == "not_allowed"
    expect tom.post("/masts/kisumu/outages", period).status() == 404
    expect tom.post("/masts/kibera/outages?sure=1", period).text_at("error") == "bad_request"
    expect report_outage(tom, now - 5 * day, now + 1h).text_at("error") == "bad_period"

    id = report_ongoing(tom, now - 89 * day).text_at("id")
    expect tom.post("/masts/kibera/outages/{id}/end?sure=1", `{}`).text_at("error") == "bad_request"
    expect is_refused(end_outage(tom, id, now), 403, "needs_staff")
    wait(2 * day)
    expect end_outage(tom, id).text_at("error") == "bad_period"
  })
}

test "the 72 hours are counted after each time's fraction of a second is dropped" {
  with_server(() => {
    (tom, path) = (set_up().technician.client, "/masts/kibera/outages")
    within =
      tom.post(path, `{"from":"2026-12-01T09:00:00.100+03:00","until":"2026-12-04T06:00:00.900Z"}`)
    expect within.status() == 201 and within.text_at("from") == "2026-12-01T06:00:00.000Z"
    expect within.text_at("until") == "2026-12-04T06:00:00.000Z"

    over = tom.post(path, `{"from":"2026-12-01T09:00:00.900+03:00","until":"2026-12-04T06:00:01Z"}`)
    expect is_refused(over, 403, "needs_staff")
  })
}

test "an outage that's been open too long for anyone to end it now can be withdrawn" {
  with_server(() => {
    town = set_up()
    (sam, tom) = (add_account(town.admin, "sam", "staff"), town.technician)
    began = Clock.now() - 89 * day
    report = report_ongoing(sam.client, began)
    expect report.status() == 201
    id = report.text_at("id")
    expect is_refused(end_outage(tom.client, id), 403, "needs_staff")
    wait(2 * day)
    expect is_refused(end_outage(sam.client, id), 400, "bad_period")

    withdrawn = end_outage(tom.client, id, began)
    expect repayment(withdrawn) == (200, 0, 0)
    expect withdrawn.text_at("reported_by") == sam.id and withdrawn.text_at("ended_by") == tom.id
    expect is_refused(report_ongoing(sam.client, began), 400, "bad_period")
  })
}

test "a technician's daily limit is his own, and comes after the refusals for a period" {
  set_time_limit(5m)
  with_server(() => {
    town = set_up()
    tom = town.technician.client
    now = Clock.now()
    for _ in 0..5_000 { expect report_outage(tom, now - 1m, now).status() == 201 }

    expect is_refused(report_outage(tom, now - 73h, now), 403, "needs_staff")
    expect is_refused(report_outage(tom, now - 91 * day, now), 400, "bad_period")
    expect is_refused(report_outage(tom, now - 1h, now), 429, "daily_limit")
    tess = add_account(town.admin, "tess", "technician").client
    expect report_outage(tess, now - 1h, now).status() == 201
  })
}
