// A meter of 60 seconds that has run at "kibera" since second 100.
fn running_meter() -> Meter {
  var meter = Meter(60, 100)
  meter.connect("kibera", 100)
  meter
}

test "a pass runs for exactly the time that was bought" {
  meter = running_meter()
  expect meter.ends_at() == some(160) and meter.seconds_left(145) == 15
  expect meter.is_running_at("kibera", 159) and not meter.is_running_at("kibera", 160)
  expect not meter.is_running_at("mathare", 100)
}

test "moving to another mast neither costs nor gains time" {
  var meter = running_meter()
  meter.connect("mathare", 120)
  meter.connect("mathare", 130)
  expect meter.stays == [Stay { mast: "kibera", from: 100, until: 120 }]
  expect meter.ends_at() == some(160) and meter.is_running_at("mathare", 130)
}

test "a clock that's set back charges no moment twice" {
  var meter = running_meter()
  meter.connect("mathare", 120)
  meter.connect("kibera", 110)
  expect meter.seconds_left(110) == 40 and meter.ends_at() == some(160)
}
