// A meter of 60 seconds that has run at "kibera" since second 100.
fn running_meter() -> Meter {
  var meter = Meter(60, 100)
  meter.connect("kibera", 100)
  meter
}

test "a pass runs for exactly the time that was bought" {
  meter = running_meter()
  expect meter.ends_at() == some(160) and meter.seconds_left(145) == 15
  expect meter.is_running_at("kibera", 159) and not meter.is_running_at("kibera", 160)
  expect not meter.is_running_at("mathare", 100)
}

test "moving to another mast neither costs nor gains time" {
  var meter = running_meter()
  for time in [120, 125, 130] { meter.connect("mathare", time) }

  expect meter.stays == [
    Stay { mast: "kibera", from: 100, until: 120 },
    Stay { mast: "mathare", from: 120, until: 130 },
  ]
  expect meter.ends_at() == some(160) and meter.is_running_at("mathare", 130)
}

test "a clock that's set back charges no moment twice" {
  var meter = running_meter()
  meter.connect("mathare", 120)
  meter.connect("kibera", 110)
  expect meter.seconds_left(110) == 40 and meter.ends_at() == some(160)
}

test "overlapping outages repay each second once, in either order" {
  var meter = running_meter()
  var reports = [Period { from: 90, until: 120 }, Period { from: 110, until: 130 }]
  if each(false, true) { reports.reverse() }

  expect meter.repay("kibera", reports[0], 140) + meter.repay("kibera", reports[1], 141) == 30
  expect meter.repay("kibera", Period { from: 100, until: 130 }, 142) == 0
  expect meter.ends_at() == some(190)
}

test "only time at the mast that was down is repaid" {
  var meter = running_meter()
  meter.connect("mathare", 110)
  meter.connect("kibera", 130)
  expect meter.repay("kibera", Period { from: 105, until: 132 }, 140) == 7
}

test "an expired pass keeps its repaid time until it's connected again" {
  var meter = running_meter()
  expect meter.repay("kibera", Period { from: 150, until: 500 }, 1000) == 10
  expect meter.seconds_left(1 << 39) == 10 and meter.ends_at() is none

  // It wasn't running while it waited, but repaid time can be lost and repaid again.
  meter.connect("kibera", 2000)
  expect meter.repay("kibera", Period { from: 0, until: 2004 }, 2004) == 54
  expect meter.ends_at() == some(2064)
}

test "an empty outage, or one that only touches a pass's ends, repays nothing" {
  var meter = running_meter()
  (from, until) = each((120, 120), (0, 100), (160, 200))
  expect meter.repay("kibera", Period { from, until }, 200) == 0
}
