// Verdicts as the manager reads them, on sites whose period is an hour.
import ./campus { Campus, campus_of, campus_with }
import ./samples { hours, name_of }
import ./site { MeterEntry, SiteFile, Tolerance }

test "a range is balanced only if all of it was checked" {
  var campus = campus_with()
  campus.record("main", "0 1000 12000 23000")
  campus.record("hall", "0 1000 - -")
  expect campus.ask("LOSSES 00:00 03:00")
    == ["main verdict=partial loss=0:measured loss_periods=1/3 off_periods=0 checked_periods=1/3"]
  expect campus.ask("LOSSES 00:00 01:00")
    == ["main verdict=balanced loss=0:measured loss_periods=1/1 off_periods=0 checked_periods=1/1"]
}

test "a silent sub-feeder's tolerance passes up with its loss" {
  (supplied, verdict, off) =
    each((1_300, "balanced", 0), (1_551, "balanced", 0), (1_552, "losing", 1))
  var campus = campus_of("main:feeder yard:feeder:main hall:building:yard roof:solar:yard")
  campus.record("main", "0 {supplied}")
  campus.record("hall", "0 11000")
  campus.record("roof", "0 0", exports: "0 10000")
  loss = "loss={supplied - 1_000}:deduced loss_periods=1/1"
  expect campus.ask("LOSSES 00:00 01:00")[0]
    == "main verdict={verdict} {loss} off_periods={off} checked_periods=1/1"
}

test "the tolerances of many silent feeders in a row don't overflow" {
  var meters: List<MeterEntry> = [MeterEntry { name: "f0", kind: :feeder }]
  for depth in 1..900 {
    meters.push(MeterEntry { name: "f{depth}", kind: :feeder, parent: name_of("f{depth - 1}") })
  }

  for count in 0..100 {
    meters.push(MeterEntry { name: "b{count}", kind: :building, parent: name_of("f899") })
  }

  site = Site(SiteFile { meters, period_minutes: 60, tolerance: Tolerance { percent: 100 } })
  var campus = Campus { site }
  campus.record("f0", "0 0")
  for count in 0..100 { campus.record("b{count}", "0 999999999999999") }
  expect campus.ask("LOSSES 00:00 01:00")[0].starts_with("f0 verdict=balanced ")
}

// ## Silences that have ended

fn with_battery() -> Campus { campus_with("lab:building:main battery:battery:main") }

fn two_silent_buildings(last_supply: Int) -> Campus {
  var campus = with_battery()
  campus.record("main", "0 2500 6500 {last_supply}")
  campus.record("hall", "0 - - 4500")
  campus.record("lab", "0 - - 4500")
  campus.record("battery", "0 500 500 1000", exports: "0 0 1000 1000")
  campus
}

test "a sound feeder isn't faulted for how a silence was shared among its periods" {
  campus = two_silent_buildings(9_000)
  expect campus.ask("LOSSES 00:00 03:00") == [
    "main verdict=partial loss=0:interpolated loss_periods=3/3 off_periods=0 checked_periods=0/3",
  ]
  expect campus.ask("LOSSES 01:00 02:00") == [
    "main verdict=unchecked loss=2000:interpolated loss_periods=1/1 off_periods=0 checked_periods=0/1",
  ]
  expect campus.rows(:balance(0, hours(1, 2)))
    == ["1970-01-01T01:00:00Z verdict=unchecked loss=2000:interpolated"]
}

test "a real loss in a silence still shows" {
  expect two_silent_buildings(12_000).ask("LOSSES 00:00 03:00") == [
    "main verdict=losing loss=3000:interpolated loss_periods=3/3 off_periods=0 checked_periods=0/3",
  ]
}

test "a silence that hides a reversed battery isn't called balanced" {
  var campus = with_battery()
  campus.record("main", "0 3500 6500 9000")
  campus.record("hall", "0 - - 6000")
  campus.record("lab", "0 1000 2000 3000")
  campus.record("battery", "0 0 0 500", exports: "0 500 500 500")
  expect campus.ask("LOSSES 00:00 03:00") == [
    "main verdict=partial loss=0:interpolated loss_periods=3/3 off_periods=0 checked_periods=0/3",
  ]
}

test "a silence of any length makes its periods rough" {
  (minutes, verdict) = each((60, "balanced"), (61, "unchecked"), (3_001 * 60, "unchecked"))
  var campus = campus_with()
  campus.record("main", "0 60")
  campus.record_at("hall", 0, 0)
  campus.record_at("hall", minutes, minutes)
  expect campus.ask("LOSSES 00:00 01:00")[0].starts_with("main verdict={verdict} loss=0:")
}

test "a silence is left out of a verdict if the range cuts it, however slightly" {
  (start, end, verdict) = each((60, 180, "losing"), (59, 180, "unchecked"), (60, 181, "unchecked"))
  var campus = campus_with()
  campus.record("main", "0 5000 10000 15000")
  campus.record_at("hall", start, 0)
  campus.record_at("hall", end, 1_000)
  expect campus.ask("LOSSES 01:00 03:00")[0].starts_with("main verdict={verdict} ")
}

// README.md gives these as limits. The feeder loses nothing in either.
test "a silence can be cut by leaving out another, or by a period that has no loss" {
  var overlapping = campus_with("lab:building:main")
  overlapping.record("main", "0 2000 4000 9000")
  overlapping.record("hall", "0 - 2000 3000")
  overlapping.record("lab", "0 1000 - 6000")
  expect overlapping.ask("LOSSES 01:00 03:00")[0].starts_with("main verdict=losing ")
  expect overlapping.ask("LOSSES 00:00 03:00")[0].starts_with("main verdict=partial loss=0:")

  var reset = campus_with("lab:building:main")
  reset.record("main", "0 2000 7000 9000")
  reset.record("hall", "0 - - 6000")
  reset.record("lab", "5000 6000 0 1000")
  expect reset.ask("LOSSES 00:00 03:00")[0].starts_with("main verdict=gaining ")
}
