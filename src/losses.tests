// Verdicts as the manager reads them, on sites whose period is an hour.
import ./reports
import ./samples { hours, name_of, record_hours, site_of }
import ./site { MeterEntry, SiteFile, Tolerance }
import ./state { State }

fn losses_of(state: State, site: Str, from: Size, to: Size) -> List<Text> {
  reports.run(state, site_of(site, 60), :losses(hours(from, to)))
}

const one_building = "main:feeder hall:building:main"

test "a range is balanced only if all of it was checked" {
  var state = State()
  record_hours(edit state, "main", "0 1000 12000 23000")
  record_hours(edit state, "hall", "0 1000 - -")
  expect losses_of(state, one_building, 0, 3)
    == ["main verdict=partial loss=0:measured loss_periods=1/3 off_periods=0 checked_periods=1/3"]
  expect losses_of(state, one_building, 0, 1)
    == ["main verdict=balanced loss=0:measured loss_periods=1/1 off_periods=0 checked_periods=1/1"]
}

test "a silent sub-feeder's tolerance passes up with its loss" {
  (supplied, verdict, off) =
    each((1_300, "balanced", 0), (1_551, "balanced", 0), (1_552, "losing", 1))
  site = "main:feeder yard:feeder:main hall:building:yard roof:solar:yard"
  var state = State()
  record_hours(edit state, "main", "0 {supplied}")
  record_hours(edit state, "hall", "0 11000")
  record_hours(edit state, "roof", "0 0", exports: "0 10000")
  loss = "loss={supplied - 1_000}:deduced loss_periods=1/1"
  expect losses_of(state, site, 0, 1)[0]
    == "main verdict={verdict} {loss} off_periods={off} checked_periods=1/1"
}

test "the tolerances of many silent feeders in a row don't overflow" {
  var state = State(), meters: List<MeterEntry> = [MeterEntry { name: "f0", kind: :feeder }]
  record_hours(edit state, "f0", "0 0")
  for depth in 1..900 {
    meters.push(MeterEntry { name: "f{depth}", kind: :feeder, parent: name_of("f{depth - 1}") })
  }

  for count in 0..100 {
    meters.push(MeterEntry { name: "b{count}", kind: :building, parent: name_of("f899") })
    record_hours(edit state, "b{count}", "0 999999999999999")
  }

  site = Site(SiteFile { meters, period_minutes: 60, tolerance: Tolerance { percent: 100 } })
  expect reports.run(state, site, :losses(hours(0, 1)))[0].starts_with("f0 verdict=balanced ")
}
