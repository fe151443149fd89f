// Verdicts as the manager reads them, on sites whose period is an hour.
import ./reports
import ./samples { hours, name_of, record, record_hours, site_of }
import ./site { MeterEntry, SiteFile, Tolerance }
import ./state { State }

fn losses_of(state: State, site: Str, from: Size, to: Size) -> List<Text> {
  reports.run(state, site_of(site, 60), :losses(hours(from, to)))
}

fn balance_of_main(state: State, site: Str, from: Size, to: Size) -> List<Text> {
  reports.run(state, site_of(site, 60), :balance(0, hours(from, to)))
}

fn backward_of(state: State, site: Str, from: Size, to: Size) -> List<Text> {
  reports.run(state, site_of(site, 60), :backward(hours(from, to)))
}

const one_building = "main:feeder hall:building:main"

test "a range is balanced only if all of it was checked" {
  var state = State()
  record_hours(edit state, "main", "0 1000 12000 23000")
  record_hours(edit state, "hall", "0 1000 - -")
  expect losses_of(state, one_building, 0, 3)
    == ["main verdict=partial loss=0:measured loss_periods=1/3 off_periods=0 checked_periods=1/3"]
  expect losses_of(state, one_building, 0, 1)
    == ["main verdict=balanced loss=0:measured loss_periods=1/1 off_periods=0 checked_periods=1/1"]
}

test "a silent sub-feeder's tolerance passes up with its loss" {
  (supplied, verdict, off) =
    each((1_300, "balanced", 0), (1_551, "balanced", 0), (1_552, "losing", 1))
  site = "main:feeder yard:feeder:main hall:building:yard roof:solar:yard"
  var state = State()
  record_hours(edit state, "main", "0 {supplied}")
  record_hours(edit state, "hall", "0 11000")
  record_hours(edit state, "roof", "0 0", exports: "0 10000")
  loss = "loss={supplied - 1_000}:deduced loss_periods=1/1"
  expect losses_of(state, site, 0, 1)[0]
    == "main verdict={verdict} {loss} off_periods={off} checked_periods=1/1"
}

test "the tolerances of many silent feeders in a row don't overflow" {
  var state = State(), meters: List<MeterEntry> = [MeterEntry { name: "f0", kind: :feeder }]
  record_hours(edit state, "f0", "0 0")
  for depth in 1..900 {
    meters.push(MeterEntry { name: "f{depth}", kind: :feeder, parent: name_of("f{depth - 1}") })
  }

  for count in 0..100 {
    meters.push(MeterEntry { name: "b{count}", kind: :building, parent: name_of("f899") })
    record_hours(edit state, "b{count}", "0 999999999999999")
  }

  site = Site(SiteFile { meters, period_minutes: 60, tolerance: Tolerance { percent: 100 } })
  expect reports.run(state, site, :losses(hours(0, 1)))[0].starts_with("f0 verdict=balanced ")
}

// ## Silences that have ended

const with_battery = "main:feeder hall:building:main lab:building:main battery:battery:main"

fn two_silent_buildings(last_supply: Int) -> State {
  var state = State()
  record_hours(edit state, "main", "0 2500 6500 {last_supply}")
  record_hours(edit state, "hall", "0 - - 4500")
  record_hours(edit state, "lab", "0 - - 4500")
  record_hours(edit state, "battery", "0 500 500 1000", exports: "0 0 1000 1000")
  state
}

test "a sound feeder isn't faulted for how a silence was shared among its periods" {
  state = two_silent_buildings(9_000)
  expect losses_of(state, with_battery, 0, 3) == [
    "main verdict=partial loss=0:interpolated loss_periods=3/3 off_periods=0 checked_periods=0/3",
  ]
  expect losses_of(state, with_battery, 1, 2) == [
    "main verdict=unchecked loss=2000:interpolated loss_periods=1/1 off_periods=0 checked_periods=0/1",
  ]
  expect balance_of_main(state, with_battery, 1, 2)
    == ["1970-01-01T01:00:00Z verdict=unchecked loss=2000:interpolated"]
}

test "a good battery isn't blamed for how a silence was shared among its periods" {
  (from, to) = each((0, 3), (1, 2), (0, 2), (1, 3))
  expect backward_of(two_silent_buildings(9_000), with_battery, from, to).is_empty()
}

test "a real loss in a silence still shows" {
  expect losses_of(two_silent_buildings(12_000), with_battery, 0, 3) == [
    "main verdict=losing loss=3000:interpolated loss_periods=3/3 off_periods=0 checked_periods=0/3",
  ]
}

test "a silence that hides a reversed battery isn't called balanced" {
  var state = State()
  record_hours(edit state, "main", "0 3500 6500 9000")
  record_hours(edit state, "hall", "0 - - 6000")
  record_hours(edit state, "lab", "0 1000 2000 3000")
  record_hours(edit state, "battery", "0 0 0 500", exports: "0 500 500 500")
  expect losses_of(state, with_battery, 0, 3) == [
    "main verdict=partial loss=0:interpolated loss_periods=3/3 off_periods=0 checked_periods=0/3",
  ]
}

test "a silence of any length makes its periods rough" {
  (minutes, verdict) = each((60, "balanced"), (61, "unchecked"), (3_001 * 60, "unchecked"))
  var state = State()
  record_hours(edit state, "main", "0 60")
  record(edit state, "hall", 0, 0)
  record(edit state, "hall", minutes, minutes)
  expect losses_of(state, one_building, 0, 1)[0].starts_with("main verdict={verdict} loss=0:")
}

test "a silence is left out of a verdict if the range cuts it, however slightly" {
  (start, end, verdict) = each((60, 180, "losing"), (59, 180, "unchecked"), (60, 181, "unchecked"))
  var state = State()
  record_hours(edit state, "main", "0 5000 10000 15000")
  record(edit state, "hall", start, 0)
  record(edit state, "hall", end, 1_000)
  expect losses_of(state, one_building, 1, 3)[0].starts_with("main verdict={verdict} ")
}

test "the evidence against a battery counts a silence as one period, if it's all in the range" {
  var state = State()
  record_hours(edit state, "main", "0 3000 6000 9000 12000")
  record_hours(edit state, "hall", "0 - - 4000 5000")
  record_hours(edit state, "lab", "0 - - 4000 5500")
  record_hours(edit state, "battery", "0 0 1000 1000 1000", exports: "0 1000 1000 2000 2500")
  expect backward_of(state, with_battery, 0, 4)
    == ["battery evidence=balance mismatch=3000:interpolated if_reversed=0:interpolated"]
  expect backward_of(state, with_battery, 1, 4)
    == ["battery evidence=balance mismatch=1000:measured if_reversed=0:measured"]
}

// README.md gives these as limits. The feeder loses nothing in either.
test "a silence can be cut by leaving out another, or by a period that has no loss" {
  site = "main:feeder hall:building:main lab:building:main"
  var overlapping = State()
  record_hours(edit overlapping, "main", "0 2000 4000 9000")
  record_hours(edit overlapping, "hall", "0 - 2000 3000")
  record_hours(edit overlapping, "lab", "0 1000 - 6000")
  expect losses_of(overlapping, site, 1, 3)[0].starts_with("main verdict=losing ")
  expect losses_of(overlapping, site, 0, 3)[0].starts_with("main verdict=partial loss=0:")

  var reset = State()
  record_hours(edit reset, "main", "0 2000 7000 9000")
  record_hours(edit reset, "hall", "0 - - 6000")
  record_hours(edit reset, "lab", "5000 6000 0 1000")
  expect losses_of(reset, site, 0, 3)[0].starts_with("main verdict=gaining ")
}
