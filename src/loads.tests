// Feeders that have a stated load, as the manager reads them.
import random
import ./corrections { Correction, Range }
import ./decisions
import ./campus { Campus }
import ./model { used_by }
import ./random_campuses { day_periods, random_file, random_history, random_window }
import ./reports
import ./samples { hours, quarter_hours, record, record_hours, record_periods, site_of }
import ./site { MeterEntry, Site }
import ./state { State }
import ./window { Window }

const two_buildings = "main:feeder+500 hall:building:main lab:building:main"

// The hall uses 1,000 Wh an hour, and the lab 2,000.
fn with_supply(imports: Str) -> State {
  var state = State()
  record_hours(edit state, "main", imports)
  record_hours(edit state, "hall", "0 1000 2000 3000")
  record_hours(edit state, "lab", "0 2000 4000 6000")
  state
}

fn losses_of(state: State, site: Str) -> List<Text> {
  reports.run(state, site_of(site, 60), :losses(hours(0, 3)))
}

fn backward_of(state: State, site: Str) -> List<Text> {
  reports.run(state, site_of(site, 60), :backward(hours(0, 3)))
}

// Returns the rows of `BALANCE main`, without their times.
fn checks_of(state: State, site: Site, window: Window = hours(0, 3)) -> List<Text> {
  reports.run(state, site, :balance(0, window)).map(row => row.words().list()[1..].join(" "))
}

fn balanced_row(feeder: Str, source: Str = "measured") -> Text {
  "{feeder} verdict=balanced loss=0:{source} loss_periods=3/3 off_periods=0 checked_periods=3/3"
}

test "a loss or a gain on top of a load shows in full" {
  state = with_supply("0 3500 7400 10500")
  expect checks_of(state, site_of(two_buildings, 60)) == [
    "verdict=balanced loss=0:measured",
    "verdict=losing loss=400:measured",
    "verdict=gaining loss=-400:measured",
  ]
  expect losses_of(state, two_buildings)
    == ["main verdict=uneven loss=0:measured loss_periods=3/3 off_periods=2 checked_periods=3/3"]
}

test "a load isn't a branch when the tolerance is worked out" {
  site = site_of(two_buildings, 60)
  expect checks_of(with_supply("0 3622 7245 9635"), site) == [
    "verdict=balanced loss=122:measured",
    "verdict=losing loss=123:measured",
    "verdict=gaining loss=-1110:measured",
  ]

  // As a branch, the load would raise what's allowed from 117 to 120.
  expect checks_of(with_supply("0 3383 6765"), site, hours(0, 2))
    == ["verdict=balanced loss=-117:measured", "verdict=gaining loss=-118:measured"]
}

test "a small load is rounded the same way in any range" {
  site = site_of("main:feeder+10 hall:building:main lab:building:main")
  var state = State()
  for meter in ["main", "hall"] { record_periods(edit state, meter, [100, 100, 100, 100]) }
  record_periods(edit state, "lab", [0, 0, 0, 0])
  expect checks_of(state, site, quarter_hours(0, 4))
    == [-2, -3, -2, -3].map(loss => "verdict=balanced loss={loss}:measured")
  expect checks_of(state, site, quarter_hours(900, 1)) == ["verdict=balanced loss=-3:measured"]
}

const two_feeders = "main:feeder+500 lab:building:main north:feeder:main+200 hall:building:north"

test "each feeder's load comes off its own loss" {
  var state = with_supply("0 3700 7400 11100")
  record_hours(edit state, "north", "0 1200 2400 3600")
  expect losses_of(state, two_feeders) == [balanced_row("main"), balanced_row("north")]
}

test "a load is drawn whichever way its feeder's net flows" {
  site = "main:feeder+500 hall:building:main roof:solar:main"
  var state = with_supply("0 1500 3000 4500")
  record_hours(edit state, "roof", "0 0 0 0", exports: "0 3000 6000 9000")
  expect backward_of(state, site)
    == ["main evidence=balance mismatch=9000:measured if_reversed=0:measured"]

  always = Range { from: none, to: none }
  expect decisions.correct(
    edit state,
    Correction { meter: "main", fault: :reversed(always) },
    "ann",
  ) is :in_force(_, _)
  expect backward_of(state, site).is_empty()
  expect losses_of(state, site) == [balanced_row("main")]
}

// ## Silent meters

fn nets_of(state: State, site: Str, meter: Size) -> List<Text> {
  reports.run(state, site_of(site, 60), :periods(meter, hours(0, 3)))
    .map(row => copy row.words().list()[1].trim_prefix("net="))
}

test "silent buildings aren't billed for their feeder's load" {
  var state = State()
  record_hours(edit state, "main", "0 3500")
  site = site_of(two_buildings, 60)
  expect reports.run(state, site, :buildings(hours(0, 1)))[2]
    == "hall+lab combined=3000:deduced combined_periods=1/1"

  record_hours(edit state, "lab", "0 2000")
  expect reports.run(state, site, :buildings(hours(0, 1)))[0]
    == "hall net=1000:deduced net_periods=1/1 use=1000:deduced use_periods=1/1"
}

test "a silent sub-feeder's load isn't its parent's loss" {
  state = with_supply("0 3700 7400 11100")
  expect nets_of(state, two_feeders, 2) == List.filled(3, "1200:deduced")
  expect losses_of(state, two_feeders)[0] == balanced_row("main", "deduced")
}

test "a meter behind a silent sub-feeder is deduced past both loads" {
  var state = State()
  record_hours(edit state, "main", "0 3700 7400 11100")
  record_hours(edit state, "lab", "0 2000 4000 6000")
  expect nets_of(state, two_feeders, 2) == List.filled(3, "1200:deduced")
  expect nets_of(state, two_feeders, 3) == List.filled(3, "1000:deduced")
}

test "a silence that has ended follows what the load left" {
  var state = State()
  record_hours(edit state, "main", "0 1500 5000 7500")
  record_hours(edit state, "hall", "0 - - 6000")
  expect nets_of(state, "main:feeder+500 hall:building:main", 1)
    == ["1000:interpolated", "3000:interpolated", "2000:interpolated"]
}

test "a silent feeder whose branches are all absent carries its load" {
  var state = State()
  always = Range { from: none, to: none }
  expect decisions.correct(edit state, Correction { meter: "hall", fault: :absent(always) }, "ann")
    is :in_force(_, _)
  expect nets_of(state, "main:feeder+500 hall:building:main", 0) == List.filled(3, "500:deduced")
}

// ## Direction

const roof_feeders = "main:feeder array:feeder:main+500 roof:solar:array"

test "a feeder of roofs isn't called backward for drawing its load, and nor is its parent" {
  var state = State()
  for feeder in ["main", "array"] { record_hours(edit state, feeder, "0 500 1000 1500") }
  record_hours(edit state, "roof", "0 0 0 0")
  expect backward_of(state, roof_feeders).is_empty()
  expect backward_of(state, roof_feeders.replace("+500", "+0"))
    == ["main evidence=direction net=1500:measured", "array evidence=direction net=1500:measured"]
}

test "a reversed feeder of roofs that has a load is named by its balance" {
  var state = State()
  record_hours(edit state, "main", "0 0 0 0", exports: "0 2500 5000 7500")
  record_hours(edit state, "array", "0 2500 5000 7500")
  record_hours(edit state, "roof", "0 0 0 0", exports: "0 3000 6000 9000")
  expect backward_of(state, roof_feeders)
    == ["array evidence=balance mismatch=30000:measured if_reversed=0:measured"]
}

test "a feeder of buildings still can't export if it has a load" {
  var state = with_supply("")
  record_hours(edit state, "main", "0 0 0 0", exports: "0 3500 7000 10500")
  expect backward_of(state, two_buildings) == ["main evidence=direction net=-10500:measured"]
}

// ## On any campus

// This says nothing of how a load is taken off, so it would catch a mistake that the model shared.
// The tolerance has no percentage, since a building would count toward that.
test "a stated load gives the same rows as a building that measures it" (seed: Int) {
  var rng = random.new(seed), file = random_file(edit rng), state = State()
  file.tolerance.percent = 0
  file.silent_after_minutes = max(file.silent_after_minutes, u32(file.period_minutes))
  var with_pumps = copy file
  for id, meter in file.meters {
    for reading in random_history(edit rng, file.period_minutes * 60) {
      expect state.record(meter.name, reading) is :saved
    }

    if used_by(meter, 60) == 0 { continue }
    pump = MeterEntry { name: "pump-{meter.name}", kind: :building, parent: meter.name }
    for minute in 0..=day_periods * file.period_minutes by file.period_minutes {
      record(edit state, pump.name, minute, used_by(meter, minute))
    }

    with_pumps.meters[id].unmetered_watts = none
    with_pumps.meters.push(pump)
  }

  stated = Campus { site: Site(file), state: copy state }
  metered = Campus { site: Site(with_pumps), state }
  window = random_window(edit rng, stated.site)
  expect stated.all_rows(window, file.meters.size)
    == metered.all_rows(window, file.meters.size).filter(row => not row.starts_with("pump-"))
}
