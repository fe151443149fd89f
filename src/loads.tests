// Feeders that have a stated load, as the manager reads them.
import random
import ./campus { Campus, campus_of, labeled }
import ./model { used_by }
import ./random_campuses { day_periods, random_file, random_history, random_window }
import ./samples { record }
import ./site { MeterEntry, Site }
import ./state { State }

const two_buildings = "main:feeder+500 hall:building:main lab:building:main"

// The hall uses 1,000 Wh an hour, and the lab 2,000.
fn with_supply(site: Str, imports: Str) -> Campus {
  var campus = campus_of(site)
  campus.record("main", imports)
  campus.record("hall", "0 1000 2000 3000")
  campus.record("lab", "0 2000 4000 6000")
  campus
}

fn balanced_row(feeder: Str, source: Str = "measured") -> Text {
  "{feeder} verdict=balanced loss=0:{source} loss_periods=3/3 off_periods=0 checked_periods=3/3"
}

test "a loss or a gain on top of a load shows in full" {
  campus = with_supply(two_buildings, "0 3500 7400 10500")
  expect campus.ask("BALANCE main 00:00 03:00") == [
    "00:00 verdict=balanced loss=0:measured",
    "01:00 verdict=losing loss=400:measured",
    "02:00 verdict=gaining loss=-400:measured",
  ]
  expect campus.ask("LOSSES 00:00 03:00")
    == ["main verdict=uneven loss=0:measured loss_periods=3/3 off_periods=2 checked_periods=3/3"]
}

test "a load isn't a branch when the tolerance is worked out" {
  expect with_supply(two_buildings, "0 3622 7245 9635").ask("BALANCE main 00:00 03:00") == [
    "00:00 verdict=balanced loss=122:measured",
    "01:00 verdict=losing loss=123:measured",
    "02:00 verdict=gaining loss=-1110:measured",
  ]

  // As a branch, the load would raise what's allowed from 117 to 120.
  expect with_supply(two_buildings, "0 3383 6765").ask("BALANCE main 00:00 02:00")
    == ["00:00 verdict=balanced loss=-117:measured", "01:00 verdict=gaining loss=-118:measured"]
}

test "a small load is rounded the same way in any range" {
  var campus = campus_of("main:feeder+10 hall:building:main lab:building:main", 15)
  for meter in ["main", "hall"] { campus.record_periods(meter, [100, 100, 100, 100]) }
  campus.record_periods("lab", [0, 0, 0, 0])
  expect campus.ask("BALANCE main 00:00 01:00") == [
    "00:00 verdict=balanced loss=-2:measured",
    "00:15 verdict=balanced loss=-3:measured",
    "00:30 verdict=balanced loss=-2:measured",
    "00:45 verdict=balanced loss=-3:measured",
  ]
  expect campus.ask("BALANCE main 00:15 00:30") == ["00:15 verdict=balanced loss=-3:measured"]
}

const two_feeders = "main:feeder+500 lab:building:main north:feeder:main+200 hall:building:north"

test "each feeder's load comes off its own loss" {
  var campus = with_supply(two_feeders, "0 3700 7400 11100")
  campus.record("north", "0 1200 2400 3600")
  expect campus.ask("LOSSES 00:00 03:00") == [balanced_row("main"), balanced_row("north")]
}

// ## Silent meters

test "silent buildings aren't billed for their feeder's load" {
  var campus = campus_of(two_buildings)
  campus.record("main", "0 3500")
  expect campus.ask("BUILDINGS 00:00 01:00")[2]
    == "hall+lab combined=3000:deduced combined_periods=1/1"

  campus.record("lab", "0 2000")
  expect campus.ask("BUILDINGS 00:00 01:00")[0]
    == "hall net=1000:deduced net_periods=1/1 use=1000:deduced use_periods=1/1"
}

test "a silent sub-feeder's load isn't its parent's loss" {
  campus = with_supply(two_feeders, "0 3700 7400 11100")
  expect campus.nets("north") == labeled("1200 1200 1200", "deduced")
  expect campus.ask("LOSSES 00:00 03:00")[0] == balanced_row("main", "deduced")
}

test "a meter behind a silent sub-feeder is deduced past both loads" {
  var campus = campus_of(two_feeders)
  campus.record("main", "0 3700 7400 11100")
  campus.record("lab", "0 2000 4000 6000")
  expect campus.nets("north") == labeled("1200 1200 1200", "deduced")
  expect campus.nets("hall") == labeled("1000 1000 1000", "deduced")
}

test "a silence that has ended follows what the load left" {
  var campus = campus_of("main:feeder+500 hall:building:main")
  campus.record("main", "0 1500 5000 7500")
  campus.record("hall", "0 - - 6000")
  expect campus.nets("hall") == labeled("1000 3000 2000", "interpolated")
}

test "a silent feeder whose branches are all absent carries its load" {
  var campus = campus_of("main:feeder+500 hall:building:main")
  campus.tell("ABSENT hall - -")
  expect campus.nets("main") == labeled("500 500 500", "deduced")
}

// ## On any campus

// This says nothing of how a load is taken off, so it would catch a mistake that the model shared.
// The tolerance has no percentage, since a building would count toward that.
test "a stated load gives the same rows as a building that measures it" (seed: Int) {
  var rng = random.new(seed), file = random_file(edit rng), state = State()
  file.tolerance.percent = 0
  file.silent_after_minutes = max(file.silent_after_minutes, u32(file.period_minutes))
  var with_pumps = copy file
  for id, meter in file.meters {
    for reading in random_history(edit rng, file.period_minutes * 60) {
      expect state.record(meter.name, reading) is :saved
    }

    if used_by(meter, 60) == 0 { continue }
    pump = MeterEntry { name: "pump-{meter.name}", kind: :building, parent: meter.name }
    for minute in 0..=day_periods * file.period_minutes by file.period_minutes {
      record(edit state, pump.name, minute, used_by(meter, minute))
    }

    with_pumps.meters[id].unmetered_watts = none
    with_pumps.meters.push(pump)
  }

  stated = Campus { site: Site(file), state: copy state }
  metered = Campus { site: Site(with_pumps), state }
  window = random_window(edit rng, stated.site)
  expect stated.all_rows(window, file.meters.size)
    == metered.all_rows(window, file.meters.size).filter(row => not row.starts_with("pump-"))
}
