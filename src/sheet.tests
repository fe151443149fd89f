import random
import ./campus { Campus, campus_measuring, campus_of, labeled }
import ./model
import ./readings { Reading, Registers }
import ./samples { quarter_hours, reading, site_of }

const two_buildings = "main:feeder hall:building:main lab:building:main"
const six_periods = "00:00 01:30"

// The hall uses 100 a period, and the lab 0, 0, 50, 300, 50 and 0. Only the feeder has reported.
fn with_feeder() -> Campus {
  campus_measuring(two_buildings, [("main", [100, 100, 150, 400, 150, 100])])
}

test "a returning meter keeps the shape of its estimate, with its own exact total" {
  var campus = with_feeder()
  campus.record_periods("hall", [100; 6])
  campus.record_at("lab", 0, 7_000)
  expect campus.nets("lab", six_periods) == labeled("0 0 50 300 50 0", "deduced")

  campus.record_at("lab", 90, 7_360)
  expect campus.nets("lab", six_periods) == labeled("0 0 45 270 45 0", "interpolated")
  expect campus.nets("lab", "00:45 01:00") == "270:interpolated"

  // Readings from the meter's backlog are better still.
  campus.record_at("lab", 45, 7_041)
  campus.record_at("lab", 60, 7_300)
  expect campus.nets("lab", "00:45 01:00") == "259:measured"
}

test "what a meter reported before it fell silent isn't counted again in the silence" {
  var campus = campus_of(two_buildings, 15)
  campus.record_periods("main", [700, 200, 200, 200, 200, 200])
  campus.record_periods("hall", [100; 6])
  campus.record_at("lab", 0, 0)
  campus.record_at("lab", 5, 600)
  expect campus.nets("lab", six_periods) == labeled("600 100 100 100 100 100", "deduced")

  campus.record_at("lab", 90, 1_100)
  expect campus.nets("lab", six_periods) == labeled("600 100 100 100 100 100", "interpolated")
}

test "a returning meter keeps its shape beside one that reports seldom" {
  var campus = campus_of(two_buildings, 15)
  campus.record_periods("main", [100, 100, 150, 400, 150, 100, 100, 100, 100, 100])
  for count in 0..=2 { campus.record_at("hall", count * 75, count * 500) }
  campus.record_at("lab", 0, 0)
  expect campus.nets("lab", six_periods) == labeled("0 0 50 300 50 0", "deduced")

  campus.record_at("lab", 150, 400)
  expect campus.nets("lab", six_periods) == labeled("0 0 50 300 50 0", "interpolated")
}

test "when one of two silent meters returns, the other is deduced from it" {
  var campus = with_feeder()
  campus.record_at("hall", 0, 0)
  expect campus.nets("lab", six_periods) == List.filled(6, "unknown").join(" ")

  campus.record_at("hall", 90, 600)
  expect campus.nets("hall", six_periods) == labeled("100 100 100 100 100 100", "interpolated")
  expect campus.nets("lab", six_periods) == labeled("0 0 50 300 50 0", "deduced")
}

test "a meter that was reset while it was silent stays deduced" {
  var campus = with_feeder()
  campus.record_periods("hall", [100; 6])
  campus.record_at("lab", 0, 7_000)
  campus.record_at("lab", 90, 12)
  expect campus.nets("lab", six_periods) == labeled("0 0 50 300 50 0", "deduced")
}

test "only a silence of over an hour, and at most 3,000 periods, follows the relatives" {
  (periods, expected) = each((4, "400 400"), (5, "320 320"), (3_000, "0 1"), (3_001, "400 400"))
  var campus = with_feeder()
  campus.record_periods("hall", [100; 6])
  campus.record_at("lab", 0, 0)
  campus.record_at("lab", periods * 15, periods * 400)
  expect campus.nets("lab", "00:00 00:30") == labeled(expected, "interpolated")
}

test "two meters that were silent about as long as each other both return at a steady rate" {
  var campus = with_feeder()
  for (meter, periods) in [("hall", 6), ("lab", 7)] {
    campus.record_at(meter, 0, 0)
    campus.record_at(meter, periods * 15, periods * 80)
  }

  expect campus.nets(each("hall", "lab"), six_periods)
    == labeled("80 80 80 80 80 80", "interpolated")
}

// ## Random days

const day_periods = 48

// Readings over twelve hours, some on boundaries and some not, with silences and a few resets.
fn random_readings(edit rng: random.Rng) -> List<Reading> {
  var all = List<Reading>(), minute = rng.below(90), imported = rng.below(9_999), exported = 0
  while minute <= day_periods * 15 {
    all.push(reading(minute, imported, exported))
    step = 1 + rng.below(if rng.below(5) == 0 { 240 } else { 25 })
    minute = if rng.below(3) == 0 { (minute + step).round_up(15) } else { minute + step }
    imported = if rng.below(30) == 0 { 0 } else { imported + rng.below(50 * step) }
    exported += rng.below(3) * rng.below(10 * step)
  }

  all
}

// Returns each meter's readings but its strays, and a State that got them all, shuffled and twice
// over.
fn random_day(site: Site, seed: Int) -> (List<List<Reading>>, State) {
  var rng = random.new(seed), state = State(), by_meter = List<List<Reading>>()
  for meter in site.meters {
    all = random_readings(edit rng)
    var arrivals = all + all
    rng.shuffle(edit arrivals)
    for arrival in arrivals { expect state.record(meter.name, arrival) is :saved }
    by_meter.push(model.without_strays(all))
  }

  (by_meter, state)
}

test "the periods from one reading to a later one add up to their difference" (seed: Int) {
  site = site_of(two_buildings)
  (by_meter, state) = random_day(site, seed)
  sheet = Sheet(state, site, quarter_hours(0, day_periods))
  for meter, all in by_meter {
    for index in 0..day_periods {
      // The readings that this period rests on.
      from = all.find_last_where(each => each.time <= index * 900)
      to = all.find_where(each => each.time >= (index + 1) * 900)
      flow = sheet.flow(meter, index)
      if from is some(first)
          and to is some(last)
          and all[first..last + 1].map(each => each.registers.imported).is_sorted() {
        is_exact = all[last].time - all[first].time == 900
        expect flow?.source == if is_exact { :measured } else { :interpolated }
      } else {
        expect flow is none
      }
    }

    for at, first in all {
      for last in all[at + 1..] {
        reached = total_of(sheet, meter, first.time / 900, last.time.ceil_div(900)) else break
        inside = total_of(sheet, meter, first.time.ceil_div(900), last.time / 900)
          else panic("those are fewer")

        // These are equalities if both readings are on boundaries.
        expect inside.imported
          <= last.registers.imported - first.registers.imported
          <= reached.imported
        expect inside.exported
          <= last.registers.exported - first.registers.exported
          <= reached.exported
      }
    }
  }
}

// Returns none if the meter was silent in any of these periods.
fn total_of(sheet: Sheet, meter: MeterId, from: Int, to: Int) -> Registers? {
  var total = Registers { imported: 0, exported: 0 }
  for index in from..max(from, to) {
    flow = try sheet.flow(meter, index)
    total.imported += flow.imported
    total.exported += flow.exported
  }

  total
}

test "a period's figures don't depend on the range of the report" (
  seed: Int,
  start: u8,
  length: u8,
) {
  site = site_of(two_buildings)
  (_, state) = random_day(site, seed)
  first = Int(start) % day_periods
  size = 1 + Int(length) % (day_periods - first)
  whole = Sheet(state, site, quarter_hours(0, day_periods))
  part = Sheet(state, site, quarter_hours(first * 900, size))
  for index in 0..size {
    expect part.balance(site, index).nets == whole.balance(site, first + index).nets
    for meter in site.all_ids() {
      expect part.flow(meter, index) == whole.flow(meter, first + index)
    }
  }
}
