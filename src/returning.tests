// What a meter's return must never do to the manager. This says nothing of how a revision works, so
// it would catch a mistake that model.tests shared with the code.
import random
import ./campus { Campus, campus_with, labeled }
import ./random_campuses { random_file, random_flows }
import ./samples { quarter_hours, record, record_after, record_periods, site_of }
import ./sheet { Sheet }
import ./site { Site, SiteFile }
import ./state { State }

const period = 900
const day_periods = 48

fn random_net(edit rng: random.Rng) -> Int { rng.below(3_000) - 1_000 }

fn report_all_day(edit rng: random.Rng, edit state: State, name: Str, longest_wait: Int) {
  var so_far = List<Int>(), time = 0
  loop {
    record_after(edit state, name, time, so_far)
    if time >= day_periods * period { return }
    time += 1 + rng.below(longest_wait)
    so_far.push(random_net(edit rng))
  }
}

// Returns every meter's net, by period.
fn amounts(state: State, campus: Site, first: Size, size: Size) -> List<List<Int?>> {
  page = Sheet(state, campus, quarter_hours(first * period, size))
  List.filled_by(size, index => page.balance(campus, index).nets.map(net => net?.watt_hours))
}

test "a meter that returns with just what was deduced for it changes no amount" (seed: Int) {
  var rng = random.new(seed), state = State()
  campus = Site(SiteFile { meters: random_file(edit rng).meters })
  feeder = rng.choice(campus.all_of_kind(:feeder)) else return
  members = [feeder] + campus.meters[feeder].branches
  silent = members[rng.below(members.size)]
  (first, size) = (rng.below(12), 20 + rng.below(12))

  // The meter may report the head of its first silent period, and the tail of its last.
  (head, tail) = (rng.below(2) * rng.below(period), rng.below(2) * rng.below(period))

  // The others may be silent for up to half as long, and another feeder may never report.
  for id, meter in campus.meters {
    if id == silent or (id != feeder and meter.kind is :feeder and rng.below(4) == 0) { continue }
    longest_wait = if rng.below(2) == 0 { period } else { (size * period - head - tail) / 2 }
    report_all_day(edit rng, edit state, meter.name, longest_wait)
  }

  head_net = if head > 0 { random_net(edit rng) } else { 0 }
  tail_net = if tail > 0 { random_net(edit rng) } else { 0 }
  name = campus.meters[silent].name
  record_after(edit state, name, first * period, [])
  record_after(edit state, name, first * period + head, [head_net])

  before = amounts(state, campus, first, size)
  var unreported = before.map(nets => nets[silent] else panic("a lone silent meter is deduced"))
  unreported[0] -= head_net
  unreported[size - 1] -= tail_net
  record_after(edit state, name, (first + size) * period - tail, [head_net] + unreported)
  record_after(edit state, name, (first + size) * period, [head_net] + unreported + [tail_net])

  expect amounts(state, campus, first, size) == before
}

// ## One of a group

// `main` has `hall`, and `other`, which never reports.
fn hall_returning(supply: Str, hall: Str, other: Str = "building") -> Campus {
  var campus = campus_with("other:{other}:main")
  campus.record("main", supply)
  campus.record("hall", hall)
  campus
}

test "a building that returns gets no more than its group had, until there's no room left" {
  (supply, last, hall, other) = each(
    ("0 1000 2000 12000", 10_500, "1000 1000 8500", "0 0 1500"),
    ("0 1000 2000 12000", 12_300, "1100 1100 10100", "-100 -100 -100"),
    ("0 1000 6000 13000", 12_000, "1000 4750 6250", "0 250 750"),
    ("0 1000 6000 13000", 3_000, "1000 1000 1000", "0 4000 6000"),
  )
  campus = hall_returning(supply, "0 - - {last}")
  expect campus.nets("hall") == labeled(hall, "interpolated")
  expect campus.nets("other") == labeled(other, "deduced")
}

test "a group caps a building in a range that has only part of its silence" {
  campus = hall_returning("0 1000 2000 12000", "0 - - 10500")
  expect campus.nets("hall", "00:00 02:00") == labeled("1000 1000", "interpolated")
  expect campus.nets("other", "00:00 02:00") == labeled("0 0", "deduced")
}

test "a group that has a roof or a battery caps nothing" {
  campus = hall_returning("0 1000 2000 12000", "0 - - 10500", each("solar", "battery"))
  expect campus.nets("hall") == labeled("3500 3500 3500", "interpolated")
  expect campus.nets("other") == labeled("-2500 -2500 6500", "deduced")
}

test "two buildings that return together are each capped alone, so a third can go below zero" {
  var campus = campus_with("lab:building:main gym:building:main")
  campus.record("main", "0 1000 10000")
  for meter in ["hall", "lab"] { campus.record(meter, "0 - 4000") }
  expect campus.nets(each("hall", "lab"), "00:00 02:00") == labeled("1000 3000", "interpolated")
  expect campus.nets("gym", "00:00 02:00") == labeled("-1000 3000", "deduced")
}

test "when one of several silent buildings returns, nobody goes below zero" (seed: Int) {
  var rng = random.new(seed), state = State()
  (count, size) = (2 + rng.below(4), 5 + rng.below(30))
  names = List.filled_by(count, at => "b{at}:building:main").join(" ")
  campus = site_of("main:feeder+{rng.below(2) * rng.below(900)} {names}")

  // Any period may be far busier than the rest.
  var flows = random_flows(edit rng, campus, size)
  for _ in 0..rng.below(20) {
    (building, index, more) = (1 + rng.below(count), rng.below(size), rng.below(9_000))
    flows[0][index] += more
    flows[building][index] += more
  }

  // The first building returns, the second never reports, and the others always or never do.
  for id, meter in campus.meters {
    if id == 0 or (id > 2 and rng.below(2) == 0) {
      record_periods(edit state, meter.name, flows[id])
    }
  }

  record(edit state, "b0", 0, 0)
  record(edit state, "b0", size * 15, flows[1].sum())
  page = Sheet(state, campus, quarter_hours(0, size))
  expect page.own_total(1).watt_hours == flows[1].sum()
  for index in 0..size {
    balance = page.balance(campus, index)
    figures = balance.nets.filter_map(net => net) + balance.groups.map(group => group.net)
    expect figures.all(figure => figure.watt_hours >= 0)
  }
}
