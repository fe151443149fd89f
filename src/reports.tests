import ./campus { campus_of }
import ./samples { quarter_hours, record, record_periods, site_of }

const roofed_lab =
  "campus:feeder hall:building:campus lab:building:campus roof:solar:lab cell:battery:lab"

// Each meter measures its nets, and is silent after them.
fn state_of(meters: [(Str, List<Int>)]) -> State {
  var state = State()
  for (meter, nets) in meters { record_periods(edit state, meter, nets) }
  state
}

test "a building's use counts what its roof and its battery gave" {
  state = state_of([("hall", [10, 20]), ("lab", [70, -5]), ("roof", [0, -90]), ("cell", [-30, 25])])
  expect run(state, site_of(roofed_lab), :buildings(quarter_hours(0, 2))) == [
    "hall net=30:measured net_periods=2/2 use=30:measured use_periods=2/2",
    "lab net=65:measured net_periods=2/2 use=160:measured use_periods=2/2",
  ]
}

test "a total is only as certain as its weakest part, and says how many periods it has" {
  var state =
    state_of([("campus", [100, 100, 100]), ("hall", [10]), ("lab", [90, 60]), ("cell", [0])])
  record(edit state, "roof", 0, 0, 0)
  record(edit state, "roof", 30, 0, 8)
  expect run(state, site_of(roofed_lab), :buildings(quarter_hours(0, 4))) == [
    "hall net=50:deduced net_periods=2/4 use=50:deduced use_periods=2/4",
    "lab net=150:measured net_periods=2/4 use=94:interpolated use_periods=1/4",
    "hall+lab combined=100:deduced combined_periods=1/4",
  ]
}

test "a building with no figures isn't said to have used nothing" {
  expect run(State(), site_of("hall:building"), :buildings(quarter_hours(0, 4)))
    == ["hall net=unknown net_periods=0/4 use=unknown use_periods=0/4"]
}

test "a group that has a feeder includes a building behind it, which has its own row too" {
  var campus = campus_of(
    "main:feeder lab:building:main north:feeder:main hall:building:north annex:building:north"
  )
  campus.record("main", "0 10000")
  campus.record("hall", "0 8000")
  expect campus.ask("BUILDINGS 00:00 01:00") == [
    "lab net=unknown net_periods=0/1 use=unknown use_periods=0/1",
    "hall net=8000:measured net_periods=1/1 use=8000:measured use_periods=1/1",
    "annex net=unknown net_periods=0/1 use=unknown use_periods=0/1",
    "lab+north combined=10000:deduced combined_periods=1/1",
  ]
}

const two_feeders = "main:feeder hall:building:main east:feeder:main lab:building:east"

fn losses_of(state: State) -> List<Text> {
  run(state, site_of(two_feeders), :losses(quarter_hours(0, 2)))
}

test "a loss is found on the branch where it happens" {
  state = state_of([
    ("main", [9000, 9000]),
    ("hall", [4000, 4000]),
    ("east", [5000, 4990]),
    ("lab", [5000, 4000]),
  ])
  expect losses_of(state) == [
    "main verdict=balanced loss=10:measured loss_periods=2/2 off_periods=0 checked_periods=2/2",
    "east verdict=losing loss=990:measured loss_periods=2/2 off_periods=1 checked_periods=2/2",
  ]
  expect run(state, site_of(two_feeders), :balance(2, quarter_hours(0, 3))) == [
    "1970-01-01T00:00:00Z verdict=balanced loss=0:measured",
    "1970-01-01T00:15:00Z verdict=losing loss=990:measured",
    "1970-01-01T00:30:00Z verdict=unchecked loss=unknown",
  ]
}

test "a feeder may be off by 2% of what it carries, and 50 Wh a period" {
  (first, second, verdict) = each(
    (4850, 4850, "balanced"),
    (4850, 4849, "losing"),
    (5153, 5153, "balanced"),
    (5153, 5154, "gaining"),
    (4000, 6000, "uneven"),
  )
  state = state_of([("east", [5000, 5000]), ("lab", [first, second])])
  expect losses_of(state)[1].starts_with("east verdict={verdict} ")
}

test "a feeder that was used to deduce a meter is unchecked, until the meter returns" {
  var state = state_of([("main", [9000, 9000]), ("east", [5000, 5000]), ("lab", [5000, 5000])])
  expect losses_of(state)[0]
    == "main verdict=unchecked loss=unknown loss_periods=0/2 off_periods=0 checked_periods=0/2"

  record(edit state, "hall", 0, 0)
  record(edit state, "hall", 30, 6000)
  expect losses_of(state)[0]
    == "main verdict=losing loss=2000:interpolated loss_periods=2/2 off_periods=2 checked_periods=2/2"
}

test "the loss of a silent feeder shows on its parent" {
  state = state_of([("main", [9000, 9000]), ("hall", [4000, 4000]), ("lab", [5000, 4000])])
  expect losses_of(state) == [
    "main verdict=losing loss=1000:deduced loss_periods=2/2 off_periods=1 checked_periods=2/2",
    "east verdict=unchecked loss=unknown loss_periods=0/2 off_periods=0 checked_periods=0/2",
  ]
}

test "the evidence of backward wiring is no more certain than its figures" {
  var state = state_of([("main", [9_000, 9_000]), ("cell", [-4_000, -4_000])])
  record(edit state, "hall", 0, 0, 0)
  record(edit state, "hall", 30, 0, 10_000)
  site = site_of("main:feeder hall:building:main cell:battery:main")
  expect run(state, site, :backward(quarter_hours(0, 2))) == [
    "hall evidence=direction net=-10000:interpolated",
    "cell evidence=balance mismatch=16000:interpolated if_reversed=0:interpolated",
  ]
}

test "readings are listed a thousand at a time" {
  var state = State()
  for minute in 0..=1_000 { record(edit state, "hall", minute, minute) }
  site = site_of("hall:building")
  expect run(state, site, :readings(0, 0)).size == 1_000
  expect run(state, site, :readings(0, 999 * 60 + 1))
    == ["1970-01-01T16:40:00Z import=1000:measured export=0:measured"]
}

test "a stray is marked at either end of a page" {
  var state = State()
  for minute in 0..=1_000 {
    record(edit state, "hall", minute, if minute == 999 { 0 } else { 5 })
  }

  site = site_of("hall:building")
  stray = "1970-01-01T16:39:00Z import=0:measured export=0:measured stray=yes"
  expect run(state, site, :readings(0, 0))[999] == stray
  expect run(state, site, :readings(0, 999 * 60))[0] == stray
}

// The proofs leave overflow to checks at run time, which would stop a report.
test "the largest registers on the largest site don't overflow" {
  most = 999_999_999_999_999
  names = List.filled_by(999, i => "b{i}")
  site = site_of("main:feeder " + names.map(name => "{name}:building:main").join(" "))
  var state = state_of([("main", [most])])
  for name in names[1..] { record_periods(edit state, name, [-most]) }
  window = quarter_hours(0, 1)
  expect run(state, site, :buildings(window))[0].starts_with("b0 net={999 * most}:deduced ")

  record(edit state, "b0", 0, 0, 0)
  record(edit state, "b0", 3_000 * 15, most, most)
  expect run(state, site, :losses(window))[0].starts_with("main verdict=unchecked loss=998")
  expect run(state, site, :losses(quarter_hours(0, 3_000)))[0].starts_with("main verdict=losing ")
  expect run(state, site, :backward(window)).size == 998
}

test "the largest registers don't overflow when many silences are taken as one" {
  most = 999_999_999_999_999
  names = List.filled_by(999, i => "b{i}")
  site = site_of("main:feeder " + names.map(name => "{name}:battery:main").join(" "))
  var state = state_of([("main", List.filled(60, 0))])
  for name in names {
    for count in 0..10 {
      // Each reading is below the last but one, so that these are resets and not strays.
      record(edit state, name, count * 90, 10 - count)
      record(edit state, name, count * 90 + 75, most - count)
    }
  }

  expect run(state, site, :losses(quarter_hours(0, 60)))[0]
    .starts_with("main verdict=gaining loss={i128(most - 10) * -9_990}:interpolated ")
  expect run(state, site, :backward(quarter_hours(0, 60))).is_empty()
}
