import ./campus { campus_measuring, campus_of }
import ./samples { quarter_hours }

const roofed_lab =
  "campus:feeder hall:building:campus lab:building:campus roof:solar:lab cell:battery:lab"

test "a building's use counts what its roof and its battery gave" {
  campus = campus_measuring(roofed_lab, [
    ("hall", [10, 20]),
    ("lab", [70, -5]),
    ("roof", [0, -90]),
    ("cell", [-30, 25]),
  ])
  expect campus.ask("BUILDINGS 00:00 00:30") == [
    "hall net=30:measured net_periods=2/2 use=30:measured use_periods=2/2",
    "lab net=65:measured net_periods=2/2 use=160:measured use_periods=2/2",
  ]
}

test "a total is only as certain as its weakest part, and says how many periods it has" {
  var campus = campus_measuring(roofed_lab, [
    ("campus", [100, 100, 100]),
    ("hall", [10]),
    ("lab", [90, 60]),
    ("cell", [0]),
  ])
  campus.record_at("roof", 0, 0, 0)
  campus.record_at("roof", 30, 0, 8)
  expect campus.ask("BUILDINGS 00:00 01:00") == [
    "hall net=50:deduced net_periods=2/4 use=50:deduced use_periods=2/4",
    "lab net=150:measured net_periods=2/4 use=94:interpolated use_periods=1/4",
    "hall+lab combined=100:deduced combined_periods=1/4",
  ]
}

test "a building with no figures isn't said to have used nothing" {
  expect campus_of("hall:building", 15).ask("BUILDINGS 00:00 01:00")
    == ["hall net=unknown net_periods=0/4 use=unknown use_periods=0/4"]
}

test "a group that has a feeder includes a building behind it, which has its own row too" {
  var campus = campus_of(
    "main:feeder lab:building:main north:feeder:main hall:building:north annex:building:north"
  )
  campus.record("main", "0 10000")
  campus.record("hall", "0 8000")
  expect campus.ask("BUILDINGS 00:00 01:00") == [
    "lab net=unknown net_periods=0/1 use=unknown use_periods=0/1",
    "hall net=8000:measured net_periods=1/1 use=8000:measured use_periods=1/1",
    "annex net=unknown net_periods=0/1 use=unknown use_periods=0/1",
    "lab+north combined=10000:deduced combined_periods=1/1",
  ]
}

const two_feeders = "main:feeder hall:building:main east:feeder:main lab:building:east"

test "a loss is found on the branch where it happens" {
  campus = campus_measuring(two_feeders, [
    ("main", [9000, 9000]),
    ("hall", [4000, 4000]),
    ("east", [5000, 4990]),
    ("lab", [5000, 4000]),
  ])
  expect campus.ask("LOSSES 00:00 00:30") == [
    "main verdict=balanced loss=10:measured loss_periods=2/2 off_periods=0 checked_periods=2/2",
    "east verdict=losing loss=990:measured loss_periods=2/2 off_periods=1 checked_periods=2/2",
  ]
  expect campus.rows(:balance(2, quarter_hours(0, 3))) == [
    "1970-01-01T00:00:00Z verdict=balanced loss=0:measured",
    "1970-01-01T00:15:00Z verdict=losing loss=990:measured",
    "1970-01-01T00:30:00Z verdict=unchecked loss=unknown",
  ]
}

test "a feeder may be off by 2% of what it carries, and 50 Wh a period" {
  (first, second, verdict) = each(
    (4850, 4850, "balanced"),
    (4850, 4849, "losing"),
    (5153, 5153, "balanced"),
    (5153, 5154, "gaining"),
    (4000, 6000, "uneven"),
  )
  campus = campus_measuring(two_feeders, [("east", [5000, 5000]), ("lab", [first, second])])
  expect campus.ask("LOSSES 00:00 00:30")[1].starts_with("east verdict={verdict} ")
}

test "a feeder that was used to deduce a meter is unchecked, until the meter returns" {
  var campus = campus_measuring(two_feeders, [
    ("main", [9000, 9000]),
    ("east", [5000, 5000]),
    ("lab", [5000, 5000]),
  ])
  expect campus.ask("LOSSES 00:00 00:30")[0]
    == "main verdict=unchecked loss=unknown loss_periods=0/2 off_periods=0 checked_periods=0/2"

  campus.record_at("hall", 0, 0)
  campus.record_at("hall", 30, 6000)
  expect campus.ask("LOSSES 00:00 00:30")[0]
    == "main verdict=losing loss=2000:interpolated loss_periods=2/2 off_periods=2 checked_periods=2/2"
}

test "the loss of a silent feeder shows on its parent" {
  campus = campus_measuring(two_feeders, [
    ("main", [9000, 9000]),
    ("hall", [4000, 4000]),
    ("lab", [5000, 4000]),
  ])
  expect campus.ask("LOSSES 00:00 00:30") == [
    "main verdict=losing loss=1000:deduced loss_periods=2/2 off_periods=1 checked_periods=2/2",
    "east verdict=unchecked loss=unknown loss_periods=0/2 off_periods=0 checked_periods=0/2",
  ]
}

test "readings are listed a thousand at a time" {
  var campus = campus_of("hall:building", 15)
  for minute in 0..=1_000 { campus.record_at("hall", minute, minute) }
  expect campus.rows(:readings(0, 0)).size == 1_000
  expect campus.rows(:readings(0, 999 * 60 + 1))
    == ["1970-01-01T16:40:00Z import=1000:measured export=0:measured"]
}

test "a stray is marked at either end of a page" {
  var campus = campus_of("hall:building", 15)
  for minute in 0..=1_000 {
    campus.record_at("hall", minute, if minute == 999 { 0 } else { 5 })
  }

  stray = "1970-01-01T16:39:00Z import=0:measured export=0:measured stray=yes"
  expect campus.rows(:readings(0, 0))[999] == stray
  expect campus.rows(:readings(0, 999 * 60))[0] == stray
}

// The proofs leave overflow to checks at run time, which would stop a report.
test "the largest registers on the largest site don't overflow" {
  most = 999_999_999_999_999
  names = List.filled_by(999, i => "b{i}")
  site = "main:feeder " + names.map(name => "{name}:building:main").join(" ")
  var campus = campus_measuring(site, [("main", [most])])
  for name in names[1..] { campus.record_periods(name, [-most]) }
  window = quarter_hours(0, 1)
  expect campus.rows(:buildings(window))[0].starts_with("b0 net={999 * most}:deduced ")

  campus.record_at("b0", 0, 0, 0)
  campus.record_at("b0", 3_000 * 15, most, most)
  expect campus.rows(:losses(window))[0].starts_with("main verdict=unchecked loss=998")
  expect campus.rows(:losses(quarter_hours(0, 3_000)))[0].starts_with("main verdict=losing ")
  expect campus.rows(:backward(window)).size == 998
}

test "the largest registers don't overflow when many silences are taken as one" {
  most = 999_999_999_999_999
  names = List.filled_by(999, i => "b{i}")
  site = "main:feeder " + names.map(name => "{name}:battery:main").join(" ")
  var campus = campus_measuring(site, [("main", List.filled(60, 0))])
  for name in names {
    for count in 0..10 {
      // Each reading is below the last but one, so that these are resets and not strays.
      campus.record_at(name, count * 90, 10 - count)
      campus.record_at(name, count * 90 + 75, most - count)
    }
  }

  expect campus.rows(:losses(quarter_hours(0, 60)))[0]
    .starts_with("main verdict=gaining loss={i128(most - 10) * -9_990}:interpolated ")
  expect campus.rows(:backward(quarter_hours(0, 60))).is_empty()
}
