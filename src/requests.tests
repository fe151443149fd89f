import ./samples { quarter_hours, site_of }

fn periods(site: Site, start: Time, end: Time) -> Request {
  parse(site, "PERIODS b0 {readings.format_time(start)} {readings.format_time(end)}")
}

fn buildings(count: Size) -> Site {
  site_of(List.filled_by(count, i => "b{i}:building").join(" "))
}

test "a range is a whole number of periods" {
  site = buildings(1)
  expect periods(site, 900, 3600) == :query(:periods(0, quarter_hours(900, 3)))
  (start, end) = each((901, 3601), (900, 3599), (900, 900), (1800, 900))
  expect periods(site, start, end) fails :range
}

test "a range is limited by its length, and by the size of the site" {
  (meters, longest) = each((1, 40_000), (1_000, 4_000))
  site = buildings(meters)
  expect periods(site, 0, longest * 900) == :query(:periods(0, quarter_hours(0, longest)))
  expect periods(site, 0, (longest + 1) * 900) fails :too_long
}

test "only a feeder has a balance" {
  expect parse(
    buildings(1),
    "BALANCE b0 1970-01-01T00:00:00Z 1970-01-01T01:00:00Z",
  ) fails :not_feeder
}

test "a correction's range may have any length, and no limit at either end" {
  (words, from, to) = each<(Str, Time?, Time?)>(
    ("- -", none, none),
    ("1970-01-01T00:15:00Z -", 900, none),
    ("- 1970-01-01T01:15:00+01:00", none, 900),
    ("1970-01-01T00:00:00Z 9999-12-31T23:45:00Z", 0, 253_402_299_900),
  )
  expect parse(buildings(1), "ABSENT b0 {words}")
    == :correct(Correction { meter: "b0", fault: :absent(Range { from, to }) }, false)
}

test "a faulty correction is refused for its first mistake" {
  (line, expected) = each<(Str, Refusal)>(
    ("REVERSED gym noon -", :unknown),
    ("ABSENT gym - -", :unknown),
    ("REPLACED gym noon x 0 0 0", :unknown),
    ("REVERSED hall 1970-01-01T00:00:01Z noon", :time),
    ("REPLACED hall - x 0 0 0", :time),
    ("REVERSED hall - 1970-01-01T00:14:59Z", :range),
    ("REVERSED hall - 1970-01-01T00:00:00Z", :range),
    ("REVERSED hall 1970-01-01T00:15:00Z 1970-01-01T00:15:00Z", :range),
    ("ABSENT main 1970-01-01T00:30:00Z 1970-01-01T00:15:00Z", :range),
    ("ABSENT main - -", :feeder),
    ("REPLACED hall 1970-01-01T00:00:01Z 0 - 0 0", :value),
    ("REPLACED hall 1970-01-01T00:00:01Z 0 0 - -", :value),
    ("REPLACED hall 1970-01-01T00:00:01Z 0 0 0 1000000000000000", :value),
    ("WITHDRAW -1", :value),
    ("WITHDRAW 1.0", :value),
    ("WITHDRAW 99999999999999999999", :missing),
    ("REPLACED hall 1970-01-01T00:00:01Z 0 0 0 FORCE", :value),
    ("REPLACED hall 1970-01-01T00:00:01Z 0 0 0 0 force", :command),
    ("REPLACED hall 1970-01-01T00:00:01Z 0 0 0 0 FORCE FORCE", :command),
    ("REVERSED hall - - FORCE", :command),
    ("REVERSED hall -", :command),
    ("CORRECTIONS hall", :command),
  )
  site = site_of("main:feeder hall:building:main")
  _ = parse(site, line) catch refusal {
    expect refusal == expected
    return
  }

  panic("{line} was accepted")
}
