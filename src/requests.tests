import ./samples { quarter_hours, site_of }

fn periods(site: Site, start: Time, end: Time) -> Request {
  parse(site, "PERIODS b0 {readings.format_time(start)} {readings.format_time(end)}")
}

fn buildings(count: Size) -> Site {
  site_of(List.filled_by(count, i => "b{i}:building").join(" "))
}

test "a range is a whole number of periods" {
  site = buildings(1)
  expect periods(site, 900, 3600) == :query(:periods(0, quarter_hours(900, 3)))
  (start, end) = each((901, 3601), (900, 3599), (900, 900), (1800, 900))
  expect periods(site, start, end) fails :range
}

test "a range is limited by its length, and by the size of the site" {
  (meters, longest) = each((1, 40_000), (1_000, 4_000))
  site = buildings(meters)
  expect periods(site, 0, longest * 900) == :query(:periods(0, quarter_hours(0, longest)))
  expect periods(site, 0, (longest + 1) * 900) fails :too_long
}

test "only a feeder has a balance" {
  expect parse(
    buildings(1),
    "BALANCE b0 1970-01-01T00:00:00Z 1970-01-01T01:00:00Z",
  ) fails :not_feeder
}
