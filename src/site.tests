import ./samples { site_of }

test "meters know their parents and their branches" {
  site = site_of("main:feeder hall:building:main roof:solar:hall lab:building:main")
  expect site.meters.map(meter => meter.parent) == [none, 0, 1, 0]
  expect site.meters[0].branches == [1, 3] and site.meters[1].branches == [2]
  expect site.find("roof") == 2 and site.find("gym") is none
}

test "a site that isn't a tree of meters is refused" {
  expect site_of("hall:building hall:solar") fails :repeated("hall")
  expect site_of("a:feeder:b b:feeder:a") fails :unknown_parent("a")
  expect site_of("a:feeder:a") fails :unknown_parent("a")
  expect site_of("roof:solar hall:building:roof") fails :cannot_have_branches("roof")
  expect site_of("main:feeder spare:feeder:main") fails :no_branches("spare")
}

test "a site can have a thousand meters and no more" {
  names = List.filled_by(1001, i => "b{i}:building")
  expect site_of(names[..1000].join(" ")).meters.size == 1000
  expect site_of(names.join(" ")) fails :too_many_meters
}

test "only a feeder may state a load, even of nothing" {
  expect site_of("main:feeder+500 hall:building:main").meters.map(meter => meter.unmetered_watts)
    == [500, 0]
  expect site_of(
    "main:feeder odd:{each("building", "solar", "battery")}:main+{each(0, 500)}"
  ) fails :cannot_have_load("odd")
}

test "a load is rounded down by the minute of the hour, and loses nothing over the hour" {
  minutes = each(1, 2, 3, 4, 5, 6, 10, 12, 15, 20, 30, 60)
  watts = each(0, 1, 10, 59, 61, 999_999_999, 1_000_000_000)
  hour = each(0, 1_796_083_200, 253_402_297_200)
  site = site_of("main:feeder+{watts} hall:building:main", minutes)
  var used = 0
  for minute in 0..60 by minutes {
    loads = site.loads_at(hour + minute * 60)
    used += loads[0]
    expect used == watts * (minute + minutes) / 60 and loads[1] == 0
  }

  expect used == watts
}
