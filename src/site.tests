import ./samples { site_of }

test "meters know their parents and their branches" {
  site = site_of("main:feeder hall:building:main roof:solar:hall lab:building:main")
  expect site.meters.map(meter => meter.parent) == [none, 0, 1, 0]
  expect site.meters[0].branches == [1, 3] and site.meters[1].branches == [2]
  expect site.find("roof") == 2 and site.find("gym") is none
}

test "a site that isn't a tree of meters is refused" {
  expect site_of("hall:building hall:solar") fails :repeated("hall")
  expect site_of("a:feeder:b b:feeder:a") fails :unknown_parent("a")
  expect site_of("a:feeder:a") fails :unknown_parent("a")
  expect site_of("roof:solar hall:building:roof") fails :cannot_have_branches("roof")
  expect site_of("main:feeder spare:feeder:main") fails :no_branches("spare")
}

test "a site can have a thousand meters and no more" {
  names = List.filled_by(1001, i => "b{i}:building")
  expect site_of(names[..1000].join(" ")).meters.size == 1000
  expect site_of(names.join(" ")) fails :too_many_meters
}
