import ./samples { quarter_hours, reading }

// Each reading is a minute and an import. Returns the imports of the first three periods.
fn imports(points: [(Int, Int)]) -> List<Text> {
  var track = Track(quarter_hours(0, 3), Spread.steady())
  all = points.map(((minute, imported)) => reading(minute, imported))
  for at in 1..all.size {
    if spans.between(all[at - 1], all[at]) is some(span) { track.add(span) }
  }

  List.filled_by(3, index => {
    flow = track.flow(index) else return "silent"
    "{flow.net()}"
  })
}

test "a period is measured if it has a reading at each end" {
  expect imports([(0, 0), (7, 1), (15, 10), (30, 30), (45, 30)])
    == ["10:measured", "20:measured", "0:measured"]
}

test "a period is interpolated if either end falls between readings" {
  expect imports([(0, 0), (20, 200), (45, 250)])
    == ["150:interpolated", "70:interpolated", "30:interpolated"]
}

test "a meter is silent before its first reading and after its last" {
  expect imports([(1, 0), (44, 430)]) == ["silent", "150:interpolated", "silent"]
  expect imports([(15, 9)]) == ["silent", "silent", "silent"]
}

test "a meter is silent in the period when its register goes down" {
  expect imports([(0, 900), (15, 950), (20, 960), (22, 0), (30, 8), (45, 28)])
    == ["50:measured", "silent", "20:measured"]
}
