import ./samples { quarter_hours, record, record_periods, site_of }

const campus = "campus:feeder hall:building:campus lab:building:campus"

// The hall uses 100 a period, and the lab 0, 0, 50, 300, 50 and 0. Only the feeder has reported.
fn with_feeder() -> State {
  var state = State()
  record_periods(edit state, "campus", [100, 100, 150, 400, 150, 100])
  state
}

fn nets(state: State, meter: Str, first: Size = 0, size: Size = 6) -> Text {
  site = site_of(campus)
  id = site.find(meter) else panic("no such meter")
  sheet = Sheet(state, site, quarter_hours(first * 900, size))
  List
    .filled_by(size, index => {
      net = sheet.balance(site, index).nets[id] else return "-"
      "{net.watt_hours}{net.source.name[..1]}"
    })
    .join(" ")
}

test "a returning meter keeps the shape of its estimate, with its own exact total" {
  var state = with_feeder()
  record_periods(edit state, "hall", [100; 6])
  record(edit state, "lab", 0, 7_000)
  expect nets(state, "lab") == "0d 0d 50d 300d 50d 0d"

  record(edit state, "lab", 90, 7_360)
  expect nets(state, "lab") == "0i 0i 45i 270i 45i 0i"
  expect nets(state, "lab", first: 3, size: 1) == "270i"

  // Readings from the meter's backlog are better still.
  record(edit state, "lab", 45, 7_041)
  record(edit state, "lab", 60, 7_300)
  expect nets(state, "lab", first: 3, size: 1) == "259m"
}

test "when one of two silent meters returns, the other is deduced from it" {
  var state = with_feeder()
  record(edit state, "hall", 0, 0)
  expect nets(state, "lab") == "- - - - - -"

  record(edit state, "hall", 90, 600)
  expect nets(state, "hall") == "100i 100i 100i 100i 100i 100i"
  expect nets(state, "lab") == "0d 0d 50d 300d 50d 0d"
}

test "a meter that was replaced while it was silent stays deduced" {
  var state = with_feeder()
  record_periods(edit state, "hall", [100; 6])
  record(edit state, "lab", 0, 7_000)
  record(edit state, "lab", 90, 12)
  expect nets(state, "lab") == "0d 0d 50d 300d 50d 0d"
}

test "only a gap of over an hour, and at most 3,000 periods, follows the relatives" {
  (periods, expected) =
    each((4, "400i 400i"), (5, "320i 320i"), (3_000, "0i 1i"), (3_001, "400i 400i"))
  var state = with_feeder()
  record_periods(edit state, "hall", [100; 6])
  record(edit state, "lab", 0, 0)
  record(edit state, "lab", periods * 15, periods * 400)
  expect nets(state, "lab", size: 2) == expected
}
