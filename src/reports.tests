import ./samples { quarter_hours, record, record_periods, site_of }

const campus =
  "campus:feeder hall:building:campus lab:building:campus roof:solar:lab cell:battery:lab"

// Each meter measures its nets, and is silent after them.
fn state_of(meters: [(Str, List<Int>)]) -> State {
  var state = State()
  for (meter, nets) in meters { record_periods(edit state, meter, nets) }
  state
}

test "a building's use counts what its roof and its battery gave" {
  state = state_of([("hall", [10, 20]), ("lab", [70, -5]), ("roof", [0, -90]), ("cell", [-30, 25])])
  expect run(state, site_of(campus), :buildings(quarter_hours(0, 2))) == [
    "hall net=30:measured net_periods=2/2 use=30:measured use_periods=2/2",
    "lab net=65:measured net_periods=2/2 use=160:measured use_periods=2/2",
  ]
}

test "a total is only as certain as its weakest part, and says how many periods it has" {
  var state =
    state_of([("campus", [100, 100, 100]), ("hall", [10]), ("lab", [90, 60]), ("cell", [0])])
  record(edit state, "roof", 0, 0, 0)
  record(edit state, "roof", 30, 0, 8)
  expect run(state, site_of(campus), :buildings(quarter_hours(0, 4))) == [
    "hall net=50:deduced net_periods=2/4 use=50:deduced use_periods=2/4",
    "lab net=150:measured net_periods=2/4 use=94:interpolated use_periods=1/4",
    "hall+lab combined=100:deduced combined_periods=1/4",
  ]
}

test "a building with no figures isn't said to have used nothing" {
  expect run(State(), site_of("hall:building"), :buildings(quarter_hours(0, 4)))
    == ["hall net=unknown net_periods=0/4 use=unknown use_periods=0/4"]
}
