import random
import ./reports
import ./requests { Query }
import ./samples { hours, record, record_hours, site_of }
import ./state { State }

fn hall_with(imports: Str, exports: Str = "") -> State {
  var state = State()
  record_hours(edit state, "hall", imports, exports)
  state
}

fn ask(state: State, query: Query) -> List<Text> {
  reports.run(state, site_of("main:feeder hall:building:main", 60), query)
}

fn nets(state: State, from: Size, to: Size) -> Text {
  ask(state, :periods(1, hours(from, to))).map(row => copy row.words().list()[1]).join(" ")
}

test "one glitched reading is left out of every figure" {
  state = hall_with("70000 {each(0, 999_999)} 70200")
  expect ask(state, :buildings(hours(0, 2)))
    == ["hall net=200:interpolated net_periods=2/2 use=200:interpolated use_periods=2/2"]
  expect nets(state, 0, 2) == "net=100:interpolated net=100:interpolated"
  expect nets(state, 0, 1) == "net=100:interpolated" and nets(state, 1, 2) == "net=100:interpolated"
}

test "a stray is still listed, and marked" {
  expect ask(hall_with("70000 0 70200"), :readings(1, 0)) == [
    "1970-01-01T00:00:00Z import=70000:measured export=0:measured",
    "1970-01-01T01:00:00Z import=0:measured export=0:measured stray=yes",
    "1970-01-01T02:00:00Z import=70200:measured export=0:measured",
  ]
}

test "a stray is judged afresh when a void or a late reading changes its neighbors" {
  var state = hall_with("70000 999999 70200")
  expect state.void("hall", 2 * 3_600)
  expect nets(state, 0, 1) == "net=929999:measured"

  record_hours(edit state, "hall", "- - - 70300")
  expect nets(state, 0, 1) == "net=100:interpolated"
}

test "a meter that was replaced has no stray" {
  state = hall_with("70000 0 200")
  expect nets(state, 0, 2) == "net=unknown net=200:measured"
  expect not ask(state, :readings(1, 0)).any(row => row.contains("stray"))
}

test "a neighbor counts even if it's a stray, so there may be many in a row" {
  state = hall_with("100 0 300 0 500 0 700")
  expect ask(state, :readings(1, 0)).count(row => row.ends_with(" stray=yes")) == 5
  hour = each(0..6)
  expect nets(state, hour, hour + 1) == "net=100:interpolated"
}

// This says nothing of what a stray is, so it would catch a mistake that the model shared.
test "glitches of any size change no total, unless two come in a row" (seed: Int) {
  var rng = random.new(seed), state = State(), real = [5_000, 5_000], is_glitch = false
  record(edit state, "hall", 0, real[0], real[1])
  for hour in 1..=12 {
    for edit register in real { register += rng.below(3) * rng.below(500) }
    var sent = copy real
    is_glitch = not is_glitch and hour < 12 and rng.below(3) > 0
    if is_glitch {
      sent[rng.below(2)] = [0, rng.below(10_000), 999_999_999_999_999][rng.below(3)]
    }

    record(edit state, "hall", hour * 60, sent[0], sent[1])
  }

  [row] = ask(state, :buildings(hours(0, 12))) else panic("there's one building")
  expect row.starts_with("hall net={real[0] - real[1]}:") and row.contains(" net_periods=12/12 ")
}
