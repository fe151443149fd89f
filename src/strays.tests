import random
import ./campus { Campus, campus_with }

fn hall_with(imports: Str, exports: Str = "") -> Campus {
  var campus = campus_with()
  campus.record("hall", imports, exports)
  campus
}

test "one glitched reading is left out of every figure" {
  campus = hall_with("70000 {each(0, 999_999)} 70200")
  expect campus.ask("BUILDINGS 00:00 02:00")
    == ["hall net=200:interpolated net_periods=2/2 use=200:interpolated use_periods=2/2"]
  expect campus.nets("hall", "00:00 02:00") == "100:interpolated 100:interpolated"
  expect campus.nets("hall", each("00:00 01:00", "01:00 02:00")) == "100:interpolated"
}

test "a stray is still listed, and marked" {
  expect hall_with("70000 0 70200").rows(:readings(1, 0)) == [
    "1970-01-01T00:00:00Z import=70000:measured export=0:measured",
    "1970-01-01T01:00:00Z import=0:measured export=0:measured stray=yes",
    "1970-01-01T02:00:00Z import=70200:measured export=0:measured",
  ]
}

test "a stray is judged afresh when a void or a late reading changes its neighbors" {
  var campus = hall_with("70000 999999 70200")
  campus.tell("VOID hall 02:00")
  expect campus.nets("hall", "00:00 01:00") == "929999:measured"

  campus.record("hall", "- - - 70300")
  expect campus.nets("hall", "00:00 01:00") == "100:interpolated"
}

test "a meter that was reset has no stray" {
  campus = hall_with("70000 0 200")
  expect campus.nets("hall", "00:00 02:00") == "unknown 200:measured"
  expect not campus.ask("READINGS hall 00:00").any(row => row.contains("stray"))
}

test "a neighbor counts even if it's a stray, so there may be many in a row" {
  campus = hall_with("100 0 300 0 500 0 700")
  expect campus.ask("READINGS hall 00:00").count(row => row.ends_with(" stray=yes")) == 5
  hour = each(0..6)
  expect campus.nets("hall", "0{hour}:00 0{hour + 1}:00") == "100:interpolated"
}

// This says nothing of what a stray is, so it would catch a mistake that the model shared.
test "glitches of any size change no total, unless two come in a row" (seed: Int) {
  var rng = random.new(seed), campus = campus_with(), real = [5_000, 5_000], is_glitch = false
  campus.record_at("hall", 0, real[0], real[1])
  for hour in 1..=12 {
    for edit register in real { register += rng.below(3) * rng.below(500) }
    var sent = copy real
    is_glitch = not is_glitch and hour < 12 and rng.below(3) > 0
    if is_glitch {
      sent[rng.below(2)] = [0, rng.below(10_000), 999_999_999_999_999][rng.below(3)]
    }

    campus.record_at("hall", hour * 60, sent[0], sent[1])
  }

  [row] = campus.ask("BUILDINGS 00:00 12:00") else panic("there's one building")
  expect row.starts_with("hall net={real[0] - real[1]}:") and row.contains(" net_periods=12/12 ")
}
