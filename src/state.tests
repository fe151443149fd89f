import ./corrections { Range, Replacement }
import ./samples { name_of, record }

test "the store's rule lets a reading be voided, but not altered or dropped" {
  var before = State()
  record(edit before, "hall", 0, 500)
  key: (MeterName, Time) = ("hall", 0)

  var altered = copy before, dropped = copy before, voided = copy before
  altered.readings.put(key, Registers { imported: 501, exported: 0 })
  dropped.readings.remove(key)
  expect voided.void("hall", 0)
  expect not keeps_readings(before, altered) and not keeps_readings(before, dropped)
  expect keeps_readings(before, voided)

  var forgotten = copy voided
  forgotten.voided.remove(key)
  expect not keeps_readings(voided, forgotten)
}

// Returns the correction's number, or none if it's refused.
fn number_for(edit state: State, fault: Fault, meter: Str = "hall") -> Int? {
  decision = state.correct(Correction { meter: name_of(meter), fault }, "ann")
  if decision is :in_force(number, _) { number } else { none }
}

fn replaced(time: Time, imported: Int) -> Fault {
  :replaced(Replacement { time, closing: none, opening: Registers { imported, exported: 0 } })
}

test "ranges of one kind clash just if they share some time" {
  (range, number) = each<(Range, Int?)>(
    (Range { from: none, to: 60 }, 2),
    (Range { from: 120, to: none }, 2),
    (Range { from: 60, to: 120 }, 1),
    (Range { from: none, to: 61 }, none),
    (Range { from: 119, to: none }, none),
    (Range { from: 70, to: 80 }, none),
    (Range { from: none, to: none }, none),
  )
  var state = State()
  first = Range { from: 60, to: 120 }
  expect number_for(edit state, :reversed(first)) == 1
  expect number_for(edit state, :reversed(range)) == number

  // Nothing clashes with another kind, or with another meter's.
  var other = State()
  expect number_for(edit other, :absent(first)) == 1
  expect number_for(edit other, :absent(range)) == number
  expect number_for(edit other, :reversed(range)) is not none
  expect number_for(edit other, :absent(range), "hall2") is not none
}

test "replacements clash just if they differ at the same time" {
  var state = State()
  expect number_for(edit state, replaced(60, 5)) == 1
  expect number_for(edit state, replaced(60, 6)) is none
  expect number_for(edit state, replaced(61, 6)) == 2
  expect number_for(edit state, replaced(60, 5)) == 1
}

test "a withdrawn correction keeps its number, and clashes with nothing" {
  var state = State()
  expect number_for(edit state, replaced(60, 5)) == 1
  expect state.withdraw(1, "bob") and state.withdraw(1, "ann") and not state.withdraw(2, "ann")
  expect number_for(edit state, replaced(60, each(5, 6))) == 2
  expect state.entries().map(((_, entry)) => entry.withdrawn_by else "-") == ["bob", "-"]
}

test "the store's rule lets a correction be withdrawn, but not altered, dropped or revived" {
  var before = State()
  _ = number_for(edit before, replaced(60, 5))
  entry = before.entries()[0].1

  var altered = copy before, dropped = copy before, withdrawn = copy before
  altered.corrections.put(
    1,
    each(
      Entry { ..entry, made_by: "bob" },
      Entry { ..entry, correction: Correction { meter: "hall", fault: replaced(60, 6) } },
    ),
  )
  dropped.corrections.remove(1)
  expect withdrawn.withdraw(1, "bob")
  expect not keeps_entries(before, altered) and not keeps_entries(before, dropped)
  expect keeps_entries(before, withdrawn) and not keeps_entries(withdrawn, before)
}
