import ./corrections { Range }
import ./samples { name_of, replaced }

// Returns the correction's number, or none if it's refused.
fn number_for(edit state: State, fault: Fault, meter: Str = "hall") -> Int? {
  decision = correct(edit state, Correction { meter: name_of(meter), fault }, "ann")
  if decision is :in_force(number, _) { number } else { none }
}

test "ranges of one kind clash just if they share some time" {
  (range, number) = each<(Range, Int?)>(
    (Range { from: none, to: 60 }, 2),
    (Range { from: 120, to: none }, 2),
    (Range { from: 60, to: 120 }, 1),
    (Range { from: none, to: 61 }, none),
    (Range { from: 119, to: none }, none),
    (Range { from: 70, to: 80 }, none),
    (Range { from: none, to: none }, none),
  )
  var state = State()
  first = Range { from: 60, to: 120 }
  expect number_for(edit state, :reversed(first)) == 1
  expect number_for(edit state, :reversed(range)) == number

  // Nothing clashes with another kind, or with another meter's.
  var other = State()
  expect number_for(edit other, :absent(first)) == 1
  expect number_for(edit other, :absent(range)) == number
  expect number_for(edit other, :reversed(range)) is not none
  expect number_for(edit other, :absent(range), "hall2") is not none
}

test "replacements clash just if they differ at the same time" {
  var state = State()
  expect number_for(edit state, replaced(60, 5)) == 1
  expect number_for(edit state, replaced(60, 6)) is none
  expect number_for(edit state, replaced(61, 6)) == 2
  expect number_for(edit state, replaced(60, 5)) == 1
}

test "a withdrawn correction keeps its number, and clashes with nothing" {
  var state = State()
  expect number_for(edit state, replaced(60, 5)) == 1
  expect state.withdraw(1, "bob") and state.withdraw(1, "ann") and not state.withdraw(2, "ann")
  expect number_for(edit state, replaced(60, each(5, 6))) == 2
  expect state.entries().map(((_, entry)) => entry.withdrawn_by else "-") == ["bob", "-"]
}
