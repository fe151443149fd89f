// The saved rows of one stint, with a replacement's registers at each end.
part of history

// Goes through the readings of one of a meter's stints, away from a time in either direction.
// They're read one at a time, since there may be one for every second.
type Cursor {
  first: Reading?,  // A replacement's registers that come before the rows.
  rows: Rows,
  last: Reading?,  // Those that come after them.
  direction: Direction,
  place: ProofOnly<Int>,
  history: ProofOnly<List<Reading>>,
  meter: ProofOnly<MeterName>,
  stint: ProofOnly<Stint>,
}
  claim @rows.plan.is_exact and not @rows.plan.is_limited
  claim @rows.plan.is_reversed == (@direction is :backward)

  // The readings ahead of its place are still to come.
  claim every name: MeterName {
    every reading: Reading {
      (@rows.rows_left().get((name, reading.time)) == reading.registers)
        == (name == @meter
          and @history.has(reading)
          and @stint.surrounds(reading.time)
          and @direction.is_ahead(reading, @place))
    }
  }
  claim (@first, @last) == ends_ahead(@stint, @direction, @place)
  claim every reading: Reading {
    (@history.has(reading) and not @stint.surrounds(reading.time))
      == (@stint.opening() == reading or @stint.closing() == reading)
  }

fn Cursor.new(
  state: State,
  meter: MeterName,
  stint: Stint,
  place: Time,
  direction: Direction,
) -> Cursor {
  claim result.history == stint.history(state.history(meter))
    and result.place == place
    and result.direction == direction

  var rows = state.rows(meter)
  if stint.after is some(start) { rows = rows.after((meter, start.time)) }
  if stint.until is some(end) { rows = rows.before((meter, end.time)) }
  prove every name: MeterName {
    every time: Time {
      rows.rows_left().get((name, time))
        == if name == meter and stint.surrounds(time) { state.saved_at(meter, time) } else { none }
    }
  }

  (first, last) = ends_ahead(stint, direction, place)
  Cursor {
    first,
    rows: match direction {
      :forward => rows.from((meter, place))
      :backward => rows.before((meter, place)).reversed()
    },
    last,
    direction,
    place: proof_only(place),
    history: proof_only(stint.history(state.history(meter))),
    meter: proof_only(meter),
    stint: proof_only(stint),
  }
}

// Returns the readings at a stint's two ends, in the order that they'd be met, if they're ahead.
fn ends_ahead(stint: Stint, direction: Direction, place: Int) -> (Reading?, Reading?) {
  opening = if_ahead(stint.opening(), direction, place)
  closing = if_ahead(stint.closing(), direction, place)
  if direction is :forward { (opening, closing) } else { (closing, opening) }
}

fn if_ahead(end: Reading?, direction: Direction, place: Int) -> Reading? {
  claim result
    == if end is some(reading) and direction.is_ahead(reading, place) { end } else { none }

  is_earlier = (try end).time < place
  if is_earlier == (direction is :backward) { end } else { none }
}

fn Cursor.next(edit self) -> Reading? {
  claim @history == old @history and @direction == old @direction
  claim @direction.is_nearest(result, @history, old @place)
  claim @place == @direction.place_after(result, old @place)

  reading = if @first.take() is some(end) {
    end
  } else if @rows.next() is some(row) {
    Reading { time: row.key().1, registers: row.value() }
  } else {
    try @last.take()
  }

  @place = proof_only(@direction.place_after(reading, @place))
  reading
}
