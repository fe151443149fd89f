// Judges each of a stint's readings as it goes, so that strays can be marked or left out.
part of history

// Goes through a stint's readings, and judges each by its neighbors. A replacement's registers have
// none on one side, so they're never a stray.
type Scan { cursor: Cursor, behind: Reading?, ahead: Reading?, place: ProofOnly<Int> }
  claim @cursor.place == @cursor.direction.place_after(@ahead, @place)
  claim @cursor.direction.is_nearest(@ahead, @cursor.history, @place)
  claim @cursor.direction.opposite().is_nearest(@behind, @cursor.history, @place)

// Returns a scan of the readings from a time on.
fn scan_from(state: State, meter: MeterName, stint: Stint, time: Time) -> Scan {
  claim result.cursor.direction is :forward and result.place == time
  claim result.cursor.history == stint.history(state.history(meter))

  var cursor = Cursor(state, meter, stint, time, :forward)
  ahead = cursor.next()
  Scan { cursor, behind: last_before(state, meter, stint, time), ahead, place: proof_only(time) }
}

fn last_before(state: State, meter: MeterName, stint: Stint, time: Time) -> Reading? {
  claim Direction.backward.is_nearest(result, stint.history(state.history(meter)), time)

  var cursor = Cursor(state, meter, stint, time, :backward)
  cursor.next()
}

// Returns a scan of the readings before a time, latest first, and one of the rest. They're made
// together since opening a cursor is most of what a short report costs.
fn scan_both_ways(state: State, meter: MeterName, stint: Stint, time: Time) -> (Scan, Scan) {
  claim result.0.cursor.direction is :backward and result.1.cursor.direction is :forward
  claim result.0.place == time and result.1.place == time
  claim result.0.cursor.history == stint.history(state.history(meter))
    and result.1.cursor.history == stint.history(state.history(meter))

  var earlier = Cursor(state, meter, stint, time, :backward)
  var later = Cursor(state, meter, stint, time, :forward)
  (before, after) = (earlier.next(), later.next())
  (
    Scan { cursor: earlier, behind: after, ahead: before, place: proof_only(time) },
    Scan { cursor: later, behind: before, ahead: after, place: proof_only(time) },
  )
}

fn Scan.next(edit self) -> Judged? {
  claim @cursor.history == old @cursor.history and @cursor.direction == old @cursor.direction
  claim @cursor.direction.is_nearest(result?.reading, @cursor.history, old @place)
  claim @place == @cursor.direction.place_after(result?.reading, old @place)
  claim if result is some(judged) {
    judged.is_stray == is_stray_in(@cursor.history, judged.reading)
  }

  reading = try @ahead
  @ahead = @cursor.next()
  (before, after) = if @cursor.direction is :forward {
    (@behind, @ahead)
  } else {
    (@ahead, @behind)
  }

  @behind = reading
  @place = proof_only(@cursor.direction.place_after(reading, @place))
  is_stray = before is some(first) and after is some(last) and is_out_of_line(first, reading, last)
  Judged { reading, is_stray }
}

// Returns the next reading that isn't a stray.
fn Scan.next_sound(edit self) -> Reading? {
  claim @cursor.history == old @cursor.history and @cursor.direction == old @cursor.direction
  claim @cursor.direction.is_nearest(result, without_strays(@cursor.history), old @place)
  claim if result is not none { @place == @cursor.direction.place_after(result, old @place) }
  claim if result is none {
    @cursor.direction.is_nearest(none, without_strays(@cursor.history), @place)
  }

  loop {
    invariant every each in without_strays(@cursor.history) {
      @cursor.direction.is_ahead(each, @place) == @cursor.direction.is_ahead(each, old @place)
    }

    Judged { reading, is_stray } = try @next()
    if not is_stray { return reading }
  }
}
