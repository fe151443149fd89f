// Goes through the readings that a stint's figures in a window rest on, in order of time. Strays
// are left out, so the first and the last may be any number of saved readings beyond the window.
part of history

pub type Walk {
  first: Reading?,  // The last reading that's no later than the window, until it has been seen.
  rest: Scan,
  pub readonly window: Window,
  pub readonly latest: Reading?,
  pub readonly seen: ProofOnly<List<Reading>>,
  pub readonly history: ProofOnly<List<Reading>>,
  start: ProofOnly<Reading?>,
}
  claim @latest == @seen.last() and is_in_order(@seen)
  claim @history == without_strays(@rest.cursor.history) and @rest.cursor.direction is :forward
  claim every reading in @seen { @history.has(reading) }

  // It starts at the last reading that's no later than the window, if there is one.
  claim Direction.backward.is_nearest(@start, @history, @window.start + 1)
  claim @first == if @seen.is_empty() { @start } else { none }
  claim if @start is not none and not @seen.is_empty() { @start == @seen[0] }

  // Each reading after that has been seen, or is still to come.
  claim every reading in @history {
    Direction.forward.is_ahead(reading, @rest.place)
      == (@window.start < reading.time and (@latest?.time else -1) < reading.time)
  }
  claim every reading in @history {
    if @window.start < reading.time <= (@latest?.time else -1) { @seen.has(reading) }
  }

pub fn Walk.new(state: State, meter: MeterName, stint: Stint, window: Window) -> Walk {
  claim result.window == window and result.seen.is_empty()
  claim result.history == sound_in(stint, state.history(meter))

  var (earlier, rest) = scan_both_ways(state, meter, stint, window.start + 1)
  first = earlier.next_sound()
  Walk {
    first,
    rest,
    window,
    latest: none,
    seen: proof_only([]),
    history: proof_only(sound_in(stint, state.history(meter))),
    start: proof_only(first),
  }
}

pub fn Walk.next(edit self) -> Reading? {
  claim @window == old @window and @history == old @history
  claim if result is some(reading) {
    @seen == old @seen + [reading]
  } else {
    @seen == old @seen and is_excerpt(@seen, @history, @window.start, @window.time_of(@window.size))
  }

  if @latest is some(latest) and latest.time >= @window.end() { return none }
  reading = @first.take() else try @rest.next_sound()
  @latest = reading
  @seen = proof_only(@seen + [reading])
  reading
}
