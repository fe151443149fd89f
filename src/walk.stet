// Goes through the readings that a meter's figures in a window rest on, in order of time. Strays
// are left out, so the first and the last may be any number of saved readings beyond the window.
import ./readings { MeterName, Reading, is_excerpt, is_in_order }
import ./state { State }
import ./strays { Scan, without_strays }
import ./window { Window }

pub type Walk {
  first: Reading?,  // The last reading that's no later than the window, until it has been seen.
  rest: Scan,
  pub readonly window: Window,
  pub readonly latest: Reading?,
  pub readonly seen: ProofOnly<List<Reading>>,
  pub readonly history: ProofOnly<List<Reading>>,
}
  claim @latest == @seen.last() and is_in_order(@seen)

pub fn Walk.new(state: State, meter: MeterName, window: Window) -> Walk {
  claim result.window == window and result.seen.is_empty()
  claim result.history == without_strays(state.history(meter))

  var (earlier, rest) = strays.scan_both_ways(state, meter, window.start + 1)
  Walk {
    first: earlier.next_sound(),
    rest,
    window,
    latest: none,
    seen: proof_only([]),
    history: proof_only(without_strays(state.history(meter))),
  }
}

pub fn Walk.next(edit self) -> Reading? {
  claim @window == old @window and @history == old @history
  claim if result is some(reading) {
    @seen == old @seen + [reading]
  } else {
    @seen == old @seen and is_excerpt(@seen, @history, @window.start, @window.time_of(@window.size))
  }

  if @latest is some(latest) and latest.time >= @window.end() { return none }
  reading = @first.take() else try @rest.next_sound()
  @latest = reading
  @seen = proof_only(@seen + [reading])
  reading
}
