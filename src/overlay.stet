// Which periods of a window a meter's corrections apply to.
import ./corrections { Range }
import ./figures { Figure, Flow }
import ./periods { PeriodSet, Run }
import ./site { Meter }
import ./spans { Span, seconds_covered }
import ./state { State }
import ./track { Track }
import ./window { Window }

// Removes the periods that a meter's readings wholly cover. An ended silence covers its periods
// however its energy will be shared among them.
fn remove_covered(edit set: PeriodSet, track: Track, revisable: [Span]) {
  claim every index in 0..track.window.size {
    set.includes(index)
      == ((old set).includes(index) and is_uncovered(track.spans + revisable, track.window, index))
  }

  var whole = copy track
  for silence in revisable { whole.add(silence) }

  for index in 0..track.window.size {
    if whole.flow(index) is not none { set.remove(index) }
  }
}

pub data Overlay { reversed: PeriodSet, absent: PeriodSet }

// `reversed` has the meter's reversed periods, which its track needed too, and `revisable` has the
// ended silences that the track doesn't have yet.
pub fn Overlay.new(
  state: State,
  meter: Meter,
  reversed: [Run],
  track: Track,
  revisable: [Span],
) -> Overlay {
  proved require every index in 0..track.window.size {
    (any run in reversed { run.has(index) })
      == is_marked_reversed(state, meter, track.window.time_of(index))
  }

  claim result.follows(state, meter, track.window, track.spans + revisable)

  // The site file may have made a meter a feeder since it was marked absent.
  absences = if meter.kind is :feeder { [] } else { corrections.absences(state.faults(meter.name)) }
  var absent = PeriodSet(track.window, periods.runs_of(track.window, absences))
  if not absences.is_empty() { remove_covered(edit absent, track, revisable) }
  Overlay { reversed: PeriodSet(track.window, reversed), absent }
}

// Turns what a meter's registers say of a period into what really flowed.
pub fn Overlay.real_flow(self, index: Size, reported: Flow?) -> Flow? {
  flow = try reported
  if @reversed.has(index) { flow.swapped() } else { flow }
}

// Returns the net that a meter's registers would show if `real` had flowed.
pub fn Overlay.reported_net(self, index: Size, real: Int) -> Int {
  if @reversed.has(index) { -real } else { real }
}

// Returns each meter's real net in one period, from its own readings.
pub fn nets_at(tracks: [Track], overlays: [Overlay], index: Size) -> List<Figure?> {
  List.filled_by(tracks.size, id => overlays[id].real_flow(index, tracks[id].flow(index))?.net())
}

pub fn absent_at(overlays: [Overlay], index: Size) -> List<Bool> {
  overlays.map(each => each.absent.has(index))
}

// ## The rule, for claims

pub spec fn is_marked_reversed(state: State, meter: Meter, time: Int) -> Bool {
  any range: Range {
    state.is_in_force(meter.name, :reversed(range)) and range.has(time)
  }
}

pub spec fn is_marked_absent(state: State, meter: Meter, time: Int) -> Bool {
  meter.kind is not :feeder and any range: Range {
    state.is_in_force(meter.name, :absent(range)) and range.has(time)
  }
}

spec fn is_uncovered(parts: [Span], window: Window, index: Int) -> Bool {
  seconds_covered(parts, window.time_of(index), window.time_of(index + 1)) < window.period
}

// It has a meter's corrections in each of the window's periods, given all of the meter's spans.
pub spec fn Overlay.follows(
  self,
  state: State,
  meter: Meter,
  window: Window,
  parts: [Span],
) -> Bool {
  opaque
  every index in 0..window.size {
    @reversed.includes(index) == is_marked_reversed(state, meter, window.time_of(index))
      and @absent.includes(index)
        == (is_marked_absent(state, meter, window.time_of(index))
          and is_uncovered(parts, window, index))
  }
}

// The same for the part of a finished track that begins at `margin`.
pub spec fn Overlay.fits(
  self,
  state: State,
  meter: Meter,
  track: Track,
  margin: Int,
  part: Window,
) -> Bool {
  every index in 0..part.size {
    @reversed.includes(margin + index) == is_marked_reversed(state, meter, part.time_of(index))
      and @absent.includes(margin + index)
        == (is_marked_absent(state, meter, part.time_of(index))
          and track.flows()[margin + index] is none)
  }
}

pub proof fn fits_part(
  overlay: Overlay,
  state: State,
  meter: Meter,
  parts: [Span],
  track: Track,
  margin: Int,
  part: Window,
) {
  require overlay.follows(state, meter, track.window, parts) and is_permutation(track.spans, parts)
  require track.window.has_at(margin, part)
  claim overlay.fits(state, meter, track, margin, part)

  prove every index in 0..track.window.size {
    (track.flows()[index] is none) == is_uncovered(parts, track.window, index)
  }
}
