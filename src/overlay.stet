// Which periods of a window a meter's corrections apply to.
import ./corrections { Fault, Range }
import ./figures { Flow }
import ./site { Kind }
import ./spans { Span, seconds_covered }
import ./track { Track }
import ./window { Window }

// Some of a window's periods. The list only goes as far as the last of them, so the many meters
// that have no corrections cost a report nothing.
pub type PeriodSet { periods: List<Bool> }

// Returns the periods that begin in any of the ranges.
pub fn PeriodSet.new(window: Window, ranges: [Range]) -> PeriodSet {
  claim every index in 0..window.size {
    result.has(index) == any range in ranges { range.has(window.time_of(index)) }
  }

  var periods = List<Bool>()
  for range in ranges {
    from = if range.from is some(time) { window.count_before(time) } else { 0 }
    to = if range.to is some(time) { window.count_before(time) } else { window.size }
    periods.grow_to(to, false)
    for index in from..to { periods[index] = true }
  }

  PeriodSet { periods }
}

pub fn PeriodSet.has(self, index: Size) -> Bool { index < @periods.size and @periods[index] }

// Removes the periods that a meter's readings wholly cover. A gap covers its periods however its
// energy will be shared among them.
fn PeriodSet.remove_covered(edit self, track: Track, gaps: [Span]) {
  var whole = copy track
  for gap in gaps { whole.add(gap) }
  for index, edit is_member in @periods {
    if whole.flow(index) is not none { is_member = false }
  }
}

pub data Overlay { reversed: PeriodSet, absent: PeriodSet }

// `gaps` are the meter's spans that its track doesn't have yet.
pub fn Overlay.new(kind: Kind, faults: [Fault], track: Track, gaps: [Span]) -> Overlay {
  // The site file may have made a meter a feeder since it was marked absent.
  absences = if kind is :feeder { [] } else { corrections.absences(faults) }
  var absent = PeriodSet(track.window, absences)
  if not absences.is_empty() { absent.remove_covered(track, gaps) }
  Overlay { reversed: PeriodSet(track.window, corrections.reversals(faults)), absent }
}

// Turns what a meter's registers say of a period into what really flowed.
pub fn Overlay.real_flow(self, index: Size, reported: Flow?) -> Flow? {
  flow = try reported
  if @reversed.has(index) { flow.swapped() } else { flow }
}

// Returns the net that a meter's registers would show if `real` had flowed.
pub fn Overlay.reported_net(self, index: Size, real: Int) -> Int {
  if @reversed.has(index) { -real } else { real }
}
