// Which periods a correction's range applies to: those that begin in it.
import ./corrections { Range }
import ./window { Window }

// Periods that follow each other, by their index in a window. It may reach outside that window, and
// includes `from` but not `to`, which is none if it never ends.
pub data Run { from: Int, to: Int? }

pub spec fn Run.has(self, index: Int) -> Bool {
  @from <= index and if @to is some(end) { index < end }
}

// Returns the periods that begin in each range, earliest first.
pub fn runs_of(window: Window, ranges: [Range]) -> List<Run> {
  claim every index in 0..window.size {
    (any run in result { run.has(index) })
      == any range in ranges { range.has(window.time_of(index)) }
  }

  ranges.sorted_by(range => range.from else 0).map(range => run_of(window, range))
}

// A range's ends are off the boundaries if periods have been lengthened since it was given.
fn run_of(window: Window, range: Range) -> Run {
  claim every index in 0..window.size { result.has(index) == range.has(window.time_of(index)) }

  Run {
    from: window.first_from(range.from else 0),
    to: if range.to is some(time) { window.first_from(time) } else { none },
  }
}

// Some of a window's periods. The list only goes as far as the last of them, so the many meters
// that have no corrections cost a report nothing.
pub type PeriodSet { periods: List<Bool> }

// Returns the window's periods that are in any of the runs.
pub fn PeriodSet.new(window: Window, runs: [Run]) -> PeriodSet {
  claim every index in 0..window.size {
    result.includes(index) == any run in runs { run.has(index) }
  }

  var periods = List<Bool>()
  for run in runs {
    to = (run.to else window.size).clamp(0, window.size)
    periods.grow_to(to, false)
    for index in max(run.from, 0)..to { periods[index] = true }
  }

  PeriodSet { periods }
}

pub fn PeriodSet.empty() -> PeriodSet { PeriodSet { periods: [] } }

pub fn PeriodSet.add(edit self, index: Size) {
  @periods.grow_to(index + 1, false)
  @periods[index] = true
}

pub fn PeriodSet.remove(edit self, index: Size) {
  if index < @periods.size { @periods[index] = false }
}

pub fn PeriodSet.has(self, index: Size) -> Bool { index < @periods.size and @periods[index] }

pub spec fn PeriodSet.includes(self, index: Int) -> Bool { @periods.get(index) == true }
