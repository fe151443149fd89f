// Which of the seconds between two readings each register is spread over. That's usually all of
// them. But a building mostly draws and a roof mostly supplies, so if one was rewired between the
// readings, each register did its counting on one side of that. Spread over both, they'd cancel.
import ./periods { Run }
import ./readings { Register }
import ./site { Kind }
import ./window { Window }

// For how many seconds of some stretch of time each register was counting.
pub data Counting { imported: Int, exported: Int }

pub fn Counting.seconds(self, register: Register) -> Int {
  if register is :imported { @imported } else { @exported }
}

// A run of reversed periods, and how many seconds the meter had been reversed for when it began.
data Reversal { start: Int, end: Int, earlier: Int }

// It covers all of time and not just a window, since a span may reach far outside one.
pub type Spread { is_roof: Bool, reversals: List<Reversal> }

// Both registers are always counting.
pub fn Spread.steady() -> Spread { Spread { is_roof: false, reversals: [] } }

// `reversed` has the window's runs in which the meter is reversed, earliest first.
pub fn Spread.new(kind: Kind, window: Window, reversed: [Run]) -> Spread {
  if kind is :feeder | :battery { return Spread.steady() }  // They can flow either way.
  var spread = Spread { is_roof: kind is :solar, reversals: [] }
  for run in reversed {
    start = window.boundary(run.from)
    end = if run.to is some(index) { window.boundary(index) } else { Int.max_value() }
    earlier = spread.reversed_before(start)
    spread.reversals.push(Reversal { start, end, earlier })
  }

  spread
}

// Returns for how many of the seconds before a time the meter was reversed.
fn Spread.reversed_before(self, time: Int) -> Int {
  begun = @reversals.partition_point(each => each.start <= time)
  latest = @reversals[..begun].last() else return 0
  latest.earlier + min(time, latest.end) - latest.start
}

fn Spread.reversed_between(self, start: Int, end: Int) -> Int {
  @reversed_before(end) - @reversed_before(start)
}

// Whether the meter is reversed for some of the time from `start` to `end`, but not for all of it.
pub fn Spread.is_rewired(self, start: Int, end: Int) -> Bool {
  0 < @reversed_between(start, end) < end - start
}

// Returns how long each register counted from a reading at `start` until some time. `is_rewired`
// is for the whole of the time up to the next reading.
pub fn Spread.counting(self, start: Int, until: Int, is_rewired: Bool) -> Counting {
  if not is_rewired {
    return Counting { imported: until - start, exported: until - start }
  }

  reversed = @reversed_between(start, until)
  upright = until - start - reversed
  if @is_roof {
    Counting { imported: reversed, exported: upright }
  } else {
    Counting { imported: upright, exported: reversed }
  }
}
