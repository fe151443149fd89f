// The common periods, which are the same for every meter.
import ./readings { Time }

pub type PeriodSeconds = Int where 60 <= it <= 3_600

// A run of periods. A period's index is its position in the window.
pub data Window { start: Time, period: PeriodSeconds, size: Size }

// Returns the start of the period at `index`, which is also the end of the one before it.
pub fn Window.boundary(self, index: Int) -> Int { @start + index * @period }

// The same for claims, where it can't overflow.
pub spec fn Window.time_of(self, index: Int) -> Int { @start + index * @period }

pub fn Window.end(self) -> Int { @boundary(@size) }

// Returns the index of the period that a time falls in, which may be outside the window.
pub fn Window.index_of(self, time: Time) -> Int {
  claim @boundary(result) <= time < @boundary(result + 1)

  (time - @start).floor_div(@period)
}

// Returns the first and the last of the window's periods that the time from `start` to `end`
// overlaps.
pub fn Window.periods_reached(self, start: Time, end: Time) -> (Int, Int) {
  (max(@index_of(start), 0), min(@index_of(end - 1), @size - 1))
}

// Returns the index of the first period that begins at a time or after it, which may be outside the
// window.
pub fn Window.first_from(self, time: Time) -> Int {
  claim every index in 0..@size { (index < result) == (@time_of(index) < time) }

  (time - @start).ceil_div(@period)
}

// The periods of `part` are those of this window from `index` on.
pub spec fn Window.has_at(self, index: Int, part: Window) -> Bool {
  part.period == @period and part.start == @time_of(index) and 0 <= index <= @size - part.size
}

// Returns the fewest periods that reach from one time to a later one.
pub fn Window.covering(self, start: Time, end: Time) -> Window {
  require start < end
  claim result.start <= start and end <= result.end()
  claim if start <= @start and @time_of(@size) <= end {
    result.has_at(result.index_of(@start), self)
  }

  first = @index_of(start)
  Window { start: @boundary(first), period: @period, size: @index_of(end - 1) + 1 - first }
}
