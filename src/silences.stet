// When a silence ends, its total is known, but not how that was shared among its periods. So those
// can be judged only together, and only in a range that has the whole silence.
import ./spans { Span }
import ./window { Window }

// How a period lies among the ended silences of one meter, or of several.
pub type Roughness =
  | smooth  // It overlaps none.
  | rough   // It overlaps some, which are all inside the window.
  | cut     // It overlaps one that begins before the window or ends after it.

pub fn rougher(first: Roughness, second: Roughness) -> Roughness {
  if Int(first) >= Int(second) { first } else { second }
}

// Notes an ended silence in each of the window's periods that it overlaps.
pub fn mark(edit periods: List<Roughness>, window: Window, silence: Span) {
  is_whole = window.start <= silence.start and silence.end <= window.end()
  first = max(window.index_of(silence.start), 0)
  last = min(window.index_of(silence.end - 1), window.size - 1)
  for index in first..=last {
    periods[index] = rougher(periods[index], if is_whole { :rough } else { :cut })
  }
}
