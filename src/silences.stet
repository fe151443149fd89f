// When a silence ends, its total is known, but not how that was shared among its periods. So those
// can be judged only together, and only in a range that has the whole silence.
import ./readings { Reading, Register, are_successive, is_excerpt }
import ./spans { Span }
import ./window { Window }

// How a period lies among the ended silences of one meter, or of several.
pub type Roughness =
  | smooth  // It overlaps none.
  | rough   // It overlaps some, which are all inside the window.
  | cut     // It overlaps one that begins before the window or ends after it.

pub fn rougher(first: Roughness, second: Roughness) -> Roughness {
  if Int(first) >= Int(second) { first } else { second }
}

// Notes an ended silence in each of the window's periods that it overlaps.
pub fn mark(edit periods: List<Roughness>, window: Window, silence: Span) {
  require periods.size == window.size
  claim periods.size == window.size and every index, now in periods {
    is_reached = silence.reaches(window.time_of(index), window.time_of(index + 1))
    is_cut = not silence.is_inside(window.start, window.time_of(window.size))
    (now is not :smooth) == ((old periods)[index] is not :smooth or is_reached)
      and (now is :cut) == ((old periods)[index] is :cut or (is_reached and is_cut))
  }

  is_whole = window.start <= silence.start and silence.end <= window.end()
  first = max(window.index_of(silence.start), 0)
  last = min(window.index_of(silence.end - 1), window.size - 1)
  for index in first..=last {
    periods[index] = rougher(periods[index], if is_whole { :rough } else { :cut })
  }
}

// ## The rule, for claims

// `periods` says how each of the window's periods lies among the ended silences of these readings.
pub spec fn is_marked(periods: [Roughness], window: Window, limit: Int, all: [Reading]) -> Bool {
  periods.size == window.size and every index, roughness in periods {
    (roughness is not :smooth) == overlaps_silence(window, index, limit, all, must_be_cut: false)
      and (roughness is :cut) == overlaps_silence(window, index, limit, all, must_be_cut: true)
  }
}

spec fn overlaps_silence(
  window: Window,
  index: Int,
  limit: Int,
  all: [Reading],
  must_be_cut: Bool,
) -> Bool {
  any first in all {
    any last in all {
      is_ended_silence(all, first, last, limit)
        and first.time < window.time_of(index + 1)
        and window.time_of(index) < last.time
        and if must_be_cut {
          first.time < window.start or window.time_of(window.size) < last.time
        }
    }
  }
}

pub spec fn is_ended_silence(all: [Reading], first: Reading, last: Reading, limit: Int) -> Bool {
  are_successive(all, first, last)
    and last.time - first.time > limit
    and every register: Register { register.rise(first, last) >= 0 }
}

// The readings outside an excerpt make no difference.
pub proof fn excerpt_marks(
  periods: [Roughness],
  window: Window,
  limit: Int,
  excerpt: [Reading],
  all: [Reading],
) {
  require is_excerpt(excerpt, all, window.start, window.time_of(window.size))
  require is_marked(periods, window, limit, excerpt)
  claim is_marked(periods, window, limit, all)
}
