// When a silence ends, its total is known, but not how that was shared among its periods. So those
// can be judged only together, and only in a range that has the whole silence.
import ./readings { Reading, Register, are_successive, is_excerpt }
import ./spans { Span }
import ./stints { Stint }
import ./strays { sound_in }
import ./window { Window }

// How a period lies among the ended silences of one meter, or of several.
pub type Roughness =
  | smooth  // It overlaps none.
  | rough   // It overlaps some, which are all inside the window.
  | cut     // It overlaps one that begins before the window or ends after it.

pub fn rougher(first: Roughness, second: Roughness) -> Roughness {
  if Int(first) >= Int(second) { first } else { second }
}

// Notes an ended silence in each of the window's periods that it overlaps.
pub fn mark(edit periods: List<Roughness>, window: Window, silence: Span) {
  require periods.size == window.size
  claim periods.size == window.size and every index, now in periods {
    is_reached = silence.reaches(window.time_of(index), window.time_of(index + 1))
    is_cut = not silence.is_inside(window.start, window.time_of(window.size))
    (now is not :smooth) == ((old periods)[index] is not :smooth or is_reached)
      and (now is :cut) == ((old periods)[index] is :cut or (is_reached and is_cut))
  }

  is_whole = window.start <= silence.start and silence.end <= window.end()
  (first, last) = window.periods_reached(silence.start, silence.end)
  for index in first..=last {
    periods[index] = rougher(periods[index], if is_whole { :rough } else { :cut })
  }
}

// ## The rule, for claims

// `periods` says how each of the window's periods lies among the ended silences of these stints.
pub spec fn is_marked(
  periods: [Roughness],
  window: Window,
  limit: Int,
  stints: [Stint],
  sent: [Reading],
) -> Bool {
  periods.size == window.size and every index, roughness in periods {
    every must_be_cut: Bool {
      roughness.shows(must_be_cut) == any stint in stints {
        overlaps_silence(window, index, limit, sound_in(stint, sent), must_be_cut)
      }
    }
  }
}

spec fn Roughness.shows(self, must_be_cut: Bool) -> Bool {
  if must_be_cut { self is :cut } else { self is not :smooth }
}

spec fn overlaps_silence(
  window: Window,
  index: Int,
  limit: Int,
  all: [Reading],
  must_be_cut: Bool,
) -> Bool {
  any first in all {
    any last in all {
      is_ended_silence(all, first, last, limit)
        and first.time < window.time_of(index + 1)
        and window.time_of(index) < last.time
        and if must_be_cut {
          first.time < window.start or window.time_of(window.size) < last.time
        }
    }
  }
}

pub spec fn is_ended_silence(all: [Reading], first: Reading, last: Reading, limit: Int) -> Bool {
  are_successive(all, first, last)
    and last.time - first.time > limit
    and every register: Register { register.rise(first, last) >= 0 }
}

// ## One stint at a time

// `after` has the marks of `before`, and those for the ended silences of these readings.
pub spec fn adds_marks(
  before: [Roughness],
  after: [Roughness],
  window: Window,
  limit: Int,
  all: [Reading],
) -> Bool {
  before.size == after.size == window.size and every index, roughness in after {
    every must_be_cut: Bool {
      roughness.shows(must_be_cut)
        == (before[index].shows(must_be_cut)
          or overlaps_silence(window, index, limit, all, must_be_cut))
    }
  }
}

// The readings outside an excerpt make no difference.
pub proof fn excerpt_marks(
  before: [Roughness],
  after: [Roughness],
  window: Window,
  limit: Int,
  excerpt: [Reading],
  all: [Reading],
) {
  require is_excerpt(excerpt, all, window.start, window.time_of(window.size))
  require adds_marks(before, after, window, limit, excerpt)
  claim adds_marks(before, after, window, limit, all)

  prove every index in 0..window.size {
    every must_be_cut: Bool {
      overlaps_silence(window, index, limit, excerpt, must_be_cut)
        == overlaps_silence(window, index, limit, all, must_be_cut)
    }
  } by {
    excerpt_overlaps(window, index, limit, excerpt, all, must_be_cut)
  }
}

proof fn excerpt_overlaps(
  window: Window,
  index: Int,
  limit: Int,
  excerpt: [Reading],
  all: [Reading],
  must_be_cut: Bool,
) {
  require 0 <= index < window.size
  require is_excerpt(excerpt, all, window.time_of(index), window.time_of(index + 1))
  claim overlaps_silence(window, index, limit, excerpt, must_be_cut)
    == overlaps_silence(window, index, limit, all, must_be_cut)
}

pub proof fn marks_next_stint(
  before: [Roughness],
  after: [Roughness],
  window: Window,
  limit: Int,
  stints: [Stint],
  at: Int,
  sent: [Reading],
) {
  require 0 <= at < stints.size and is_marked(before, window, limit, stints[..at], sent)
  require adds_marks(before, after, window, limit, sound_in(stints[at], sent))
  claim is_marked(after, window, limit, stints[..at + 1], sent)
}
