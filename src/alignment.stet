// What a meter's periods owe to its readings. These rules are for claims, and say nothing of how
// the periods are worked out. The readings may be in any order.
part alignment_proofs, alignment_stints

import ./figures { Flow }
import ./readings { Reading, Register, is_excerpt, is_in_order }
import ./spans { Span, any_crosses, energy_inside, energy_reaching, seconds_covered }
import ./stints { Stint, are_a_chain }
import ./strays { sound_in }
import ./window { Window }

// `flows` has a meter's flow in each period of the window, or none where it has no figure of its
// own. `sent` has its saved readings, and each of its stints is judged by its own share of those.
pub spec fn is_aligned(flows: [Flow?], window: Window, stints: [Stint], sent: [Reading]) -> Bool {
  flows.size == window.size
    and (every index, flow in flows {
      is_labeled(flow, window.time_of(index), window.time_of(index + 1), stints, sent)
    })
    and every to in 0..=flows.size {
      every from in 0..to {
        every stint in stints {
          adds_up(flows[from..to], window.time_of(from), window.time_of(to), sound_in(stint, sent))
        }
      }
    }
}

// A meter has no figure unless its readings cover the whole period. The period is then measured if
// it has a reading at each end, and is otherwise interpolated. It's never negative. A replacement
// cuts a period into parts, and those rules then apply to each part and its own stint's readings.
spec fn is_labeled(flow: Flow?, start: Int, end: Int, stints: [Stint], sent: [Reading]) -> Bool {
  is_whole = every stint in stints { covers_part(stint, sent, start, end) }
  known = flow else return not is_whole
  is_exact = every stint in stints {
    if stint.shares_time(start, end) {
      has_both_ends(sound_in(stint, sent), stint.start_from(start), stint.end_by(end))
    }
  }

  is_whole
    and known.source == (if is_exact { :measured } else { :interpolated })
    and known.imported >= 0
    and known.exported >= 0
}

spec fn covers_part(stint: Stint, sent: [Reading], start: Int, end: Int) -> Bool {
  if stint.shares_time(start, end) {
    is_covered(sound_in(stint, sent), stint.start_from(start), stint.end_by(end))
  }
}

spec fn has_both_ends(all: [Reading], start: Int, end: Int) -> Bool {
  all.any(each => each.time == start) and all.any(each => each.time == end)
}

spec fn is_covered(all: [Reading], start: Int, end: Int) -> Bool {
  any first in all {
    any last in all {
      first.time <= start and end <= last.time and never_drops(all, first.time, last.time)
    }
  }
}

// Periods that lie between two readings have no more than their difference, and periods that reach
// from one to the other have no less. So between readings on boundaries, they have exactly that.
spec fn adds_up(run: [Flow?], start: Int, end: Int, all: [Reading]) -> Bool {
  every first in all {
    every last in all {
      every register: Register {
        if first.time < last.time and never_drops(all, first.time, last.time) {
          (if first.time <= start and end <= last.time {
            total(run, register) <= register.rise(first, last)
          })
            and if start <= first.time and last.time <= end and not run.has(none) {
              total(run, register) >= register.rise(first, last)
            }
        }
      }
    }
  }
}

// No register goes down from one time to the other, as it would if the meter were reset.
pub spec fn never_drops(all: [Reading], start: Int, end: Int) -> Bool {
  every earlier in all {
    every later in all {
      if start <= earlier.time < later.time <= end { keeps_rising(earlier, later) }
    }
  }
}

spec fn keeps_rising(earlier: Reading, later: Reading) -> Bool {
  Register.imported.rise(earlier, later) >= 0 and Register.exported.rise(earlier, later) >= 0
}

pub spec fn total(run: [Flow?], register: Register) -> Int {
  run.sum(flow => if flow is some(known) {
    register.pick(known.imported, known.exported)
  } else {
    0
  })
}

// It follows that the periods between two of a stint's readings on boundaries add up to their exact
// difference, and that none of them is silent.
pub proof fn periods_add_up_exactly(
  flows: [Flow?],
  window: Window,
  stints: [Stint],
  sent: [Reading],
  stint: Stint,
  first: Reading,
  last: Reading,
  from: Size,
  to: Size,
) {
  spec all = sound_in(stint, sent)

  require is_aligned(flows, window, stints, sent) and from < to <= window.size
  require are_a_chain(stints) and stints.has(stint)
  require all.has(first) and first.time == window.time_of(from)
  require all.has(last) and last.time == window.time_of(to)
  require never_drops(all, first.time, last.time)

  claim not flows[from..to].has(none)
  claim every register: Register {
    total(flows[from..to], register) == register.rise(first, last)
  }
}
