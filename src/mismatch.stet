// A replacement with the wrong time leaves readings on the wrong side of it. The registers then
// seem to jump at one end of those, which would count as energy, and to be reset at the other.
import ./alignment { never_drops }
import ./corrections { Replacement }
import ./history
import ./readings { MeterName, Reading, Time }
import ./state { State }
import ./stints { Stint }
import ./strays { sound_in }

const day = 86_400

// Whether a meter would be reset within a day of a new replacement, if that were in force.
pub fn is_found(state: State, meter: MeterName, replacement: Replacement) -> Bool {
  claim result == would_reset(state, meter, replacement)

  (start, end) = (max(replacement.time - day, 0), replacement.time + day)
  faults = state.faults(meter) + [:replaced(replacement)]
  all = stints.all_of(faults)
  prove every stint: Stint {
    all.has(stint) == would_be_stint(state, meter, replacement, stint)
  } by {
    stints.has_each_stint(all, faults, stint)
  }

  for at, stint in all {
    invariant every done in all[..at] {
      never_drops(sound_in(done, state.history(meter)), start, end)
    }

    if stint.reaches(start, end) and history.is_reset(state, meter, stint, start, end) {
      return true
    }
  }

  false
}

// ## The rule, for claims

pub spec fn would_reset(state: State, meter: MeterName, added: Replacement) -> Bool {
  any stint: Stint {
    would_be_stint(state, meter, added, stint)
      and not never_drops(
        sound_in(stint, state.history(meter)),
        added.time - 24 * 3_600,
        added.time + 24 * 3_600,
      )
  }
}

// Each end that it has is a replacement, and there's none between them.
spec fn would_be_stint(state: State, meter: MeterName, added: Replacement, stint: Stint) -> Bool {
  every each: Replacement {
    if each == added or state.is_in_force(meter, :replaced(each)) {
      not stint.surrounds(each.time)
    } else {
      stint.after != each and stint.until != each
    }
  }
}
