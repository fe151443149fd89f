// Decides whether a manager's correction is saved.
import ./corrections { Correction, Entry, Fault }
import ./mismatch
import ./state { State }

pub type Decision = in_force(number: Int, entry: Entry) | conflict | mismatch

// Saves a correction, unless it's already in force or clashes with another. A replacement also has
// to fit the readings around it, unless it's forced.
pub fn correct(
  edit state: State,
  correction: Correction,
  manager: Str,
  is_forced: Bool = false,
) -> Decision {
  spec is_repeat = (old state).is_in_force(correction.meter, correction.fault)
  spec has_clash = any other: Fault {
    (old state).is_in_force(correction.meter, other) and other.clashes_with(correction.fault)
  }

  claim (result is :conflict) == (has_clash and not is_repeat)
  claim (result is :mismatch)
    == (not (has_clash or is_repeat or is_forced)
      and correction.fault is :replaced(replacement)
      and mismatch.would_reset(old state, correction.meter, replacement))
  claim if is_repeat or result is :conflict | :mismatch { identical(state, old state) }

  // What's returned is in force, under a number that no other correction has had.
  claim if result is :in_force(number, entry) {
    state.entry(number) == entry
      and entry.correction == correction
      and entry.withdrawn_by is none
      and state.differs_only_in_entry(old state, number)
      and (is_repeat or ((old state).entry(number) is none and entry.made_by == manager))
  }

  in_force = state.entries_in_force(correction.meter)
  if in_force.first_where(((_, entry)) => entry.correction == correction) is some(earlier) {
    return :in_force(earlier.0, earlier.1)
  }

  if in_force.any(((_, entry)) => entry.correction.fault.clashes_with(correction.fault)) {
    return :conflict
  }

  if not is_forced
      and correction.fault is :replaced(replacement)
      and mismatch.is_found(state, correction.meter, replacement) {
    return :mismatch
  }

  added = Entry { correction, made_by: manager }
  :in_force(state.add_entry(added), added)
}
