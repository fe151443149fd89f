// Replacements cut a meter's history into stints, one for each device that has served under its
// name. Each stint is read by itself, so nothing is compared across a replacement.
import ./corrections { Fault, Replacement }
import ./readings { Reading, Time }

// It runs from one replacement to the next. The first has no start, and the last has no end.
pub data Stint { after: Replacement?, until: Replacement? }
  where after is none or until is none or (after?.time else 0) < (until?.time else 0)

// Returns a meter's stints, in order of time.
pub fn all_of(faults: [Fault]) -> List<Stint> {
  claim are_cut_by(result, faults)

  var stints = List<Stint>(), after: Replacement? = none
  in_order = corrections.replacements(faults).sorted_by(each => each.time)
  for at, replacement in in_order {
    invariant stints.size == at and after == (if at == 0 { none } else { some(in_order[at - 1]) })
    invariant every done, stint in stints {
      stint.until == in_order[done]
        and stint.after == (if done == 0 { none } else { some(in_order[done - 1]) })
    }

    stints.push(Stint { after, until: replacement })
    after = replacement
  }

  stints.push(Stint { after, until: none })
  stints
}

pub fn Stint.opening(self) -> Reading? {
  claim result?.time == @after?.time and result?.registers == @after?.opening

  replacement = try @after
  Reading { time: replacement.time, registers: replacement.opening }
}

pub fn Stint.closing(self) -> Reading? {
  claim result?.registers == @until?.closing and (result is none or result?.time == @until?.time)

  replacement = try @until
  Reading { time: replacement.time, registers: try replacement.closing }
}

// Whether any of the stint is after `start` and before `end`.
pub fn Stint.reaches(self, start: Int, end: Int) -> Bool {
  (if @after is some(first) { first.time < end } else { true })
    and if @until is some(last) { start < last.time } else { true }
}

// What a meter sends for the very time of a replacement belongs to neither side.
pub fn Stint.surrounds(self, time: Int) -> Bool {
  claim result == (@holds(time, time) and @after?.time != time and @until?.time != time)

  @reaches(time, time)
}

// ## The rule, for claims

// A stint's readings are those that the meter sent during it, and its own side's registers from the
// replacement at each end.
pub spec fn Stint.history(self, sent: [Reading]) -> [Reading] {
  opaque

  claim every reading: Reading {
    result.has(reading)
      == ((sent.has(reading) and @surrounds(reading.time))
        or @opening() == reading
        or @closing() == reading)
  }

  listed(@opening()) + sent.filter(reading => @surrounds(reading.time)) + listed(@closing())
}

spec fn listed(reading: Reading?) -> [Reading] {
  if reading is some(known) { [known] } else { [] }
}

// The part of the time from `start` to `end` that's in the stint begins here, and ends there.
pub spec fn Stint.start_from(self, start: Int) -> Int { max(start, @after?.time else start) }

pub spec fn Stint.end_by(self, end: Int) -> Int { min(end, @until?.time else end) }

pub spec fn Stint.shares_time(self, start: Int, end: Int) -> Bool {
  @start_from(start) < @end_by(end)
}

pub spec fn Stint.holds(self, start: Int, end: Int) -> Bool {
  @start_from(start) == start and @end_by(end) == end
}

// The stints follow each other, and together take in all of time.
pub spec fn are_a_chain(stints: [Stint]) -> Bool {
  stints.size > 0
    and stints[0].after is none
    and stints[stints.size - 1].until is none
    and (every at in 1..stints.size { stints[at].after == stints[at - 1].until })
    and are_in_order(stints)
}

spec fn are_in_order(stints: [Stint]) -> Bool {
  every later, stint in stints {
    every earlier in 0..later { stints[earlier].precedes(stint) }
  }
}

pub spec fn Stint.precedes(self, later: Stint) -> Bool {
  @until is some(end) and later.after is some(start) and end.time <= start.time
}

// They meet at each replacement, and nowhere else.
pub spec fn are_cut_by(stints: [Stint], faults: [Fault]) -> Bool {
  are_a_chain(stints) and every replacement: Replacement {
    faults.has(:replaced(replacement)) == any stint in stints { stint.until == replacement }
  }
}

// So a stint is one of them just when it has a replacement or nothing at each end, and none inside.
pub proof fn has_each_stint(stints: [Stint], faults: [Fault], stint: Stint) {
  require are_cut_by(stints, faults)
  claim stints.has(stint) == every each: Replacement {
    if faults.has(:replaced(each)) {
      not stint.surrounds(each.time)
    } else {
      stint.after != each and stint.until != each
    }
  }
}
