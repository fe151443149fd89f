// Why periods that are made of the spans between a meter's readings are aligned to those readings.
part of alignment

// The span from each reading to the next, leaving out those where a register went down.
pub spec fn spans_of(all: [Reading]) -> [Span] {
  if all.size < 2 { return [] }
  spans_of(all[..all.size - 1]) + link(all[all.size - 2], all[all.size - 1])
}

spec fn link(first: Reading, second: Reading) -> [Span] {
  if second.time <= first.time or not keeps_rising(first, second) { return [] }
  [
    Span {
      start: first.time,
      end: second.time,
      imported: Register.imported.rise(first, second),
      exported: Register.exported.rise(first, second),
    },
  ]
}

// The two lists have the same spans, in any order, apart from those outside the stretch of time.
pub spec fn agree_in(parts: [Span], others: [Span], start: Int, end: Int) -> Bool {
  every span: Span {
    if span.reaches(start, end) { parts.count_of(span) == others.count_of(span) }
  }
}

pub spec fn is_made_of(flows: [Flow?], window: Window, parts: [Span]) -> Bool {
  flows.size == window.size
    and (every index, flow in flows {
      period_is_made_of(flow, window.time_of(index), window.time_of(index + 1), parts)
    })
    and every to in 0..=flows.size {
      every from in 0..to {
        run_is_made_of(flows[from..to], window.time_of(from), window.time_of(to), parts)
      }
    }
}

// Any periods that are made of these spans are aligned to the readings.
pub spec fn accounts_for(parts: [Span], window: Window, stints: [Stint], sent: [Reading]) -> Bool {
  opaque
  every flows: List<Flow?> {
    if is_made_of(flows, window, parts) { is_aligned(flows, window, stints, sent) }
  }
}

// The order of the spans makes no difference.
pub proof fn reordered_spans_account(
  window: Window,
  parts: [Span],
  others: [Span],
  stints: [Stint],
  sent: [Reading],
) {
  require accounts_for(others, window, stints, sent) and is_permutation(parts, others)
  claim accounts_for(parts, window, stints, sent)

  prove every flows: List<Flow?> {
    if is_made_of(flows, window, parts) { is_aligned(flows, window, stints, sent) }
  } by {
    made_of_either(flows, window, parts, others)
  }
}

proof fn made_of_either(flows: [Flow?], window: Window, parts: [Span], others: [Span]) {
  require is_made_of(flows, window, parts) and is_permutation(parts, others)
  claim is_made_of(flows, window, others)

  prove every index, flow in flows {
    period_is_made_of(flow, window.time_of(index), window.time_of(index + 1), others)
  }

  prove every to in 0..=flows.size {
    every from in 0..to {
      run_is_made_of(flows[from..to], window.time_of(from), window.time_of(to), others)
    }
  } by {
    same_sums(parts, others, window.time_of(from), window.time_of(to))
  }
}

// From `start` to `end`, the spans have the time and the energy that the readings call for.
spec fn explains(parts: [Span], start: Int, end: Int, all: [Reading]) -> Bool {
  opaque
  explains_time(parts, start, end, all) and explains_energy(parts, start, end, all)
}

spec fn explains_time(parts: [Span], start: Int, end: Int, all: [Reading]) -> Bool {
  seconds_covered(parts, start, end) <= end - start
    and (seconds_covered(parts, start, end) == end - start) == is_covered(all, start, end)
    and if is_covered(all, start, end) {
      any_crosses(parts, start, end) != has_both_ends(all, start, end)
    }
}

spec fn explains_energy(parts: [Span], start: Int, end: Int, all: [Reading]) -> Bool {
  every register: Register {
    is_capped(energy_reaching(parts, start, end, register), register, start, end, all)
      and is_enough(energy_inside(parts, start, end, register), register, start, end, all)
  }
}

spec fn is_capped(energy: Int, register: Register, start: Int, end: Int, all: [Reading]) -> Bool {
  every first in all {
    every last in all {
      if first.time <= start and end <= last.time and never_drops(all, first.time, last.time) {
        energy <= register.rise(first, last)
      }
    }
  }
}

spec fn is_enough(energy: Int, register: Register, start: Int, end: Int, all: [Reading]) -> Bool {
  every first in all {
    every last in all {
      if start <= first.time < last.time <= end and never_drops(all, first.time, last.time) {
        energy >= register.rise(first, last)
      }
    }
  }
}

proof fn spans_explain(parts: [Span], start: Int, end: Int, excerpt: [Reading], all: [Reading]) {
  require start < end and is_excerpt(excerpt, all, start, end)
  require agree_in(parts, spans_of(excerpt), start, end)
  claim explains(parts, start, end, all)

  same_sums(parts, spans_of(excerpt), start, end)
  prove explains_time(parts, start, end, all) by {
    spans_explain_time(start, end, excerpt)
    excerpt_covers(excerpt, all, start, end)
  }

  prove every register: Register {
    is_capped(energy_reaching(parts, start, end, register), register, start, end, all)
  } by {
    spans_are_capped(register, start, end, excerpt)
    excerpt_caps(energy_reaching(parts, start, end, register), register, start, end, excerpt, all)
  }

  prove every register: Register {
    is_enough(energy_inside(parts, start, end, register), register, start, end, all)
  } by {
    spans_are_enough(register, start, end, excerpt)
    excerpt_is_enough(
      energy_inside(parts, start, end, register),
      register,
      start,
      end,
      excerpt,
      all,
    )
  }
}

proof fn same_sums(parts: [Span], others: [Span], start: Int, end: Int) {
  require agree_in(parts, others, start, end)
  claim seconds_covered(parts, start, end) == seconds_covered(others, start, end)
  claim any_crosses(parts, start, end) == any_crosses(others, start, end)
  claim every register: Register {
    energy_inside(parts, start, end, register) == energy_inside(others, start, end, register)
      and energy_reaching(parts, start, end, register)
        == energy_reaching(others, start, end, register)
  } by {
    same_sum(parts, others, start, end, span => if span.is_inside(start, end) {
      span.energy(register)
    } else {
      0
    })

    same_sum(parts, others, start, end, span => if span.reaches(start, end) {
      span.energy(register)
    } else {
      0
    })
  }

  same_sum(parts, others, start, end, span => span.seconds_in(start, end))
}

proof fn same_sum(parts: [Span], others: [Span], start: Int, end: Int, amount: fn(Span) -> Int) {
  require agree_in(parts, others, start, end)
  require every span in parts + others { span.reaches(start, end) or amount(span) == 0 }
  claim parts.sum(amount) == others.sum(amount)

  near = parts.filter(span => span.reaches(start, end))
  others_near = others.filter(span => span.reaches(start, end))

  // Only these spans count, and they differ only in their order.
  prove is_permutation(near, others_near)
  permutation_sum(near, others_near, amount)
}

// ## The readings outside an excerpt make no difference

proof fn excerpt_covers(excerpt: [Reading], all: [Reading], start: Int, end: Int) {
  require is_excerpt(excerpt, all, start, end) and start < end
  claim is_covered(excerpt, start, end) == is_covered(all, start, end)
  claim has_both_ends(excerpt, start, end) == has_both_ends(all, start, end)
}

proof fn excerpt_caps(
  energy: Int,
  register: Register,
  start: Int,
  end: Int,
  excerpt: [Reading],
  all: [Reading],
) {
  require is_excerpt(excerpt, all, start, end) and start < end
  require is_capped(energy, register, start, end, excerpt)
  claim is_capped(energy, register, start, end, all)
}

proof fn excerpt_is_enough(
  energy: Int,
  register: Register,
  start: Int,
  end: Int,
  excerpt: [Reading],
  all: [Reading],
) {
  require is_excerpt(excerpt, all, start, end) and start < end
  require is_enough(energy, register, start, end, excerpt)
  claim is_enough(energy, register, start, end, all)
}

// ## Energy

proof fn spans_end_by_last(all: [Reading]) {
  require is_in_order(all)
  claim every span in spans_of(all) {
    all.size >= 2 and all[0].time <= span.start and span.end <= all[all.size - 1].time
  }

  if all.size >= 2 { spans_end_by_last(all[..all.size - 1]) }
}

spec fn rises(all: [Reading], first: Int, last: Int) -> Bool {
  0 <= first <= last < all.size and every at in first..last { keeps_rising(all[at], all[at + 1]) }
}

// The spans from one reading to a later one add up to their difference.
proof fn spans_telescope(all: [Reading], first: Int, last: Int, register: Register) {
  require is_in_order(all) and rises(all, first, last)
  decreases all.size
  claim energy_inside(spans_of(all), all[first].time, all[last].time, register)
    == register.rise(all[first], all[last])
  claim energy_reaching(spans_of(all), all[first].time, all[last].time, register)
    == register.rise(all[first], all[last])

  spans_end_by_last(all)
  if first < all.size - 1 {
    earlier = all[..all.size - 1]
    spans_end_by_last(earlier)
    spans_telescope(earlier, first, min(last, all.size - 2), register)
    if last == all.size - 1 {
      prove energy_inside(spans_of(earlier), all[first].time, all[last].time, register)
        == energy_inside(spans_of(earlier), all[first].time, all[last - 1].time, register)
      prove energy_reaching(spans_of(earlier), all[first].time, all[last].time, register)
        == energy_reaching(spans_of(earlier), all[first].time, all[last - 1].time, register)
    }
  }
}

pub spec fn run_is_made_of(run: [Flow?], start: Int, end: Int, parts: [Span]) -> Bool {
  every register: Register {
    total(run, register) <= energy_reaching(parts, start, end, register)
      and (run.has(none) or energy_inside(parts, start, end, register) <= total(run, register))
  }
}

proof fn spans_are_capped(register: Register, start: Int, end: Int, all: [Reading]) {
  require is_in_order(all) and start < end

  spec energy = energy_reaching(spans_of(all), start, end, register)
  claim is_capped(energy, register, start, end, all)

  prove every from, first in all {
    every to, last in all {
      if first.time <= start and end <= last.time and never_drops(all, first.time, last.time) {
        energy <= register.rise(first, last)
      }
    }
  } by {
    spans_telescope(all, from, to, register)
  }
}

proof fn spans_are_enough(register: Register, start: Int, end: Int, all: [Reading]) {
  require is_in_order(all)

  spec energy = energy_inside(spans_of(all), start, end, register)
  claim is_enough(energy, register, start, end, all)

  prove every from, first in all {
    every to, last in all {
      if start <= first.time < last.time <= end and never_drops(all, first.time, last.time) {
        energy >= register.rise(first, last)
      }
    }
  } by {
    spans_telescope(all, from, to, register)
  }
}

proof fn more_time_more_energy(
  parts: [Span],
  register: Register,
  earlier: Int,
  start: Int,
  end: Int,
  later: Int,
) {
  require earlier <= start and end <= later
  claim energy_inside(parts, start, end, register) <= energy_inside(parts, earlier, later, register)
  claim energy_reaching(parts, start, end, register)
    <= energy_reaching(parts, earlier, later, register)
}

// ## Time

spec fn has_drop(all: [Reading], start: Int, end: Int) -> Bool {
  any at in 1..all.size {
    all[at - 1].time < end and start < all[at].time and not keeps_rising(all[at - 1], all[at])
  }
}

// The spans cover all the time from the first reading to the last, except where a register dropped.
proof fn spans_cover(all: [Reading], start: Int, end: Int) {
  require is_in_order(all) and start < end and all.size > 0

  spec most = max(min(all[all.size - 1].time, end) - max(all[0].time, start), 0)
  claim seconds_covered(spans_of(all), start, end) <= most
  claim (seconds_covered(spans_of(all), start, end) < most) == has_drop(all, start, end)

  if all.size >= 2 { spans_cover(all[..all.size - 1], start, end) }
}

// The position of the last reading at or before a time.
spec fn last_through(all: [Reading], time: Int) -> Int {
  claim -1 <= result < all.size
  claim result == -1 or all[result].time <= time
  claim every at in result + 1..all.size { time < all[at].time }

  if all.is_empty() or all[all.size - 1].time <= time {
    all.size - 1
  } else {
    last_through(all[..all.size - 1], time)
  }
}

proof fn covered_without_drop(all: [Reading], start: Int, end: Int) {
  require is_in_order(all) and start < end and all.size > 0
  claim is_covered(all, start, end)
    == (all[0].time <= start and end <= all[all.size - 1].time and not has_drop(all, start, end))

  if all[0].time <= start and end <= all[all.size - 1].time and not has_drop(all, start, end) {
    first = last_through(all, start)
    last = last_through(all, end - 1) + 1

    // If no register drops from one reading to the next, none drops between any two.
    rises_throughout(all, first, last)
    prove never_drops(all, all[first].time, all[last].time)
  }
}

proof fn rises_throughout(all: [Reading], first: Int, last: Int) {
  require rises(all, first, last)
  decreases last
  claim every later in first..=last {
    every earlier in first..=later { keeps_rising(all[earlier], all[later]) }
  }

  if first < last { rises_throughout(all, first, last - 1) }
}

proof fn spans_cross(all: [Reading], start: Int, end: Int) {
  require is_in_order(all) and start < end and all.size > 0 and not has_drop(all, start, end)
  claim any_crosses(spans_of(all), start, end) == (is_skipped(all, start) or is_skipped(all, end))

  if all.size >= 2 { spans_cross(all[..all.size - 1], start, end) }
}

// There are readings on both sides of a time, and none at it.
spec fn is_skipped(all: [Reading], time: Int) -> Bool {
  all.size > 0
    and all[0].time < time < all[all.size - 1].time
    and not all.any(each => each.time == time)
}

pub spec fn period_is_made_of(flow: Flow?, start: Int, end: Int, parts: [Span]) -> Bool {
  known = flow else return seconds_covered(parts, start, end) < end - start
  seconds_covered(parts, start, end) >= end - start
    and known.source == (if any_crosses(parts, start, end) { :interpolated } else { :measured })
    and known.imported >= 0
    and known.exported >= 0
}

proof fn spans_explain_time(start: Int, end: Int, all: [Reading]) {
  require is_in_order(all) and start < end
  claim explains_time(spans_of(all), start, end, all)

  if all.size > 0 {
    spans_cover(all, start, end)
    covered_without_drop(all, start, end)
    if is_covered(all, start, end) { spans_cross(all, start, end) }
  }
}
