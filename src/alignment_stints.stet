// Why a meter's periods are aligned, if its spans explain each of its stints.
part of alignment

// The spans explain the stint's part of any run of the window's periods.
pub spec fn explains_stint(parts: [Span], window: Window, stint: Stint, sent: [Reading]) -> Bool {
  opaque
  every to in 0..=window.size {
    every from in 0..to {
      explains_part(parts, window.time_of(from), window.time_of(to), stint, sent)
    }
  }
}

spec fn explains_part(parts: [Span], start: Int, end: Int, stint: Stint, sent: [Reading]) -> Bool {
  if stint.shares_time(start, end) {
    explains(parts, stint.start_from(start), stint.end_by(end), sound_in(stint, sent))
  }
}

// `after` has the spans of `before`, and may have more that are inside the stint.
pub spec fn grows_in(stint: Stint, before: [Span], after: [Span]) -> Bool {
  every span: Span {
    stint.holds(span.start, span.end) or after.count_of(span) == before.count_of(span)
  }
}

pub spec fn are_held(parts: [Span], stints: [Stint]) -> Bool {
  every span in parts {
    any stint in stints { stint.holds(span.start, span.end) }
  }
}

pub proof fn excerpt_explains(
  parts: [Span],
  window: Window,
  stint: Stint,
  excerpt: [Reading],
  sent: [Reading],
) {
  spec start = window.start
  spec end = window.time_of(window.size)

  require is_excerpt(excerpt, sound_in(stint, sent), start, end)
  require agree_in(parts, spans_of(excerpt), stint.start_from(start), stint.end_by(end))

  claim explains_stint(parts, window, stint, sent)

  prove every to in 0..=window.size {
    every from in 0..to {
      explains_part(parts, window.time_of(from), window.time_of(to), stint, sent)
    }
  } by {
    (first, last) = (stint.start_from(window.time_of(from)), stint.end_by(window.time_of(to)))
    if first < last {
      spans_explain(parts, first, last, excerpt, sound_in(stint, sent))
    }
  }
}

// A later stint's spans make no difference.
pub proof fn stays_explained(
  before: [Span],
  after: [Span],
  window: Window,
  stint: Stint,
  later: Stint,
  sent: [Reading],
) {
  require explains_stint(before, window, stint, sent)
  require stint.precedes(later) and grows_in(later, before, after)
  claim explains_stint(after, window, stint, sent)

  prove every to in 0..=window.size {
    every from in 0..to {
      explains_part(after, window.time_of(from), window.time_of(to), stint, sent)
    }
  } by {
    (first, last) = (stint.start_from(window.time_of(from)), stint.end_by(window.time_of(to)))
    if first < last {
      explains_either(before, after, first, last, sound_in(stint, sent))
    }
  }
}

proof fn explains_either(parts: [Span], others: [Span], start: Int, end: Int, all: [Reading]) {
  require explains(parts, start, end, all) and agree_in(parts, others, start, end)
  claim explains(others, start, end, all)

  same_sums(parts, others, start, end)
}

// ## All of the stints together

pub proof fn stints_account(parts: [Span], window: Window, stints: [Stint], sent: [Reading]) {
  require are_a_chain(stints) and are_held(parts, stints)
  require every stint in stints { explains_stint(parts, window, stint, sent) }
  claim accounts_for(parts, window, stints, sent)

  prove every flows: List<Flow?> {
    if is_made_of(flows, window, parts) { is_aligned(flows, window, stints, sent) }
  } by {
    stints_align(flows, window, parts, stints, sent)
  }
}

proof fn stints_align(
  flows: [Flow?],
  window: Window,
  parts: [Span],
  stints: [Stint],
  sent: [Reading],
) {
  require are_a_chain(stints) and are_held(parts, stints) and is_made_of(flows, window, parts)
  require every stint in stints { explains_stint(parts, window, stint, sent) }
  claim is_aligned(flows, window, stints, sent)

  prove every index, flow in flows {
    is_labeled(flow, window.time_of(index), window.time_of(index + 1), stints, sent)
  } by {
    (start, end) = (window.time_of(index), window.time_of(index + 1))
    period_is_labeled(flow, start, end, parts, stints, sent)
  }

  prove every to in 0..=flows.size {
    every from in 0..to {
      every stint in stints {
        adds_up(flows[from..to], window.time_of(from), window.time_of(to), sound_in(stint, sent))
      }
    }
  } by {
    run_adds_up(flows[from..to], window.time_of(from), window.time_of(to), parts, stint, sent)
  }
}

proof fn run_adds_up(
  run: [Flow?],
  start: Int,
  end: Int,
  parts: [Span],
  stint: Stint,
  sent: [Reading],
) {
  require start < end and run_is_made_of(run, start, end, parts)
  require explains_part(parts, start, end, stint, sent)
  claim adds_up(run, start, end, sound_in(stint, sent))

  (first, last) = (stint.start_from(start), stint.end_by(end))
  if first < last {
    more_time_more_energy(parts, :imported, start, first, last, end)
    more_time_more_energy(parts, :exported, start, first, last, end)
  }
}

proof fn period_is_labeled(
  flow: Flow?,
  start: Int,
  end: Int,
  parts: [Span],
  stints: [Stint],
  sent: [Reading],
) {
  require start < end and are_a_chain(stints) and are_held(parts, stints)
  require period_is_made_of(flow, start, end, parts)
  require every stint in stints { explains_part(parts, start, end, stint, sent) }
  claim is_labeled(flow, start, end, stints, sent)

  covered_from(parts, start, end, stints, sent, 0)
  crosses_a_part(parts, start, end, stints)
}

// The rest of a period, from one stint on, is covered just if each of those stints covers its part.
proof fn covered_from(
  parts: [Span],
  start: Int,
  end: Int,
  stints: [Stint],
  sent: [Reading],
  at: Int,
) {
  require start < end and are_a_chain(stints) and 0 <= at < stints.size
  require every stint in stints { explains_part(parts, start, end, stint, sent) }
  decreases stints.size - at

  spec from = min(stints[at].start_from(start), end)
  claim seconds_covered(parts, from, end) <= end - from
  claim (seconds_covered(parts, from, end) == end - from)
    == every later in at..stints.size { covers_part(stints[later], sent, start, end) }

  to = max(stints[at].end_by(end), from)
  seconds_split(parts, from, to, end)
  if at + 1 < stints.size {
    prove to == min(stints[at + 1].start_from(start), end)
    covered_from(parts, start, end, stints, sent, at + 1)
  }
}

proof fn seconds_split(parts: [Span], start: Int, middle: Int, end: Int) {
  require start <= middle <= end
  claim seconds_covered(parts, start, end)
    == seconds_covered(parts, start, middle) + seconds_covered(parts, middle, end)
  claim seconds_covered(parts, middle, middle) == 0
}

// No span crosses a replacement, so only a period's own ends can be crossed.
proof fn crosses_a_part(parts: [Span], start: Int, end: Int, stints: [Stint]) {
  require start < end and are_a_chain(stints) and are_held(parts, stints)
  claim any_crosses(parts, start, end) == any stint in stints {
    stint.shares_time(start, end) and any_crosses(parts, stint.start_from(start), stint.end_by(end))
  }
}
