// How a track's cells follow from its spans, in whatever order those were added.
part of track

// Each cell knows how much of its period the spans cover, and whether one of them crosses its ends.
spec fn holds_time(cells: [Cell], window: Window, added: [Span]) -> Bool {
  every index, cell in cells {
    cell.seconds == spans.seconds_covered(added, window.time_of(index), window.time_of(index + 1))
      and cell.is_split
        == spans.any_crosses(added, window.time_of(index), window.time_of(index + 1))
  }
}

// Any run of cells has all the energy of the spans inside it, and none of those outside it.
spec fn holds_energy(cells: [Cell], window: Window, added: [Span]) -> Bool {
  every to in 0..=cells.size {
    every from in 0..to {
      every register: Register { run_holds(cells, window, added, from, to, register) }
    }
  }
}

spec fn run_holds(
  cells: [Cell],
  window: Window,
  added: [Span],
  from: Int,
  to: Int,
  register: Register,
) -> Bool {
  0 <= from <= to <= cells.size
    and spans.energy_inside(added, window.time_of(from), window.time_of(to), register)
      <= energy_of(cells[from..to], register)
      <= spans.energy_reaching(added, window.time_of(from), window.time_of(to), register)
}

spec fn energy_of(cells: [Cell], register: Register) -> Int {
  cells.sum(cell => register.pick(cell.imported, cell.exported))
}

spec fn has_gained(before: [Cell], after: [Cell], pieces: [Piece], span_seconds: Int) -> Bool {
  after.size == before.size
    and (every index, cell in after {
      if pieces.size > 0 and pieces.get(index - pieces[0].index) is some(piece) {
        cell.seconds == before[index].seconds + piece.seconds
          and cell.is_split == (before[index].is_split or piece.seconds < span_seconds)
          and cell.imported >= before[index].imported
          and cell.exported >= before[index].exported
      } else {
        cell == before[index]
      }
    })
    and every to in 0..=after.size {
      every from in 0..=to {
        every register: Register { gains(before, after, pieces, from, to, register) }
      }
    }
}

spec fn gains(
  before: [Cell],
  after: [Cell],
  pieces: [Piece],
  from: Int,
  to: Int,
  register: Register,
) -> Bool {
  0 <= from <= to <= after.size == before.size
    and energy_of(after[from..to], register)
      == energy_of(before[from..to], register) + landing_in(pieces, from, to, register)
}

spec fn landing_in(pieces: [Piece], from: Int, to: Int, register: Register) -> Int {
  pieces.sum(piece => if from <= piece.index < to { piece.energy(register) } else { 0 })
}

proof fn keeps_time(
  before: [Cell],
  after: [Cell],
  window: Window,
  added: [Span],
  span: Span,
  pieces: [Piece],
) {
  require before.size == window.size and holds_time(before, window, added)
  require is_cut(span, window, pieces) and has_gained(before, after, pieces, span.end - span.start)
  claim holds_time(after, window, added + [span])
}

proof fn keeps_energy(
  before: [Cell],
  after: [Cell],
  window: Window,
  added: [Span],
  span: Span,
  pieces: [Piece],
) {
  require before.size == window.size and holds_energy(before, window, added)
  require is_cut(span, window, pieces) and has_gained(before, after, pieces, span.end - span.start)
  claim holds_energy(after, window, added + [span])

  prove every to in 0..=after.size {
    every from in 0..to {
      every register: Register { run_holds(after, window, added + [span], from, to, register) }
    }
  } by {
    lands_in_its_span(span, window, pieces, from, to, register)
    prove run_holds(before, window, added, from, to, register)
  }
}

proof fn lands_in_its_span(
  span: Span,
  window: Window,
  pieces: [Piece],
  from: Int,
  to: Int,
  register: Register,
) {
  require is_cut(span, window, pieces) and 0 <= from < to <= window.size
  claim spans.energy_inside([span], window.time_of(from), window.time_of(to), register)
    <= landing_in(pieces, from, to, register)
    <= spans.energy_reaching([span], window.time_of(from), window.time_of(to), register)

  prove 0 <= landing_in(pieces, from, to, register) <= pieces.sum(piece => piece.energy(register))
}

proof fn flows_follow_spans(track: Track, from: Int, to: Int) {
  require 0 <= from < to <= track.window.size
  claim alignment.period_is_made_of(
    track.flows()[from],
    track.window.time_of(from),
    track.window.time_of(from + 1),
    track.spans,
  )
  claim alignment.run_is_made_of(
    track.flows()[from..to],
    track.window.time_of(from),
    track.window.time_of(to),
    track.spans,
  )

  run = track.flows()[from..to]
  prove every register: Register {
    alignment.total(run, register) <= energy_of(track.cells[from..to], register)
  }

  prove every register: Register {
    run.has(none) or alignment.total(run, register) == energy_of(track.cells[from..to], register)
  }
}

pub proof fn part_follows_spans(track: Track, margin: Int, part: Window) {
  require track.window.has_at(margin, part)

  spec flows = track.flows()[margin..margin + part.size]
  claim alignment.is_made_of(flows, part, track.spans)

  prove every to in 0..=flows.size {
    every from in 0..to {
      alignment.run_is_made_of(flows[from..to], part.time_of(from), part.time_of(to), track.spans)
    }
  } by {
    flows_follow_spans(track, margin + from, margin + to)
  }
}
