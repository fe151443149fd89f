// The energy between two readings of one meter, and how it's cut at the periods' boundaries.
import ./readings { Energy, Reading, Register, Time }
import ./spread { Counting, Spread }
import ./window { Window }

pub data Span { start: Time, end: Time, imported: Energy, exported: Energy } where start < end

// The part of a span that falls in the period at `index`.
pub data Piece {
  index: Size,
  seconds: Size,
  imported: Energy,
  exported: Energy,
  counting: Counting,  // For each register, all of the piece's seconds or none of them.
}

// Returns none if a register went down, as when the meter was reset, since the difference then
// says nothing about the energy.
pub fn between(first: Reading, second: Reading) -> Span? {
  require first.time < second.time
  spec imported_change = second.registers.imported - first.registers.imported
  spec exported_change = second.registers.exported - first.registers.exported
  claim (result is none) == (imported_change < 0 or exported_change < 0)
  claim if result is some(span) {
    span.start == first.time
      and span.end == second.time
      and span.imported == imported_change
      and span.exported == exported_change
  }

  Span {
    start: first.time,
    end: second.time,
    imported: try Energy.of(second.registers.imported - first.registers.imported),
    exported: try Energy.of(second.registers.exported - first.registers.exported),
  }
}

pub fn Span.seconds(self) -> Int { @end - @start }

pub spec fn Span.energy(self, register: Register) -> Int { register.pick(@imported, @exported) }

pub spec fn Piece.energy(self, register: Register) -> Int { register.pick(@imported, @exported) }

pub spec fn Span.seconds_in(self, start: Int, end: Int) -> Int {
  max(min(@end, end) - max(@start, start), 0)
}

// Returns the share of `total` for the stretch `from..to` of `0..whole`. It rounds the two ends and
// not the share, so the shares of adjoining stretches lose nothing between them.
pub fn share(total: Energy, from: i128, to: i128, whole: i128) -> Energy {
  require 0 <= from <= to <= whole and whole > 0
  claim result == total * to / whole - total * from / whole

  Int(total * to / whole - total * from / whole)
}

// Cuts the part of a span that's in the window into pieces, as if each register had counted at a
// steady rate for the seconds that it's spread over.
pub fn Span.cut(self, window: Window, spread: Spread = Spread.steady()) -> List<Piece> {
  claim is_cut(self, window, result)

  start = max(@start, window.start)
  end = min(@end, window.end())
  is_rewired = spread.is_rewired(@start, @end)
  whole = spread.counting(@start, @end, is_rewired)
  var pieces = List<Piece>(), from = start, done = spread.counting(@start, start, is_rewired)
  spec skipped = done
  pieces.reserve(max(end - start, 0) / window.period + 2)
  while from < end {
    invariant done == spread.counting(@start, from, is_rewired)
    invariant pieces.sum(piece => piece.imported)
      == @imported * done.imported / whole.imported - @imported * skipped.imported / whole.imported
    invariant pieces.sum(piece => piece.exported)
      == @exported * done.exported / whole.exported - @exported * skipped.exported / whole.exported
    invariant if pieces.is_empty() {
      from == start
    } else {
      start < from
        and from == min(window.boundary(pieces[0].index + pieces.size), end)
        and window.boundary(pieces[0].index) <= start
        and 0 <= skipped.imported <= done.imported <= whole.imported
        and 0 <= skipped.exported <= done.exported <= whole.exported
    }

    invariant are_in_a_row(self, window, pieces)

    index = window.index_of(from)
    to = min(window.boundary(index + 1), end)
    next = spread.counting(@start, to, is_rewired)
    pieces.push(Piece {
      index,
      seconds: to - from,
      imported: share(@imported, done.imported, next.imported, whole.imported),
      exported: share(@exported, done.exported, next.exported, whole.exported),
      counting: Counting {
        imported: next.imported - done.imported,
        exported: next.exported - done.exported,
      },
    })

    from = to
    done = next
  }

  pieces
}

// There's one piece for each period that the span reaches. Together they have no more energy than
// the span, and all of it if the span is inside the window.
pub spec fn is_cut(span: Span, window: Window, pieces: [Piece]) -> Bool {
  are_in_a_row(span, window, pieces)
    and (every index in 0..window.size {
      if span.seconds_in(window.time_of(index), window.time_of(index + 1)) > 0 {
        pieces.size > 0 and pieces[0].index <= index < pieces[0].index + pieces.size
      }
    })
    and every register: Register {
      pieces.sum(piece => piece.energy(register)) <= span.energy(register)
        and if window.start <= span.start and span.end <= window.time_of(window.size) {
          pieces.sum(piece => piece.energy(register)) == span.energy(register)
        }
    }
}

spec fn are_in_a_row(span: Span, window: Window, pieces: [Piece]) -> Bool {
  every at, piece in pieces {
    piece.index == pieces[0].index + at
      and piece.index < window.size
      and 0
        < piece.seconds
        == span.seconds_in(window.time_of(piece.index), window.time_of(piece.index + 1))
  }
}

// ## What several spans say about the time from `start` to `end`

pub spec fn Span.reaches(self, start: Int, end: Int) -> Bool { @start < end and start < @end }

pub spec fn Span.is_inside(self, start: Int, end: Int) -> Bool { start <= @start and @end <= end }

pub spec fn seconds_covered(spans: [Span], start: Int, end: Int) -> Int {
  spans.sum(span => span.seconds_in(start, end))
}

pub spec fn any_crosses(spans: [Span], start: Int, end: Int) -> Bool {
  spans.any(span => span.reaches(start, end) and not span.is_inside(start, end))
}

pub spec fn energy_inside(spans: [Span], start: Int, end: Int, register: Register) -> Int {
  spans.sum(span => if span.is_inside(start, end) { span.energy(register) } else { 0 })
}

pub spec fn energy_reaching(spans: [Span], start: Int, end: Int, register: Register) -> Int {
  spans.sum(span => if span.reaches(start, end) { span.energy(register) } else { 0 })
}
