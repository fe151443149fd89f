// The energy between two readings of one meter, and how it's cut at the periods' boundaries.
import ./readings { Energy, Reading, Time }
import ./window { Window }

pub data Span { start: Time, end: Time, imported: Energy, exported: Energy } where start < end

// The part of a span that falls in the period at `index`.
pub data Piece { index: Size, seconds: Size, imported: Energy, exported: Energy }

// Returns none if a register went down, as when the meter was replaced, since the difference then
// says nothing about the energy.
pub fn between(first: Reading, second: Reading) -> Span? {
  require first.time < second.time
  spec imported_change = second.registers.imported - first.registers.imported
  spec exported_change = second.registers.exported - first.registers.exported
  claim (result is none) == (imported_change < 0 or exported_change < 0)
  claim if result is some(span) {
    span.start == first.time
      and span.end == second.time
      and span.imported == imported_change
      and span.exported == exported_change
  }

  Span {
    start: first.time,
    end: second.time,
    imported: try Energy.of(second.registers.imported - first.registers.imported),
    exported: try Energy.of(second.registers.exported - first.registers.exported),
  }
}

pub fn Span.seconds(self) -> Int { @end - @start }

// Returns the share of `total` for the stretch `from..to` of `0..whole`. It rounds the two ends and
// not the share, so the shares of adjoining stretches lose nothing between them.
pub fn share(total: Energy, from: i128, to: i128, whole: i128) -> Energy {
  require 0 <= from <= to <= whole and whole > 0
  claim result == total * to / whole - total * from / whole

  Int(total * to / whole - total * from / whole)
}

// Cuts the part of a span that's in the window into pieces, as if the power had been steady.
pub fn Span.cut(self, window: Window) -> List<Piece> {
  claim if window.start <= @start and @end <= window.end() {
    result.sum(piece => piece.imported) == @imported
      and result.sum(piece => piece.exported) == @exported
  }

  // No energy is put in a period that the span doesn't reach.
  claim every piece in result {
    piece.index < window.size
      and window.boundary(piece.index) < @end
      and @start < window.boundary(piece.index + 1)
  }

  start = max(@start, window.start)
  end = min(@end, window.end())
  var pieces = List<Piece>(), from = start
  while from < end {
    invariant if start == @start {
      pieces.sum(piece => piece.imported) == @imported * (from - @start) / @seconds()
        and pieces.sum(piece => piece.exported) == @exported * (from - @start) / @seconds()
    }

    index = window.index_of(from)
    to = min(window.boundary(index + 1), end)
    pieces.push(Piece {
      index,
      seconds: to - from,
      imported: share(@imported, from - @start, to - @start, @seconds()),
      exported: share(@exported, from - @start, to - @start, @seconds()),
    })

    from = to
  }

  pieces
}
