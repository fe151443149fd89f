// One meter's energy in each period of a window, from its own readings.
part track_proofs

import ./alignment
import ./figures { Flow }
import ./readings { Register }
import ./revision { Estimate, Estimates, Scope }
import ./spans { Piece, Span, is_cut }
import ./spread { Spread }
import ./window { PeriodSeconds, Window }

// The pieces that fell in one period. `is_split` says that one was cut from a longer span. Cells
// are most of a report's memory, so the two small fields share a word.
data Cell { imported: Int = 0, exported: Int = 0, seconds: u32 = 0, is_split: Bool = false }

pub type Track {
  pub readonly window: Window,
  pub readonly spans: ProofOnly<List<Span>>,  // All that have been added.
  spread: Spread,
  cells: List<Cell>,
}
  claim @cells.size == @window.size

  // No period has a negative import or export.
  claim every cell in @cells { cell.imported >= 0 and cell.exported >= 0 }

  // The cells hold the time and the energy of the spans, in whatever order those came.
  claim holds_time(@cells, @window, @spans)
  claim holds_energy(@cells, @window, @spans)

pub fn Track.new(window: Window, take spread: Spread) -> Track {
  claim result.window == window and result.spans.is_empty()

  Track { window, spans: proof_only([]), spread, cells: List.filled(window.size, Cell {}) }
}

// Adds the energy between two readings that follow each other. It follows the estimates if there
// are any, and is otherwise spread at a steady rate.
pub fn Track.add(edit self, span: Span, estimates: Estimates = Estimates()) {
  claim @window == old @window and @spans == old @spans + [span]

  // The periods between two readings gain exactly their difference.
  claim if @window.start <= span.start and span.end <= @window.end() {
    every register: Register {
      energy_of(@cells, register) == energy_of(old @cells, register) + span.energy(register)
    }
  }

  // No other period gains anything.
  claim every index in 0..@cells.size {
    if @window.boundary(index + 1) <= span.start or span.end <= @window.boundary(index) {
      @cells[index] == (old @cells)[index]
    }
  }

  steady = span.cut(@window, @spread)
  pieces = if estimates.is_empty() { steady } else { revision.revise(steady, estimates) }
  add_pieces(edit @cells, pieces, span.seconds())
  proof keeps_time(old @cells, @cells, @window, @spans, span, pieces)
  proof keeps_energy(old @cells, @cells, @window, @spans, span, pieces)
  prove every register: Register {
    energy_of(@cells, register)
      == energy_of(old @cells, register) + pieces.sum(piece => piece.energy(register))
  } by {
    prove gains(old @cells, @cells, pieces, 0, @cells.size, register)
  }

  @spans = proof_only(@spans + [span])
}

fn add_pieces(edit cells: List<Cell>, pieces: [Piece], span_seconds: Int) {
  proved require every at, piece in pieces { piece.index == pieces[0].index + at }
  claim has_gained(old cells, cells, pieces, span_seconds)

  for at, piece in pieces {
    invariant has_gained(old cells, cells, pieces[..at], span_seconds)

    cells[piece.index].add(piece, is_split: piece.seconds < span_seconds)
  }
}

fn Cell.add(edit self, piece: Piece, is_split: Bool) {
  @seconds += u32(piece.seconds)
  @imported += piece.imported
  @exported += piece.exported
  @is_split = @is_split or is_split
}

// Returns none if the meter was silent, meaning that its readings don't cover the whole period.
pub fn Track.flow(self, index: Size) -> Flow? {
  claim index < @window.size and result == @flows()[index]

  @cells[index].flow(@window.period)
}

// Returns what a whole period's net leaves for the part of it that has no energy yet.
pub fn Track.left_over(self, index: Size, net: Int, scope: Scope) -> Estimate {
  cell = @cells[index]
  Estimate {
    net: net - (cell.imported - cell.exported),
    seconds: u32(@window.period - cell.seconds),
    scope,
  }
}

pub spec fn Track.flows(self) -> [Flow?] { @cells.map(cell => cell.flow(@window.period)) }

fn Cell.flow(self, period: PeriodSeconds) -> Flow? {
  if @seconds < period { return none }
  Flow {
    imported: @imported,
    exported: @exported,
    source: if @is_split { :interpolated } else { :measured },
  }
}
