// One meter's energy in each period of a window, from its own readings.
import ./figures { Flow }
import ./readings { Reading }
import ./revision { Estimates }
import ./spans { Piece }
import ./window { Window }

// The pieces that fell in one period. `is_split` says that one was cut from a longer span.
data Cell { seconds: Size = 0, imported: Int = 0, exported: Int = 0, is_split: Bool = false }

pub type Track { window: Window, cells: List<Cell> }
  claim @cells.size == @window.size

  // No period has a negative import or export.
  claim every cell in @cells { cell.imported >= 0 and cell.exported >= 0 }

pub fn Track.new(window: Window) -> Track {
  Track { window, cells: List.filled(window.size, Cell {}) }
}

spec fn Track.imported(self) -> Int { @cells.sum(cell => cell.imported) }

spec fn Track.exported(self) -> Int { @cells.sum(cell => cell.exported) }

// Adds the energy between two readings that follow each other. It follows the estimates if there
// are any, and is otherwise spread at a steady rate.
pub fn Track.add(edit self, first: Reading, second: Reading, estimates: Estimates = Estimates()) {
  require first.time < second.time
  spec imported = second.registers.imported - first.registers.imported
  spec exported = second.registers.exported - first.registers.exported
  spec is_inside = (old @window).start <= first.time and second.time <= (old @window).end()

  // The periods between two readings gain exactly their difference.
  claim if is_inside and imported >= 0 and exported >= 0 {
    @imported() == old @imported() + imported and @exported() == old @exported() + exported
  }

  // No other period gains anything.
  claim every index in 0..@cells.size {
    if @window.boundary(index + 1) <= first.time or second.time <= @window.boundary(index) {
      @cells[index] == (old @cells)[index]
    }
  }

  span = spans.between(first, second) else return
  steady = span.cut(@window)
  pieces = if estimates.is_empty() {
    steady
  } else {
    revision.revise(steady, estimates, @window.period)
  }

  for at, piece in pieces {
    invariant @imported() == old @imported() + pieces[..at].sum(each => each.imported)
    invariant @exported() == old @exported() + pieces[..at].sum(each => each.exported)

    @cells[piece.index].add(piece, is_split: piece.seconds < span.seconds())
  }
}

fn Cell.add(edit self, piece: Piece, is_split: Bool) {
  @seconds += piece.seconds
  @imported += piece.imported
  @exported += piece.exported
  @is_split = @is_split or is_split
}

// Returns none if the meter was silent, meaning that its readings don't cover the whole period.
pub fn Track.flow(self, index: Size) -> Flow? {
  cell = @cells[index]
  if cell.seconds < @window.period { return none }
  Flow {
    imported: cell.imported,
    exported: cell.exported,
    source: if cell.is_split { :interpolated } else { :measured },
  }
}
