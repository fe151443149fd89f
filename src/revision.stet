// When a silent meter returns, its readings say how much energy passed, and the estimates from its
// relatives say when. This fits the second to the first.
import ./readings { Energy, Register }
import ./spans { Piece }

// The net that was deduced for those seconds of a period in which a meter was silent.
pub data Estimate { net: Int, seconds: Size }

// One meter's estimates, by the index of the period.
pub type Estimates = Map<Size, Estimate>

// Moves a span's energy among its pieces, to follow the estimates. A piece with no estimate starts
// from the share that it has.
pub fn revise(pieces: [Piece], estimates: Estimates) -> List<Piece> {
  claim result.sum(piece => piece.imported) == pieces.sum(piece => piece.imported)
  claim result.sum(piece => piece.exported) == pieces.sum(piece => piece.exported)
  claim result.size == pieces.size and every at in 0..pieces.size {
    result[at].index == pieces[at].index and result[at].seconds == pieces[at].seconds
  }

  if pieces.is_empty() { return [] }
  import_guesses = pieces.map(piece => {
    estimate = estimates.get(piece.index) else return i128(piece.imported)
    i128(max(estimate.net, 0)) * piece.seconds / estimate.seconds
  })

  export_guesses = pieces.map(piece => {
    estimate = estimates.get(piece.index) else return i128(piece.exported)
    i128(max(-estimate.net, 0)) * piece.seconds / estimate.seconds
  })

  imports =
    fit(pieces.sum(piece => piece.imported), import_guesses, spread_seconds(pieces, :imported))
  exports =
    fit(pieces.sum(piece => piece.exported), export_guesses, spread_seconds(pieces, :exported))
  List.filled_by(pieces.size, at => Piece {
    ..pieces[at],
    imported: imports[at],
    exported: exports[at],
  })
}

// Returns each piece's weight when some of a register is spread evenly.
fn spread_seconds(pieces: [Piece], register: Register) -> List<i128> {
  pieces.map(piece => i128(if (piece.only else register) == register { piece.seconds } else { 0 }))
}

// Adjusts the guesses to add up to `total`. Guesses that are too high are scaled down, so none goes
// below zero. If they're too low, the rest is spread over time, since scaling them up could turn a
// few watt-hours of noise into a spike.
fn fit(total: Energy, guesses: [i128], seconds: [i128]) -> List<Energy> {
  require guesses.size == seconds.size
  claim result.size == guesses.size and result.sum() == total

  guessed = guesses.sum()
  if guessed > total { return apportion(total, guesses) }
  extras = apportion(Int(total - guessed), seconds)
  List.filled_by(guesses.size, at => Int(guesses[at]) + extras[at])
}

// Divides `total` in proportion to the weights.
fn apportion(total: Energy, weights: [i128]) -> List<Energy> {
  require total == 0 or weights.sum() > 0
  claim result.size == weights.size and result.sum() == total

  if total == 0 { return List.filled(weights.size, 0) }
  whole = weights.sum()
  var shares = List<Energy>(), done = i128(0)
  for at, weight in weights {
    invariant shares.size == at
      and done == weights[..at].sum()
      and shares.sum() == total * done / whole

    shares.push(spans.share(total, done, done + weight, whole))
    done += weight
  }

  shares
}
