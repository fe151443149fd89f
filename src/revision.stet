// When a silent meter returns, its readings say how much energy passed, and the estimates from its
// relatives say when. This fits the second to the first.
import ./readings { Energy, Register }
import ./spans { Piece }

pub type Scope =
  | own       // It was deduced for this meter alone, whose energy then follows it.
  | combined  // It was deduced for a group of buildings, and only caps each of them.

// The net that was deduced for those seconds of a period in which a meter was silent. A report may
// hold millions, so the two small fields share a word.
pub data Estimate { net: Int, seconds: u32, scope: Scope }

// One meter's estimates, by the index of the period.
pub type Estimates = Map<Size, Estimate>

// Moves a span's energy among its pieces, to follow the meter's own estimates and keep within its
// groups'. A piece with none of its own starts from the share that it has.
pub fn revise(pieces: [Piece], estimates: Estimates) -> List<Piece> {
  claim result.sum(piece => piece.imported) == pieces.sum(piece => piece.imported)
  claim result.sum(piece => piece.exported) == pieces.sum(piece => piece.exported)
  claim result.size == pieces.size and every at in 0..pieces.size {
    result[at].index == pieces[at].index and result[at].seconds == pieces[at].seconds
  }

  by_piece = pieces.map<Estimate?>(piece => estimates.get(piece.index))
  imports = revise_register(pieces, :imported, by_piece)
  exports = revise_register(pieces, :exported, by_piece)
  List.filled_by(pieces.size, at => Piece {
    ..pieces[at],
    imported: imports[at],
    exported: exports[at],
  })
}

fn revise_register(pieces: [Piece], register: Register, estimates: [Estimate?]) -> List<Energy> {
  claim result.size == pieces.size and result.sum() == pieces.sum(piece => piece.energy(register))

  steady = pieces.map(piece => if register is :imported { piece.imported } else { piece.exported })
  guesses = List.filled_by(pieces.size, at => {
    part_of(estimates[at], :own, pieces[at], register) else i128(steady[at])
  })

  seconds = pieces.map(piece => i128(piece.counting.seconds(register)))
  shares = fit(steady.sum(), guesses, seconds)
  if estimates.all(estimate => estimate?.scope != :combined) { return shares }
  caps = List.filled_by(pieces.size, at => part_of(estimates[at], :combined, pieces[at], register))
  hold_to_caps(shares, caps, seconds)
}

// Returns a piece's part of its period's estimate, if there is one with that scope.
fn part_of(found: Estimate?, scope: Scope, piece: Piece, register: Register) -> i128? {
  estimate = try found
  if estimate.scope != scope { return none }
  net = if register is :imported { estimate.net } else { -estimate.net }
  i128(max(net, 0)) * piece.seconds / estimate.seconds
}

// Cuts what's over a cap, and gives it to the other shares that have one, in proportion to their
// room. What there's no room for is spread over their time.
fn hold_to_caps(shares: [Energy], caps: [i128?], seconds: [i128]) -> List<Energy> {
  require shares.size == caps.size == seconds.size
  claim result.size == shares.size and result.sum() == shares.sum()

  kept = List.filled_by(shares.size, at => {
    if caps[at] is some(cap) and cap < shares[at] { Int(cap) } else { Int(shares[at]) }
  })

  room = List.filled_by(shares.size, at => if caps[at] is some(cap) { cap - kept[at] } else { 0 })
  capped = List.filled_by(shares.size, at => if caps[at] is none { 0 } else { seconds[at] })
  extras = fit(shares.sum() - kept.sum(), room, capped)
  List.filled_by(shares.size, at => kept[at] + extras[at])
}

// Adjusts the guesses to add up to `total`. Guesses that are too high are scaled down, so none goes
// below zero. If they're too low, the rest is spread over time, since scaling them up could turn a
// few watt-hours of noise into a spike.
fn fit(total: Energy, guesses: [i128], seconds: [i128]) -> List<Energy> {
  require guesses.size == seconds.size
  claim result.size == guesses.size and result.sum() == total

  guessed = guesses.sum()
  if guessed > total { return apportion(total, guesses) }
  extras = apportion(Int(total - guessed), seconds)
  List.filled_by(guesses.size, at => Int(guesses[at]) + extras[at])
}

// Divides `total` in proportion to the weights.
fn apportion(total: Energy, weights: [i128]) -> List<Energy> {
  require total == 0 or weights.sum() > 0
  claim result.size == weights.size and result.sum() == total

  if total == 0 { return List.filled(weights.size, 0) }
  whole = weights.sum()
  var shares = List<Energy>(), done = i128(0)
  for at, weight in weights {
    invariant shares.size == at
      and done == weights[..at].sum()
      and shares.sum() == total * done / whole

    shares.push(spans.share(total, done, done + weight, whole))
    done += weight
  }

  shares
}
