import ./samples { quarter_hours }
import ./spans { Span }

fn estimates_of(nets: [Int?], scope: Scope) -> Estimates {
  var estimates = Estimates()
  for index, net in nets {
    if net is some(watt_hours) {
      estimates[index] = Estimate { net: watt_hours, seconds: 900, scope }
    }
  }

  estimates
}

fn whole_periods(imported: Energy, exported: Energy, count: Size) -> List<Piece> {
  Span { start: 0, end: count * 900, imported, exported }.cut(quarter_hours(0, count))
}

// Revises a span of whole periods, which has an estimate or none for each.
fn revised(imported: Energy, exported: Energy, nets: [Int?]) -> List<(Int, Int)> {
  pieces = whole_periods(imported, exported, nets.size)
  revise(pieces, estimates_of(nets, :own)).map(piece => (piece.imported, piece.exported))
}

test "estimates that were right stay as they were" {
  expect revised(70, 25, [10, -25, 60]) == [(10, 0), (0, 25), (60, 0)]
}

test "estimates that were too high are scaled down" {
  expect revised(50, 0, [20, 80, -3]) == [(10, 0), (40, 0), (0, 0)]
}

test "energy that the estimates missed is spread evenly" {
  expect revised(301, 30, [0, 1, 0]) == [(100, 10), (101, 10), (100, 10)]
}

test "a period with no estimate starts from a steady share" {
  expect revised(90, 3, [none, none, none]) == [(30, 1), (30, 1), (30, 1)]
  expect revised(90, 0, [50, none, 10]) == [(50, 0), (30, 0), (10, 0)]
}

test "a piece gets only its part of a period's estimate" {
  pieces = Span { start: 600, end: 1800, imported: 130, exported: 0 }.cut(quarter_hours(0, 2))
  first = each(
    Estimate { net: 90, seconds: 900, scope: :own },
    Estimate { net: 30, seconds: 300, scope: :own },
  )
  estimates: Estimates =
    Map.of_pairs([(0, first), (1, Estimate { net: 100, seconds: 900, scope: :own })])
  expect revise(pieces, estimates).map(piece => piece.imported) == [30, 100]
}

// Revises a span of whole periods, which has a group's estimate or none for each.
fn capped(imported: Energy, exported: Energy, nets: [Int?]) -> List<(Int, Int)> {
  pieces = whole_periods(imported, exported, nets.size)
  revise(pieces, estimates_of(nets, :combined)).map(piece => (piece.imported, piece.exported))
}

test "what's over a cap goes only to other periods that have one" {
  expect capped(90, 0, [10, none, 90]) == [(10, 0), (30, 0), (50, 0)]
  expect capped(90, 0, [10, none, 20]) == [(25, 0), (30, 0), (35, 0)]
}

test "one silence may follow its own estimate in some periods, and be capped in others" {
  estimates: Estimates = Map.of_pairs([
    (0, Estimate { net: 50, seconds: 900, scope: :own }),
    (1, Estimate { net: 10, seconds: 900, scope: :combined }),
    (2, Estimate { net: 90, seconds: 900, scope: :combined }),
  ])
  expect revise(whole_periods(150, 0, 3), estimates).map(piece => piece.imported) == [50, 10, 90]
}

test "import and export are capped separately" {
  expect capped(40, 20, [100, -100]) == [(40, 0), (0, 20)]
  expect capped(0, 20, [100, 300]) == [(0, 10), (0, 10)]
}

test "the largest estimates don't overflow" {
  most = 999_999_999_999_999
  nets = List.filled_by(3_000, at => some(most * if at % 9 == 0 { -1000 } else { 1000 }))
  for shares in [revised(most, most, nets), capped(most, most, nets)] {
    expect shares.sum(share => share.0) == most and shares.sum(share => share.1) == most
  }
}
