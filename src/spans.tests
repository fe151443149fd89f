import ./periods { Run }
import ./samples { quarter_hours }

fn steady_piece(index: Size, seconds: Size, imported: Energy, exported: Energy) -> Piece {
  Piece {
    index,
    seconds,
    imported,
    exported,
    counting: Counting { imported: seconds, exported: seconds },
  }
}

test "a span is cut in proportion to time" {
  pieces = Span { start: 600, end: 2100, imported: 500, exported: 5 }.cut(quarter_hours(0, 4))
  expect pieces == [
    steady_piece(index: 0, seconds: 300, imported: 100, exported: 1),
    steady_piece(index: 1, seconds: 900, imported: 300, exported: 3),
    steady_piece(index: 2, seconds: 300, imported: 100, exported: 1),
  ]
}

test "each register of a rewired building is cut over just its own side" {
  window = quarter_hours(0, 3)
  spread = Spread(:building, window, [Run { from: 0, to: 1 }])
  pieces = Span { start: 600, end: 2100, imported: 400, exported: 5 }.cut(window, spread)
  expect pieces.map(piece => (piece.imported, piece.exported)) == [(0, 5), (300, 0), (100, 0)]
  expect pieces.map(piece => (piece.counting.imported, piece.counting.exported))
    == [(0, 300), (900, 0), (300, 0)]
}

test "rounding loses no watt-hour" {
  pieces = Span { start: 0, end: 2700, imported: 100, exported: 1 }.cut(quarter_hours(0, 3))
  expect pieces.map(piece => (piece.imported, piece.exported)) == [(33, 0), (33, 0), (34, 1)]
}

test "a period gets the same piece in any window" {
  span = Span { start: 7, end: 9001, imported: 1003, exported: 17 }
  index = each(0..11)
  expect span.cut(quarter_hours(index * 900, 1))
    == [Piece { ..span.cut(quarter_hours(0, 11))[index], index: 0 }]
}

test "a span outside the window has no pieces" {
  span = Span { start: 900, end: 1800, imported: 5, exported: 0 }
  expect span.cut(quarter_hours(each(0, 1800), 1)).is_empty()
}

test "the largest span doesn't overflow" {
  span = Span { start: 0, end: 253_402_300_799, imported: 999_999_999_999_999, exported: 0 }
  expect span.cut(quarter_hours(253_402_299_000, 1))[0].imported == 3_551_665
}
