// A building mostly draws and a roof mostly supplies. So if one was rewired between two readings,
// each register did its counting on one side of that. Spread over both sides, the two would cancel.
import ./corrections { Range }
import ./readings { Register }
import ./site { Kind }
import ./spans { Piece, Span, is_cut, share }
import ./window { PeriodSeconds, Window }

// A run of reversed periods, and how many seconds the meter had been reversed for when it began.
data Reversal { start: Int, end: Int, earlier: Int }

// It covers all of time and not just a window, since a span may reach far outside one.
pub type Rewiring { is_roof: Bool, reversals: List<Reversal> }

// The ranges are those in which the meter is reversed, and don't overlap.
pub fn Rewiring.new(kind: Kind, period: PeriodSeconds, ranges: [Range]) -> Rewiring {
  var rewiring = Rewiring { is_roof: kind is :solar, reversals: [] }
  if kind is :feeder | :battery { return rewiring }  // They can flow either way.
  for range in ranges.sorted_by(each => each.from else 0) {
    start = (range.from else 0).round_up(period)
    end = if range.to is some(time) { time.round_up(period) } else { Int.max_value() }
    earlier = rewiring.reversed_before(start)
    rewiring.reversals.push(Reversal { start, end, earlier })
  }

  rewiring
}

// Returns for how many of the seconds before a time the meter was reversed.
fn Rewiring.reversed_before(self, time: Int) -> Int {
  begun = @reversals.partition_point(each => each.start <= time)
  latest = @reversals[..begun].last() else return 0
  latest.earlier + min(time, latest.end) - latest.start
}

// The same for the seconds in which its usual flow would show as export.
fn Rewiring.exporting_before(self, time: Int) -> Int {
  if @is_roof { time - @reversed_before(time) } else { @reversed_before(time) }
}

// Cuts a span into pieces at a steady rate. If the meter was rewired during the span, each register
// goes only to the periods in which it shows the meter's usual flow.
pub fn Rewiring.cut(self, span: Span, window: Window) -> List<Piece> {
  claim is_cut(span, window, result)

  var pieces = span.cut(window)
  origin = @exporting_before(span.start)
  exporting = @exporting_before(span.end) - origin
  importing = span.seconds() - exporting
  if exporting == 0 or importing == 0 { return pieces }

  var from = max(span.start, window.start)
  for edit piece in pieces {
    to = from + piece.seconds
    (before, after) = (@exporting_before(from) - origin, @exporting_before(to) - origin)
    piece.exported = share(span.exported, before, after, exporting)
    piece.imported =
      share(span.imported, from - span.start - before, to - span.start - after, importing)
    piece.only = if after > before { Register.exported } else { Register.imported }
    from = to
  }

  pieces
}
