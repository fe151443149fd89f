// A building mostly draws and a roof mostly supplies. So if one was rewired between two readings,
// each register did its counting on one side of that. Spread over both sides, the two would cancel.
import ./corrections { Range }
import ./readings { Register }
import ./site { Kind }
import ./spans { Piece, Span, is_cut, share }
import ./window { PeriodSeconds, Window }

// A run of reversed periods, and how many seconds the meter had been reversed for when it began.
data Reversal { start: Int, end: Int, earlier: Int }

// It covers all of time and not just a window, since a span may reach far outside one.
pub type Rewiring { is_roof: Bool, reversals: List<Reversal> }

// The ranges are those in which the meter is reversed, and don't overlap.
pub fn Rewiring.new(kind: Kind, period: PeriodSeconds, ranges: [Range]) -> Rewiring {
  var rewiring = Rewiring { is_roof: kind is :solar, reversals: [] }
  if kind is :feeder | :battery { return rewiring }  // They can flow either way.
  for range in ranges.sorted_by(each => each.from else 0) {
    start = (range.from else 0).round_up(period)
    end = if range.to is some(time) { time.round_up(period) } else { Int.max_value() }
    earlier = rewiring.reversed_before(start)
    rewiring.reversals.push(Reversal { start, end, earlier })
  }

  rewiring
}

// Returns for how many of the seconds before a time the meter was reversed.
fn Rewiring.reversed_before(self, time: Int) -> Int {
  begun = @reversals.partition_point(each => each.start <= time)
  latest = @reversals[..begun].last() else return 0
  latest.earlier + min(time, latest.end) - latest.start
}

// Returns for how many of a span's seconds, up to a time, the meter's usual flow would show as
// import, and for how many as export.
fn Rewiring.seconds_of(self, span: Span, until: Int) -> (Int, Int) {
  reversed = @reversed_before(until) - @reversed_before(span.start)
  upright = until - span.start - reversed
  if @is_roof { (reversed, upright) } else { (upright, reversed) }
}

// Cuts a span into pieces at a steady rate. If the meter was rewired during the span, each register
// goes only to the periods in which it shows the meter's usual flow.
pub fn Rewiring.cut(self, span: Span, window: Window) -> List<Piece> {
  claim is_cut(span, window, result)

  steady = span.cut(window)
  (importing, exporting) = @seconds_of(span, span.end)
  if exporting == 0 or importing == 0 { return steady }

  var pieces = List<Piece>(), from = max(span.start, window.start)
  var done = @seconds_of(span, from)
  spec skipped = done
  for at, piece in steady {
    invariant pieces.size == at and every earlier in 0..at {
      pieces[earlier].index == steady[earlier].index
        and pieces[earlier].seconds == steady[earlier].seconds
    }

    invariant from
      == if at == 0 {
        max(span.start, window.start)
      } else {
        min(window.time_of(steady[0].index + at), span.end)
      }

    invariant done == @seconds_of(span, from)
    invariant pieces.sum(each => each.imported)
      == span.imported * done.0 / importing - span.imported * skipped.0 / importing
    invariant pieces.sum(each => each.exported)
      == span.exported * done.1 / exporting - span.exported * skipped.1 / exporting
    invariant at == 0
      or (0 <= skipped.0 <= done.0 <= importing and 0 <= skipped.1 <= done.1 <= exporting)

    from += piece.seconds
    next = @seconds_of(span, from)
    pieces.push(Piece {
      ..piece,
      imported: share(span.imported, done.0, next.0, importing),
      exported: share(span.exported, done.1, next.1, exporting),
      only: if next.0 > done.0 { Register.imported } else { Register.exported },
    })

    done = next
  }

  prove if window.start <= span.start and span.end <= window.time_of(window.size) {
    skipped == (0, 0) and done == (importing, exporting)
  } by {
    prove steady.size > 0 and from == span.end by {
      spec last = (span.end - 1 - window.start) / window.period
      prove 0 <= last < window.size
        and span.seconds_in(window.time_of(last), window.time_of(last + 1)) > 0
    }
  }

  pieces
}
