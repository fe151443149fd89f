// The figures of every meter in every period of a window.
import ./balance { Balance }
import ./figures { Figure, Flow, Total }
import ./revision { Estimates }
import ./site { MeterId, Site }
import ./spans { Span }
import ./state { State }
import ./track { Track }
import ./window { Window }

// A report reads the whole of each gap that it touches, so this bounds its size. Any longer silence
// is filled at a steady rate.
const max_gap_periods = 3_000

// Two readings of a meter that was silent between them.
data Gap { meter: MeterId, span: Span }

// The tracks may begin `margin` periods before the window, and go on after it.
pub type Sheet { pub readonly window: Window, margin: Size, tracks: List<Track> }

pub fn Sheet.new(state: State, site: Site, window: Window) -> Sheet {
  wide = widen_to_gaps(state, site, window)
  var tracks = List<Track>(), gaps = List<Gap>()
  for id, meter in site.meters {
    var track = Track(wide)
    state.for_each_pair(meter.name, wide, (first, second) => {
      span = spans.between(first, second) else return
      if not is_gap(site, span.seconds()) {
        track.add(span)
      } else if span.start < window.end() and window.start < span.end {
        gaps.push(Gap { meter: id, span })
      }
    })

    tracks.push(track)
  }

  // All the estimates are made before any gap is filled, so that none depends on another.
  estimates = estimate_gaps(site, tracks, wide, gaps)
  for gap in gaps { tracks[gap.meter].add(gap.span, estimates[gap.meter]) }

  Sheet { window, margin: wide.index_of(window.start), tracks }
}

pub fn Sheet.flow(self, meter: MeterId, index: Size) -> Flow? {
  @tracks[meter].flow(@margin + index)
}

// Returns each meter's net in one period, from its own readings.
pub fn Sheet.own_nets(self, index: Size) -> List<Figure?> { nets_at(@tracks, @margin + index) }

// Adds up a meter's net over the periods in which it wasn't silent.
pub fn Sheet.own_total(self, meter: MeterId) -> Total {
  var total = Total()
  for index in 0..@window.size {
    if @flow(meter, index) is some(flow) { total.add(flow.net()) }
  }

  total
}

// Works out one period. Balances aren't kept, since a report needs only one at a time.
pub fn Sheet.balance(self, site: Site, index: Size) -> Balance { Balance(site, @own_nets(index)) }

fn nets_at(tracks: [Track], index: Size) -> List<Figure?> {
  tracks.map(track => track.flow(index)?.net())
}

fn is_gap(site: Site, seconds: Int) -> Bool {
  site.silent_after < seconds <= max_gap_periods * site.period
}

// Takes in the whole of any gap that crosses an end of the window. Otherwise a gap's figures would
// depend on how much of it a report happened to cover.
fn widen_to_gaps(state: State, site: Site, window: Window) -> Window {
  var start = window.start, end = window.end()
  for meter in site.meters {
    for edge in [window.start, window.end()] {
      state.for_each_pair(
        meter.name,
        Window { ..window, start: edge, size: 0 },
        (first, second) => {
          if is_gap(site, second.time - first.time) {
            start = min(start, first.time)
            end = max(end, second.time)
          }
        },
      )
    }
  }

  window.covering(start, end)
}

// Returns, for each meter, what its relatives say of the periods in its gaps.
fn estimate_gaps(site: Site, tracks: [Track], window: Window, gaps: [Gap]) -> List<Estimates> {
  var silent_meters = List.filled(window.size, List<MeterId>())
  for gap in gaps {
    for index in window.index_of(gap.span.start)..=window.index_of(gap.span.end - 1) {
      silent_meters[index].push(gap.meter)
    }
  }

  var estimates = List.filled(tracks.size, Estimates())
  for index, meters in silent_meters {
    if meters.is_empty() { continue }
    nets = Balance(site, nets_at(tracks, index)).nets
    for meter in meters {
      if nets[meter] is some(net) { estimates[meter][index] = net.watt_hours }
    }
  }

  estimates
}
