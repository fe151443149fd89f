// The figures of every meter in every period of a window.
import ./alignment {
  accounts_for, agree_in, are_held, explains_stint, grows_in, is_aligned, spans_of,
}
import ./balance { Balance }
import ./corrections { Replacement }
import ./figures { Figure, Flow, Total }
import ./overlay { Overlay, is_marked_absent, is_marked_reversed }
import ./readings { MeterName }
import ./revision { Estimates }
import ./rewiring { Rewiring }
import ./silences { Roughness, adds_marks, is_marked }
import ./site { Meter, MeterId, Site }
import ./spans { Span }
import ./state { State }
import ./stints { Stint, are_a_chain }
import ./strays { sound_in }
import ./track { Track, part_follows_spans }
import ./walk { Walk }
import ./window { Window }

// A report reads the whole of each gap that it touches, so this bounds its size. Any longer silence
// is filled at a steady rate.
const max_gap_periods = 3_000

// The tracks have what the meters' registers say, and the overlays correct that. Both may begin
// `margin` periods before the window, and go on after it.
pub type Sheet {
  pub readonly window: Window,
  margin: Size,
  tracks: List<Track>,
  overlays: List<Overlay>,
  pub readonly roughness: List<List<Roughness>>,      // By meter, and then by the window's period.
  pub readonly stints: ProofOnly<List<List<Stint>>>,  // By meter.
}
  claim every track in @tracks { track.window.has_at(@margin, @window) }

pub fn Sheet.new(state: State, site: Site, window: Window) -> Sheet {
  claim result.window == window and result.meter_count() == site.meters.size

  // Each meter's history is cut at just those of its replacements that are in force.
  claim result.stints.size == site.meters.size
    and every id, meter in site.meters { are_stints_of(result.stints[id], state, meter.name) }

  // Every meter's periods add up to its saved readings, strays aside, and say how they're known.
  claim every id, meter in site.meters {
    is_aligned(result.reported(id), window, result.stints[id], state.history(meter.name))
  }

  // Every ended silence is noted in the periods that it overlaps, and no others are.
  claim result.roughness.size == site.meters.size and every id, meter in site.meters {
    is_marked(
      result.roughness[id],
      window,
      site.silent_after,
      result.stints[id],
      state.history(meter.name),
    )
  }

  // A meter is reversed in just the periods that begin in a range which says so. The same goes for
  // being absent, unless it's a feeder or has a figure of its own.
  claim every id, meter in site.meters {
    every index in 0..window.size {
      result.is_reversed(id, index) == is_marked_reversed(state, meter, window.time_of(index))
        and result.is_absent(id, index)
          == (is_marked_absent(state, meter, window.time_of(index))
            and result.reported(id)[index] is none)
    }
  }

  all_stints = site.meters.map(meter => stints_of(state, meter.name))
  wide = widen_to_gaps(state, site, all_stints, window)
  var tracks = List<Track>(), gaps = List<List<Span>>(), roughness = List<List<Roughness>>()
  var overlays = List<Overlay>()
  for id, meter in site.meters {
    invariant tracks.size == gaps.size == overlays.size == roughness.size == id
    invariant every done, track in tracks {
      track.window == wide
        and accounts_for(
          track.spans + gaps[done],
          window,
          all_stints[done],
          state.history(site.meters[done].name),
        )
    }

    invariant every done, each in overlays {
      each.follows(state, site.meters[done], wide, tracks[done].spans + gaps[done])
    }

    (track, own_gaps, own_roughness) = read_meter(state, site, meter, all_stints[id], window, wide)
    overlays.push(Overlay(state, meter, track, own_gaps))
    tracks.push(track)
    gaps.push(own_gaps)
    roughness.push(own_roughness)
  }

  spec unfilled = tracks
  fill_gaps(site, edit tracks, overlays, wide, gaps)

  margin = wide.index_of(window.start)
  prove every id, each in tracks {
    is_aligned(
      each.flows()[margin..margin + window.size],
      window,
      all_stints[id],
      state.history(site.meters[id].name),
    )
  } by {
    alignment.reordered_spans_account(
      window,
      each.spans,
      unfilled[id].spans + gaps[id],
      all_stints[id],
      state.history(site.meters[id].name),
    )
    part_follows_spans(each, margin, window)
  }

  prove every id, each in tracks {
    overlays[id].fits(state, site.meters[id], each, margin, window)
  } by {
    overlay.fits_part(
      overlays[id],
      state,
      site.meters[id],
      unfilled[id].spans + gaps[id],
      each,
      margin,
      window,
    )
  }

  Sheet { window, margin, tracks, overlays, roughness, stints: proof_only(all_stints) }
}

fn stints_of(state: State, meter: MeterName) -> List<Stint> {
  claim are_stints_of(result, state, meter)

  stints.all_of(state.faults(meter))
}

spec fn are_stints_of(all: [Stint], state: State, meter: MeterName) -> Bool {
  are_a_chain(all) and every replacement: Replacement {
    state.is_in_force(meter, :replaced(replacement))
      == any stint in all { stint.until == replacement }
  }
}

// Spreads a meter's energy over the wide window, and returns the gaps that are left to fill, and
// how rough the report's own periods are.
fn read_meter(
  state: State,
  site: Site,
  meter: Meter,
  own_stints: [Stint],
  window: Window,
  wide: Window,
) -> (Track, List<Span>, List<Roughness>) {
  proved require wide.start <= window.start
    and window.time_of(window.size) <= wide.time_of(wide.size)
  proved require are_a_chain(own_stints)
  spec sent = state.history(meter.name)
  claim result.0.window == wide and are_gaps(site, result.1)
  claim accounts_for(result.0.spans + result.1, window, own_stints, sent)
  claim is_marked(result.2, window, site.silent_after, own_stints, sent)

  rewiring = Rewiring(meter.kind, site.period, corrections.reversals(state.faults(meter.name)))
  var track = Track(wide, rewiring), gaps = List<Span>()
  var roughness = List.filled(window.size, Roughness.smooth)
  for at, stint in own_stints {
    invariant track.window == wide and are_gaps(site, gaps)
    invariant are_held(track.spans + gaps, own_stints[..at])
    invariant every done in 0..at {
      explains_stint(track.spans + gaps, window, own_stints[done], sent)
    }

    invariant is_marked(roughness, window, site.silent_after, own_stints[..at], sent)

    spec parts = track.spans + gaps
    spec marks = roughness
    read_stint(state, site, meter.name, stint, window, edit track, edit gaps, edit roughness)
    prove grows_in(stint, parts, track.spans + gaps)
    prove every done in 0..at {
      explains_stint(track.spans + gaps, window, own_stints[done], sent)
    } by {
      alignment.stays_explained(parts, track.spans + gaps, window, own_stints[done], stint, sent)
    }

    proof silences.marks_next_stint(
      marks, roughness, window, site.silent_after, own_stints, at, sent,
    )
  }

  proof alignment.stints_account(track.spans + gaps, window, own_stints, sent)
  (track, gaps, roughness)
}

// Puts the span from each of a stint's readings to the next in the track, or else among the gaps.
fn read_stint(
  state: State,
  site: Site,
  meter: MeterName,
  stint: Stint,
  window: Window,
  edit track: Track,
  edit gaps: List<Span>,
  edit roughness: List<Roughness>,
) {
  proved require track.window.start <= window.start
    and window.time_of(window.size) <= track.window.time_of(track.window.size)
  proved require roughness.size == window.size and are_gaps(site, gaps)
  proved require every span in track.spans + gaps { not stint.shares_time(span.start, span.end) }
  spec sent = state.history(meter)
  spec before = old track.spans + old gaps
  claim track.window == old track.window and are_gaps(site, gaps)
  claim grows_in(stint, before, track.spans + gaps)
  claim explains_stint(track.spans + gaps, window, stint, sent)
  claim adds_marks(old roughness, roughness, window, site.silent_after, sound_in(stint, sent))

  if not stint.reaches(track.window.start, track.window.end()) { return }

  var walk = Walk(state, meter, stint, track.window)
  loop {
    invariant adds_marks(old roughness, roughness, window, site.silent_after, walk.seen)
    invariant grows_in(stint, before, track.spans + gaps)
    invariant every each: Span {
      (track.spans + gaps).count_of(each)
        == before.count_of(each) + spans_of(walk.seen).count_of(each)
    }

    previous = walk.latest
    second = walk.next() else break
    first = previous else continue
    span = spans.between(first, second) else continue
    if span.seconds() > site.silent_after { silences.mark(edit roughness, window, span) }
    if is_gap(site, span.seconds()) { gaps.push(span) } else { track.add(span) }
  }

  proof alignment.excerpt_explains(track.spans + gaps, window, stint, walk.seen, sent)
  proof silences.excerpt_marks(
    old roughness,
    roughness,
    window,
    site.silent_after,
    walk.seen,
    walk.history,
  )
}

pub spec fn Sheet.meter_count(self) -> Int { @tracks.size }

// What a meter's registers say of each period, before any swap.
pub spec fn Sheet.reported(self, meter: Int) -> [Flow?] {
  track = @tracks.get(meter) else return []
  track.flows()[@margin..@margin + @window.size]
}

pub spec fn Sheet.is_reversed(self, meter: Int, index: Int) -> Bool {
  @overlays.get(meter) is some(own) and own.reversed.includes(@margin + index)
}

pub spec fn Sheet.is_absent(self, meter: Int, index: Int) -> Bool {
  @overlays.get(meter) is some(own) and own.absent.includes(@margin + index)
}

pub fn Sheet.flow(self, meter: MeterId, index: Size) -> Flow? {
  require index < @window.size
  claim is_real_flow(result, @reported(meter)[index], @is_reversed(meter, index))

  @overlays[meter].real_flow(@margin + index, @tracks[meter].flow(@margin + index))
}

// In a reversed period, import and export swap places and keep their label.
spec fn is_real_flow(real: Flow?, reported: Flow?, is_reversed: Bool) -> Bool {
  shown = reported else return real is none
  real is some(flow)
    and flow.source == shown.source
    and flow.imported == (if is_reversed { shown.exported } else { shown.imported })
    and flow.exported == (if is_reversed { shown.imported } else { shown.exported })
}

// Returns each meter's net in one period, from its own readings.
pub fn Sheet.own_nets(self, index: Size) -> List<Figure?> {
  require index < @window.size
  claim result.size == @meter_count() and every id, net in result {
    is_net_of(net, @reported(id)[index], @is_reversed(id, index))
  }

  nets_at(@tracks, @overlays, @margin + index)
}

spec fn is_net_of(net: Figure?, reported: Flow?, is_reversed: Bool) -> Bool {
  known = reported else return net is none
  net is some(figure)
    and figure.watt_hours
      == (if is_reversed {
        known.exported - known.imported
      } else {
        known.imported - known.exported
      })
    and figure.source == known.source
}

// Returns whether each meter is absent in one period.
pub fn Sheet.absent_meters(self, index: Size) -> List<Bool> {
  require index < @window.size
  claim every id, is_absent in result { is_absent == @is_absent(id, index) }

  absent_at(@overlays, @margin + index)
}

pub fn Sheet.is_always_absent(self, meter: MeterId) -> Bool {
  every index in 0..@window.size { @overlays[meter].absent.has(@margin + index) }
}

pub fn Sheet.is_always_silent(self, meter: MeterId) -> Bool {
  every index in 0..@window.size { @flow(meter, index) is none }
}

// Returns how one period lies among each meter's ended silences.
pub fn Sheet.own_roughness(self, index: Size) -> List<Roughness> {
  claim result.size == @roughness.size and every id, own in result { own == @roughness[id][index] }

  @roughness.map(periods => periods[index])
}

// Adds up a meter's net over the periods in which it wasn't silent.
pub fn Sheet.own_total(self, meter: MeterId) -> Total {
  var total = Total()
  for index in 0..@window.size {
    if @flow(meter, index) is some(flow) { total.add(flow.net()) }
  }

  total
}

// Works out one period. Balances aren't kept, since a report needs only one at a time.
pub fn Sheet.balance(self, site: Site, index: Size) -> Balance {
  claim result.absent == @absent_meters(index) and result.solves(site, @own_nets(index))
  claim result.loads == site.loads_at(@window.boundary(index))

  Balance(site, @own_nets(index), @absent_meters(index), site.loads_at(@window.boundary(index)))
}

// The balances of the first `count` periods, for claims about totals.
pub spec fn Sheet.balances(self, site: Site, count: Size) -> [Balance] {
  claim result.size <= count

  if count == 0 { return [] }
  earlier = @balances(site, count - 1)
  if @known_balance(site, count - 1) is some(last) { earlier + [last] } else { earlier }
}

// To a proof, this is none if working out the balance would overflow, which stops a report.
fn Sheet.known_balance(self, site: Site, index: Size) -> Balance? { @balance(site, index) }

fn nets_at(tracks: [Track], overlays: [Overlay], index: Size) -> List<Figure?> {
  List.filled_by(tracks.size, id => overlays[id].real_flow(index, tracks[id].flow(index))?.net())
}

fn absent_at(overlays: [Overlay], index: Size) -> List<Bool> {
  overlays.map(each => each.absent.has(index))
}

// ## Gaps

fn is_gap(site: Site, seconds: Int) -> Bool {
  site.silent_after < seconds <= max_gap_periods * site.period
}

spec fn are_gaps(site: Site, all: [Span]) -> Bool {
  every span in all {
    site.silent_after < span.end - span.start <= max_gap_periods * site.period
  }
}

// Gaps are filled in rounds, shortest first, since a long one's estimates may come from relatives
// that had short ones. Returns the most seconds that a gap has in each round, from last to first.
fn round_limits(site: Site) -> List<Int> {
  claim if site.silent_after < max_gap_periods * site.period {
    result.first() == max_gap_periods * site.period
  }

  claim every at, limit in result { (result.get(at + 1) else site.silent_after) <= limit }

  var limits = List<Int>(), limit = max_gap_periods * site.period
  while limit > site.silent_after {
    invariant (limits.first() else limit) == max_gap_periods * site.period

    limits.push(limit)
    limit /= 2
  }

  limits
}

// Takes in the whole of any gap that crosses an end of the window, and then of any from an earlier
// round that crosses the new ends. Otherwise a gap's figures would depend on how much of it a
// report happened to cover. The limits halve, so each end moves by at most twice the longest gap.
fn widen_to_gaps(state: State, site: Site, all_stints: [List<Stint>], window: Window) -> Window {
  claim result.has_at(result.index_of(window.start), window)

  var start = window.start, end = window.end()
  for limit in round_limits(site) {
    invariant start <= window.start and window.time_of(window.size) <= end

    so_far = window.covering(start, end)
    for id, meter in site.meters {
      invariant start <= window.start and window.time_of(window.size) <= end

      for edge in [so_far.start, so_far.end()] {
        // No gap crosses a replacement.
        stint = all_stints[id].first_where(each => each.surrounds(edge)) else continue
        var walk = Walk(state, meter.name, stint, Window { ..window, start: edge, size: 0 })
        first = walk.next() else continue
        second = walk.next() else continue
        if site.silent_after < second.time - first.time <= limit {
          start = min(start, first.time)
          end = max(end, second.time)
        }
      }
    }

    if window.covering(start, end) == so_far { break }
  }

  window.covering(start, end)
}

fn fill_gaps(
  site: Site,
  edit tracks: List<Track>,
  overlays: [Overlay],
  window: Window,
  gaps: [List<Span>],
) {
  proved require gaps.size == tracks.size and every own in gaps { are_gaps(site, own) }

  // Every gap is filled, once.
  claim tracks.size == gaps.size and every id, track in tracks {
    track.window == (old tracks)[id].window
      and is_permutation(track.spans, (old tracks)[id].spans + gaps[id])
  }

  limits = round_limits(site)
  var done: Int = site.silent_after
  for at, limit in reverse limits {
    invariant done == (limits.get(at) else site.silent_after)
    invariant tracks.size == gaps.size and every id, track in tracks {
      track.window == (old tracks)[id].window
        and has_filled(track.spans, (old tracks)[id].spans, gaps[id], done)
    }

    due = gaps.map(own => own.filter(gap => done < gap.seconds() <= limit))

    // A round's estimates are all made first, so that no gap depends on one that's about as long.
    estimates = estimate_gaps(site, tracks, overlays, window, due)
    add_gaps(site, edit tracks, overlays, due, estimates)
    done = limit
  }
}

spec fn has_filled(after: [Span], before: [Span], gaps: [Span], limit: Int) -> Bool {
  every span: Span {
    after.count_of(span)
      == before.count_of(span)
        + if span.end - span.start <= limit { gaps.count_of(span) } else { 0 }
  }
}

// What relatives say of the periods in one round's gaps.
data RoundEstimates {
  own: List<Estimates>,  // By meter.

  // By feeder and period, the net of a group of only buildings. A group may have hundreds, so this
  // isn't kept for each of them.
  combined: List<List<Int?>>,
}

fn estimate_gaps(
  site: Site,
  tracks: [Track],
  overlays: [Overlay],
  window: Window,
  gaps: [List<Span>],
) -> RoundEstimates {
  // Every meter may be listed in every period, so their ids are kept small.
  var silent_meters = List.filled(window.size, List<u16>())
  for meter, own_gaps in gaps {
    for gap in own_gaps {
      (first, last) = window.periods_reached(gap.start, gap.end)
      for index in first..=last { silent_meters[index].push(u16(meter)) }
    }
  }

  var own = List.filled(tracks.size, Estimates()), combined = List.filled(tracks.size, List<Int?>())
  for index, meters in silent_meters {
    if meters.is_empty() { continue }
    loads = site.loads_at(window.boundary(index))
    balance = Balance(site, nets_at(tracks, overlays, index), absent_at(overlays, index), loads)
    for meter in meters {
      net = balance.nets[meter] else continue
      reported = overlays[meter].reported_net(index, net.watt_hours)
      own[meter][index] = tracks[meter].left_over(index, reported)
    }

    for group in balance.groups {
      if group.meters.any(id => site.meters[id].kind is not :building) { continue }
      if group.meters.all(id => gaps[id].is_empty()) { continue }
      feeder = site.meters[group.meters[0]].parent else panic("a group is a feeder's branches")
      combined[feeder].grow_to(window.size, none)
      combined[feeder][index] = group.net.watt_hours
    }
  }

  RoundEstimates { own, combined }
}

// Returns the combined estimates for a meter's gaps, as though they were its own. A building is in
// its feeder's group in any period of a gap, unless it's absent.
fn RoundEstimates.combined_for(
  self,
  meter: Meter,
  track: Track,
  overlay: Overlay,
  gaps: [Span],
) -> Estimates {
  var estimates = Estimates()
  feeder = meter.parent else return estimates
  if meter.kind is not :building or @combined[feeder].is_empty() { return estimates }
  for gap in gaps {
    (first, last) = track.window.periods_reached(gap.start, gap.end)
    for index in first..=last {
      if overlay.absent.has(index) { continue }
      net = @combined[feeder][index] else continue
      estimates[index] = track.left_over(index, overlay.reported_net(index, net))
    }
  }

  estimates
}

fn add_gaps(
  site: Site,
  edit tracks: List<Track>,
  overlays: [Overlay],
  gaps: [List<Span>],
  estimates: RoundEstimates,
) {
  require gaps.size == tracks.size
  claim tracks.size == gaps.size and every id, track in tracks {
    track.window == (old tracks)[id].window and track.spans == (old tracks)[id].spans + gaps[id]
  }

  for id, edit track in tracks {
    combined = estimates.combined_for(site.meters[id], track, overlays[id], gaps[id])
    for gap in gaps[id] { track.add(gap, estimates.own[id], combined) }
  }
}
