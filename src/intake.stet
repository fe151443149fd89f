// Reads every meter's history into a track. Energy is spread at a steady rate, except in the ended
// silences that can be revised, which are set aside for rounds.stet to fill.
import ./alignment { accounts_for, are_held, explains_stint, grows_in, spans_of }
import ./corrections
import ./history { Walk }
import ./overlay { Overlay }
import ./periods
import ./readings { MeterName }
import ./rounds { are_revisable }
import ./silences { Roughness, adds_marks, is_marked }
import ./site { Meter, Site }
import ./spans { Span }
import ./spread { Spread }
import ./state { State }
import ./stints { Stint, are_a_chain }
import ./strays { sound_in }
import ./track { Track }
import ./window { Window }

// Each list goes by meter.
pub data Intake {
  wide: Window,  // That of the tracks and the overlays, which takes in the report's own.
  tracks: List<Track> = [],
  overlays: List<Overlay> = [],
  revisable: List<List<Span>> = [],       // The ended silences that the tracks don't have yet.
  roughness: List<List<Roughness>> = [],  // For just the report's own periods.
}

pub fn read_all(state: State, site: Site, all_stints: [List<Stint>], window: Window) -> Intake {
  proved require all_stints.size == site.meters.size
    and every own in all_stints { are_a_chain(own) }
  claim result.wide.has_at(result.wide.index_of(window.start), window)
  claim result.has_read(site.meters.size, state, site, all_stints, window)

  wide = widen(state, site, all_stints, window)
  var all = Intake { wide }
  for id, meter in site.meters {
    invariant all.wide == wide and all.has_read(id, state, site, all_stints, window)

    reversed = periods.runs_of(wide, corrections.reversals(state.faults(meter.name)))
    var track = Track(wide, Spread(meter.kind, wide, reversed))
    (revisable, roughness) = read_meter(state, site, meter.name, all_stints[id], window, edit track)
    all.overlays.push(Overlay(state, meter, reversed, track, revisable))
    all.tracks.push(track)
    all.revisable.push(revisable)
    all.roughness.push(roughness)
  }

  all
}

// It has all of the history and the corrections of the first `count` meters.
pub spec fn Intake.has_read(
  self,
  count: Int,
  state: State,
  site: Site,
  all_stints: [List<Stint>],
  window: Window,
) -> Bool {
  @tracks.size == @overlays.size == @revisable.size == @roughness.size == count
    and count <= site.meters.size == all_stints.size
    and every id, track in @tracks {
      sent = state.history(site.meters[id].name)
      track.window == @wide
        and are_revisable(site, @revisable[id])
        and accounts_for(track.spans + @revisable[id], window, all_stints[id], sent)
        and @overlays[id].follows(state, site.meters[id], @wide, track.spans + @revisable[id])
        and is_marked(@roughness[id], window, site.silent_after, all_stints[id], sent)
    }
}

// Takes in the whole of any revisable silence that crosses an end of the window, and then of any
// from an earlier round that crosses the new ends. Otherwise a silence's figures would depend on
// how much of it a report happened to cover. The rounds' limits halve, so each end moves by at most
// twice the longest.
fn widen(state: State, site: Site, all_stints: [List<Stint>], window: Window) -> Window {
  claim result.has_at(result.index_of(window.start), window)

  var start = window.start, end = window.end()
  for limit in rounds.limits(site) {
    invariant start <= window.start and window.time_of(window.size) <= end

    so_far = window.covering(start, end)
    for id, meter in site.meters {
      for edge in [so_far.start, so_far.end()] {
        // No silence crosses a replacement.
        stint = all_stints[id].first_where(each => each.surrounds(edge)) else continue
        var walk = Walk(state, meter.name, stint, Window { ..window, start: edge, size: 0 })
        first = walk.next() else continue
        second = walk.next() else continue
        if site.silent_after < second.time - first.time <= limit {
          start = min(start, first.time)
          end = max(end, second.time)
        }
      }
    }

    if window.covering(start, end) == so_far { break }
  }

  window.covering(start, end)
}

// Reads a meter into an empty track. Returns its revisable silences, and how rough the report's own
// periods are.
fn read_meter(
  state: State,
  site: Site,
  meter: MeterName,
  own_stints: [Stint],
  window: Window,
  edit track: Track,
) -> (List<Span>, List<Roughness>) {
  proved require track.window.start <= window.start
    and window.time_of(window.size) <= track.window.time_of(track.window.size)
  proved require track.spans.is_empty() and are_a_chain(own_stints)
  spec sent = state.history(meter)
  claim track.window == old track.window and are_revisable(site, result.0)
  claim accounts_for(track.spans + result.0, window, own_stints, sent)
  claim is_marked(result.1, window, site.silent_after, own_stints, sent)

  var revisable = List<Span>()
  var roughness = List.filled(window.size, Roughness.smooth)
  for at, stint in own_stints {
    invariant track.window == old track.window and are_revisable(site, revisable)
    invariant are_held(track.spans + revisable, own_stints[..at])
    invariant every done in 0..at {
      explains_stint(track.spans + revisable, window, own_stints[done], sent)
    }

    invariant is_marked(roughness, window, site.silent_after, own_stints[..at], sent)

    spec parts = track.spans + revisable
    spec marks = roughness
    read_stint(state, site, meter, stint, window, edit track, edit revisable, edit roughness)
    prove grows_in(stint, parts, track.spans + revisable)
    prove every done in 0..at {
      explains_stint(track.spans + revisable, window, own_stints[done], sent)
    } by {
      alignment.stays_explained(
        parts,
        track.spans + revisable,
        window,
        own_stints[done],
        stint,
        sent,
      )
    }

    proof silences.marks_next_stint(
      marks, roughness, window, site.silent_after, own_stints, at, sent,
    )
  }

  proof alignment.stints_account(track.spans + revisable, window, own_stints, sent)
  (revisable, roughness)
}

// Puts the span from each of a stint's readings to the next in the track, or else in `revisable`.
fn read_stint(
  state: State,
  site: Site,
  meter: MeterName,
  stint: Stint,
  window: Window,
  edit track: Track,
  edit revisable: List<Span>,
  edit roughness: List<Roughness>,
) {
  proved require track.window.start <= window.start
    and window.time_of(window.size) <= track.window.time_of(track.window.size)
  proved require roughness.size == window.size and are_revisable(site, revisable)
  proved require every span in track.spans + revisable {
    not stint.shares_time(span.start, span.end)
  }

  spec sent = state.history(meter)
  spec before = old track.spans + old revisable
  claim track.window == old track.window and are_revisable(site, revisable)
  claim grows_in(stint, before, track.spans + revisable)
  claim explains_stint(track.spans + revisable, window, stint, sent)
  claim adds_marks(old roughness, roughness, window, site.silent_after, sound_in(stint, sent))

  if not stint.reaches(track.window.start, track.window.end()) { return }

  var walk = Walk(state, meter, stint, track.window)
  loop {
    invariant adds_marks(old roughness, roughness, window, site.silent_after, walk.seen)
    invariant grows_in(stint, before, track.spans + revisable)
    invariant every each: Span {
      (track.spans + revisable).count_of(each)
        == before.count_of(each) + spans_of(walk.seen).count_of(each)
    }

    previous = walk.latest
    second = walk.next() else break
    first = previous else continue
    span = spans.between(first, second) else continue
    is_silence = span.seconds() > site.silent_after
    if is_silence { silences.mark(edit roughness, window, span) }
    if is_silence and span.seconds() <= rounds.longest_revisable(site) {
      revisable.push(span)
    } else {
      track.add(span)
    }
  }

  proof alignment.excerpt_explains(track.spans + revisable, window, stint, walk.seen, sent)
  proof silences.excerpt_marks(
    old roughness,
    roughness,
    window,
    site.silent_after,
    walk.seen,
    walk.history,
  )
}
