// Fills ended silences so that they follow what the meters' relatives saw. It goes in rounds,
// shortest first, since a long silence's estimates may come from relatives that had short ones.
import ./balance { Balance }
import ./overlay { Overlay, absent_at, nets_at }
import ./revision { Estimates }
import ./site { Meter, Site }
import ./spans { Span }
import ./track { Track }
import ./window { Window }

// An ended silence is revisable if it lasts no more than this many periods. A report reads the
// whole of each one that it touches, so this bounds its size. A longer one is spread at a steady
// rate, before the first round.
const max_revisable_periods = 3_000

// The same in seconds.
pub fn longest_revisable(site: Site) -> Int { max_revisable_periods * site.period }

pub spec fn are_revisable(site: Site, all: [Span]) -> Bool {
  every span in all {
    site.silent_after < span.end - span.start <= max_revisable_periods * site.period
  }
}

// Returns the most seconds that a silence has in each round, from last to first.
pub fn limits(site: Site) -> List<Int> {
  claim if site.silent_after < longest_revisable(site) { result.first() == longest_revisable(site) }

  claim every at, limit in result { (result.get(at + 1) else site.silent_after) <= limit }

  var all = List<Int>(), limit = longest_revisable(site)
  while limit > site.silent_after {
    invariant (all.first() else limit) == longest_revisable(site)

    all.push(limit)
    limit /= 2
  }

  all
}

pub fn fill(
  site: Site,
  edit tracks: List<Track>,
  overlays: [Overlay],
  window: Window,
  revisable: [List<Span>],
) {
  proved require revisable.size == tracks.size
    and every own in revisable { are_revisable(site, own) }

  // Every silence is filled, once.
  claim tracks.size == revisable.size and every id, track in tracks {
    track.window == (old tracks)[id].window
      and is_permutation(track.spans, (old tracks)[id].spans + revisable[id])
  }

  all_limits = limits(site)
  var done: Int = site.silent_after
  for at, limit in reverse all_limits {
    invariant done == (all_limits.get(at) else site.silent_after)
    invariant tracks.size == revisable.size and every id, track in tracks {
      track.window == (old tracks)[id].window
        and has_filled(track.spans, (old tracks)[id].spans, revisable[id], done)
    }

    due = revisable.map(own => own.filter(silence => done < silence.seconds() <= limit))

    // A round's estimates are all made first, so no silence depends on one that's about as long.
    estimates = estimate_round(site, tracks, overlays, window, due)
    add_round(site, edit tracks, overlays, due, estimates)
    done = limit
  }
}

spec fn has_filled(after: [Span], before: [Span], revisable: [Span], limit: Int) -> Bool {
  every span: Span {
    after.count_of(span)
      == before.count_of(span)
        + if span.end - span.start <= limit { revisable.count_of(span) } else { 0 }
  }
}

// What relatives say of the periods in one round's silences.
data RoundEstimates {
  own: List<Estimates>,  // By meter.

  // By feeder and period, the net of a group of only buildings. A group may have hundreds, so this
  // isn't kept for each of them.
  combined: List<List<Int?>>,
}

fn estimate_round(
  site: Site,
  tracks: [Track],
  overlays: [Overlay],
  window: Window,
  due: [List<Span>],
) -> RoundEstimates {
  // Every meter may be listed in every period, so their ids are kept small.
  var silent_meters = List.filled(window.size, List<u16>())
  for meter, own_due in due {
    for silence in own_due {
      (first, last) = window.periods_reached(silence.start, silence.end)
      for index in first..=last { silent_meters[index].push(u16(meter)) }
    }
  }

  var own = List.filled(tracks.size, Estimates()), combined = List.filled(tracks.size, List<Int?>())
  for index, meters in silent_meters {
    if meters.is_empty() { continue }
    loads = site.loads_at(window.boundary(index))
    balance = Balance(site, nets_at(tracks, overlays, index), absent_at(overlays, index), loads)
    for meter in meters {
      net = balance.nets[meter] else continue
      reported = overlays[meter].reported_net(index, net.watt_hours)
      own[meter][index] = tracks[meter].left_over(index, reported)
    }

    for group in balance.groups {
      if group.meters.any(id => site.meters[id].kind is not :building) { continue }
      if group.meters.all(id => due[id].is_empty()) { continue }
      feeder = site.meters[group.meters[0]].parent else panic("a group is a feeder's branches")
      combined[feeder].grow_to(window.size, none)
      combined[feeder][index] = group.net.watt_hours
    }
  }

  RoundEstimates { own, combined }
}

// Returns the combined estimates for a meter's silences, as though they were its own. A building is
// in its feeder's group in any period of a silence, unless it's absent.
fn RoundEstimates.combined_for(
  self,
  meter: Meter,
  track: Track,
  overlay: Overlay,
  due: [Span],
) -> Estimates {
  var estimates = Estimates()
  feeder = meter.parent else return estimates
  if meter.kind is not :building or @combined[feeder].is_empty() { return estimates }
  for silence in due {
    (first, last) = track.window.periods_reached(silence.start, silence.end)
    for index in first..=last {
      if overlay.absent.has(index) { continue }
      net = @combined[feeder][index] else continue
      estimates[index] = track.left_over(index, overlay.reported_net(index, net))
    }
  }

  estimates
}

fn add_round(
  site: Site,
  edit tracks: List<Track>,
  overlays: [Overlay],
  due: [List<Span>],
  estimates: RoundEstimates,
) {
  require due.size == tracks.size
  claim tracks.size == due.size and every id, track in tracks {
    track.window == (old tracks)[id].window and track.spans == (old tracks)[id].spans + due[id]
  }

  for id, edit track in tracks {
    combined = estimates.combined_for(site.meters[id], track, overlays[id], due[id])
    for silence in due[id] { track.add(silence, estimates.own[id], combined) }
  }
}
