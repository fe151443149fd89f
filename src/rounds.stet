// Fills ended silences so that they follow what the meters' relatives saw. It goes in rounds,
// shortest first, since a long silence's estimates may come from relatives that had short ones.
import ./findings { Findings }
import ./overlay { Overlay }
import ./site { Site }
import ./spans { Span }
import ./track { Track }
import ./window { Window }

// An ended silence is revisable if it lasts no more than this many periods. A report reads the
// whole of each one that it touches, so this bounds its size. A longer one is spread at a steady
// rate, before the first round.
const max_revisable_periods = 3_000

// The same in seconds.
pub fn longest_revisable(site: Site) -> Int { max_revisable_periods * site.period }

pub spec fn are_revisable(site: Site, all: [Span]) -> Bool {
  every span in all {
    site.silent_after < span.end - span.start <= max_revisable_periods * site.period
  }
}

// Returns the most seconds that a silence has in each round, from last to first.
pub fn limits(site: Site) -> List<Int> {
  claim if site.silent_after < longest_revisable(site) { result.first() == longest_revisable(site) }
  claim every at, limit in result { (result.get(at + 1) else site.silent_after) <= limit }

  var all = List<Int>(), limit = longest_revisable(site)
  while limit > site.silent_after {
    invariant (all.first() else limit) == longest_revisable(site)

    all.push(limit)
    limit /= 2
  }

  all
}

pub fn fill(
  site: Site,
  edit tracks: List<Track>,
  overlays: [Overlay],
  window: Window,
  revisable: [List<Span>],
) {
  proved require revisable.size == tracks.size
    and every own in revisable { are_revisable(site, own) }

  // Every silence is filled, once.
  claim tracks.size == revisable.size and every id, track in tracks {
    track.window == (old tracks)[id].window
      and is_permutation(track.spans, (old tracks)[id].spans + revisable[id])
  }

  all_limits = limits(site)
  var done: Int = site.silent_after
  for at, limit in reverse all_limits {
    invariant done == (all_limits.get(at) else site.silent_after)
    invariant tracks.size == revisable.size and every id, track in tracks {
      track.window == (old tracks)[id].window
        and has_filled(track.spans, (old tracks)[id].spans, revisable[id], done)
    }

    due = revisable.map(own => own.filter(silence => done < silence.seconds() <= limit))
    fill_round(site, edit tracks, overlays, window, due)
    done = limit
  }
}

spec fn has_filled(after: [Span], before: [Span], revisable: [Span], limit: Int) -> Bool {
  every span: Span {
    after.count_of(span)
      == before.count_of(span)
        + if span.end - span.start <= limit { revisable.count_of(span) } else { 0 }
  }
}

fn fill_round(
  site: Site,
  edit tracks: List<Track>,
  overlays: [Overlay],
  window: Window,
  due: [List<Span>],
) {
  require due.size == tracks.size
  claim tracks.size == due.size and every id, track in tracks {
    track.window == (old tracks)[id].window and track.spans == (old tracks)[id].spans + due[id]
  }

  // The balances are all worked out first, so no silence depends on one that's about as long.
  var found = Findings(site, tracks, overlays, window, due)
  for id, edit track in tracks {
    estimates = found.take_estimates(site, id, track, overlays[id], due[id])
    for silence in due[id] { track.add(silence, estimates) }
  }
}
