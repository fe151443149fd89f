// What the balances say of the meters whose silences are due in one round. In each period, such a
// meter may have an estimate of its own, or share its group's, but never both.
import ./balance { Balance, Group }
import ./overlay { Overlay, absent_at, nets_at }
import ./periods { PeriodSet }
import ./revision { Estimate, Estimates, Scope }
import ./site { MeterId, Site }
import ./spans { Span }
import ./track { Track }
import ./window { Window }

// A group may have hundreds of meters, so its net is kept once, and not for each of them.
pub type Findings {
  own: List<Estimates>,        // By meter.
  grouped: List<PeriodSet>,    // By meter, when it was in a group that caps it.
  combined: List<List<Int?>>,  // By feeder and period, the net of that group.
}

// `due` has each meter's silences for the round, which its track doesn't have yet.
pub fn Findings.new(
  site: Site,
  tracks: [Track],
  overlays: [Overlay],
  window: Window,
  due: [List<Span>],
) -> Findings {
  var findings = Findings {
    own: List.filled(tracks.size, Estimates()),
    grouped: List.filled(tracks.size, PeriodSet.empty()),
    combined: List.filled(tracks.size, List<Int?>()),
  }

  var silent_meters = meters_by_period(window, due)
  for index, edit listed in silent_meters {
    meters = replace(edit listed, [])  // This frees each list once it has been used.
    if meters.is_empty() { continue }
    loads = site.loads_at(window.boundary(index))
    balance = Balance(site, nets_at(tracks, overlays, index), absent_at(overlays, index), loads)
    for meter in meters {
      net = balance.nets[meter]?.watt_hours else continue
      findings.own[meter][index] = estimate_of(tracks[meter], overlays[meter], index, net, :own)
    }

    for group in balance.groups {
      is_due = group.meters.any(id => not due[id].is_empty())
      if is_due and can_cap(site, group) { findings.add_group(site, window, index, group) }
    }
  }

  findings
}

// Every meter may be listed in every period, so their ids are kept small.
fn meters_by_period(window: Window, due: [List<Span>]) -> List<List<u16>> {
  var meters = List.filled(window.size, List<u16>())
  for meter, silences in due {
    for silence in silences {
      (first, last) = window.periods_reached(silence.start, silence.end)
      for index in first..=last { meters[index].push(u16(meter)) }
    }
  }

  meters
}

// Any other kind of meter may supply the buildings, which could then use more than the group's net.
fn can_cap(site: Site, group: Group) -> Bool {
  group.meters.all(id => site.meters[id].kind is :building)
}

fn Findings.add_group(edit self, site: Site, window: Window, index: Size, group: Group) {
  for meter in group.meters { @grouped[meter].add(index) }

  feeder = feeder_of(site, group.meters[0])
  @combined[feeder].grow_to(window.size, none)
  @combined[feeder][index] = group.net.watt_hours
}

// Hands over a meter's estimates for its silences. Its track mustn't have any of those yet.
pub fn Findings.take_estimates(
  edit self,
  site: Site,
  meter: MeterId,
  track: Track,
  overlay: Overlay,
  silences: [Span],
) -> Estimates {
  var estimates = replace(edit @own[meter], Estimates())
  for silence in silences {
    (first, last) = track.window.periods_reached(silence.start, silence.end)
    for index in first..=last {
      if not @grouped[meter].has(index) { continue }
      net = @combined[feeder_of(site, meter)][index] else panic("a group's net is kept with it")
      estimates[index] = estimate_of(track, overlay, index, net, :combined)
    }
  }

  estimates
}

fn feeder_of(site: Site, member: MeterId) -> MeterId {
  site.meters[member].parent else panic("a group is a feeder's branches")
}

// Turns a whole period's real net into what a meter's registers would show for the silent part.
fn estimate_of(track: Track, overlay: Overlay, index: Size, net: Int, scope: Scope) -> Estimate {
  track.left_over(index, overlay.reported_net(index, net), scope)
}
