// The figures of every meter in every period of a window, for the reports to ask about.
import ./alignment { is_aligned }
import ./balance { Balance }
import ./figures { Figure, Flow, Total }
import ./history { are_stints_of }
import ./intake { Intake }
import ./overlay { Overlay, absent_at, is_marked_absent, is_marked_reversed, nets_at }
import ./readings { MeterName }
import ./rounds
import ./silences { Roughness, is_marked }
import ./site { MeterId, Site }
import ./state { State }
import ./stints { Stint, are_a_chain }
import ./track { Track, part_follows_spans }
import ./window { Window }

// The tracks have what the meters' registers say, and the overlays correct that. Both may begin
// `margin` periods before the window, and go on after it.
pub type Sheet {
  pub readonly window: Window,
  margin: Size,
  tracks: List<Track>,
  overlays: List<Overlay>,
  pub readonly roughness: List<List<Roughness>>,      // By meter, and then by the window's period.
  pub readonly stints: ProofOnly<List<List<Stint>>>,  // By meter.
}
  claim every track in @tracks { track.window.has_at(@margin, @window) }

pub fn Sheet.new(state: State, site: Site, window: Window) -> Sheet {
  claim result.window == window and result.meter_count() == site.meters.size

  // Each meter's history is cut at just those of its replacements that are in force.
  claim result.stints.size == site.meters.size
    and every id, meter in site.meters { are_stints_of(result.stints[id], state, meter.name) }

  // Every meter's periods add up to its saved readings, strays aside, and say how they're known.
  claim every id, meter in site.meters {
    is_aligned(result.reported(id), window, result.stints[id], state.history(meter.name))
  }

  // Every ended silence is noted in the periods that it overlaps, and no others are.
  claim result.roughness.size == site.meters.size and every id, meter in site.meters {
    is_marked(
      result.roughness[id],
      window,
      site.silent_after,
      result.stints[id],
      state.history(meter.name),
    )
  }

  // A meter is reversed in just the periods that begin in a range which says so. The same goes for
  // being absent, unless it's a feeder or has a figure of its own.
  claim every id, meter in site.meters {
    every index in 0..window.size {
      result.is_reversed(id, index) == is_marked_reversed(state, meter, window.time_of(index))
        and result.is_absent(id, index)
          == (is_marked_absent(state, meter, window.time_of(index))
            and result.reported(id)[index] is none)
    }
  }

  all_stints = site.meters.map(meter => history.stints_of(state, meter.name))
  var Intake { wide, tracks, overlays, revisable, roughness } =
    intake.read_all(state, site, all_stints, window)
  spec unfilled = tracks
  rounds.fill(site, edit tracks, overlays, wide, revisable)

  margin = wide.index_of(window.start)
  prove every id, each in tracks {
    is_aligned(
      each.flows()[margin..margin + window.size],
      window,
      all_stints[id],
      state.history(site.meters[id].name),
    )
  } by {
    alignment.reordered_spans_account(
      window,
      each.spans,
      unfilled[id].spans + revisable[id],
      all_stints[id],
      state.history(site.meters[id].name),
    )
    part_follows_spans(each, margin, window)
  }

  prove every id, each in tracks {
    overlays[id].fits(state, site.meters[id], each, margin, window)
  } by {
    overlay.fits_part(
      overlays[id],
      state,
      site.meters[id],
      unfilled[id].spans + revisable[id],
      each,
      margin,
      window,
    )
  }

  Sheet { window, margin, tracks, overlays, roughness, stints: proof_only(all_stints) }
}

pub spec fn Sheet.meter_count(self) -> Int { @tracks.size }

// What a meter's registers say of each period, before any swap.
pub spec fn Sheet.reported(self, meter: Int) -> [Flow?] {
  track = @tracks.get(meter) else return []
  track.flows()[@margin..@margin + @window.size]
}

pub spec fn Sheet.is_reversed(self, meter: Int, index: Int) -> Bool {
  @overlays.get(meter) is some(own) and own.reversed.includes(@margin + index)
}

pub spec fn Sheet.is_absent(self, meter: Int, index: Int) -> Bool {
  @overlays.get(meter) is some(own) and own.absent.includes(@margin + index)
}

pub fn Sheet.flow(self, meter: MeterId, index: Size) -> Flow? {
  require index < @window.size
  claim is_real_flow(result, @reported(meter)[index], @is_reversed(meter, index))

  @overlays[meter].real_flow(@margin + index, @tracks[meter].flow(@margin + index))
}

// In a reversed period, import and export swap places and keep their label.
spec fn is_real_flow(real: Flow?, reported: Flow?, is_reversed: Bool) -> Bool {
  shown = reported else return real is none
  real is some(flow)
    and flow.source == shown.source
    and flow.imported == (if is_reversed { shown.exported } else { shown.imported })
    and flow.exported == (if is_reversed { shown.imported } else { shown.exported })
}

// Returns each meter's net in one period, from its own readings.
pub fn Sheet.own_nets(self, index: Size) -> List<Figure?> {
  require index < @window.size
  claim result.size == @meter_count() and every id, net in result {
    is_net_of(net, @reported(id)[index], @is_reversed(id, index))
  }

  nets_at(@tracks, @overlays, @margin + index)
}

spec fn is_net_of(net: Figure?, reported: Flow?, is_reversed: Bool) -> Bool {
  known = reported else return net is none
  net is some(figure)
    and figure.watt_hours
      == (if is_reversed {
        known.exported - known.imported
      } else {
        known.imported - known.exported
      })
    and figure.source == known.source
}

// Returns whether each meter is absent in one period.
pub fn Sheet.absent_meters(self, index: Size) -> List<Bool> {
  require index < @window.size
  claim every id, is_absent in result { is_absent == @is_absent(id, index) }

  absent_at(@overlays, @margin + index)
}

pub fn Sheet.is_always_absent(self, meter: MeterId) -> Bool {
  every index in 0..@window.size { @overlays[meter].absent.has(@margin + index) }
}

pub fn Sheet.is_always_silent(self, meter: MeterId) -> Bool {
  every index in 0..@window.size { @flow(meter, index) is none }
}

// Returns how one period lies among each meter's ended silences.
pub fn Sheet.own_roughness(self, index: Size) -> List<Roughness> {
  claim result.size == @roughness.size and every id, own in result { own == @roughness[id][index] }

  @roughness.map(periods => periods[index])
}

// Adds up a meter's net over the periods in which it wasn't silent.
pub fn Sheet.own_total(self, meter: MeterId) -> Total {
  var total = Total()
  for index in 0..@window.size {
    if @flow(meter, index) is some(flow) { total.add(flow.net()) }
  }

  total
}

// Works out one period. Balances aren't kept, since a report needs only one at a time.
pub fn Sheet.balance(self, site: Site, index: Size) -> Balance {
  claim result.absent == @absent_meters(index) and result.solves(site, @own_nets(index))
  claim result.loads == site.loads_at(@window.boundary(index))

  Balance(site, @own_nets(index), @absent_meters(index), site.loads_at(@window.boundary(index)))
}

// The same, as it would be if these meters were reversed as well.
pub fn Sheet.balance_if_reversed(self, site: Site, index: Size, meters: [MeterId]) -> Balance {
  var own = @own_nets(index)
  for meter in meters {
    if edit own[meter] is some(net) { net.watt_hours = -net.watt_hours }
  }

  Balance(site, own, @absent_meters(index), site.loads_at(@window.boundary(index)))
}

// The balances of the first `count` periods, for claims about totals.
pub spec fn Sheet.balances(self, site: Site, count: Size) -> [Balance] {
  claim result.size <= count

  if count == 0 { return [] }
  earlier = @balances(site, count - 1)
  if @known_balance(site, count - 1) is some(last) { earlier + [last] } else { earlier }
}

// To a proof, this is none if working out the balance would overflow, which stops a report.
fn Sheet.known_balance(self, site: Site, index: Size) -> Balance? { @balance(site, index) }
