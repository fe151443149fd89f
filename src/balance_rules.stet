// What deduction has to give, for balance.stet's claims. `own` has the figures from each meter's
// own readings, `below` adds those from its branches, and `nets` adds those from its parent.
part of balance

pub spec fn Balance.solves(self, site: Site, own: [Figure?]) -> Bool {
  @absent.size == @loads.size == own.size
    and only_fills_in(own, @nets)
    and only_fills_in(own, @from_below)
    and is_summed_upward(site, own, @absent, @loads, @from_below)
    and only_fills_in(@from_below, @nets)
    and is_shared_downward(site, @from_below, @absent, @loads, @nets)
    and are_groups(site, @from_below, @absent, @loads, @nets, @groups)
    and are_distinct(@groups)
}

spec fn is_known(nets: [Figure?], id: Int) -> Bool { 0 <= id < nets.size and nets[id] is not none }

spec fn amount(nets: [Figure?], id: Int) -> Int {
  if 0 <= id < nets.size and nets[id] is some(net) { net.watt_hours } else { 0 }
}

// Adds up those of the meters that have a figure.
spec fn total_of(nets: [Figure?], meters: [MeterId]) -> Int { meters.sum(id => amount(nets, id)) }

// A meter is unknown if it has no figure, and yet was connected.
spec fn is_missing(nets: [Figure?], absent: [Bool], id: Int) -> Bool {
  not is_known(nets, id) and absent.get(id) != true
}

spec fn unknown_of(nets: [Figure?], absent: [Bool], meters: [MeterId]) -> [MeterId] {
  meters.filter(id => is_missing(nets, absent, id))
}

// A meter's own figure is never replaced, and any other figure is marked as deduced.
spec fn only_fills_in(before: [Figure?], after: [Figure?]) -> Bool {
  after.size == before.size and every id in 0..before.size {
    after[id] == before[id] or (before[id] is none and after[id]?.source == :deduced)
  }
}

// A silent meter gets a figure from below just when it's a feeder whose branches all have one or
// are absent, and that figure is their sum plus its load.
spec fn is_summed_upward(
  site: Site,
  own: [Figure?],
  absent: [Bool],
  loads: [Int],
  below: [Figure?],
) -> Bool {
  below.size == loads.size == site.meters.size and every id, meter in site.meters {
    is_known(own, id) or is_sum_of_branches(meter, loads[id], below, absent, below[id])
  }
}

spec fn is_sum_of_branches(
  meter: Meter,
  load: Int,
  nets: [Figure?],
  absent: [Bool],
  net: Figure?,
) -> Bool {
  if meter.kind is :feeder and meter.branches.all(branch => not is_missing(nets, absent, branch)) {
    net is some(sum) and sum.watt_hours == total_of(nets, meter.branches) + load
  } else {
    net is none
  }
}

// A meter that's still unknown can get a figure only from its parent.
spec fn is_shared_downward(
  site: Site,
  below: [Figure?],
  absent: [Bool],
  loads: [Int],
  nets: [Figure?],
) -> Bool {
  nets.size == below.size == loads.size == site.meters.size and every id, meter in site.meters {
    feeds_branches(meter, nets[id], loads[id], below, absent, nets)
      and (meter.parent is not none or nets[id] == below[id])
  }
}

// The lone unknown branch of a feeder with a known supply gets exactly what balances it. No other
// unknown branch gets a figure of its own.
spec fn feeds_branches(
  meter: Meter,
  supply: Figure?,
  load: Int,
  below: [Figure?],
  absent: [Bool],
  nets: [Figure?],
) -> Bool {
  unknown = unknown_of(below, absent, meter.branches)
  if meter.kind is :feeder and supply is some(net) and unknown.size == 1 {
    is_known(nets, unknown[0])
      and (every branch in meter.branches {
        branch == unknown[0] or is_known(nets, branch) == is_known(below, branch)
      })
      and total_of(below, meter.branches) + amount(nets, unknown[0]) + load == net.watt_hours
  } else {
    every branch in meter.branches { is_known(nets, branch) == is_known(below, branch) }
  }
}

// Each feeder that needs a group has one, and there are no others.
spec fn are_groups(
  site: Site,
  below: [Figure?],
  absent: [Bool],
  loads: [Int],
  nets: [Figure?],
  groups: [Group],
) -> Bool {
  nets.size == loads.size == site.meters.size
    and (every group in groups {
      any id, meter in site.meters {
        is_group_of(meter, nets[id], loads[id], below, absent, group)
      }
    })
    and every id, meter in site.meters {
      if needs_group(meter, nets[id], below, absent) {
        any group in groups {
          is_group_of(meter, nets[id], loads[id], below, absent, group)
        }
      }
    }
}

// No estimate is counted twice.
spec fn are_distinct(groups: [Group]) -> Bool {
  every later, group in groups {
    every earlier in 0..later { groups[earlier].meters != group.meters }
  }
}

spec fn needs_group(meter: Meter, supply: Figure?, below: [Figure?], absent: [Bool]) -> Bool {
  meter.kind is :feeder
    and supply is not none
    and unknown_of(below, absent, meter.branches).size >= 2
}

// A group has all of a feeder's unknown branches, and exactly what balances that feeder.
spec fn is_group_of(
  meter: Meter,
  supply: Figure?,
  load: Int,
  below: [Figure?],
  absent: [Bool],
  group: Group,
) -> Bool {
  needs_group(meter, supply, below, absent)
    and group.meters == unknown_of(below, absent, meter.branches)
    and group.net.source is :deduced
    and supply is some(net)
    and total_of(below, meter.branches) + group.net.watt_hours + load == net.watt_hours
}

// There's a remainder just when a meter and its branches all have figures, absent branches aside.
// It's their exact difference less the load, and has the weakest of their sources.
spec fn is_remainder(
  rest: Figure?,
  nets: [Figure?],
  absent: [Bool],
  meter: MeterId,
  branches: [MeterId],
  load: Int,
) -> Bool {
  members = [meter] + branches
  is_whole = is_known(nets, meter) and branches.all(id => not is_missing(nets, absent, id))
  figure = rest else return not is_whole
  is_whole
    and figure.watt_hours == amount(nets, meter) - total_of(nets, branches) - load
    and members.all(id => if is_known(nets, id) and nets[id] is some(net) {
      is_no_better(figure.source, net.source)
    } else {
      true
    })
    and members.any(id => is_known(nets, id) and nets[id]?.source == figure.source)
}

proof fn same_figures(before: [Figure?], after: [Figure?], absent: [Bool], meters: [MeterId]) {
  require every id in meters { before.get(id) == after.get(id) }
  claim total_of(before, meters) == total_of(after, meters)
  claim unknown_of(before, absent, meters) == unknown_of(after, absent, meters)
}
