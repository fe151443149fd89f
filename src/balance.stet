// One period across the whole tree. A feeder carries the sum of its branches and its load, so a
// silent meter can often be deduced from its relatives.
part balance_harms, balance_rules

import ./figures { Figure, is_no_better }
import ./site { Meter, MeterId, Site }

// Silent branches of one feeder, which nothing tells apart.
pub data Group { meters: List<MeterId>, net: Figure }

// A meter's net is none if neither its readings nor its relatives give it, or if it's absent.
pub type Balance {
  pub readonly nets: List<Figure?>,
  pub readonly groups: List<Group>,

  // The nets that owe nothing to a meter's parent or siblings.
  pub readonly from_below: List<Figure?>,

  // By meter. One that wasn't connected isn't silent, so nothing waits for its figure.
  pub readonly absent: List<Bool>,

  // By meter, the watt-hours that a feeder's unmetered load used. They're taken as exact.
  pub readonly loads: List<Int>,
}

// `own` has what each meter's own readings say.
pub fn Balance.new(
  site: Site,
  own: [Figure?],
  take absent: List<Bool>,
  take loads: List<Int>,
) -> Balance {
  require own.size == absent.size == loads.size == site.meters.size
  claim result.absent == old absent and result.loads == old loads and result.solves(site, own)

  // Work upward first, since a feeder's own branches say more about it than its siblings do.
  from_below = sum_upward(site, own, absent, loads)
  var nets = copy from_below
  groups = share_downward(site, edit nets, absent, loads)
  Balance { nets, groups, from_below, absent, loads }
}

fn sum_upward(site: Site, own: [Figure?], absent: [Bool], loads: [Int]) -> List<Figure?> {
  require own.size == absent.size == loads.size == site.meters.size
  claim only_fills_in(own, result) and is_summed_upward(site, own, absent, loads, result)

  var nets = copy own
  for id, meter in reverse site.meters {
    invariant every left in 0..id { nets[left] == own[left] }
    invariant every done in id..own.size {
      if own[done] is none {
        is_sum_of_branches(site.meters[done], loads[done], nets, absent, nets[done])
      }
    }

    if meter.kind is :feeder
        and nets[id] is none
        and meter.branches.all(branch => nets[branch] is not none or absent[branch]) {
      nets[id] = deduced(known_total(nets, meter.branches) + loads[id])
    }
  }

  nets
}

fn share_downward(
  site: Site,
  edit nets: List<Figure?>,
  absent: [Bool],
  loads: [Int],
) -> List<Group> {
  require nets.size == absent.size == loads.size == site.meters.size
  spec below = old nets
  claim only_fills_in(below, nets) and is_shared_downward(site, below, absent, loads, nets)
  claim are_groups(site, below, absent, loads, nets, result) and are_distinct(result)

  var groups = List<Group>()
  for id, meter in site.meters {
    invariant only_fills_in(below, nets)
    invariant every other, branch in site.meters {
      nets[other] == below[other] or (branch.parent is some(parent) and parent < id)
    }

    invariant every done in 0..id {
      feeds_branches(site.meters[done], nets[done], loads[done], below, absent, nets)
    }

    invariant are_distinct(groups)
    invariant every group in groups {
      any done in 0..id {
        is_group_of(site.meters[done], nets[done], loads[done], below, absent, group)
      }
    }

    invariant every done in 0..id {
      if needs_group(site.meters[done], nets[done], below, absent) {
        any group in groups {
          is_group_of(site.meters[done], nets[done], loads[done], below, absent, group)
        }
      }
    }

    if meter.kind is not :feeder { continue }
    net = nets[id] else continue
    supply = net.watt_hours - loads[id]
    spec before = nets
    proof same_figures(below, nets, absent, meter.branches)

    // allow(slow-guard): it only loops over the branches, which the call does anyway.
    if solve_feeder(supply, meter.branches, edit nets, absent) is some(group) { groups.push(group) }
    prove every other, branch in site.meters { branch.parent == id or nets[other] == before[other] }
    prove every done in 0..=id { nets[done] == before[done] }
    prove feeds_branches(meter, nets[id], loads[id], below, absent, nets)
  }

  groups
}

// Returns what a building consumed itself.
pub fn Balance.used(self, site: Site, building: MeterId) -> Figure? {
  require building < site.meters.size
  claim is_remainder(result, @nets, @absent, building, site.meters[building].branches, load: 0)

  remainder(@nets, @absent, building, site.meters[building].branches, load: 0)
}

// Returns what a feeder lost. That's none if the feeder's balance was used to deduce one of its
// meters, since it would then come out as zero whatever had happened.
pub fn Balance.loss(self, site: Site, feeder: MeterId) -> Figure? {
  require feeder < site.meters.size and feeder < @from_below.size and feeder < @loads.size
  spec has_own_figure = @from_below[feeder] is some(net) and net.source is not :deduced
  spec has_branches =
    site.meters[feeder].branches.all(id => not is_missing(@from_below, @absent, id))
  claim (result is not none) == (has_own_figure and has_branches)
  claim if has_own_figure {
    is_remainder(result, @from_below, @absent, feeder, site.meters[feeder].branches, @loads[feeder])
  }

  if @is_summed(feeder) { return none }
  remainder(@from_below, @absent, feeder, site.meters[feeder].branches, @loads[feeder])
}

// Whether a meter is a silent feeder that was deduced from its branches.
pub fn Balance.is_summed(self, meter: MeterId) -> Bool { @from_below[meter]?.source == :deduced }

// Returns what a meter's own readings say.
pub fn Balance.own_net(self, meter: MeterId) -> Figure? {
  if @is_summed(meter) { none } else { @from_below[meter] }
}

// Returns the meters in a feeder's balance: itself, its branches, and the branches that stand in
// for a silent sub-feeder, at any depth.
pub fn Balance.members(self, site: Site, feeder: MeterId) -> List<MeterId> {
  require feeder < site.meters.size == @from_below.size
  claim every id in result { id < site.meters.size }
  claim every id, meter in site.meters {
    result.has(id)
      == (id == feeder
        or (meter.parent is some(parent)
          and result.has(parent)
          and (parent == feeder or @is_summed(parent))))
  }

  var members = [feeder] + site.meters[feeder].branches, done = 1
  while members.get(done) is some(meter) {
    invariant every id in members[..done] {
      if id == feeder or @is_summed(id) {
        every branch in site.meters[id].branches { members.has(branch) }
      }
    }

    invariant every id in members {
      id == feeder
        or (site.meters[id].parent is some(parent)
          and members.has(parent)
          and (parent == feeder or @is_summed(parent)))
    }

    if @is_summed(meter) { members.extend(site.meters[meter].branches) }
    done += 1
  }

  members
}

// Returns what entered a meter and didn't go to its branches or its load, or none if any of them is
// unknown.
fn remainder(
  nets: [Figure?],
  absent: [Bool],
  meter: MeterId,
  branches: [MeterId],
  load: Int,
) -> Figure? {
  require meter < nets.size == absent.size and branches.all(branch => branch < nets.size)
  claim is_remainder(result, nets, absent, meter, branches, load)

  supply = try nets[meter]
  var source = supply.source
  for branch in branches {
    if nets[branch] is some(net) {
      source = figures.weaker(source, net.source)
    } else if not absent[branch] {
      return none
    }
  }

  Figure { watt_hours: supply.watt_hours - known_total(nets, branches) - load, source }
}

// `supply` is a feeder's net less its load. Gives what the other branches leave of that to the
// silent ones. A lone one gets it as its own figure, and several are returned as a group.
fn solve_feeder(
  supply: Int,
  branches: [MeterId],
  edit nets: List<Figure?>,
  absent: [Bool],
) -> Group? {
  require nets.size == absent.size and branches.all(branch => branch < nets.size)
  spec before = old nets
  spec unknown = branches.filter(branch => before[branch] is none and not absent[branch])
  spec explained = branches.sum(branch => before[branch]?.watt_hours else 0)
  claim only_fills_in(before, nets)

  // A lone silent branch gets exactly what balances the feeder.
  claim if unknown.size == 1 {
    nets[unknown[0]] is some(net) and explained + net.watt_hours == supply
  }

  // Nothing else gets a figure of its own.
  claim every id in 0..nets.size { nets[id] == before[id] or unknown == [id] }

  // Two or more get one estimate between them, which balances the feeder.
  claim (result is not none) == (unknown.size >= 2)
  claim if result is some(group) {
    group.meters == unknown
      and explained + group.net.watt_hours == supply
      and group.net.source is :deduced
  }

  silent = branches.filter(branch => nets[branch] is none and not absent[branch])
  rest = deduced(supply - known_total(nets, branches))
  if silent.size == 1 { nets[silent[0]] = rest }
  if silent.size >= 2 { Group { meters: silent, net: rest } } else { none }
}

fn known_total(nets: [Figure?], meters: [MeterId]) -> Int {
  meters.sum(id => nets[id]?.watt_hours else 0)
}

fn deduced(watt_hours: Int) -> Figure { Figure { watt_hours, source: :deduced } }
