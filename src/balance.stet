// One period across the whole tree. A feeder carries the sum of its branches, so a silent meter can
// often be deduced from its relatives.
import ./figures { Figure, is_no_better }
import ./site { MeterId, Site }

// Silent branches of one feeder, which nothing tells apart.
pub data Group { meters: List<MeterId>, net: Figure }

// A meter's net is none if neither its readings nor its relatives give it.
pub type Balance {
  pub readonly nets: List<Figure?>,
  pub readonly groups: List<Group>,
  from_below: List<Figure?>,  // The nets that owe nothing to a meter's parent or siblings.
}

// `own` has what each meter's own readings say.
pub fn Balance.new(site: Site, own: [Figure?]) -> Balance {
  require own.size == site.meters.size
  claim only_fills_in(own, result.nets)
  claim only_fills_in(own, result.from_below) and is_from_below(site, own, result.from_below)
  claim every group in result.groups { group.meters.size >= 2 and group.net.source is :deduced }

  // Work upward first, since a feeder's own branches say more about it than its siblings do.
  var nets = copy own
  for id, meter in reverse site.meters {
    if meter.kind is :feeder
        and nets[id] is none
        and meter.branches.all(branch => nets[branch] is not none) {
      nets[id] = deduced(known_total(nets, meter.branches))
    }
  }

  from_below = nets
  var groups = List<Group>()
  for id, meter in site.meters {
    if meter.kind is not :feeder { continue }
    supply = nets[id]?.watt_hours else continue

    // allow(slow-guard): it only loops over the branches, which the call does anyway.
    if solve_feeder(supply, meter.branches, edit nets) is some(group) { groups.push(group) }
  }

  Balance { nets, groups, from_below }
}

// Returns what a building consumed itself.
pub fn Balance.used(self, site: Site, building: MeterId) -> Figure? {
  remainder(@nets, building, site.meters[building].branches)
}

// Returns what a feeder lost. That's none if the feeder's balance was used to deduce one of its
// meters, since it would then come out as zero whatever had happened.
pub fn Balance.loss(self, site: Site, feeder: MeterId) -> Figure? {
  require feeder < site.meters.size and feeder < @from_below.size
  spec has_own_figure = @from_below[feeder] is some(net) and net.source is not :deduced
  spec has_branches = site.meters[feeder].branches.all(id => is_known(@from_below, id))
  claim (result is not none) == (has_own_figure and has_branches)

  if @from_below[feeder]?.source == :deduced { return none }
  remainder(@from_below, feeder, site.meters[feeder].branches)
}

// Returns what entered a meter and didn't leave by its branches, or none if any of them is unknown.
fn remainder(nets: [Figure?], meter: MeterId, branches: [MeterId]) -> Figure? {
  require meter < nets.size and branches.all(branch => branch < nets.size)
  spec members = [meter] + branches
  claim (result is none) == members.any(id => nets[id] is none)
  claim if result is some(rest) {
    rest.watt_hours + branches.sum(id => nets[id]?.watt_hours else 0) == nets[meter]?.watt_hours
      and every id in members {
        nets[id] is some(net) and is_no_better(rest.source, net.source)
      }
  }

  supply = try nets[meter]
  var source = supply.source
  for branch in branches { source = figures.weaker(source, (try nets[branch]).source) }

  Figure { watt_hours: supply.watt_hours - known_total(nets, branches), source }
}

// A meter's own figure is never replaced, and any other figure is marked as deduced.
spec fn only_fills_in(before: [Figure?], after: [Figure?]) -> Bool {
  after.size == before.size and every id in 0..before.size {
    after[id] == before[id] or (before[id] is none and after[id]?.source == :deduced)
  }
}

spec fn is_known(nets: [Figure?], id: Int) -> Bool { 0 <= id < nets.size and nets[id] is not none }

// The only silent meters that have a figure are feeders whose branches all have one.
spec fn is_from_below(site: Site, own: [Figure?], nets: [Figure?]) -> Bool {
  every id, meter in site.meters {
    if not is_known(own, id) and is_known(nets, id) {
      meter.kind is :feeder and meter.branches.all(branch => is_known(nets, branch))
    }
  }
}

// Gives what a feeder's other branches leave of its supply to its silent ones. A lone one gets it
// as its own figure, and several are returned as a group.
fn solve_feeder(supply: Int, branches: [MeterId], edit nets: List<Figure?>) -> Group? {
  require branches.all(branch => branch < nets.size)
  spec before = old nets
  spec unknown = branches.filter(branch => before[branch] is none)
  spec explained = branches.sum(branch => before[branch]?.watt_hours else 0)
  claim only_fills_in(before, nets)

  // A lone silent branch gets exactly what balances the feeder.
  claim if unknown.size == 1 {
    nets[unknown[0]] is some(net) and explained + net.watt_hours == supply
  }

  // Nothing else gets a figure of its own.
  claim every id in 0..nets.size { nets[id] == before[id] or unknown == [id] }

  // Two or more get one estimate between them, which balances the feeder.
  claim (result is not none) == (unknown.size >= 2)
  claim if result is some(group) {
    group.meters == unknown
      and explained + group.net.watt_hours == supply
      and group.net.source is :deduced
  }

  silent = branches.filter(branch => nets[branch] is none)
  rest = deduced(supply - known_total(nets, branches))
  if silent.size == 1 { nets[silent[0]] = rest }
  if silent.size >= 2 { Group { meters: silent, net: rest } } else { none }
}

fn known_total(nets: [Figure?], meters: [MeterId]) -> Int {
  meters.sum(id => nets[id]?.watt_hours else 0)
}

fn deduced(watt_hours: Int) -> Figure { Figure { watt_hours, source: :deduced } }
