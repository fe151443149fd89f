// What deduction must never do to the manager. These say nothing of how it works, so they'd catch a
// mistake that balance_rules.stet shared with the code.
part of balance

// Suppose that no feeder loses anything beyond its load, that the meters which report are right,
// and that nothing flows through absent ones. Then whichever meters are silent, every figure and
// every combined estimate is what really flowed.
pub proof fn never_misleads(site: Site, own: [Figure?], absent: [Bool], loads: [Int], real: [Int]) {
  require own.size == absent.size == loads.size == real.size == site.meters.size
  require is_lossless(site, loads, real)
    and carry_nothing(absent, real)
    and every id in 0..own.size { is_right(own, real, id) }
  claim every id in 0..own.size { is_right(Balance(site, own, absent, loads).nets, real, id) }
  claim every group in Balance(site, own, absent, loads).groups {
    group.net.watt_hours == real_total(real, group.meters)
  }

  if Balance(site, own, absent, loads) returns solved {
    right_upward(site, own, absent, loads, solved.from_below, real, 0)
    right_downward(site, solved.from_below, absent, loads, solved.nets, real, own.size)
    prove every meter in site.meters {
      splits(solved.from_below, absent, real, meter.branches)
    } by {
      known_and_unknown(solved.from_below, absent, real, meter.branches)
    }
  }
}

// Suppose the same, except that one feeder loses `lost` on top of its load. Then whichever meters
// are silent, any loss that it's given is just that. So no load is in it, not even a sub-feeder's.
pub proof fn never_calls_a_load_a_loss(
  site: Site,
  own: [Figure?],
  absent: [Bool],
  loads: [Int],
  real: [Int],
  feeder: MeterId,
  lost: Int,
) {
  require own.size == absent.size == loads.size == real.size == site.meters.size
  require feeder < own.size and site.meters[feeder].kind is :feeder
  require every id in 0..own.size {
    loses(site, loads, real, id, if id == feeder { lost } else { 0 })
  }

  require carry_nothing(absent, real) and every id in 0..own.size { is_right(own, real, id) }
  claim if Balance(site, own, absent, loads) returns solved {
    if solved.loss(site, feeder) is some(loss) { loss.watt_hours == lost }
  }

  if Balance(site, own, absent, loads) returns solved {
    right_upward(site, own, absent, loads, solved.from_below, real, feeder + 1)
    known_and_unknown(solved.from_below, absent, real, site.meters[feeder].branches)
  }
}

// Of two silent buildings, roofs or batteries on one feeder, neither gets a figure of its own. If
// the feeder's supply is known, they share an estimate.
pub proof fn never_guesses_between(
  site: Site,
  own: [Figure?],
  absent: [Bool],
  loads: [Int],
  feeder: MeterId,
  first: MeterId,
  second: MeterId,
) {
  require site.meters.size == own.size == absent.size == loads.size
  require feeder < own.size and site.meters[feeder].kind is :feeder
  require first != second and every id in [first, second] {
    id < own.size
      and own[id] is none
      and not absent[id]
      and site.meters[id].parent == feeder
      and site.meters[id].kind is not :feeder
  }

  claim if Balance(site, own, absent, loads) returns solved {
    solved.nets[first] is none
      and solved.nets[second] is none
      and if solved.nets[feeder] is not none {
        any group in solved.groups { group.meters.has(first) and group.meters.has(second) }
      }
  }
}

// A feeder has no loss, not even of zero, while its own meter is silent, or while a silent
// building, roof or battery is on it.
pub proof fn never_vouches_for_itself(
  site: Site,
  own: [Figure?],
  absent: [Bool],
  loads: [Int],
  feeder: MeterId,
  silent: MeterId,
) {
  require site.meters.size == own.size == absent.size == loads.size
  require feeder < own.size and silent < own.size
  require own[silent] is none and not absent[silent]
  require silent == feeder
    or (site.meters[silent].parent == feeder and site.meters[silent].kind is not :feeder)
  claim if Balance(site, own, absent, loads) returns solved { solved.loss(site, feeder) is none }
}

// An absent building, roof or battery is never given a figure, or a share in an estimate.
pub proof fn never_bills_the_absent(
  site: Site,
  own: [Figure?],
  absent: [Bool],
  loads: [Int],
  meter: MeterId,
) {
  require site.meters.size == own.size == absent.size == loads.size
  require meter < own.size
  require absent[meter] and own[meter] is none and site.meters[meter].kind is not :feeder
  claim if Balance(site, own, absent, loads) returns solved {
    solved.nets[meter] is none and every group in solved.groups { not group.meters.has(meter) }
  }
}

spec fn carry_nothing(absent: [Bool], real: [Int]) -> Bool {
  every id, is_absent in absent {
    if is_absent { real.get(id) == 0 }
  }
}

spec fn real_total(real: [Int], meters: [MeterId]) -> Int { meters.sum(id => real.get(id) else 0) }

spec fn is_lossless(site: Site, loads: [Int], real: [Int]) -> Bool {
  every id in 0..site.meters.size { loses(site, loads, real, id, 0) }
}

// If a meter is a feeder, this much of what it carries goes to neither its branches nor its load.
spec fn loses(site: Site, loads: [Int], real: [Int], id: Int, lost: Int) -> Bool {
  if site.meters.get(id) is some(meter) and meter.kind is :feeder {
    real.get(id) is some(net)
      and loads.get(id) is some(load)
      and net == real_total(real, meter.branches) + load + lost
  }
}

spec fn is_right(nets: [Figure?], real: [Int], id: Int) -> Bool {
  if is_known(nets, id) { id < real.size and amount(nets, id) == real[id] }
}

// ## Lemmas

spec fn splits(nets: [Figure?], absent: [Bool], real: [Int], meters: [MeterId]) -> Bool {
  real_total(real, meters)
    == total_of(nets, meters) + real_total(real, unknown_of(nets, absent, meters))
}

proof fn known_and_unknown(nets: [Figure?], absent: [Bool], real: [Int], meters: [MeterId]) {
  require carry_nothing(absent, real) and every id in meters { is_right(nets, real, id) }
  claim splits(nets, absent, real, meters)
}

proof fn right_upward(
  site: Site,
  own: [Figure?],
  absent: [Bool],
  loads: [Int],
  below: [Figure?],
  real: [Int],
  from: Int,
) {
  require 0 <= from <= own.size and own.size == real.size == site.meters.size
  require every id in from..own.size { loses(site, loads, real, id, 0) }
  require carry_nothing(absent, real) and every id in 0..own.size { is_right(own, real, id) }
  require only_fills_in(own, below) and is_summed_upward(site, own, absent, loads, below)
  decreases own.size - from
  claim every id in from..own.size { is_right(below, real, id) }

  if from < own.size {
    right_upward(site, own, absent, loads, below, real, from + 1)
  }
}

proof fn right_downward(
  site: Site,
  below: [Figure?],
  absent: [Bool],
  loads: [Int],
  nets: [Figure?],
  real: [Int],
  count: Int,
) {
  require 0 <= count <= real.size == site.meters.size
  require is_lossless(site, loads, real)
    and carry_nothing(absent, real)
    and every id in 0..real.size { is_right(below, real, id) }
  require only_fills_in(below, nets) and is_shared_downward(site, below, absent, loads, nets)
  decreases count
  claim every id in 0..count { is_right(nets, real, id) }

  if count > 0 {
    right_downward(site, below, absent, loads, nets, real, count - 1)
    if site.meters[count - 1].parent is some(parent) {
      known_and_unknown(below, absent, real, site.meters[parent].branches)
    }
  }
}
