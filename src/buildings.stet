// Each building's totals over a window.
import ./balance { Balance, Group }
import ./figures { Figure, Total }
import ./sheet { Sheet }
import ./site { MeterId, Site }

// `net` is what passed the building's meter, and `used` what the building itself consumed.
// `periods` counts those in which it wasn't absent.
pub data Building { meter: MeterId, periods: Size = 0, net: Total = Total(), used: Total = Total() }

// A group's estimate is kept apart, since it belongs to no one of its meters.
pub data Totals { buildings: List<Building>, groups: Map<List<MeterId>, Total> }

pub fn add_up(site: Site, sheet: Sheet) -> Totals {
  spec periods = sheet.balances(site, sheet.window.size)
  claim result.buildings.map(building => building.meter) == site.all_of_kind(:building)
  claim every building in result.buildings { building.adds_up(site, periods) }
  claim groups_add_up(result.groups, periods.flat_map(period => period.groups))

  var buildings = site.all_of_kind(:building).map(meter => Building { meter })
  var groups = Map<List<MeterId>, Total>()
  for index in 0..sheet.window.size {
    invariant buildings.map(building => building.meter) == site.all_of_kind(:building)
    invariant every building in buildings { building.adds_up(site, sheet.balances(site, index)) }
    invariant groups_add_up(groups, sheet.balances(site, index).flat_map(period => period.groups))

    balance = sheet.balance(site, index)
    spec done = sheet.balances(site, index)
    prove sheet.balances(site, index + 1) == done + [balance]
    spec before = buildings
    for at, edit building in buildings {
      invariant buildings.size == before.size and every other, each in buildings {
        each.meter == before[other].meter
          and if other < at {
            each.adds_up(site, done + [balance])
          } else {
            each.adds_up(site, done)
          }
      }

      if not balance.absent[building.meter] { building.periods += 1 }
      if balance.nets[building.meter] is some(net) { building.net.add(net) }
      if balance.used(site, building.meter) is some(used) { building.used.add(used) }
    }

    for at, group in balance.groups {
      invariant groups_add_up(groups, done.flat_map(period => period.groups) + balance.groups[..at])

      groups.get_or_insert(group.meters, Total()).add(group.net)
    }
  }

  Totals { buildings, groups }
}

// A building's totals have its figure from each period that has one, and nothing else.
spec fn Building.adds_up(self, site: Site, periods: [Balance]) -> Bool {
  @periods == periods.count(period => period.absent.get(@meter) == false)
    and @net.parts == periods.filter_map(period => net_in(period, @meter))
    and @used.parts == periods.filter_map(period => use_in(period, site, @meter))
}

// A claim's closure has to call code that's known to return. To a proof, these give none if not.
fn net_in(period: Balance, meter: MeterId) -> Figure? { period.nets[meter] }

fn use_in(period: Balance, site: Site, meter: MeterId) -> Figure? { period.used(site, meter) }

// A group's total has each estimate for just those meters, and nothing else.
spec fn groups_add_up(totals: Map<List<MeterId>, Total>, estimates: [Group]) -> Bool {
  every meters: List<MeterId> {
    (if totals.get(meters) is some(total) { total.parts } else { List<Figure>() })
      == estimates.filter(group => group.meters == meters).map(group => group.net)
  }
}
