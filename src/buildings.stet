// Each building's totals over a window.
import ./figures { Total }
import ./sheet { Sheet }
import ./site { MeterId, Site }

// `net` is what passed the building's meter, and `used` what the building itself consumed.
pub data Building { meter: MeterId, net: Total = Total(), used: Total = Total() }

// A group's estimate is kept apart, since it belongs to no one of its meters.
pub data Totals { buildings: List<Building>, groups: Map<List<MeterId>, Total> }

pub fn add_up(site: Site, sheet: Sheet) -> Totals {
  var buildings = site.all_of_kind(:building).map(meter => Building { meter })
  var groups = Map<List<MeterId>, Total>()
  for index in 0..sheet.window.size {
    balance = sheet.balance(site, index)
    for edit building in buildings {
      if balance.nets[building.meter] is some(net) { building.net.add(net) }
      if balance.used(site, building.meter) is some(used) { building.used.add(used) }
    }

    for group in balance.groups { groups.get_or_insert(group.meters, Total()).add(group.net) }
  }

  Totals { buildings, groups }
}
