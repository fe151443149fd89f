// Finds meters that seem to be wired backward, so that their import and export are swapped.
import ./figures { Total }
import ./rivals
import ./sheet { Sheet }
import ./site { MeterId, Site }
import ./trials { Trial, try_reversing_each }

pub type Evidence =
  | direction(net: Total)  // Energy went a way that it can't, as into a solar roof.
  | balance(Trial)         // Its feeders would add up if it were reversed.

pub data Suspect { meter: MeterId, evidence: Evidence }

// Which way a meter's net can flow.
type Way = draws | supplies | either

pub fn find_suspects(site: Site, sheet: Sheet) -> List<Suspect> {
  ways = possible_ways(site, sheet)
  var suspects = List<Suspect>()
  for meter, way in ways {
    net = sheet.own_total(meter)
    if is_wrong_way(site, way, net) { suspects.push(Suspect { meter, evidence: :direction(net) }) }
  }

  // Those are put right first, or their mismatch would be blamed on an innocent neighbor.
  trials = try_reversing_each(site, sheet, suspects.map(suspect => suspect.meter))
  candidates = site.all_ids().filter(id => ways[id] is :either and trials[id].is_convincing())
  for meter in rivals.keep_best(site, sheet, trials, candidates) {
    suspects.push(Suspect { meter, evidence: :balance(trials[meter]) })
  }

  suspects.sorted_by(suspect => suspect.meter)
}

// Returns the way that energy can flow through each meter, given what's behind it at any time in
// the sheet's window.
fn possible_ways(site: Site, sheet: Sheet) -> List<Way> {
  var ways = List.filled(site.meters.size, Way.either)
  var behind = List.filled(site.meters.size, List<Way>())
  for id, meter in reverse site.meters {
    all_draw = behind[id].all(each => each is :draws)
    all_supply = meter.unmetered_watts == 0 and behind[id].all(each => each is :supplies)
    ways[id] = match meter.kind {
      :solar => :supplies
      :battery => :either
      :building => if all_draw { :draws } else { :either }
      :feeder => if all_draw { :draws } else if all_supply { :supplies } else { :either }
    }

    // An absent meter adds nothing itself, but what's behind it may already be connected.
    parent = meter.parent else continue
    passed_up: List<Way> = if sheet.is_always_absent(id) { behind[id] } else { [ways[id]] }
    behind[parent] += passed_up
  }

  ways
}

// A little is let through, since an inverter draws some power at night.
fn is_wrong_way(site: Site, way: Way, net: Total) -> Bool {
  slack = i128(site.tolerance.watt_hours) * net.periods
  match way {
    :draws => net.watt_hours < -slack
    :supplies => net.watt_hours > slack
    :either => false
  }
}
