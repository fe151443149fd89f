// Finds meters that seem to be wired backward, so that their import and export are swapped.
import ./balance { Balance }
import ./figures { Source, Total }
import ./losses { Pool }
import ./sheet { Sheet }
import ./site { MeterId, Site }

pub type Evidence =
  | direction(net: Total)  // Energy went a way that it can't, as into a solar roof.
  | balance(Trial)         // Its feeders would add up if it were reversed.

pub data Suspect { meter: MeterId, evidence: Evidence }

// The mismatch of the feeders that a meter is part of, as it is and with that meter reversed.
pub data Trial {
  as_wired: i128 = 0,
  if_reversed: i128 = 0,
  source: Source = :measured,
  allowed: i128 = 0,
  gains: Map<MeterId, i128> = Map(),  // How much of each feeder's mismatch it would remove.
}

// A feeder's rough periods as one, and how far reversing each meter would move its loss.
data RoughPeriods { pool: Pool = Pool {}, changes: Map<MeterId, i128> = Map() }

type Direction = draws | supplies | either

pub fn find_suspects(site: Site, sheet: Sheet) -> List<Suspect> {
  directions = possible_directions(site, sheet)
  var suspects = List<Suspect>()
  for meter, direction in directions {
    net = sheet.own_total(meter)
    if is_wrong_way(site, direction, net) {
      suspects.push(Suspect { meter, evidence: :direction(net) })
    }
  }

  // Those are put right first, or their mismatch would be blamed on an innocent neighbor.
  trials = try_reversing_each(site, sheet, suspects.map(suspect => suspect.meter))
  candidates = site.all_ids().filter(id => directions[id] is :either and trials[id].is_convincing())
  feeders = feeders_by_meter(site, sheet)
  for meter in candidates {
    has_better_rival = candidates.any(rival => {
      trials[rival].gain() > trials[meter].gain()
        and (feeders[rival].any(feeder => feeders[meter].has(feeder))
          or trials[rival].competes_with(trials[meter]))
    })

    if not has_better_rival {
      suspects.push(Suspect { meter, evidence: :balance(trials[meter]) })
    }
  }

  suspects.sorted_by(suspect => suspect.meter)
}

// Returns the way that energy can flow through each meter, given what's behind it at any time in
// the sheet's window.
fn possible_directions(site: Site, sheet: Sheet) -> List<Direction> {
  var directions = List.filled(site.meters.size, Direction.either)
  var behind = List.filled(site.meters.size, List<Direction>())
  for id, meter in reverse site.meters {
    all_draw = behind[id].all(each => each is :draws)
    all_supply = meter.unmetered_watts == 0 and behind[id].all(each => each is :supplies)
    directions[id] = match meter.kind {
      :solar => :supplies
      :battery => :either
      :building => if all_draw { :draws } else { :either }
      :feeder => if all_draw { :draws } else if all_supply { :supplies } else { :either }
    }

    // An absent meter adds nothing itself, but what's behind it may already be connected.
    parent = meter.parent else continue
    passed_up: List<Direction> = if sheet.is_always_absent(id) {
      behind[id]
    } else {
      [directions[id]]
    }

    behind[parent] += passed_up
  }

  directions
}

// A little is let through, since an inverter draws some power at night.
fn is_wrong_way(site: Site, direction: Direction, net: Total) -> Bool {
  slack = i128(site.tolerance.watt_hours) * net.periods
  match direction {
    :draws => net.watt_hours < -slack
    :supplies => net.watt_hours > slack
    :either => false
  }
}

fn try_reversing_each(site: Site, sheet: Sheet, already_reversed: [MeterId]) -> List<Trial> {
  feeders = site.all_of_kind(:feeder)
  var trials = List.filled(site.meters.size, Trial {})
  var rough = List.filled(site.meters.size, RoughPeriods {})
  for index in 0..sheet.window.size {
    var own = sheet.own_nets(index)
    for meter in already_reversed {
      if edit own[meter] is some(net) { net.watt_hours = -net.watt_hours }
    }

    loads = site.loads_at(sheet.window.boundary(index))
    period = Balance(site, own, sheet.absent_meters(index), loads)
    roughness = sheet.own_roughness(index)
    for feeder in feeders {
      check = losses.check(site, period, roughness, feeder) else continue
      if check.roughness is :cut { continue }
      if check.roughness is :rough { rough[feeder].pool.add(check) }
      for meter in period.members(site, feeder) {
        // Reversing a meter moves the loss by twice its net.
        net = own[meter]?.watt_hours else continue
        change = i128(if meter == feeder { -2 * net } else { 2 * net })
        if check.roughness is :rough {
          rough[feeder].changes.get_or_insert(meter, 0) += change
        } else {
          trials[meter].add(feeder, check.loss.watt_hours, check.loss.source, check.allowed, change)
        }
      }
    }
  }

  for feeder, RoughPeriods { pool, changes } in rough {
    for meter, change in changes {
      trials[meter].add(feeder, pool.loss.watt_hours, pool.loss.source, pool.allowed, change)
    }
  }

  trials
}

fn Trial.add(edit self, feeder: MeterId, loss: i128, source: Source, allowed: i128, change: i128) {
  @as_wired += loss.abs()
  @if_reversed += (loss + change).abs()
  @source = figures.weaker(@source, source)
  @allowed += allowed
  @gains.get_or_insert(feeder, 0) += loss.abs() - (loss + change).abs()
}

fn Trial.gain(self) -> i128 { @as_wired - @if_reversed }

// Whether this would do at least half as much as `other` for the feeder that `other` helps most.
// Two meters may be on that one for just part of the window, while a feeder between them is silent.
fn Trial.competes_with(self, other: Trial) -> Bool {
  chief = other.gains.entry_list().max_by(entry => entry.value) else return false
  2 * (@gains.get(chief.key) else 0) >= chief.value
}

// Reversing has to remove half of the mismatch, and three quarters of the part that's over the
// tolerance. A meter that only nudges a feeder back inside the tolerance explains nothing.
fn Trial.is_convincing(self) -> Bool {
  excess = @as_wired - @allowed
  excess > 0 and 2 * @gain() >= @as_wired and 4 * @gain() >= 3 * excess
}

// Returns the feeders that each meter is on: the one above it, and its own if it's a feeder. The
// branches of a feeder that's silent for the whole window count as its parent's.
fn feeders_by_meter(site: Site, sheet: Sheet) -> List<List<MeterId>> {
  var feeders = List.filled(site.meters.size, List<MeterId>())
  for id in site.all_of_kind(:feeder) {
    above = feeders[id].first() else id
    stand_in = if sheet.is_always_silent(id) { above } else { id }
    for branch in site.meters[id].branches { feeders[branch].push(stand_in) }
    feeders[id].push(id)
  }

  feeders
}
