// Finds meters that seem to be wired backward, so that their import and export are swapped.
import ./balance { Balance }
import ./figures { Source, Total }
import ./losses { Pool }
import ./sheet { Sheet }
import ./site { MeterId, Site }

pub type Evidence =
  | direction(net: Total)  // Energy went a way that it can't, as into a solar roof.
  | balance(Trial)         // Its feeders would add up if it were reversed.

pub data Suspect { meter: MeterId, evidence: Evidence }

// The mismatch of the feeders that a meter is part of, as it is and with that meter reversed.
pub data Trial {
  as_wired: i128 = 0,
  if_reversed: i128 = 0,
  source: Source = :measured,
  allowed: i128 = 0,
  gains: Map<MeterId, i128> = Map(),  // How much of each feeder's mismatch it would remove.
}

// A feeder's rough periods as one, and how far reversing each meter would move its loss.
data RoughPeriods { pool: Pool = Pool {}, changes: Map<MeterId, i128> = Map() }

type Direction = draws | supplies | either

pub fn find_suspects(site: Site, sheet: Sheet) -> List<Suspect> {
  directions = possible_directions(site, sheet)
  var suspects = List<Suspect>()
  for meter, direction in directions {
    net = sheet.own_total(meter)
    if is_wrong_way(site, direction, net) {
      suspects.push(Suspect { meter, evidence: :direction(net) })
    }
  }

  // Those are put right first, or their mismatch would be blamed on an innocent neighbor.
  trials = try_reversing_each(site, sheet, suspects.map(suspect => suspect.meter))
  candidates = site.all_ids().filter(id => directions[id] is :either and trials[id].is_convincing())
  for meter in candidates {
    has_better_rival = candidates.any(rival => {
      trials[rival].gain() > trials[meter].gain()
        and (share_a_feeder(site, meter, rival)
          or trials[rival].chief_feeder() == trials[meter].chief_feeder())
    })

    if not has_better_rival {
      suspects.push(Suspect { meter, evidence: :balance(trials[meter]) })
    }
  }

  suspects.sorted_by(suspect => suspect.meter)
}

// Returns the way that energy can flow through each meter, given what's behind it at any time in
// the sheet's window.
fn possible_directions(site: Site, sheet: Sheet) -> List<Direction> {
  var directions = List.filled(site.meters.size, Direction.either)
  var behind = List.filled(site.meters.size, List<Direction>())
  for id, meter in reverse site.meters {
    all_draw = behind[id].all(each => each is :draws)
    all_supply = meter.unmetered_watts == 0 and behind[id].all(each => each is :supplies)
    directions[id] = match meter.kind {
      :solar => :supplies
      :battery => :either
      :building => if all_draw { :draws } else { :either }
      :feeder => if all_draw { :draws } else if all_supply { :supplies } else { :either }
    }

    // An absent meter adds nothing itself, but what's behind it may already be connected.
    parent = meter.parent else continue
    passed_up: List<Direction> = if sheet.is_always_absent(id) {
      behind[id]
    } else {
      [directions[id]]
    }

    behind[parent] += passed_up
  }

  directions
}

// A little is let through, since an inverter draws some power at night.
fn is_wrong_way(site: Site, direction: Direction, net: Total) -> Bool {
  slack = i128(site.tolerance.watt_hours) * net.periods
  match direction {
    :draws => net.watt_hours < -slack
    :supplies => net.watt_hours > slack
    :either => false
  }
}

fn try_reversing_each(site: Site, sheet: Sheet, already_reversed: [MeterId]) -> List<Trial> {
  feeders = site.all_of_kind(:feeder)
  var trials = List.filled(site.meters.size, Trial {})
  var rough = List.filled(site.meters.size, RoughPeriods {})
  for index in 0..sheet.window.size {
    var own = sheet.own_nets(index)
    for meter in already_reversed {
      if edit own[meter] is some(net) { net.watt_hours = -net.watt_hours }
    }

    loads = site.loads_at(sheet.window.boundary(index))
    period = Balance(site, own, sheet.absent_meters(index), loads)
    roughness = sheet.own_roughness(index)
    for feeder in feeders {
      check = losses.check(site, period, roughness, feeder) else continue
      if check.roughness is :cut { continue }
      if check.roughness is :rough { rough[feeder].pool.add(check) }
      for meter in period.members(site, feeder) {
        // Reversing a meter moves the loss by twice its net.
        net = own[meter]?.watt_hours else continue
        change = i128(if meter == feeder { -2 * net } else { 2 * net })
        if check.roughness is :rough {
          rough[feeder].changes.get_or_insert(meter, 0) += change
        } else {
          trials[meter].add(feeder, check.loss.watt_hours, check.loss.source, check.allowed, change)
        }
      }
    }
  }

  for feeder, RoughPeriods { pool, changes } in rough {
    for meter, change in changes {
      trials[meter].add(feeder, pool.loss.watt_hours, pool.loss.source, pool.allowed, change)
    }
  }

  trials
}

fn Trial.add(edit self, feeder: MeterId, loss: i128, source: Source, allowed: i128, change: i128) {
  @as_wired += loss.abs()
  @if_reversed += (loss + change).abs()
  @source = figures.weaker(@source, source)
  @allowed += allowed
  @gains.get_or_insert(feeder, 0) += loss.abs() - (loss + change).abs()
}

fn Trial.gain(self) -> i128 { @as_wired - @if_reversed }

// Returns the feeder that reversing would help most, which may be beyond a silent one.
fn Trial.chief_feeder(self) -> MeterId? { @gains.entry_list().max_by(entry => entry.value)?.key }

// Reversing has to remove half of the mismatch, and three quarters of the part that's over the
// tolerance. A meter that only nudges a feeder back inside the tolerance explains nothing.
fn Trial.is_convincing(self) -> Bool {
  excess = @as_wired - @allowed
  excess > 0 and 2 * @gain() >= @as_wired and 4 * @gain() >= 3 * excess
}

fn share_a_feeder(site: Site, first: MeterId, second: MeterId) -> Bool {
  feeders_of(site, first).any(feeder => feeders_of(site, second).has(feeder))
}

// Returns the feeders whose balance a meter is part of when none is silent.
fn feeders_of(site: Site, meter: MeterId) -> List<MeterId> {
  [some(meter), site.meters[meter].parent]
    .filter_map(id => id)
    .filter(id => site.meters[id].kind is :feeder)
}
