// Tries reversing each meter, to see how much nearer its feeders would come to adding up.
import ./balance { Balance }
import ./figures { Source }
import ./losses { Check, Pool }
import ./sheet { Sheet }
import ./site { MeterId, Site }

// The mismatch of the feeders that a meter is part of, as it is and with that meter reversed.
pub data Trial {
  as_wired: i128 = 0,
  if_reversed: i128 = 0,
  source: Source = :measured,
  allowed: i128 = 0,
  gains: Map<MeterId, i128> = Map(),  // How much of each feeder's mismatch it would remove.
}

// A feeder's rough periods as one, with the sum of each meter's shifts in them.
data RoughPeriods { pool: Pool = Pool {}, shifts: Map<MeterId, i128> = Map() }

// Returns a trial for each meter, taking those in `already_reversed` to have been put right.
pub fn try_reversing_each(site: Site, sheet: Sheet, already_reversed: [MeterId]) -> List<Trial> {
  feeders = site.all_of_kind(:feeder)
  var trials = List.filled(site.meters.size, Trial {})
  var rough = List.filled(site.meters.size, RoughPeriods {})
  for index in 0..sheet.window.size {
    balance = sheet.balance_if_reversed(site, index, already_reversed)
    roughness = sheet.own_roughness(index)
    for feeder in feeders {
      check = losses.check(site, balance, roughness, feeder) else continue
      match check.roughness {
        :smooth => {
          period = Pool.of(check)
          each_shift(site, balance, feeder, (id, shift) => trials[id].add(feeder, period, shift))
        }
        :rough => rough[feeder].add(site, balance, feeder, check)
        :cut => {}
      }
    }
  }

  for feeder, RoughPeriods { pool, shifts } in rough {
    for id, shift in shifts { trials[id].add(feeder, pool, shift) }
  }

  trials
}

// Visits the meters in a feeder's balance, with how far reversing each would shift its loss. A
// silent one has no registers to reverse.
fn each_shift(site: Site, balance: Balance, feeder: MeterId, visit: fn(MeterId, i128)) {
  for id in balance.members(site, feeder) {
    net = balance.own_net(id)?.watt_hours else continue
    visit(id, if id == feeder { -2 * net } else { 2 * net })
  }
}

fn RoughPeriods.add(edit self, site: Site, balance: Balance, feeder: MeterId, check: Check) {
  @pool.add(check)
  each_shift(site, balance, feeder, (id, shift) => { @shifts.get_or_insert(id, 0) += shift })
}

// Scores one of a feeder's periods, or its rough ones taken together.
fn Trial.add(edit self, feeder: MeterId, judged: Pool, shift: i128) {
  loss = judged.loss.watt_hours
  @as_wired += loss.abs()
  @if_reversed += (loss + shift).abs()
  @source = figures.weaker(@source, judged.loss.source)
  @allowed += judged.allowed
  @gains.get_or_insert(feeder, 0) += loss.abs() - (loss + shift).abs()
}

pub fn Trial.gain(self) -> i128 { @as_wired - @if_reversed }

// Reversing has to remove half of the mismatch, and three quarters of the part that's over the
// tolerance. A meter that only nudges a feeder back inside the tolerance explains nothing.
pub fn Trial.is_convincing(self) -> Bool {
  excess = @as_wired - @allowed
  excess > 0 and 2 * @gain() >= @as_wired and 4 * @gain() >= 3 * excess
}
