// Tries reversing each meter, to see how much nearer its feeders would come to adding up.
import ./balance { Balance }
import ./figures { Source }
import ./losses { Check, Pool }
import ./sheet { Sheet }
import ./site { MeterId, Site }

// The mismatch of the feeders that a meter is part of, as it is and with that meter reversed.
pub data Trial {
  as_wired: i128 = 0,
  if_reversed: i128 = 0,
  source: Source = :measured,
  allowed: i128 = 0,
  gains: Map<MeterId, i128> = Map(),  // How much of each feeder's mismatch it would remove.
}

// How far reversing a meter would move a feeder's loss.
data Shift { meter: MeterId, watt_hours: i128 }

// A feeder's rough periods as one, with the sum of each meter's shifts in them.
data RoughPeriods { pool: Pool = Pool {}, shifts: Map<MeterId, i128> = Map() }

// Returns a trial for each meter, taking those in `already_reversed` to have been put right.
pub fn try_reversing_each(site: Site, sheet: Sheet, already_reversed: [MeterId]) -> List<Trial> {
  feeders = site.all_of_kind(:feeder)
  var trials = List.filled(site.meters.size, Trial {})
  var rough = List.filled(site.meters.size, RoughPeriods {})
  for index in 0..sheet.window.size {
    balance = sheet.balance_if_reversed(site, index, already_reversed)
    roughness = sheet.own_roughness(index)
    for feeder in feeders {
      check = losses.check(site, balance, roughness, feeder) else continue
      match check.roughness {
        :smooth => score(edit trials, feeder, Pool.of(check), shifts_in(site, balance, feeder))
        :rough => rough[feeder].add(check, shifts_in(site, balance, feeder))
        :cut => {}
      }
    }
  }

  for feeder, RoughPeriods { pool, shifts } in rough {
    score(edit trials, feeder, pool, shifts.map((meter, watt_hours) => Shift { meter, watt_hours }))
  }

  trials
}

// Reversing a meter moves the loss by twice its net. A silent one has no registers to reverse.
fn shifts_in(site: Site, balance: Balance, feeder: MeterId) -> List<Shift> {
  balance.members(site, feeder).filter_map(meter => {
    net = (try balance.own_net(meter)).watt_hours
    some(Shift { meter, watt_hours: if meter == feeder { -2 * net } else { 2 * net } })
  })
}

fn RoughPeriods.add(edit self, check: Check, shifts: [Shift]) {
  @pool.add(check)
  for shift in shifts { @shifts.get_or_insert(shift.meter, 0) += shift.watt_hours }
}

// Adds one of a feeder's periods, or its rough ones taken together, to the trials of its meters.
fn score(edit trials: List<Trial>, feeder: MeterId, judged: Pool, shifts: [Shift]) {
  as_wired = judged.loss.watt_hours.abs()
  for shift in shifts {
    if_reversed = (judged.loss.watt_hours + shift.watt_hours).abs()
    edit trial = trials[shift.meter]
    trial.as_wired += as_wired
    trial.if_reversed += if_reversed
    trial.source = figures.weaker(trial.source, judged.loss.source)
    trial.allowed += judged.allowed
    trial.gains.get_or_insert(feeder, 0) += as_wired - if_reversed
  }
}

pub fn Trial.gain(self) -> i128 { @as_wired - @if_reversed }

// Reversing has to remove half of the mismatch, and three quarters of the part that's over the
// tolerance. A meter that only nudges a feeder back inside the tolerance explains nothing.
pub fn Trial.is_convincing(self) -> Bool {
  excess = @as_wired - @allowed
  excess > 0 and 2 * @gain() >= @as_wired and 4 * @gain() >= 3 * excess
}
