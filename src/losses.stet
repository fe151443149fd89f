// Whether each feeder adds up to its branches and its load.
import ./balance { Balance }
import ./figures { Figure, Total }
import ./sheet { Sheet }
import ./silences { Roughness }
import ./site { MeterId, Site }

// One feeder in one period. `loss` is negative if its branches and its load got more than it
// supplied. The period counts as checked only if it's smooth.
pub data Check { loss: Figure, allowed: i128, roughness: Roughness }

pub type Verdict =
  | balanced
  | losing     // More went in than came out.
  | gaining    // More came out than went in.
  | uneven     // The total adds up, but only because errors in the periods cancel.
  | partial    // Nothing was found wrong, but not every period was checked.
  | unchecked  // There's nothing to judge.

// Several of a feeder's periods, taken as one long period.
pub data Pool { loss: Total = Total(), allowed: i128 = 0 }

// One feeder's checks over a window of `periods`.
pub data Audit {
  feeder: MeterId,
  periods: Size = 0,
  loss: Total = Total(),
  checked: Pool = Pool {},
  rough: Pool = Pool {},
  mismatch: i128 = 0,  // The checked periods' losses, added without their signs.
  off_periods: Size = 0,
}

// Returns none if the feeder has no loss in this period. `own_roughness` has each meter's.
pub fn check(site: Site, balance: Balance, own_roughness: [Roughness], feeder: MeterId) -> Check? {
  require own_roughness.size == site.meters.size
  claim result?.loss == balance.loss(site, feeder)

  // A period is as rough as the roughest of the meters whose own figures stand in the balance.
  claim if result is some(found) {
    members = balance.members(site, feeder)
    (found.roughness is :smooth) == (every id in members {
      balance.is_summed(id) or balance.absent[id] or own_roughness[id] is :smooth
    })
      and (found.roughness is :cut) == any id in members {
        not balance.is_summed(id) and not balance.absent[id] and own_roughness[id] is :cut
      }
  }

  loss = try balance.loss(site, feeder)
  var allowed = i128(own_tolerance(site, balance, feeder)), roughness = Roughness.smooth
  for meter in balance.members(site, feeder) {
    // A silent sub-feeder's loss is part of this one, so its tolerance is too.
    if balance.is_summed(meter) {
      allowed += own_tolerance(site, balance, meter)
    } else if not balance.absent[meter] {
      roughness = silences.rougher(roughness, own_roughness[meter])
    }
  }

  Check { loss, allowed, roughness }
}

fn own_tolerance(site: Site, balance: Balance, feeder: MeterId) -> Int {
  // A feeder's net can be near zero while a roof supplies a building through it, and the meters'
  // errors go by what they carry.
  carried =
    max(size_of(balance, feeder), site.meters[feeder].branches.sum(id => size_of(balance, id)))
  site.tolerance.allowed(carried)
}

fn size_of(balance: Balance, meter: MeterId) -> Int {
  if balance.absent[meter] { return 0 }
  net = balance.nets[meter] else panic("a feeder is checked only if all its meters are known")
  net.watt_hours.abs()
}

pub fn Check.is_off(self) -> Bool { @loss.watt_hours.abs() > @allowed }

pub fn Check.verdict(self) -> Verdict {
  claim (result is :balanced)
    == (@roughness is :smooth and -@allowed <= @loss.watt_hours <= @allowed)

  if @roughness is not :smooth { return :unchecked }
  if not @is_off() { :balanced } else if @loss.watt_hours > 0 { :losing } else { :gaining }
}

pub fn Pool.of(found: Check) -> Pool {
  var pool = Pool {}
  pool.add(found)
  pool
}

pub fn Pool.add(edit self, found: Check) {
  claim every earlier: List<Check> {
    if (old self).is_total_of(earlier) { @is_total_of(earlier + [found]) }
  }

  @loss.add(found.loss)
  @allowed += found.allowed
}

pub fn audit_all(site: Site, sheet: Sheet) -> List<Audit> {
  claim result.map(audit => audit.feeder) == site.all_of_kind(:feeder)
  claim every audit in result {
    audit.is_total_of(checks_of(site, sheet, audit.feeder, sheet.window.size))
  }

  var audits = site.all_of_kind(:feeder).map(feeder => Audit { feeder })
  for index in 0..sheet.window.size {
    invariant audits.map(audit => audit.feeder) == site.all_of_kind(:feeder)
    invariant every audit in audits {
      audit.is_total_of(checks_of(site, sheet, audit.feeder, index))
    }

    (balance, roughness) = (sheet.balance(site, index), sheet.own_roughness(index))
    spec before = audits
    for at, edit audit in audits {
      invariant audits.size == before.size and every other, each in audits {
        each.feeder == before[other].feeder
          and each.is_total_of(
            checks_of(site, sheet, each.feeder, if other < at { index + 1 } else { index })
          )
      }

      audit.add(check(site, balance, roughness, audit.feeder))
    }
  }

  audits
}

// A feeder's check in each of the first `count` periods.
spec fn checks_of(site: Site, sheet: Sheet, feeder: MeterId, count: Size) -> [Check?] {
  claim result.size == count

  if count == 0 { return [] }
  checks_of(site, sheet, feeder, count - 1) + [check_at(site, sheet, feeder, count - 1)]
}

// Checks one feeder in one period. Returns none if it has no loss there.
pub fn check_at(site: Site, sheet: Sheet, feeder: MeterId, index: Size) -> Check? {
  check(site, sheet.balance(site, index), sheet.own_roughness(index), feeder)
}

// An audit has the feeder's loss from each period that has one, and nothing else. It judges the
// smooth and the rough ones apart, and leaves out those that are cut.
spec fn Audit.is_total_of(self, periods: [Check?]) -> Bool {
  opaque
  checks = periods.filter_map(period => period)
  smooth = checks.filter(each => each.roughness is :smooth)
  @periods == periods.size
    and @loss.parts == checks.map(each => each.loss)
    and @checked.is_total_of(smooth)
    and @checked.loss.periods == periods.count(period => period?.roughness == :smooth)
    and @rough.is_total_of(checks.filter(each => each.roughness is :rough))
    and @mismatch == smooth.sum(each => max(each.loss.watt_hours, -each.loss.watt_hours))
}

spec fn Pool.is_total_of(self, checks: [Check]) -> Bool {
  opaque
  @loss.parts == checks.map(each => each.loss) and @allowed == checks.sum(each => each.allowed)
}

fn Audit.add(edit self, period: Check?) {
  claim every earlier: List<Check?> {
    if (old self).is_total_of(earlier) { @is_total_of(earlier + [period]) }
  }

  @periods += 1
  found = period else return
  @loss.add(found.loss)
  match found.roughness {
    :smooth => {
      @checked.add(found)
      @mismatch += found.loss.watt_hours.abs()
      if found.is_off() { @off_periods += 1 }
    }
    :rough => @rough.add(found)
    :cut => {}
  }
}

pub fn Audit.verdict(self) -> Verdict {
  spec is_empty = @checked.loss.parts.is_empty() and @rough.loss.parts.is_empty()
  spec most = @checked.allowed + @rough.allowed
  spec is_within = -most <= @checked.loss.watt_hours + @rough.loss.watt_hours <= most
    and @mismatch + max(@rough.loss.watt_hours, -@rough.loss.watt_hours) <= most
  claim (result is :unchecked) == is_empty
  claim (result is :balanced) == (not is_empty and is_within and @checked.loss.periods == @periods)
  claim (result is :partial) == (not is_empty and is_within and @checked.loss.periods != @periods)

  if @checked.loss.periods == 0 and @rough.loss.periods == 0 { return :unchecked }
  loss = @checked.loss.watt_hours + @rough.loss.watt_hours
  allowed = @checked.allowed + @rough.allowed
  if loss > allowed { return :losing }
  if loss < -allowed { return :gaining }
  if @mismatch + @rough.loss.watt_hours.abs() > allowed { return :uneven }
  if @checked.loss.periods == @periods { :balanced } else { :partial }
}

// A range is never called balanced if any of its periods is rough or has no loss.
pub proof fn never_vouches_for_unchecked(audit: Audit, periods: [Check?]) {
  require audit.is_total_of(periods)
  claim if audit.verdict() returns verdict {
    verdict is not :balanced or every period in periods { period?.roughness == :smooth }
  }
}
