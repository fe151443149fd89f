// Whether each feeder adds up to its branches.
import ./balance { Balance }
import ./figures { Figure, Total }
import ./sheet { Sheet }
import ./site { MeterId, Site }

// One feeder in one period. `loss` is negative if its branches got more than it supplied.
pub data Check { loss: Figure, allowed: i128 }

pub type Verdict =
  | balanced
  | losing     // More went in than came out.
  | gaining    // More came out than went in.
  | uneven     // The total adds up, but only because errors in the periods cancel.
  | partial    // Nothing was found wrong, but not every period was checked.
  | unchecked  // There's nothing to judge.

// One feeder's checks over a window of `periods`. `mismatch` adds up the losses without their
// signs.
pub data Audit {
  feeder: MeterId,
  periods: Size,
  loss: Total = Total(),
  mismatch: i128 = 0,
  allowed: i128 = 0,
  off_periods: Size = 0,
}

// Returns none if the feeder can't be checked in this period.
pub fn check(site: Site, balance: Balance, feeder: MeterId) -> Check? {
  claim result?.loss == balance.loss(site, feeder)

  loss = try balance.loss(site, feeder)

  // A silent sub-feeder's loss is part of this one, so its tolerance is too.
  allowed = balance.members(site, feeder).sum(meter => {
    if meter == feeder or balance.is_summed(meter) {
      i128(own_tolerance(site, balance, meter))
    } else {
      0
    }
  })

  Check { loss, allowed }
}

fn own_tolerance(site: Site, balance: Balance, feeder: MeterId) -> Int {
  // A feeder's net can be near zero while a roof supplies a building through it, and the meters'
  // errors go by what they carry.
  carried =
    max(size_of(balance, feeder), site.meters[feeder].branches.sum(id => size_of(balance, id)))
  site.tolerance.allowed(carried)
}

fn size_of(balance: Balance, meter: MeterId) -> Int {
  net = balance.nets[meter] else panic("a feeder is checked only if all its meters are known")
  net.watt_hours.abs()
}

pub fn Check.is_off(self) -> Bool { @loss.watt_hours.abs() > @allowed }

pub fn Check.verdict(self) -> Verdict {
  claim (result is :balanced) == (-@allowed <= @loss.watt_hours <= @allowed)

  if not @is_off() { :balanced } else if @loss.watt_hours > 0 { :losing } else { :gaining }
}

pub fn audit_all(site: Site, sheet: Sheet) -> List<Audit> {
  claim result.map(audit => audit.feeder) == site.all_of_kind(:feeder)
  claim every audit in result { audit.adds_up(site, sheet.balances(site, sheet.window.size)) }

  var audits = site.all_of_kind(:feeder).map(feeder => Audit { feeder, periods: sheet.window.size })
  for index in 0..sheet.window.size {
    invariant audits.map(audit => audit.feeder) == site.all_of_kind(:feeder)
    invariant every audit in audits { audit.adds_up(site, sheet.balances(site, index)) }

    balance = sheet.balance(site, index)
    spec done = sheet.balances(site, index)
    prove sheet.balances(site, index + 1) == done + [balance]
    spec before = audits
    for at, edit audit in audits {
      invariant audits.size == before.size and every other, each in audits {
        each.feeder == before[other].feeder
          and if other < at {
            each.adds_up(site, done + [balance])
          } else {
            each.adds_up(site, done)
          }
      }

      if check(site, balance, audit.feeder) is some(found) { audit.add(found) }
    }
  }

  audits
}

// An audit has the feeder's loss from each period that has one, and nothing else.
spec fn Audit.adds_up(self, site: Site, periods: [Balance]) -> Bool {
  @is_total_of(periods.filter_map(period => check(site, period, @feeder)))
}

spec fn Audit.is_total_of(self, checks: [Check]) -> Bool {
  opaque
  @loss.parts == checks.map(each => each.loss)
    and @mismatch == checks.sum(each => max(each.loss.watt_hours, -each.loss.watt_hours))
    and @allowed == checks.sum(each => each.allowed)
}

fn Audit.add(edit self, found: Check) {
  claim every earlier: List<Check> {
    if (old self).is_total_of(earlier) { @is_total_of(earlier + [found]) }
  }

  @loss.add(found.loss)
  @mismatch += found.loss.watt_hours.abs()
  @allowed += found.allowed
  if found.is_off() { @off_periods += 1 }
}

pub fn Audit.verdict(self) -> Verdict {
  claim (result is :unchecked) == @loss.parts.is_empty()
  claim if result is :balanced {
    -@allowed <= @loss.watt_hours <= @allowed
      and @mismatch <= @allowed
      and @loss.periods == @periods
  }

  if @loss.periods == 0 { return :unchecked }
  if @loss.watt_hours > @allowed { return :losing }
  if @loss.watt_hours < -@allowed { return :gaining }
  if @mismatch > @allowed { return :uneven }
  if @loss.periods == @periods { :balanced } else { :partial }
}
