// Random sites, readings, corrections and ranges, for the tests that must hold on any campus.
import random
import ./corrections { Fault, Range, Replacement }
import ./readings { Reading, Registers }
import ./samples { name_of }
import ./site { Kind, MeterEntry, Site, SiteFile, Tolerance, Watts }
import ./window { Window }

// Readings and ranges are drawn from this many periods at the start of 1970.
pub const day_periods = 16

pub fn random_file(edit rng: random.Rng) -> SiteFile {
  var meters = List<MeterEntry>()
  for id in 0..2 + rng.below(6) {
    parent = if id == 0 or rng.below(9) == 0 { none } else { some(rng.below(id)) }
    if parent is some(at) {
      meters[at].kind = if rng.below(4) == 0 { :building } else { :feeder }
    }

    meters.push(MeterEntry {
      name: name_of("m".repeat(id + 1)),  // Each name begins with the one before it.
      kind: [Kind.building, :building, :solar, :battery][rng.below(4)],
      parent: parent.map(at => name_of(meters[at].name)),
    })
  }

  for edit meter in meters {
    if meter.kind is :feeder and rng.below(3) == 0 {
      meter.unmetered_watts = some(Watts.of(rng.below([100, 5_000][rng.below(2)])))
    }
  }

  period_minutes = [1, 15, 60][rng.below(3)]
  SiteFile {
    meters,
    period_minutes,
    silent_after_minutes: u32(rng.below(4 * period_minutes)),
    tolerance: Tolerance { percent: rng.below(101), watt_hours: u32(rng.below(500)) },
  }
}

// Readings on boundaries, a second to either side of them and anywhere, with silences, resets and
// glitches. Some meters glitch so often that they have many strays in a row.
pub fn random_history(edit rng: random.Rng, period: Int) -> List<Reading> {
  var history = List<Reading>(), time = rng.below(2) * rng.below(3 * period)
  var imported = 0, exported = 0
  glitch_percent = [0, 0, 5, 40][rng.below(4)]
  while time <= day_periods * period and rng.below(30) > 0 {
    var registers = Registers { imported, exported }
    if rng.below(100) < glitch_percent { registers.imported = rng.below(3) * imported }
    if rng.below(200) < glitch_percent { registers.exported = rng.below(3) * exported }
    history.push(Reading { time, registers })
    time += 2 + rng.below(if rng.below(5) == 0 { 6 * period } else { period })
    if rng.below(2) == 0 {
      time = time.round_up(period) + [0, 0, 0, -1, 1][rng.below(5)]
    }

    imported = if rng.below(40) == 0 { 0 } else { imported + rng.below(3) * rng.below(900) }
    exported = if rng.below(40) == 0 { 0 } else { exported + rng.below(2) * rng.below(900) }
  }

  history
}

// Returns what flows through each meter in each quarter of an hour from 1970, if each feeder loses
// `loss` on top of its load. An absent meter passes on just what's behind it.
pub fn random_flows(
  edit rng: random.Rng,
  site: Site,
  periods: Size,
  loss: Int = 0,
  absent: [Size] = [],
) -> List<List<Int>> {
  var flows = List.filled(site.meters.size, List<Int>())
  for id, meter in reverse site.meters {
    flows[id] = List.filled_by(periods, index => {
      own = match meter.kind {
        :feeder =>
          loss + meter.unmetered_watts * (index + 1) / 4 - meter.unmetered_watts * index / 4
        :building => rng.below(20)
        :solar => -rng.below(20)
        :battery => rng.below(41) - 20
      }

      (if absent.has(id) { 0 } else { own }) + meter.branches.sum(branch => flows[branch][index])
    })
  }

  flows
}

// Half of them begin with the day.
pub fn random_window(edit rng: random.Rng, site: Site) -> Window {
  random_window_from(edit rng, site, rng.below(2) * rng.below(day_periods))
}

pub fn random_window_from(edit rng: random.Rng, site: Site, first: Size) -> Window {
  size = 1 + rng.below(day_periods - first)
  Window { start: first * site.period, period: site.period, size }
}

// ## Corrections

// Ranges that may meet, but don't overlap.
fn random_ranges(edit rng: random.Rng, period: Int) -> List<Range> {
  var ranges = List<Range>(), from = rng.below(2) * rng.below(day_periods)
  while from < day_periods and rng.below(3) == 0 {
    to = from + 1 + rng.below(day_periods)
    ranges.push(Range {
      from: if from == 0 and rng.below(2) == 0 { none } else { some(from * period) },
      to: if to >= day_periods and rng.below(2) == 0 { none } else { some(to * period) },
    })

    from = to + rng.below(3)
  }

  ranges
}

// It may be on a boundary, at a reading or anywhere, and its registers may or may not fit those of
// the readings beside it.
fn random_replacement(edit rng: random.Rng, sent: [Reading], period: Int) -> Replacement {
  anywhere = rng.below(day_periods * period)
  time = [anywhere, anywhere.round_up(period), rng.choice(sent)?.time else anywhere][rng.below(3)]
  var pairs = [
    sent.last_where(each => each.time < time),
    sent.first_where(each => each.time > time),
  ].map(beside => beside?.registers else Registers { imported: 0, exported: 0 })
  pairs[0].imported += rng.below(900)
  pairs[1].imported -= min(rng.below(900), pairs[1].imported)
  for edit pair in pairs {
    if rng.below(5) == 0 { pair.exported = rng.below(5_000) }
  }

  Replacement {
    time,
    closing: if rng.below(4) == 0 { none } else { some(pairs[0]) },
    opening: pairs[1],
  }
}

pub fn random_faults(
  edit rng: random.Rng,
  kind: Kind,
  sent: [Reading],
  period: Int,
) -> List<Fault> {
  var faults = random_ranges(edit rng, period).map(range => Fault.reversed(range))
  if kind is not :feeder {
    faults += random_ranges(edit rng, period).map(range => Fault.absent(range))
  }

  for _ in 0..rng.below(2) * rng.below(5) {
    replacement = random_replacement(edit rng, sent, period)
    if not faults.any(fault => fault is :replaced(other) and other.time == replacement.time) {
      faults.push(:replaced(replacement))
    }
  }

  faults
}
