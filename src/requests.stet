// What the energy manager can ask for, and how a line of text says it.
import ./corrections { Correction, Range, Replacement }
import ./readings { Registers, Time }
import ./site { MeterId, Site }
import ./window { Window }

// A report holds every meter's periods in memory, so these bound its size.
const max_periods = 40_000
const max_meter_periods = 4_000_000

pub type Request =
  | query(Query)
  | void(meter: MeterId, time: Time)
  | correct(correction: Correction, is_forced: Bool)
  | withdraw(number: Int)

pub type Query =
  | readings(meter: MeterId, from: Time)
  | periods(meter: MeterId, window: Window)
  | buildings(Window)
  | backward(Window)
  | losses(Window)
  | balance(feeder: MeterId, window: Window)
  | corrections

pub type Refusal =
  | command     // The line isn't a command, or has the wrong number of words.
  | unknown     // The site has no such meter.
  | missing     // The meter has no reading at that time, or no correction has that number.
  | not_feeder  // Only a feeder has a balance.
  | time        // A time isn't a whole second in RFC 3339 form.
  | range       // A range is empty, or doesn't begin and end where periods do.
  | too_long    // A range has too many periods.
  | value       // A register or a number is malformed.
  | future      // A replacement is too far ahead of the clock.
  | feeder      // A feeder can't be absent.
  | conflict    // A correction clashes with one that's in force.
  | mismatch    // A replacement doesn't fit the readings around it.

pub fn parse(site: Site, line: [u8]) -> Request fails Refusal {
  words = (line.utf8() else fail :command).words().list()
  match words {
    ["VOID", meter, time] => :void(parse_meter(site, meter), parse_time(time))
    ["REVERSED", meter, from, to] => {
      name = site.meters[parse_meter(site, meter)].name
      :correct(
        Correction { meter: name, fault: :reversed(parse_range(site, from, to)) },
        is_forced: false,
      )
    }
    ["ABSENT", meter, from, to] => {
      (named, range) = (site.meters[parse_meter(site, meter)], parse_range(site, from, to))
      if named.kind is :feeder { fail :feeder }
      :correct(Correction { meter: named.name, fault: :absent(range) }, is_forced: false)
    }
    ["REPLACED", meter, time, imported, exported, new_imported, new_exported, ..]
        if words[7..] is [] | ["FORCE"] => {
      name = site.meters[parse_meter(site, meter)].name
      is_unread = imported == "-" and exported == "-"
      replacement = Replacement {
        time: parse_time(time),
        closing: if is_unread { none } else { parse_registers(imported, exported) },
        opening: parse_registers(new_imported, new_exported),
      }

      :correct(Correction { meter: name, fault: :replaced(replacement) }, is_forced: words.size > 7)
    }
    ["WITHDRAW", number] => :withdraw(parse_number(number))
    else => :query(parse_query(site, words))
  }
}

fn parse_query(site: Site, words: [Str]) -> Query fails Refusal {
  match words {
    ["READINGS", meter, from] => :readings(parse_meter(site, meter), parse_time(from))
    ["PERIODS", meter, from, to] => :periods(parse_meter(site, meter), parse_window(site, from, to))
    ["BUILDINGS", from, to] => :buildings(parse_window(site, from, to))
    ["BACKWARD", from, to] => :backward(parse_window(site, from, to))
    ["LOSSES", from, to] => :losses(parse_window(site, from, to))
    ["BALANCE", feeder, from, to] =>
      :balance(parse_feeder(site, feeder), parse_window(site, from, to))
    ["CORRECTIONS"] => :corrections
    else => fail :command
  }
}

fn parse_meter(site: Site, name: Str) -> MeterId fails Refusal {
  site.find(name) else fail :unknown
}

fn parse_feeder(site: Site, name: Str) -> MeterId fails Refusal {
  meter = parse_meter(site, name)
  if site.meters[meter].kind is not :feeder { fail :not_feeder }
  meter
}

fn parse_time(text: Str) -> Time fails Refusal { readings.parse_time(text) else fail :time }

fn parse_registers(imported: Str, exported: Str) -> Registers fails Refusal {
  readings.parse_registers(imported, exported) else fail :value
}

fn parse_number(text: Str) -> Int fails Refusal {
  if not text.bytes.all(c => c.is_digit()) { fail :value }
  text.parse_digits(10) else fail :missing  // It's too large for any correction to have.
}

fn parse_range(site: Site, from: Str, to: Str) -> Range fails Refusal {
  range = Range { from: parse_limit(from), to: parse_limit(to) }
  is_off_boundary = [range.from, range.to].any(end => end is some(at) and at % site.period != 0)
  if range.is_empty() or is_off_boundary { fail :range }
  range
}

fn parse_limit(text: Str) -> Time? fails Refusal {
  if text == "-" { none } else { parse_time(text) }
}

// Periods are counted from 1970 in UTC, so every report has the same ones.
fn parse_window(site: Site, from: Str, to: Str) -> Window fails Refusal {
  start = parse_time(from)
  end = parse_time(to)
  if end <= start or start % site.period != 0 or end % site.period != 0 { fail :range }
  size = (end - start) / site.period
  if size > max_periods or size * site.meters.size > max_meter_periods { fail :too_long }
  Window { start, period: site.period, size }
}
