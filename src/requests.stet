// What the energy manager can ask for, and how a line of text says it.
import ./readings { Time }
import ./site { MeterId, Site }
import ./window { Window }

// A report holds every meter's periods in memory, so these bound its size.
const max_periods = 40_000
const max_meter_periods = 4_000_000

pub type Request = query(Query) | void(meter: MeterId, time: Time)

pub type Query =
  | readings(meter: MeterId, from: Time)
  | periods(meter: MeterId, window: Window)
  | buildings(Window)
  | backward(Window)
  | losses(Window)
  | balance(feeder: MeterId, window: Window)

pub type Refusal =
  | command     // The line isn't a command, or has the wrong number of words.
  | unknown     // The site has no such meter.
  | missing     // The meter has no reading at that time.
  | not_feeder  // Only a feeder has a balance.
  | time        // A time isn't a whole second in RFC 3339 form.
  | range       // A range is empty, or doesn't begin and end where periods do.
  | too_long    // A range has too many periods.

pub fn parse(site: Site, line: [u8]) -> Request fails Refusal {
  words = (line.utf8() else fail :command).words().list()
  match words {
    ["VOID", meter, time] => :void(parse_meter(site, meter), parse_time(time))
    else => :query(parse_query(site, words))
  }
}

fn parse_query(site: Site, words: [Str]) -> Query fails Refusal {
  match words {
    ["READINGS", meter, from] => :readings(parse_meter(site, meter), parse_time(from))
    ["PERIODS", meter, from, to] => :periods(parse_meter(site, meter), parse_window(site, from, to))
    ["BUILDINGS", from, to] => :buildings(parse_window(site, from, to))
    ["BACKWARD", from, to] => :backward(parse_window(site, from, to))
    ["LOSSES", from, to] => :losses(parse_window(site, from, to))
    ["BALANCE", feeder, from, to] =>
      :balance(parse_feeder(site, feeder), parse_window(site, from, to))
    else => fail :command
  }
}

fn parse_meter(site: Site, name: Str) -> MeterId fails Refusal {
  site.find(name) else fail :unknown
}

fn parse_feeder(site: Site, name: Str) -> MeterId fails Refusal {
  meter = parse_meter(site, name)
  if site.meters[meter].kind is not :feeder { fail :not_feeder }
  meter
}

fn parse_time(text: Str) -> Time fails Refusal { readings.parse_time(text) else fail :time }

// Periods are counted from 1970 in UTC, so every report has the same ones.
fn parse_window(site: Site, from: Str, to: Str) -> Window fails Refusal {
  start = parse_time(from)
  end = parse_time(to)
  if end <= start or start % site.period != 0 or end % site.period != 0 { fail :range }
  size = (end - start) / site.period
  if size > max_periods or size * site.meters.size > max_meter_periods { fail :too_long }
  Window { start, period: site.period, size }
}
