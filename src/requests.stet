// What the energy manager can ask for, and how a line of text says it.
import ./readings { Time }
import ./site { MeterId, Site }

pub type Request = | readings(meter: MeterId, from: Time)

pub type Refusal =
  | command  // The line isn't a command, or has the wrong number of words.
  | unknown  // The site has no such meter.
  | time     // A time isn't a whole second in RFC 3339 form.

pub fn parse(site: Site, line: [u8]) -> Request fails Refusal {
  match (line.utf8() else fail :command).words().list() {
    ["READINGS", meter, from] => :readings(parse_meter(site, meter), parse_time(from))
    else => fail :command
  }
}

fn parse_meter(site: Site, name: Str) -> MeterId fails Refusal {
  site.find(name) else fail :unknown
}

fn parse_time(text: Str) -> Time fails Refusal { readings.parse_time(text) else fail :time }
