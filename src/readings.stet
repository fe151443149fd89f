// What a meter reports: its two cumulative registers, at one moment.
import time

const max_name_size = 32
const name_characters = ascii_set_where(c => c is 'a'..='z' | '0'..='9' | '-' | '_')

// How far a meter's clock may run ahead. A reading from further in the future would fill periods
// that haven't happened, and then clash with the real ones.
const max_clock_lead = 5m

pub type MeterName = Text where is_meter_name(it), "must be 1 to 32 of a-z, 0-9, - and _"

// Seconds since 1970, up to the end of the year 9999.
pub type Time = Int where 0 <= it <= 253_402_300_799

// Watt-hours. A register has at most 15 digits.
pub type Energy = Int where 0 <= it <= 999_999_999_999_999

// Imported energy flows away from the grid, and exported energy flows toward it.
pub data Registers { imported: Energy, exported: Energy }

// Lets code or a claim say the same of import and of export.
pub type Register = imported | exported

pub spec fn Register.pick(self, imported: Int, exported: Int) -> Int {
  if self is :imported { imported } else { exported }
}

pub data Reading { time: Time, registers: Registers }

pub spec fn Register.rise(self, first: Reading, last: Reading) -> Int {
  @pick(
    last.registers.imported - first.registers.imported,
    last.registers.exported - first.registers.exported,
  )
}

pub spec fn is_in_order(all: [Reading]) -> Bool {
  every later, reading in all {
    every earlier in 0..later { all[earlier].time < reading.time }
  }
}

pub spec fn are_successive(all: [Reading], first: Reading, second: Reading) -> Bool {
  first.time < second.time and not any other in all { first.time < other.time < second.time }
}

// `excerpt` has all of the readings from `start` to `end`, in order, and the next one beyond each
// of those if it has none at that very time.
pub spec fn is_excerpt(excerpt: [Reading], all: [Reading], start: Int, end: Int) -> Bool {
  is_in_order(excerpt)
    and (every reading in excerpt { all.has(reading) })
    and every reading in all {
      excerpt.has(reading)
        or (excerpt.first() is some(first) and reading.time < first.time <= start)
        or (excerpt.last() is some(last) and end <= last.time < reading.time)
    }
}

// A way through time. A place is the instant just before a time, so no reading is ever at one.
pub type Direction = forward | backward

pub spec fn Direction.opposite(self) -> Direction {
  if self is :forward { :backward } else { :forward }
}

pub spec fn Direction.is_ahead(self, reading: Reading, place: Int) -> Bool {
  if self is :forward { place <= reading.time } else { reading.time < place }
}

pub spec fn Direction.place_after(self, passed: Reading?, place: Int) -> Int {
  reading = passed else return place
  if self is :forward { reading.time + 1 } else { reading.time }
}

// `found` is the first reading ahead of a place, or none if there isn't one.
pub spec fn Direction.is_nearest(self, found: Reading?, all: [Reading], place: Int) -> Bool {
  nearest = found else return every other in all { not @is_ahead(other, place) }
  all.has(nearest) and @is_ahead(nearest, place) and every other in all {
    if @is_ahead(other, place) {
      other == nearest or @is_ahead(other, @place_after(nearest, place))
    }
  }
}

fn is_meter_name(name: Str) -> Bool {
  1 <= name.size <= max_name_size and name.bytes.all(c => name_characters.has(c))
}

pub fn parse_registers(imported: Str, exported: Str) -> Registers? {
  Registers { imported: try parse_energy(imported), exported: try parse_energy(exported) }
}

fn parse_energy(digits: Str) -> Energy? { Energy.of(try digits.parse_digits(10)) }

pub fn is_in_future(at: Time, now: Moment) -> Bool {
  Moment.from_seconds(at) > now + max_clock_lead
}

expect not is_in_future(300, Moment.epoch()) and is_in_future(301, Moment.epoch())

// Reads an RFC 3339 time. Returns none if it has a fraction of a second.
pub fn parse_time(text: [u8]) -> Time? {
  moment = try time.parse(text)
  if moment.micros() % 1_000_000 != 0 { return none }
  Time.of(moment.seconds())
}

pub fn format_time(at: Time) -> Text { "{time.Timestamp.of(Moment.from_seconds(at))}" }

expect parse_time("1970-01-01T01:15:00+01:00") == 900
expect parse_time("1970-01-01T00:15:00.5Z") is none
expect parse_time("1969-12-31T23:59:59Z") is none

test "a time reads back as it was written" (at: Time) { expect parse_time(format_time(at)) == at }
