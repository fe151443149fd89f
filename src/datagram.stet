// The datagram that a meter sends: `METER TIME IMPORT EXPORT`.
import ./readings { Energy, MeterName, Reading, Registers }

pub const max_size = 256

pub data Datagram { meter: MeterName, reading: Reading }

pub fn parse(bytes: [u8]) -> Datagram? {
  [meter, time, imported, exported] = (try bytes.utf8()).words().list()[..] else return none
  registers = Registers {
    imported: try parse_energy(imported),
    exported: try parse_energy(exported),
  }

  Datagram {
    meter: try MeterName.of(meter),
    reading: Reading { time: try readings.parse_time(time), registers },
  }
}

fn parse_energy(digits: Str) -> Energy? { Energy.of(try digits.parse_digits(10)) }

expect parse("hall 1970-01-01T00:01:00Z 12 3\n") == Datagram {
  meter: "hall",
  reading: Reading { time: 60, registers: Registers { imported: 12, exported: 3 } },
}

test "a malformed datagram isn't a reading" {
  text = each(
    "",
    "hall 1970-01-01T00:01:00Z 12",
    "hall 1970-01-01T00:01:00Z 12 3 4",
    "hall 1970-01-01T00:01:00Z -12 3",
    "hall 1970-01-01T00:01:00Z 1.5 3",
    "hall 1970-01-01T00:01:00Z 12 1000000000000000",
    "hall yesterday 12 3",
    "Hall 1970-01-01T00:01:00Z 12 3",
  )
  expect parse(text) is none
}
