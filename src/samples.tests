// Short ways for tests to write a site and its readings.
import codec
import ./corrections { Fault, Replacement }
import ./readings { MeterName, Reading, Registers, Time }
import ./signature { SiteSecret }
import ./site { Kind, MeterEntry, PeriodMinutes, Site, SiteFile, Watts }
import ./state { State }
import ./window { Window }

pub fn name_of(text: Str) -> MeterName { MeterName.of(text) else panic("{text} isn't a name") }

// Each word is `name:kind` or `name:kind:parent`, and may end with a load, as in `main:feeder+500`.
pub fn site_of(description: Str, period_minutes: PeriodMinutes = 15) -> Site {
  meters = description.words().map(word => {
    (place, load) = word.cut('+')
    parts = place.split(':').list()
    MeterEntry {
      name: name_of(parts[0]),
      kind: Kind.from_name(parts[1]) else panic("{word} has no kind"),
      parent: parts.get(2).map(parent => name_of(parent)),
      unmetered_watts: load.map(watts => Watts.of(watts.to_int() else panic("{word} has no load"))),
    }
  })

  Site(SiteFile { meters, period_minutes })
}

pub const secret_text = "0123456789abcdef"

pub fn secret() -> SiteSecret { SiteSecret.from(secret_text) else panic("it's long enough") }

pub fn signed(meter: Str, message: Str) -> Text {
  "{message} {codec.hex(secret().sign(meter, message).to_send())}"
}

pub fn quarter_hours(start: Time, size: Size) -> Window { Window { start, period: 900, size } }

pub fn hours(from: Size, to: Size) -> Window {
  Window { start: from * 3_600, period: 3_600, size: to - from }
}

pub fn reading(minute: Int, imported: Int, exported: Int = 0) -> Reading {
  Reading { time: minute * 60, registers: Registers { imported, exported } }
}

// A replacement whose old meter couldn't be read.
pub fn replaced(time: Time, imported: Int) -> Fault {
  :replaced(Replacement { time, closing: none, opening: Registers { imported, exported: 0 } })
}

pub fn record(edit state: State, meter: Str, minute: Int, imported: Int, exported: Int = 0) {
  expect state.record(name_of(meter), reading(minute, imported, exported)) is :saved
}

// Gives a meter the reading that it shows at `time`, once these nets have flowed through it.
pub fn record_after(edit state: State, meter: Str, time: Time, nets: [Int]) {
  registers = Registers {
    imported: nets.sum(net => max(net, 0)),
    exported: nets.sum(net => max(-net, 0)),
  }

  expect state.record(name_of(meter), Reading { time, registers }) is :saved
}

// Gives a meter a reading at each quarter of an hour from 1970, so that it measures these nets.
pub fn record_periods(edit state: State, meter: Str, nets: [Int]) {
  for count in 0..=nets.size { record_after(edit state, meter, count * 900, nets[..count]) }
}

// Each word is a register on the hour, from 1970 on, or `-` if there's no reading.
pub fn record_hours(edit state: State, meter: Str, imports: Str, exports: Str = "") {
  for hour, word in imports.words().list() {
    imported = word.to_int() else continue
    record(edit state, meter, hour * 60, imported, exports.words().get(hour)?.to_int() else 0)
  }
}
