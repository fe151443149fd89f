// Reads a meter's history out of the saved state, one stint at a time. stints.stet says where that
// history is cut, and strays.stet which of its readings are left out.
part history_cursor, history_scan, history_walk

import ./alignment { never_drops }
import ./corrections { Replacement }
import ./readings { Direction, MeterName, Reading, Time, is_excerpt, is_in_order }
import ./spans
import ./state { Rows, State }
import ./stints { Stint, are_a_chain }
import ./strays { is_out_of_line, is_stray_in, sound_in, without_strays }
import ./window { Window }

pub data Judged { reading: Reading, is_stray: Bool }

pub fn stints_of(state: State, meter: MeterName) -> List<Stint> {
  claim are_stints_of(result, state, meter)

  stints.all_of(state.faults(meter))
}

pub spec fn are_stints_of(all: [Stint], state: State, meter: MeterName) -> Bool {
  are_a_chain(all) and every replacement: Replacement {
    state.is_in_force(meter, :replaced(replacement))
      == any stint in all { stint.until == replacement }
  }
}

// Returns the first `limit` readings that a meter sent for a time or later, void ones aside.
pub fn list_sent(state: State, meter: MeterName, from: Time, limit: Size) -> List<Judged> {
  var sent = List<Judged>()
  for stint in stints_of(state, meter) {
    if sent.size == limit { break }
    if stint.until is some(end) and end.time <= from { continue }

    // What was sent for the time of a replacement is in no stint, and is always a stray.
    if stint.after is some(start)
        and from <= start.time
        and state.reading_at(meter, start.time) is some(reading) {
      sent.push(Judged { reading, is_stray: true })
    }

    // A scan also has the replacements' registers, which the meter didn't send.
    var scan = scan_from(state, meter, stint, from)
    while sent.size < limit and scan.next() is some(judged) {
      if stint.surrounds(judged.reading.time) { sent.push(judged) }
    }
  }

  sent
}

// Whether a register goes down between two of a stint's readings from `start` to `end`, strays
// aside.
pub fn is_reset(state: State, meter: MeterName, stint: Stint, start: Time, end: Int) -> Bool {
  spec sound = sound_in(stint, state.history(meter))
  claim result == not never_drops(sound, start, end)

  var scan = scan_from(state, meter, stint, start), latest: Reading? = none
  loop {
    invariant scan.cursor.history == stint.history(state.history(meter))
    invariant scan.cursor.direction is :forward and start <= scan.place
    invariant never_drops(sound, start, scan.place - 1)
    invariant if latest is some(last) { sound.has(last) and start <= last.time < scan.place }
    invariant every each in sound {
      if start <= each.time < scan.place {
        latest is some(last) and (each == last or each.time < last.time)
      }
    }

    Judged { reading, is_stray } = scan.next() else return false
    if reading.time > end { return false }
    if is_stray { continue }
    if latest is some(previous) and spans.between(previous, reading) is none { return true }
    latest = reading
  }
}
