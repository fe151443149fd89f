// A stray is a reading that's out of line with those on each side of it. It's judged whenever it's
// read, so a late reading or a void can't leave a stale verdict behind.
import ./readings { MeterName, Reading, Register, Time, are_successive }
import ./state { Cursor, State }

fn is_out_of_line(before: Reading, reading: Reading, after: Reading) -> Bool {
  keeps_up(before, after) and not (keeps_up(before, reading) and keeps_up(reading, after))
}

fn keeps_up(earlier: Reading, later: Reading) -> Bool {
  earlier.registers.imported <= later.registers.imported
    and earlier.registers.exported <= later.registers.exported
}

pub data Judged { reading: Reading, is_stray: Bool }

// Goes through a meter's saved readings, and judges each by its neighbors.
pub type Scan { cursor: Cursor, behind: Reading?, ahead: Reading? }

// Returns a scan of the readings before a time, latest first, and one of the rest. They're made
// together since opening a cursor is most of what a short report costs.
pub fn scan_both_ways(state: State, meter: MeterName, place: Time) -> (Scan, Scan) {
  var earlier = state.cursor(meter, place, :backward), later = state.cursor(meter, place, :forward)
  (before, after) = (earlier.next(), later.next())
  (
    Scan { cursor: earlier, behind: after, ahead: before },
    Scan { cursor: later, behind: before, ahead: after },
  )
}

pub fn Scan.next(edit self) -> Judged? {
  reading = try @ahead
  @ahead = @cursor.next()
  (before, after) = if @cursor.direction is :forward {
    (@behind, @ahead)
  } else {
    (@ahead, @behind)
  }

  @behind = reading
  is_stray = before is some(first) and after is some(last) and is_out_of_line(first, reading, last)
  Judged { reading, is_stray }
}

// Returns the next reading that isn't a stray.
pub fn Scan.next_sound(edit self) -> Reading? {
  loop {
    Judged { reading, is_stray } = try @next()
    if not is_stray { return reading }
  }
}

// ## The rule, for claims

pub spec fn without_strays(all: [Reading]) -> [Reading] {
  opaque

  claim every reading: Reading {
    result.has(reading) == (all.has(reading) and not is_stray_in(all, reading))
  }

  all.filter(reading => not is_stray_in(all, reading))
}

spec fn is_stray_in(all: [Reading], reading: Reading) -> Bool {
  any before in all {
    any after in all {
      are_successive(all, before, reading)
        and are_successive(all, reading, after)
        and (every register: Register { register.rise(before, after) >= 0 })
        and any register: Register {
          register.rise(before, reading) < 0 or register.rise(reading, after) < 0
        }
    }
  }
}
