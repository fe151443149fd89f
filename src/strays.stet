// A stray is a reading that's out of line with those on each side of it. It's judged whenever it's
// read, so a late reading or a void can't leave a stale verdict behind.
import ./readings { Reading, Register, are_successive }
import ./stints { Stint }

pub fn is_out_of_line(before: Reading, reading: Reading, after: Reading) -> Bool {
  keeps_up(before, after) and not (keeps_up(before, reading) and keeps_up(reading, after))
}

fn keeps_up(earlier: Reading, later: Reading) -> Bool {
  earlier.registers.imported <= later.registers.imported
    and earlier.registers.exported <= later.registers.exported
}

// ## The rule, for claims

// The readings that a stint's figures rest on, given all that the meter sent.
pub spec fn sound_in(stint: Stint, sent: [Reading]) -> [Reading] {
  claim every reading in result { stint.holds(reading.time, reading.time) }

  without_strays(stint.history(sent))
}

pub spec fn without_strays(all: [Reading]) -> [Reading] {
  opaque

  claim every reading: Reading {
    result.has(reading) == (all.has(reading) and not is_stray_in(all, reading))
  }

  all.filter(reading => not is_stray_in(all, reading))
}

pub spec fn is_stray_in(all: [Reading], reading: Reading) -> Bool {
  any before in all {
    any after in all {
      are_successive(all, before, reading)
        and are_successive(all, reading, after)
        and (every register: Register { register.rise(before, after) >= 0 })
        and any register: Register {
          register.rise(before, reading) < 0 or register.rise(reading, after) < 0
        }
    }
  }
}
