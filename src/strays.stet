// A stray is a reading that's out of line with those on each side of it. It's judged whenever it's
// read, so a late reading or a void can't leave a stale verdict behind.
import ./readings { MeterName, Reading, Register, Time, are_successive }
import ./state { Cursor, State }
import ./stints { Stint }

fn is_out_of_line(before: Reading, reading: Reading, after: Reading) -> Bool {
  keeps_up(before, after) and not (keeps_up(before, reading) and keeps_up(reading, after))
}

fn keeps_up(earlier: Reading, later: Reading) -> Bool {
  earlier.registers.imported <= later.registers.imported
    and earlier.registers.exported <= later.registers.exported
}

pub data Judged { reading: Reading, is_stray: Bool }

// Goes through a stint's readings, and judges each by its neighbors. A replacement's registers have
// none on one side, so they're never a stray.
pub type Scan {
  pub readonly cursor: Cursor,
  behind: Reading?,
  ahead: Reading?,
  pub readonly place: ProofOnly<Int>,
}
  claim @cursor.place == @cursor.direction.place_after(@ahead, @place)
  claim @cursor.direction.is_nearest(@ahead, @cursor.history, @place)
  claim @cursor.direction.opposite().is_nearest(@behind, @cursor.history, @place)

// Returns a scan of the readings before a time, latest first, and one of the rest. They're made
// together since opening a cursor is most of what a short report costs.
pub fn scan_both_ways(state: State, meter: MeterName, stint: Stint, time: Time) -> (Scan, Scan) {
  claim result.0.cursor.direction is :backward and result.1.cursor.direction is :forward
  claim result.0.place == time and result.1.place == time
  claim result.0.cursor.history == stint.history(state.history(meter))
    and result.1.cursor.history == stint.history(state.history(meter))

  var earlier = state.cursor(meter, stint, time, :backward)
  var later = state.cursor(meter, stint, time, :forward)
  (before, after) = (earlier.next(), later.next())
  (
    Scan { cursor: earlier, behind: after, ahead: before, place: proof_only(time) },
    Scan { cursor: later, behind: before, ahead: after, place: proof_only(time) },
  )
}

pub fn Scan.next(edit self) -> Judged? {
  claim @cursor.history == old @cursor.history and @cursor.direction == old @cursor.direction
  claim @cursor.direction.is_nearest(result?.reading, @cursor.history, old @place)
  claim @place == @cursor.direction.place_after(result?.reading, old @place)
  claim if result is some(judged) {
    judged.is_stray == is_stray_in(@cursor.history, judged.reading)
  }

  reading = try @ahead
  @ahead = @cursor.next()
  (before, after) = if @cursor.direction is :forward {
    (@behind, @ahead)
  } else {
    (@ahead, @behind)
  }

  @behind = reading
  @place = proof_only(@cursor.direction.place_after(reading, @place))
  is_stray = before is some(first) and after is some(last) and is_out_of_line(first, reading, last)
  Judged { reading, is_stray }
}

// Returns the next reading that isn't a stray.
pub fn Scan.next_sound(edit self) -> Reading? {
  claim @cursor.history == old @cursor.history and @cursor.direction == old @cursor.direction
  claim @cursor.direction.is_nearest(result, without_strays(@cursor.history), old @place)
  claim if result is not none { @place == @cursor.direction.place_after(result, old @place) }
  claim if result is none {
    @cursor.direction.is_nearest(none, without_strays(@cursor.history), @place)
  }

  loop {
    invariant every each in without_strays(@cursor.history) {
      @cursor.direction.is_ahead(each, @place) == @cursor.direction.is_ahead(each, old @place)
    }

    Judged { reading, is_stray } = try @next()
    if not is_stray { return reading }
  }
}

// ## The rule, for claims

// The readings that a stint's figures rest on, given all that the meter sent.
pub spec fn sound_in(stint: Stint, sent: [Reading]) -> [Reading] {
  claim every reading in result { stint.holds(reading.time, reading.time) }

  without_strays(stint.history(sent))
}

pub spec fn without_strays(all: [Reading]) -> [Reading] {
  opaque

  claim every reading: Reading {
    result.has(reading) == (all.has(reading) and not is_stray_in(all, reading))
  }

  all.filter(reading => not is_stray_in(all, reading))
}

spec fn is_stray_in(all: [Reading], reading: Reading) -> Bool {
  any before in all {
    any after in all {
      are_successive(all, before, reading)
        and are_successive(all, reading, after)
        and (every register: Register { register.rise(before, after) >= 0 })
        and any register: Register {
          register.rise(before, reading) < 0 or register.rise(reading, after) < 0
        }
    }
  }
}
