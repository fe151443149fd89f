// The saved readings. Everything else is worked out from them when a report asks for it, so a late
// reading can't leave a stale estimate behind.
import server/saved_state
import server/store
import ./readings { MeterName, Reading, Registers, Time }

pub type State { readings: store.Table<(MeterName, Time), Registers, store.OnDisk> = store.Table() }

pub State is store.Tables

pub const database = saved_state.Database<State>.new()

pub State is saved_state.Stored {
  fn rules(before: State, after: State, edit tx: saved_state.Tx) {
    are_fixed = after.readings.all_old_rows(before.readings, _ => false)
    tx.guard_rule("a saved reading is never altered or lost", are_fixed)
  }
}

pub type Admission = saved | conflict

// Saves a reading, unless the meter has already reported something else for that time. A repeat is
// harmless, so a meter can send a reading until it's acknowledged.
pub fn State.record(edit self, meter: MeterName, reading: Reading) -> Admission {
  if @readings.get((meter, reading.time)) is some(earlier) {
    return if earlier == reading.registers { :saved } else { :conflict }
  }

  @readings.insert((meter, reading.time), reading.registers)
  :saved
}

// Returns a meter's first `count` readings at or after a time.
pub fn State.readings_from(self, meter: MeterName, from: Time, count: Int) -> List<Reading> {
  rows = @readings.all().under(meter).from((meter, from)).limit(count).to_list()
  rows.map(((key, registers)) => Reading { time: key.1, registers })
}
