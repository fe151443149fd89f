// The saved readings and corrections. Everything else is worked out from them when a report asks
// for it, so a late reading can't leave a stale estimate behind.
import server/saved_state
import server/store
import ./corrections { Entry, Fault }
import ./readings { MeterName, Reading, Registers, Time }

pub type State {
  readings: store.Table<(MeterName, Time), Registers, store.OnDisk> = store.Table(),

  // The readings that the manager has set aside. They're kept so that a repeat can't bring one
  // back.
  voided: store.Table<(MeterName, Time), Registers, store.OnDisk> = store.Table(),

  // Every correction, by its number. A withdrawn one is kept, so its number is never reused.
  corrections: store.Table<Int, Entry, store.InMemory, EntryIndexes> = store.Table(),
}

data EntryIndexes { in_force: store.Index<MeterName> }

EntryIndexes is store.Indexes<Int, Entry> {
  fn add_keys(edit self, _number: Int, entry: Entry) {
    if entry.withdrawn_by is none { @in_force.add(entry.correction.meter) }
  }
}

pub State is store.Tables

pub const database = saved_state.Database<State>.new()

pub fn State.new() -> State { State {} }

pub State is saved_state.Stored {
  fn rules(before: State, after: State, edit tx: saved_state.Tx) {
    kept = tx.keeps_rule("a saved reading is never altered or lost", keeps_readings(before, after))
    proved require kept
    stays_void = tx.keeps_rule("a void reading never comes back", revives_none(before, after))
    proved require stays_void
    on_record = tx.keeps_rule("a correction can only be withdrawn", keeps_entries(before, after))
    proved require on_record
  }
}

// The only thing that can happen to a reading is that it's moved, as it is, to the voided ones.
fn keeps_readings(before: State, after: State) -> Bool {
  after.voided.all_old_rows(before.voided, _ => false)
    and after.readings.all_changes(before.readings, (key, old_row, new_row) => {
      old_row is none or (new_row is none and after.voided.get(key) == old_row)
    })
}

fn revives_none(before: State, after: State) -> Bool {
  after.readings.all_changes(before.readings, (key, _, new_row) => {
    new_row is none or not before.voided.has(key)
  })
}

fn keeps_entries(before: State, after: State) -> Bool {
  after.corrections.all_changes(before.corrections, (_, old_row, new_row) => {
    was = old_row else return true
    was.withdrawn_by is none
      and new_row is some(now)
      and now.correction == was.correction
      and now.made_by == was.made_by
  })
}

// The registers of the meter's reading at that time, if it has one that isn't void.
pub spec fn State.saved_at(self, meter: MeterName, time: Time) -> Registers? {
  @readings.row((meter, time))
}

pub fn State.reading_at(self, meter: MeterName, time: Time) -> Reading? {
  Reading { time, registers: try @readings.get((meter, time)) }
}

pub type Rows = store.Iter<(MeterName, Time), Registers, store.OnDisk>

// Returns a meter's readings that aren't void, in order of time, for history.stet to narrow.
pub fn State.rows(self, meter: MeterName) -> Rows {
  claim not result.has_started and result.rows_left() == result.plan.rows
  claim result.plan.is_exact and not result.plan.is_limited and not result.plan.is_reversed
  claim every name: MeterName {
    every time: Time {
      result.plan.rows.get((name, time))
        == if name == meter { @saved_at(meter, time) } else { none }
    }
  }

  @readings.all().under(meter)
}

// All of a meter's readings that aren't void.
pub spec fn State.history(self, meter: MeterName) -> [Reading] {
  opaque

  claim every reading: Reading {
    result.has(reading) == (@saved_at(meter, reading.time) == reading.registers)
  }

  @readings.entries()
    .filter(row => row.0.0 == meter)
    .map(row => Reading { time: row.0.1, registers: row.1 })
}

spec fn State.voided_at(self, meter: MeterName, time: Time) -> Registers? {
  @voided.row((meter, time))
}

spec fn State.differs_only_at(self, was: State, meter: MeterName, time: Time) -> Bool {
  every key: (MeterName, Time) {
    key == (meter, time)
      or (@readings.row(key) == was.readings.row(key) and @voided.row(key) == was.voided.row(key))
  }
}

pub type Admission = saved | conflict | voided

// Saves a reading, unless the meter has already reported something else for that time. A repeat is
// harmless, so a meter can send a reading until it's acknowledged.
pub fn State.record(edit self, meter: MeterName, reading: Reading) -> Admission {
  spec was_saved = (old self).saved_at(meter, reading.time)
  spec was_voided = (old self).voided_at(meter, reading.time)

  // A new reading is always accepted, and so is a repeat of one that isn't void.
  claim (result is :conflict) == (was_saved is some(other) and other != reading.registers)
  claim (result is :voided) == (was_saved is none and was_voided is not none)

  // What's accepted is saved as it was sent, and nothing else changes.
  claim @saved_at(meter, reading.time)
    == if result is :saved { some(reading.registers) } else { was_saved }
  claim @voided_at(meter, reading.time) == was_voided
  claim @differs_only_at(old self, meter, reading.time)

  if @readings.get((meter, reading.time)) is some(earlier) {
    return if earlier == reading.registers { :saved } else { :conflict }
  }

  if @voided.has((meter, reading.time)) { return :voided }
  @readings.insert((meter, reading.time), reading.registers)
  :saved
}

// Leaves a reading out of every figure from now on. Returns false if there never was such a
// reading.
pub fn State.void(edit self, meter: MeterName, time: Time) -> Bool {
  // The reading is kept, as it was, among the voided ones, and no other reading changes.
  spec kept = (old self).saved_at(meter, time) else (old self).voided_at(meter, time)
  claim @saved_at(meter, time) is none and @voided_at(meter, time) == kept
  claim result == (kept is not none)
  claim @differs_only_at(old self, meter, time)

  registers = @readings.get((meter, time)) else return @voided.has((meter, time))
  @readings.remove((meter, time))
  @voided.insert((meter, time), registers)
  true
}

// ## Corrections

pub spec fn State.entry(self, number: Int) -> Entry? { @corrections.row(number) }

pub spec fn State.is_in_force(self, meter: MeterName, fault: Fault) -> Bool {
  any number: Int {
    @entry(number) is some(entry)
      and entry.withdrawn_by is none
      and entry.correction.meter == meter
      and entry.correction.fault == fault
  }
}

pub spec fn State.differs_only_in_entry(self, was: State, number: Int) -> Bool {
  identical(@readings, was.readings)
    and identical(@voided, was.voided)
    and every other: Int { other == number or @entry(other) == was.entry(other) }
}

// Returns every correction with its number, in order.
pub fn State.entries(self) -> List<(Int, Entry)> { @corrections.all().to_list() }

pub fn State.entries_in_force(self, meter: MeterName) -> List<(Int, Entry)> {
  claim every number: Int {
    every entry: Entry {
      result.has((number, entry))
        == (@entry(number) == entry
          and entry.withdrawn_by is none
          and entry.correction.meter == meter)
    }
  }

  @corrections.all_with_key(it => it.in_force, meter).to_list()
}

// Returns what the corrections that are in force say of a meter.
pub fn State.faults(self, meter: MeterName) -> List<Fault> {
  claim every fault: Fault { result.has(fault) == @is_in_force(meter, fault) }

  @entries_in_force(meter).map(((_, entry)) => entry.correction.fault)
}

// Saves a correction under the next number. decisions.stet says which ones may be saved.
pub fn State.add_entry(edit self, entry: Entry) -> Int {
  claim (old self).entry(result) is none and @entry(result) == entry
  claim @differs_only_in_entry(old self, result)

  number = @corrections.size() + 1
  @corrections.insert(number, entry)
  number
}

// Ends a correction for good. Returns false if none has that number.
pub fn State.withdraw(edit self, number: Int, manager: Str) -> Bool {
  claim result == ((old self).entry(number) is not none)
  claim @differs_only_in_entry(old self, number)

  // It keeps the name of the first manager to withdraw it.
  claim if (old self).entry(number) is some(was) {
    @entry(number) == Entry { ..was, withdrawn_by: was.withdrawn_by else manager }
  } else {
    @entry(number) is none
  }

  entry = @corrections.get(number) else return false
  if entry.withdrawn_by is none {
    @corrections.put(number, Entry { ..entry, withdrawn_by: manager })
  }

  true
}
