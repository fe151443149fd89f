import ./corrections { Correction }
import ./samples { record, replaced }

test "the store's rule lets a reading be voided, but not altered or dropped" {
  var before = State()
  record(edit before, "hall", 0, 500)
  key: (MeterName, Time) = ("hall", 0)

  var altered = copy before, dropped = copy before, voided = copy before
  altered.readings.put(key, Registers { imported: 501, exported: 0 })
  dropped.readings.remove(key)
  expect voided.void("hall", 0)
  expect not keeps_readings(before, altered) and not keeps_readings(before, dropped)
  expect keeps_readings(before, voided)

  var forgotten = copy voided
  forgotten.voided.remove(key)
  expect not keeps_readings(voided, forgotten)
}

test "the store's rule lets a correction be withdrawn, but not altered, dropped or revived" {
  var before = State()
  entry = Entry { correction: Correction { meter: "hall", fault: replaced(60, 5) }, made_by: "ann" }
  expect before.add_entry(entry) == 1

  var altered = copy before, dropped = copy before, withdrawn = copy before
  altered.corrections.put(
    1,
    each(
      Entry { ..entry, made_by: "bob" },
      Entry { ..entry, correction: Correction { meter: "hall", fault: replaced(60, 6) } },
    ),
  )
  dropped.corrections.remove(1)
  expect withdrawn.withdraw(1, "bob")
  expect not keeps_entries(before, altered) and not keeps_entries(before, dropped)
  expect keeps_entries(before, withdrawn) and not keeps_entries(withdrawn, before)
}
