import ./samples { record }

test "the store's rule lets a reading be voided, but not altered or dropped" {
  var before = State()
  record(edit before, "hall", 0, 500)
  key: (MeterName, Time) = ("hall", 0)

  var altered = copy before, dropped = copy before, voided = copy before
  altered.readings.put(key, Registers { imported: 501, exported: 0 })
  dropped.readings.remove(key)
  expect voided.void("hall", 0)
  expect not keeps_readings(before, altered) and not keeps_readings(before, dropped)
  expect keeps_readings(before, voided)

  var forgotten = copy voided
  forgotten.voided.remove(key)
  expect not keeps_readings(voided, forgotten)
}
