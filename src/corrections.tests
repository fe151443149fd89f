// Corrections as the manager makes them and reads their effects, on sites whose period is an hour.
import random
import ./campus { Campus, campus_of, campus_with, labeled }
import ./random_campuses { random_file, random_history, random_window }
import ./readings { Reading }
import ./samples { hours, site_of }
import ./sheet { Sheet }
import ./site { Kind, MeterEntry, Site }

// ## Reversed

test "a meter that was rewired is put right, until that's withdrawn" {
  var campus = campus_with("lab:building:main")
  campus.record("main", "0 3000 6000 9000")
  campus.record("lab", "0 2000 4000 6000")
  campus.record("hall", "0 0 0 1000", exports: "0 1000 2000 2000")
  sent = campus.ask("READINGS hall 00:00")

  campus.tell("REVERSED hall - 02:00")
  expect campus.ask("CORRECTIONS") == ["1 REVERSED hall - 02:00 by=ann"]
  expect campus.ask("PERIODS hall 00:00 03:00") == ["00:00", "01:00", "02:00"].map(
    time => "{time} net=1000:measured import=1000:measured export=0:measured"
  )
  expect campus.ask("LOSSES 00:00 03:00")
    == ["main verdict=balanced loss=0:measured loss_periods=3/3 off_periods=0 checked_periods=3/3"]
  expect campus.ask("BACKWARD 00:00 03:00").is_empty()
  expect campus.ask("READINGS hall 00:00") == sent

  campus.tell("WITHDRAW 1")
  expect campus.ask("BUILDINGS 00:00 03:00")[0].starts_with("hall net=-1000:measured ")
  expect campus.ask("LOSSES 00:00 03:00")[0].starts_with("main verdict=losing loss=4000:measured ")
  expect campus.ask("BACKWARD 00:00 03:00") == ["hall evidence=direction net=-1000:measured"]
}

test "a reversed meter's silence follows its relatives" {
  var campus = campus_with()
  campus.record("main", "0 1000 4000 6000")
  campus.record("hall", "0 - - 0", exports: "0 - - 6000")
  campus.tell("REVERSED hall - -")
  expect campus.ask("PERIODS hall 00:00 03:00") == [
    "00:00 net=1000:interpolated import=1000:interpolated export=0:interpolated",
    "01:00 net=3000:interpolated import=3000:interpolated export=0:interpolated",
    "02:00 net=2000:interpolated import=2000:interpolated export=0:interpolated",
  ]
  expect campus.nets("hall", "01:00 02:00") == "3000:interpolated"
}

test "a meter may be rewired while it's silent" {
  var campus = campus_with()
  campus.record("main", "0 1000 4000 6000")
  campus.record("hall", "0 - - 2000", exports: "0 - - 4000")
  campus.tell("REVERSED hall - 02:00")
  expect campus.nets("hall") == "1000:interpolated 3000:interpolated 2000:interpolated"
}

test "a roof that's rewired between two readings keeps all that it supplied" {
  var campus = campus_of("hall:building roof:solar:hall")
  campus.record("hall", "0 1000 2000 3000 4000")
  campus.record("roof", "0 - - - 2000", exports: "0 - - - 2000")
  campus.tell("REVERSED roof - 02:00")
  rows = ["00:00", "01:00", "02:00", "03:00"].map(
    time => "{time} net=-1000:interpolated import=0:interpolated export=1000:interpolated"
  )
  expect campus.ask("PERIODS roof 00:00 04:00") == rows
  expect campus.ask("PERIODS roof 01:00 02:00") == [rows[1]]
  expect campus.ask("BUILDINGS 00:00 04:00")[0].ends_with(" use=8000:interpolated use_periods=4/4")
}

test "a building that's rewired between two readings doesn't make its feeder lose" {
  var campus = campus_with()
  campus.record("main", "0 1000 2000 3000 4000")
  for (minute, imported, exported) in [
    (0, 0, 0),
    (30, 0, 500),
    (90, 0, 1_500),
    (150, 500, 2_000),
    (210, 1_500, 2_000),
    (240, 2_000, 2_000),
  ] {
    campus.record_at("hall", minute, imported, exported)
  }

  campus.tell("REVERSED hall - 02:00")
  expect campus.nets("hall", "00:00 04:00") == List.filled(4, "1000:interpolated").join(" ")
  expect campus.ask("LOSSES 00:00 04:00") == [
    "main verdict=balanced loss=0:interpolated loss_periods=4/4 off_periods=0 checked_periods=4/4",
  ]
}

test "if periods have since been lengthened, a range has those that begin in it" {
  var campus = campus_of("hall:building", 15)
  campus.record("hall", "0 1000 2000 3000")
  campus.tell("REVERSED hall 00:15 01:15")
  campus.site = site_of("hall:building", 60)
  expect campus.nets("hall") == "1000:measured -1000:measured 1000:measured"
}

test "a rewiring counts from the first period that begins after it" {
  var campus = campus_of("hall:building", 15)
  campus.record("hall", "0 - - 2000", exports: "0 - - 1000")
  campus.tell("REVERSED hall 00:15 01:15")
  campus.tell("REVERSED hall 02:15 02:30")
  campus.site = site_of("hall:building", 60)
  expect campus.nets("hall") == List.filled(3, "1000:interpolated").join(" ")
}

test "a range that has no period left doesn't end a later one that was marked first" {
  var campus = campus_of("hall:building", 15)
  campus.record("hall", "0 - - 1000", exports: "0 - - 2000")
  campus.tell("REVERSED hall 00:45 -")
  campus.tell("REVERSED hall 00:15 00:30")
  campus.site = site_of("hall:building", 60)
  expect campus.nets("hall") == labeled("1000 1000 1000", "interpolated")
}

test "what estimates miss of a rewired meter's energy is topped up on the right side" {
  var campus = campus_with()
  campus.record("main", "0 1000 4000 6000")
  campus.record("hall", "0 - - 2300", exports: "0 - - 4600")
  campus.tell("REVERSED hall - 02:00")
  expect campus.nets("hall") == "1300:interpolated 3300:interpolated 2300:interpolated"
}

test "what's over a group's caps is topped up on the right side of a rewiring" {
  var campus = campus_with("lab:building:main")
  campus.record("main", "0 1000 4000 6000")
  campus.record("hall", "0 - - 1500", exports: "0 - - 4600")
  campus.tell("REVERSED hall - 02:00")
  expect campus.nets("hall") == "1300:interpolated 3300:interpolated 1500:interpolated"
}

test "a rewired battery or feeder is still spread over both sides" {
  var campus = campus_of("main:feeder hall:building:main cell:battery")
  meter = each("main", "cell")
  campus.record(meter, "0 - 600", exports: "0 - 200")
  campus.tell("REVERSED {meter} - 01:00")
  expect campus.nets(meter, "00:00 02:00") == "-200:interpolated 200:interpolated"
}

fn swapped(registers: Registers) -> Registers {
  Registers { imported: registers.exported, exported: registers.imported }
}

// This says nothing of how a swap works, so it would catch a mistake that the model shared.
test "meters that were always backward, once marked, read as if wired right" (seed: Int) {
  var rng = random.new(seed)
  listed = Site(random_file(edit rng))
  var right = Campus { site: listed }, backward = Campus { site: listed }
  for meter in listed.meters {
    is_backward = rng.below(2) == 0
    if is_backward { backward.tell("REVERSED {meter.name} - -") }
    for reading in random_history(edit rng, listed.period) {
      shown = if is_backward { swapped(reading.registers) } else { reading.registers }
      expect right.state.record(meter.name, reading) is :saved
      expect backward.state.record(meter.name, Reading { ..reading, registers: shown }) is :saved
    }
  }

  window = random_window(edit rng, listed)
  expect backward.all_rows(window, listed.meters.size) == right.all_rows(window, listed.meters.size)
}

// A silence of over 3,000 periods is cut by the report, where a shorter one is read whole.
test "a meter that flows one way loses nothing, wherever it's rewired" (seed: Int) {
  var rng = random.new(seed)
  (kind, sign) = [("building", 1), ("solar", -1)][rng.below(2)]
  var campus = campus_of("meter:{kind}")
  (hours_each, odds) = ([1, 1, 1, 400][rng.below(4)], 1 + rng.below(60))
  var shown = Registers { imported: 0, exported: 0 }, real = 0, is_backward = false
  campus.record_at("meter", 0, 0)
  for quarter in 0..48 {
    if quarter % 4 == 0 {
      is_backward = rng.below(2) == 0
      ends = [quarter / 4, quarter / 4 + 1].map(at => readings.format_time(at * hours_each * 3_600))
      if is_backward { campus.tell("REVERSED meter {ends.join(" ")}") }
    }

    energy = rng.below(5_000)
    real += sign * energy
    if is_backward == (sign > 0) { shown.exported += energy } else { shown.imported += energy }
    if quarter == 47 or rng.below(odds) == 0 {
      minute = (quarter + 1) * 15 * hours_each
      campus.record_at("meter", minute, shown.imported, shown.exported)
    }
  }

  // It's asked for in two reports, so each has to allow for the rewirings in the other.
  middle = 1 + rng.below(12 * hours_each - 1)
  var total = 0
  for window in [hours(0, middle), hours(middle, 12 * hours_each)] {
    total += Int(Sheet(campus.state, campus.site, window).own_total(0).watt_hours)
  }

  expect total == real
}

// ## Absent

test "a building that wasn't connected isn't billed for its feeder's loss" {
  var campus = campus_with("lab:building:main")
  campus.record("main", "0 1300 2600 4600")
  campus.record("hall", "0 1000 2000 3000")
  campus.record("lab", "- - 0 700")
  expect campus.ask("BUILDINGS 00:00 03:00")[1].starts_with("lab net=1300:deduced ")

  campus.tell("ABSENT lab - {each("02:00", "-")}")
  expect campus.ask("BUILDINGS 00:00 03:00")[1]
    == "lab net=700:measured net_periods=1/1 use=700:measured use_periods=1/1"
  expect campus.ask("BUILDINGS 00:00 02:00")
    == ["hall net=2000:measured net_periods=2/2 use=2000:measured use_periods=2/2"]
  expect campus.ask("PERIODS lab 00:00 03:00")[0] == "00:00 net=absent"
  expect campus.ask("LOSSES 00:00 03:00")
    == ["main verdict=losing loss=900:measured loss_periods=3/3 off_periods=3 checked_periods=3/3"]
}

test "an absent meter is in no group, and no building's use waits for it" {
  var campus = campus_with("lab:building:main roof:solar:hall")
  campus.record("main", "0 1000")
  expect campus.ask("BUILDINGS 00:00 01:00")[2]
    == "hall+lab combined=1000:deduced combined_periods=1/1"

  campus.tell("ABSENT lab - -")
  expect campus.ask("BUILDINGS 00:00 01:00")
    == ["hall net=1000:deduced net_periods=1/1 use=unknown use_periods=0/1"]
  campus.tell("ABSENT roof - -")
  expect campus.ask("BUILDINGS 00:00 01:00")
    == ["hall net=1000:deduced net_periods=1/1 use=1000:deduced use_periods=1/1"]
}

test "a meter isn't absent in a silence that has ended, so that still follows its relatives" {
  var campus = campus_with()
  campus.record("main", "0 1000 4000 6000 9000")
  campus.record("hall", "0 - - 6000")
  campus.tell("ABSENT hall - -")
  expect campus.nets("hall", "00:00 04:00")
    == "1000:interpolated 3000:interpolated 2000:interpolated absent"
}

test "a meter that returns is no longer absent, unless a replacement opens it again" {
  var campus = campus_with("lab:building:main")
  campus.record("main", "0 1500 3000 4500 6400")
  campus.record("hall", "0 1000 2000 3000 4000")
  campus.record("lab", "7000 - - - 7400")
  campus.tell("ABSENT lab - 03:00")
  expect campus.nets("lab", "00:00 04:00") == labeled("83 83 84 150", "interpolated")
  expect campus.ask("LOSSES 00:00 03:00")[0].starts_with("main verdict=unchecked ")

  campus.tell("REPLACED lab 03:00 - - 7000 0")
  expect campus.nets("lab", "00:00 04:00") == "absent absent absent 400:measured"
  expect campus.ask("LOSSES 00:00 03:00")
    == ["main verdict=losing loss=1500:measured loss_periods=3/3 off_periods=3 checked_periods=3/3"]
}

test "a period that's only partly covered is absent, and isn't rough" {
  var campus = campus_with("lab:building:main")
  campus.record("main", "0 1000")
  campus.record("hall", "0 1000")
  for minute in [30, 180] { campus.record_at("lab", minute, minute) }
  campus.tell("ABSENT lab - -")
  expect campus.ask("BALANCE main 00:00 01:00") == ["00:00 verdict=balanced loss=0:measured"]
}

test "a meter behind an absent building keeps its own figures, and is in no balance" {
  var campus = campus_with("roof:solar:hall")
  campus.record("roof", "0 0", exports: "0 400")
  campus.tell("ABSENT hall - -")
  expect campus.nets("roof", "00:00 02:00") == "-400:measured unknown"
  expect campus.nets("main", "00:00 01:00") == "0:deduced"
}

test "a meter that has since been made a feeder isn't absent" {
  var campus = campus_with()
  campus.record("main", "0 1000")
  campus.tell("ABSENT hall - -")
  campus.site = site_of("main:feeder hall:feeder:main lab:building:hall", 60)
  expect campus.nets("hall", "00:00 01:00") == "1000:deduced"
}

// This says nothing of how a meter is left out, so it would catch a mistake that the model shared.
test "listing meters that are always absent changes no other row" (seed: Int) {
  var rng = random.new(seed)
  file = random_file(edit rng)
  var plain = Campus { site: Site(file) }, longer = copy file
  for meter in file.meters {
    for reading in random_history(edit rng, plain.site.period) {
      expect plain.state.record(meter.name, reading) is :saved
    }

    if meter.kind is :feeder | :building and rng.below(2) == 0 {
      kind = [Kind.building, :solar, :battery][rng.below(3)]
      longer.meters.push(MeterEntry { name: "new-{meter.name}", kind, parent: meter.name })
    }
  }

  var listed = Campus { site: Site(longer), state: copy plain.state }
  for meter in longer.meters[file.meters.size..] { listed.tell("ABSENT {meter.name} - -") }
  window = random_window(edit rng, plain.site)
  expect listed.all_rows(window, file.meters.size) == plain.all_rows(window, file.meters.size)
}

// ## Replaced

test "a replacement in mid-period is measured, unless the old meter couldn't be read" {
  var campus = campus_with()
  campus.record("hall", "70000 71000 500600 501600")
  expect campus.nets("hall") == "1000:measured 429600:measured 1000:measured"

  campus.tell("REPLACED hall 01:30 71400 0 500000 0")
  expect campus.nets("hall") == "1000:measured 1000:measured 1000:measured"

  campus.tell("WITHDRAW 1")
  campus.tell("REPLACED hall 01:30 - - 500000 0")
  expect campus.nets("hall") == "1000:measured unknown 1000:measured"
}

test "closing registers are a stray's neighbor, and a reading at the same time is a stray" {
  var campus = campus_with()
  is_told_first = each(true, false)
  if is_told_first { campus.tell("REPLACED hall 02:00 70200 0 0 0") }
  campus.record("hall", "70000 0 5 1000")
  if not is_told_first { campus.tell("REPLACED hall 02:00 70200 0 0 0") }

  expect campus.nets("hall") == "100:interpolated 100:interpolated 1000:measured"
  expect campus.ask("READINGS hall 00:00") == [
    "00:00 import=70000:measured export=0:measured",
    "01:00 import=0:measured export=0:measured stray=yes",
    "02:00 import=5:measured export=0:measured stray=yes",
    "03:00 import=1000:measured export=0:measured",
  ]

  campus.tell("VOID hall 02:00")
  expect campus.nets("hall") == "100:interpolated 100:interpolated 1000:measured"
  expect campus.ask("READINGS hall 02:00") == ["03:00 import=1000:measured export=0:measured"]
}

test "a replaced roof doesn't cost its building any use" {
  var campus = campus_with("lab:building:main roof:solar:hall")
  campus.record("hall", "0 1000 2000 3000")
  campus.record("roof", "0 - - 0", exports: "9000 - - 400")
  expect campus.ask("BUILDINGS 00:00 03:00")[0].contains(" use=unknown ")

  campus.tell("REPLACED roof 02:00 0 10000 0 0")
  expect campus.ask("BUILDINGS 00:00 03:00")[0]
    == "hall net=3000:measured net_periods=3/3 use=4400:interpolated use_periods=3/3"
}

test "a meter that never sent a reading has figures between two replacements" {
  var campus = campus_with()
  campus.tell("REPLACED hall 02:00 700 0 0 0")
  campus.tell("REPLACED hall 01:00 - - 100 0")
  expect campus.nets("hall") == "unknown 600:measured unknown"
  expect campus.ask("READINGS hall 00:00").is_empty()
}

test "a page of readings has a thousand, however many replacements it crosses" {
  var campus = campus_with()
  for minute in 0..=1_000 { campus.record_at("hall", minute, minute) }
  for time in ["00:10", "16:39", "16:40"] { campus.tell("REPLACED hall {time} 10 0 10 0 FORCE") }
  rows = campus.ask("READINGS hall 00:00")
  expect rows.size == 1_000 and rows[999] == "16:39 import=999:measured export=0:measured stray=yes"
}

test "a reset that's up to a day after a replacement stops it, even beyond another one" {
  var campus = campus_with()
  campus.tell("REPLACED hall 12:00 - - 0 0")
  (minute, is_accepted) = each((1_500, false), (1_501, true))
  campus.record_at("hall", 1_440, 0, 900)
  campus.record_at("hall", 1_470, 0, 950)
  campus.record_at("hall", minute, 0, 10)
  expect campus.accepts("REPLACED hall 01:00 - - 0 0") == is_accepted
}

test "a void reading doesn't stop a replacement, and a later one doesn't end it" {
  var campus = campus_with()
  campus.record("hall", "70000 71000 9")
  request = "REPLACED hall 03:00 - - 0 0"
  expect not campus.accepts(request)

  campus.tell("VOID hall 02:00")
  campus.tell(request)
  campus.record_at("hall", 150, 8)
  campus.tell(request)
  expect campus.ask("CORRECTIONS") == ["1 {request} by=ann"]
}

// This says nothing of how the sides are kept apart, so it would catch a mistake that the model
// shared.
test "no energy is lost or made up when a meter is replaced or rewired" (seed: Int) {
  var rng = random.new(seed), campus = campus_with()
  var shown = Registers { imported: 0, exported: 0 }, real_net = 0, is_backward = false
  campus.record_at("hall", 0, 0)
  for quarter in 1..=48 {
    time = "{((quarter - 1) / 4).zero_pad(2)}:00"
    if quarter % 4 == 1 { is_backward = rng.below(4) == 0 }
    if quarter % 4 == 1 and is_backward {
      campus.tell("REVERSED hall {time} {(quarter / 4 + 1).zero_pad(2)}:00")
    }

    used = rng.below(500)
    real_net += used
    if is_backward { shown.exported += used } else { shown.imported += used }
    if rng.below(8) == 0 {
      opening = Registers { imported: rng.below(20_000), exported: rng.below(20_000) }
      pairs = "{shown.imported} {shown.exported} {opening.imported} {opening.exported}"
      campus.tell(
        "REPLACED hall {(quarter / 4).zero_pad(2)}:{(quarter % 4 * 15).zero_pad(2)} {pairs}"
      )
      if rng.below(2) == 0 { campus.record_at("hall", quarter * 15, rng.below(20_000)) }

      shown = copy opening
    } else if quarter % 4 == 0 or rng.below(2) == 0 {
      campus.record_at("hall", quarter * 15, shown.imported, shown.exported)
    }
  }

  expect campus.ask("BUILDINGS 00:00 12:00")[0]
    .starts_with("hall net={real_net}:measured net_periods=12/12 ")
}

// The two meters' registers are far apart, so a reading on the wrong side would cost a lot.
test "whatever time a replacement is given, it's refused or the total is right" (seed: Int) {
  var rng = random.new(seed), campus = campus_with()
  (first, opening) = [(70_000, 0), (0, 70_000)][rng.below(2)]
  real = 1 + rng.below(719)
  told = if rng.below(4) == 0 { real } else { 1 + rng.below(719) }
  var shown = first, closing = 0, used = 0
  odds = 1 + rng.below(120)
  for minute in 0..=720 {
    if minute == real { closing = replace(edit shown, opening) }
    if minute % 720 == 0 or rng.below(odds) == 0 { campus.record_at("hall", minute, shown) }

    more = if minute < 720 { rng.below(50) } else { 0 }
    shown += more
    used += more
  }

  time = "{(told / 60).zero_pad(2)}:{(told % 60).zero_pad(2)}"
  if not campus.accepts("REPLACED hall {time} {closing} 0 {opening} 0") {
    expect told != real and campus.ask("CORRECTIONS").is_empty()
  } else {
    row = campus.ask("BUILDINGS 00:00 12:00")[0]
    expect row.starts_with("hall net={used}:") and row.contains(" net_periods=12/12 ")
  }
}
