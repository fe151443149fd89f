// Corrections as the manager makes them and reads their effects, on sites whose period is an hour.
import random
import ./model { random_file, random_history }
import ./readings { Reading }
import ./reports
import ./requests
import ./samples { record, record_hours, site_of }
import ./site { Kind, MeterEntry, Site }
import ./state { State }
import ./window { Window }

data Campus { site: Site, state: State = State() }

// The feeder `main` has the building `hall`, and `others` describes any more meters.
fn campus_with(others: Str = "") -> Campus {
  Campus { site: site_of("main:feeder hall:building:main {others}", 60) }
}

fn Campus.record(edit self, meter: Str, imports: Str, exports: Str = "") {
  record_hours(edit @state, meter, imports, exports)
}

// A time such as 02:00 is on the first day of 1970, in the request and in the rows.
fn Campus.ask(edit self, request: Str) -> List<Text> {
  words =
    request.words().map(word => if word.has(':') { "1970-01-01T{word}:00Z" } else { copy word })
  match requests.parse(@site, words.join(" ")) {
    :query(query) => return reports.run(@state, @site, query)
      .map(row => row.replace("1970-01-01T", "").replace(":00Z", ""))
    :void(meter, time) => expect @state.void(@site.meters[meter].name, time)
    :correct(correction) => expect @state.correct(correction, "ann") is not none
    :withdraw(number) => expect @state.withdraw(number, "ann")
  }

  []
}

fn Campus.tell(edit self, request: Str) { expect @ask(request).is_empty() }

fn Campus.nets(edit self, meter: Str, range: Str = "00:00 03:00") -> Text {
  @ask("PERIODS {meter} {range}")
    .map(row => copy row.words().list()[1].trim_prefix("net="))
    .join(" ")
}

// Returns the rows of every report of figures but `PERIODS`, and of that for the first few meters.
fn Campus.all_rows(self, window: Window, meter_count: Size) -> List<Text> {
  queries: List<requests.Query> = [:buildings(window), :losses(window), :backward(window)]
  periods = List.filled_by(meter_count, id => requests.Query.periods(id, window))
  balances = @site.all_of_kind(:feeder).map(id => requests.Query.balance(id, window))
  (queries + periods + balances).flat_map(query => reports.run(@state, @site, query))
}

fn random_window(edit rng: random.Rng, campus: Site) -> Window {
  first = rng.below(2) * rng.below(16)
  Window { start: first * campus.period, period: campus.period, size: 1 + rng.below(16 - first) }
}

// ## Reversed

test "a meter that was rewired is put right, until that's withdrawn" {
  var campus = campus_with("lab:building:main")
  campus.record("main", "0 3000 6000 9000")
  campus.record("lab", "0 2000 4000 6000")
  campus.record("hall", "0 0 0 1000", exports: "0 1000 2000 2000")
  sent = campus.ask("READINGS hall 00:00")

  campus.tell("REVERSED hall - 02:00")
  expect campus.ask("CORRECTIONS") == ["1 REVERSED hall - 02:00 by=ann"]
  expect campus.ask("PERIODS hall 00:00 03:00") == ["00:00", "01:00", "02:00"].map(
    time => "{time} net=1000:measured import=1000:measured export=0:measured"
  )
  expect campus.ask("LOSSES 00:00 03:00")
    == ["main verdict=balanced loss=0:measured loss_periods=3/3 off_periods=0 checked_periods=3/3"]
  expect campus.ask("BACKWARD 00:00 03:00").is_empty()
  expect campus.ask("READINGS hall 00:00") == sent

  campus.tell("WITHDRAW 1")
  expect campus.ask("BUILDINGS 00:00 03:00")[0].starts_with("hall net=-1000:measured ")
  expect campus.ask("LOSSES 00:00 03:00")[0].starts_with("main verdict=losing loss=4000:measured ")
  expect campus.ask("BACKWARD 00:00 03:00") == ["hall evidence=direction net=-1000:measured"]
}

test "a reversed meter's silence follows its relatives" {
  var campus = campus_with()
  campus.record("main", "0 1000 4000 6000")
  campus.record("hall", "0 - - 0", exports: "0 - - 6000")
  campus.tell("REVERSED hall - -")
  expect campus.ask("PERIODS hall 00:00 03:00") == [
    "00:00 net=1000:interpolated import=1000:interpolated export=0:interpolated",
    "01:00 net=3000:interpolated import=3000:interpolated export=0:interpolated",
    "02:00 net=2000:interpolated import=2000:interpolated export=0:interpolated",
  ]
  expect campus.nets("hall", "01:00 02:00") == "3000:interpolated"
}

test "a meter may be rewired while it's silent" {
  var campus = campus_with()
  campus.record("main", "0 1000 4000 6000")
  campus.record("hall", "0 - - 2000", exports: "0 - - 4000")
  campus.tell("REVERSED hall - 02:00")
  expect campus.nets("hall") == "1000:interpolated 3000:interpolated 2000:interpolated"
}

test "BACKWARD names a sound meter that was wrongly marked" {
  var campus = campus_with()
  campus.record("hall", "0 1000 2000 3000")
  campus.tell("REVERSED hall 01:00 -")
  expect campus.ask("BACKWARD 00:00 03:00") == ["hall evidence=direction net=-1000:measured"]
}

test "if periods have since been lengthened, a range has those that begin in it" {
  var campus = Campus { site: site_of("hall:building", 15) }
  campus.record("hall", "0 1000 2000 3000")
  campus.tell("REVERSED hall 00:15 01:15")
  campus.site = site_of("hall:building", 60)
  expect campus.nets("hall") == "1000:measured -1000:measured 1000:measured"
}

fn swapped(registers: Registers) -> Registers {
  Registers { imported: registers.exported, exported: registers.imported }
}

// This says nothing of how a swap works, so it would catch a mistake that the model shared.
test "meters that were always backward, once marked, read as if wired right" (seed: Int) {
  var rng = random.new(seed)
  listed = Site(random_file(edit rng))
  var right = Campus { site: listed }, backward = Campus { site: listed }
  for meter in listed.meters {
    is_backward = rng.below(2) == 0
    if is_backward { backward.tell("REVERSED {meter.name} - -") }
    for reading in random_history(edit rng, listed.period) {
      shown = if is_backward { swapped(reading.registers) } else { reading.registers }
      expect right.state.record(meter.name, reading) is :saved
      expect backward.state.record(meter.name, Reading { ..reading, registers: shown }) is :saved
    }
  }

  window = random_window(edit rng, listed)
  expect backward.all_rows(window, listed.meters.size) == right.all_rows(window, listed.meters.size)
}

// ## Absent

test "a building that wasn't connected isn't billed for its feeder's loss" {
  var campus = campus_with("lab:building:main")
  campus.record("main", "0 1300 2600 4600")
  campus.record("hall", "0 1000 2000 3000")
  campus.record("lab", "- - 0 700")
  expect campus.ask("BUILDINGS 00:00 03:00")[1].starts_with("lab net=1300:deduced ")

  campus.tell("ABSENT lab - {each("02:00", "-")}")
  expect campus.ask("BUILDINGS 00:00 03:00")[1]
    == "lab net=700:measured net_periods=1/1 use=700:measured use_periods=1/1"
  expect campus.ask("BUILDINGS 00:00 02:00")
    == ["hall net=2000:measured net_periods=2/2 use=2000:measured use_periods=2/2"]
  expect campus.ask("PERIODS lab 00:00 03:00")[0] == "00:00 net=absent"
  expect campus.ask("LOSSES 00:00 03:00")
    == ["main verdict=losing loss=900:measured loss_periods=3/3 off_periods=3 checked_periods=3/3"]
}

test "an absent meter is in no group, and no building's use waits for it" {
  var campus = campus_with("lab:building:main roof:solar:hall")
  campus.record("main", "0 1000")
  expect campus.ask("BUILDINGS 00:00 01:00")[2]
    == "hall+lab combined=1000:deduced combined_periods=1/1"

  campus.tell("ABSENT lab - -")
  expect campus.ask("BUILDINGS 00:00 01:00")
    == ["hall net=1000:deduced net_periods=1/1 use=unknown use_periods=0/1"]
  campus.tell("ABSENT roof - -")
  expect campus.ask("BUILDINGS 00:00 01:00")
    == ["hall net=1000:deduced net_periods=1/1 use=1000:deduced use_periods=1/1"]
}

test "a meter isn't absent in a silence that has ended, so that still follows its relatives" {
  var campus = campus_with()
  campus.record("main", "0 1000 4000 6000 9000")
  campus.record("hall", "0 - - 6000")
  campus.tell("ABSENT hall - -")
  expect campus.nets("hall", "00:00 04:00")
    == "1000:interpolated 3000:interpolated 2000:interpolated absent"
}

test "a period that's only partly covered is absent, and isn't rough" {
  var campus = campus_with("lab:building:main")
  campus.record("main", "0 1000")
  campus.record("hall", "0 1000")
  for minute in [30, 180] { record(edit campus.state, "lab", minute, minute) }
  campus.tell("ABSENT lab - -")
  expect campus.ask("BALANCE main 00:00 01:00") == ["00:00 verdict=balanced loss=0:measured"]
}

test "a meter behind an absent building keeps its own figures, and is in no balance" {
  var campus = campus_with("roof:solar:hall")
  campus.record("roof", "0 0", exports: "0 400")
  campus.tell("ABSENT hall - -")
  expect campus.nets("roof", "00:00 02:00") == "-400:measured unknown"
  expect campus.nets("main", "00:00 01:00") == "0:deduced"
}

test "a meter that has since been made a feeder isn't absent" {
  var campus = campus_with()
  campus.record("main", "0 1000")
  campus.tell("ABSENT hall - -")
  campus.site = site_of("main:feeder hall:feeder:main lab:building:hall", 60)
  expect campus.nets("hall", "00:00 01:00") == "1000:deduced"
}

test "a roof that's absent for the whole range can't explain a building's export" {
  var campus = campus_with("roof:solar:hall")
  campus.record("hall", "0 0 0 0", exports: "0 1000 2000 3000")
  campus.tell("ABSENT roof - 02:00")
  expect campus.ask("BACKWARD 00:00 02:00") == ["hall evidence=direction net=-2000:measured"]
  expect campus.ask("BACKWARD 00:00 03:00").is_empty()
}

// This says nothing of how a meter is left out, so it would catch a mistake that the model shared.
test "listing meters that are always absent changes no other row" (seed: Int) {
  var rng = random.new(seed)
  file = random_file(edit rng)
  var plain = Campus { site: Site(file) }, longer = copy file
  for meter in file.meters {
    for reading in random_history(edit rng, plain.site.period) {
      expect plain.state.record(meter.name, reading) is :saved
    }

    if meter.kind is :feeder | :building and rng.below(2) == 0 {
      kind = [Kind.building, :solar, :battery][rng.below(3)]
      longer.meters.push(MeterEntry { name: "new-{meter.name}", kind, parent: meter.name })
    }
  }

  var listed = Campus { site: Site(longer), state: copy plain.state }
  for meter in longer.meters[file.meters.size..] { listed.tell("ABSENT {meter.name} - -") }
  window = random_window(edit rng, plain.site)
  expect listed.all_rows(window, file.meters.size) == plain.all_rows(window, file.meters.size)
}
