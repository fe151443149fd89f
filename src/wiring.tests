// Which meters `BACKWARD` names, and on what evidence.
import random
import ./campus { Campus, campus_measuring, campus_of, campus_with }
import ./losses
import ./random_campuses { random_file, random_flows }
import ./samples { hours, quarter_hours, record_after, record_periods, site_of }
import ./site { MeterEntry, SiteFile, Tolerance }
import ./state { State }

const whole_campus = """
  main:feeder hall:building:main cell:battery:main east:feeder:main
  lab:building:east roof:solar:lab gym:building:east field:solar:main
  """

// What really flowed in three periods. The main feeder loses about 1%.
const true_nets: List<(Str, List<Int>)> = [
  ("main", [20_200, 6_100, 18_200]),
  ("hall", [5_000, 6_000, 7_000]),
  ("cell", [2_000, 3_000, -4_000]),
  ("east", [13_000, 3_000, 15_000]),
  ("lab", [7_000, -2_000, 8_000]),
  ("roof", [5, -9_000, -100]),
  ("gym", [6_000, 5_000, 7_000]),
  ("field", [5, -6_000, 0]),
]

fn suspects_in(description: Str, meters: [(Str, List<Int>)], reversed: [Str] = []) -> List<Text> {
  var campus = campus_of(description, 15)
  for (meter, nets) in meters {
    campus.record_periods(meter, nets.map(net => if reversed.has(meter) { -net } else { net }))
  }

  campus.ask("BACKWARD 00:00 00:45").map(row => copy row.words().list()[0])
}

test "a campus that's wired properly has no suspects" {
  expect suspects_in(whole_campus, true_nets).is_empty()
}

test "any one reversed meter is named, and no other" {
  (meter, _) = true_nets[each(0..true_nets.size)]
  expect suspects_in(whole_campus, true_nets, [meter]) == [meter]
}

test "a reversed building doesn't hide a reversed battery beside it" {
  expect suspects_in(whole_campus, true_nets, ["hall", "cell"]) == ["hall", "cell"]
}

test "a real loss isn't blamed on wiring" {
  loss = each(300, 3_000, 8_000)
  meters = true_nets.map(
    ((meter, nets)) => (meter, nets.map(net => if meter == "main" { net + loss } else { net }))
  )
  expect suspects_in(whole_campus, meters).is_empty()
}

test "an inverter that draws a little at night isn't a suspect" {
  expect suspects_in("roof:solar", [("roof", [50, 50, 50])]).is_empty()
  expect suspects_in("roof:solar", [("roof", [50, 50, 51])]) == ["roof"]
}

test "a silent meter isn't a suspect, however odd its estimate" {
  site = "main:feeder hall:building:main lab:building:main"
  expect suspects_in(site, [("main", [900, 900, 900]), ("hall", [5_000, 5_000, 5_000])]).is_empty()
}

test "if nothing tells two meters apart, both are named" {
  meters: List<(Str, List<Int>)> = [("main", [900, -700, 0]), ("cell", [900, -700, 0])]
  expect suspects_in("main:feeder cell:battery:main", meters, ["cell"]) == ["main", "cell"]
}

test "a building may give back a little, as an inverter may draw it" {
  expect suspects_in("hall:building", [("hall", [-50, -50, -50])]).is_empty()
  expect suspects_in("hall:building", [("hall", [-50, -50, -51])]) == ["hall"]
}

test "a feeder that has only solar roofs can't draw" {
  site = "array:feeder north:solar:array south:solar:array"
  expect suspects_in(site, [("array", [-900, -900, -900])]).is_empty()
  expect suspects_in(site, [("array", [900, 900, 900])]) == ["array"]
}

// The feeder may be off by 250 a period, and reversing the battery removes twice what it gives.
test "a reversal has to remove half of the mismatch, and three quarters of the excess" {
  (loss, given, is_named) = each(
    (400, 100, true),
    (400, 99, false),
    (1_050, 300, true),
    (1_050, 299, false),
    (251, 125, true),
    (250, 125, false),
  )
  meters: List<(Str, List<Int>)> = [
    ("main", List.filled(3, 10_000)),
    ("hall", List.filled(3, 10_000 - loss + given)),
    ("cell", List.filled(3, -given)),
  ]
  named = suspects_in("main:feeder hall:building:main cell:battery:main", meters)
  expect named.join(" ") == if is_named { "cell" } else { "" }
}

// ## Rivals

test "a reversed battery doesn't hide one on another feeder" {
  site = "east:feeder big:battery:east lab:building:east west:feeder small:battery:west gym:building:west"
  meters: List<(Str, List<Int>)> = [
    ("east", [9_000]),
    ("big", [4_000]),
    ("lab", [5_000]),
    ("west", [6_000]),
    ("small", [1_000]),
    ("gym", [5_000]),
  ]
  expect suspects_in(site, meters, ["big", "small"]) == ["big", "small"]
}

test "a reversed battery behind a silent feeder isn't blamed on another" {
  site = "main:feeder hall:building:main good:battery:main east:feeder:main lab:building:east bad:battery:east"
  meters: List<(Str, List<Int>)> = [
    ("main", [9_200, 8_800]),
    ("hall", [5_000, 5_000]),
    ("good", [-1_800, 1_800]),
    ("lab", [4_000, 4_000]),
    ("bad", [2_000, -2_000]),
  ]
  expect suspects_in(site, meters, ["bad"]) == ["bad"]
}

test "a reversed feeder behind a silent one isn't also blamed on a good battery" {
  var campus = campus_of(
    "main:feeder hall:building:main cell:battery:main mid:feeder:main north:feeder:mid store:battery:north"
  )
  campus.record("main", "0 990 1980 2970")
  campus.record("hall", "0 1000 2000 3000")
  campus.record("store", "0 2000 4000 6000")
  for meter in ["cell", "north"] { campus.record(meter, "0 0 0 0", exports: "0 2000 4000 6000") }

  expect campus.ask("BACKWARD 00:00 03:00")
    == ["north evidence=balance mismatch=23970:deduced if_reversed=30:deduced"]
}

test "a good battery isn't blamed if the feeder between them is silent for only some of the range" {
  var campus = campus_of(
    "main:feeder hall:building:main cell:battery:main mid:feeder:main north:feeder:mid store:battery:north"
  )
  campus.record("main", "0 990 1980 4970")
  campus.record("hall", "0 1000 2000 3000")
  campus.record("cell", "0 0 0 0", exports: "0 2000 4000 4000")
  campus.record("mid", "- - 0 2000")
  campus.record("north", "0 0 0 0", exports: "0 2000 4000 6000")
  campus.record("store", "0 2000 4000 6000")
  expect campus.ask("BACKWARD 00:00 03:00")
    == ["north evidence=balance mismatch=23980:deduced if_reversed=20:deduced"]
}

test "a silent feeder's branches count as its parent's, even if that has no balance" {
  site = """
    main:feeder mid:feeder:main north:feeder:mid roof:solar:north lab:building:north
    south:feeder:main field:solar:south gym:building:south
    """
  meters: List<(Str, List<Int>)> = [
    ("north", [4_000]),
    ("roof", [-1_000]),
    ("lab", [5_000]),
    ("south", [1_000]),
    ("field", [-1_000]),
    ("gym", [2_000]),
  ]
  expect suspects_in(site, meters, ["north", "south"]) == ["north"]
  expect suspects_in(site, meters, ["south"]) == ["south"]
}

test "a feeder's short silence doesn't let one reversed battery hide another" {
  site = "main:feeder upper:battery:main hall:building:main east:feeder:main lab:building:east lower:battery:east"
  (upper, lower) = each((1_000, 1_500), (1_500, 1_000))
  meters: List<(Str, List<Int>)> = [
    ("main", [9_000 + upper + lower, 9_000 + upper + lower, 9_200]),
    ("upper", [upper, upper, 100]),
    ("hall", [5_000, 5_000, 5_000]),
    ("east", [4_000 + lower, 4_000 + lower]),
    ("lab", [4_000, 4_000, 4_000]),
    ("lower", [lower, lower, 100]),
  ]
  expect suspects_in(site, meters, ["upper", "lower"]) == ["upper", "lower"]
}

test "a better meter can get a good battery named in place of its feeder, until it's marked" {
  var campus = campus_of("""
    main:feeder mid:feeder:main north:feeder:mid cell:battery:north
    south:feeder:main store:battery:south hall:building:main
    """)
  campus.record("main", "0 10000")
  campus.record("hall", "0 5000")
  campus.record("cell", "0 3000")
  campus.record("store", "0 2000")
  campus.record("north", "0 0", exports: "0 3000")
  campus.record("south", "0 0", exports: "0 2000")
  expect campus.ask("BACKWARD 00:00 01:00") == [
    "north evidence=balance mismatch=16000:deduced if_reversed=4000:deduced",
    "store evidence=balance mismatch=4000:measured if_reversed=0:measured",
  ]

  campus.tell("REVERSED north - -")
  expect campus.ask("BACKWARD 00:00 01:00")
    == ["south evidence=balance mismatch=8000:deduced if_reversed=0:deduced"]

  campus.tell("REVERSED south - -")
  expect campus.ask("BACKWARD 00:00 01:00").is_empty()
}

// ## Silences that have ended

test "a good battery isn't blamed for how a silence was shared among its periods" {
  (from, to) = each((0, 3), (1, 2), (0, 2), (1, 3))
  var campus = campus_with("lab:building:main battery:battery:main")
  campus.record("main", "0 2500 6500 9000")
  for meter in ["hall", "lab"] { campus.record(meter, "0 - - 4500") }
  campus.record("battery", "0 500 500 1000", exports: "0 0 1000 1000")
  expect campus.rows(:backward(hours(from, to))).is_empty()
}

test "the evidence against a battery counts a silence as one period, if it's all in the range" {
  var campus = campus_with("lab:building:main battery:battery:main")
  campus.record("main", "0 3000 6000 9000 12000")
  campus.record("hall", "0 - - 4000 5000")
  campus.record("lab", "0 - - 4000 5500")
  campus.record("battery", "0 0 1000 1000 1000", exports: "0 1000 1000 2000 2500")
  expect campus.ask("BACKWARD 00:00 04:00")
    == ["battery evidence=balance mismatch=3000:interpolated if_reversed=0:interpolated"]
  expect campus.ask("BACKWARD 01:00 04:00")
    == ["battery evidence=balance mismatch=1000:measured if_reversed=0:measured"]
}

test "the evidence of backward wiring is no more certain than its figures" {
  var campus = campus_measuring("main:feeder hall:building:main cell:battery:main", [
    ("main", [9_000, 9_000]),
    ("cell", [-4_000, -4_000]),
  ])
  campus.record_at("hall", 0, 0, 0)
  campus.record_at("hall", 30, 0, 10_000)
  expect campus.ask("BACKWARD 00:00 00:30") == [
    "hall evidence=direction net=-10000:interpolated",
    "cell evidence=balance mismatch=16000:interpolated if_reversed=0:interpolated",
  ]
}

// ## Corrections

test "BACKWARD names a sound meter that was wrongly marked" {
  var campus = campus_with()
  campus.record("hall", "0 1000 2000 3000")
  campus.tell("REVERSED hall 01:00 -")
  expect campus.ask("BACKWARD 00:00 03:00") == ["hall evidence=direction net=-1000:measured"]
}

test "a roof that's absent for the whole range can't explain a building's export" {
  var campus = campus_with("roof:solar:hall")
  campus.record("hall", "0 0 0 0", exports: "0 1000 2000 3000")
  campus.tell("ABSENT roof - 02:00")
  expect campus.ask("BACKWARD 00:00 02:00") == ["hall evidence=direction net=-2000:measured"]
  expect campus.ask("BACKWARD 00:00 03:00").is_empty()
}

test "a roof behind an absent building can explain its feeder's export, unless it's absent too" {
  var campus = campus_with("lab:building:main roof:solar:lab")
  campus.record("hall", "0 1000 2000 3000")
  campus.record("main", "0 0 0 0", exports: "0 2000 4000 6000")
  campus.tell("ABSENT lab - -")
  if each(true, false) {
    campus.record("roof", "0 0 0 0", exports: "0 3000 6000 9000")
    expect campus.ask("BACKWARD 00:00 03:00").is_empty()
    expect campus.ask("LOSSES 00:00 03:00")[0]
      .starts_with("main verdict=gaining loss=-9000:measured ")
  } else {
    campus.tell("ABSENT roof - -")
    expect campus.ask("BACKWARD 00:00 03:00") == ["main evidence=direction net=-6000:measured"]
  }
}

test "a feeder of roofs still can't draw through an absent building, unless a building is behind it" {
  (others, expected) = each<(Str, List<Text>)>(
    ("field:solar:main", ["main evidence=direction net=1000:measured"]),
    ("roof:solar:hall", ["main evidence=direction net=1000:measured"]),
    ("roof:solar:hall annex:building:hall", []),
    ("field:solar:main annex:building:hall", []),
  )
  var campus = campus_with(others)
  campus.record("main", "0 1000")
  campus.tell("ABSENT hall - -")
  expect campus.ask("BACKWARD 00:00 01:00") == expected
}

// ## Loads

test "a load is drawn whichever way its feeder's net flows" {
  var campus = campus_of("main:feeder+500 hall:building:main roof:solar:main")
  campus.record("main", "0 1500 3000 4500")
  campus.record("hall", "0 1000 2000 3000")
  campus.record("roof", "0 0 0 0", exports: "0 3000 6000 9000")
  expect campus.ask("BACKWARD 00:00 03:00")
    == ["main evidence=balance mismatch=9000:measured if_reversed=0:measured"]

  campus.tell("REVERSED main - -")
  expect campus.ask("BACKWARD 00:00 03:00").is_empty()
  expect campus.ask("LOSSES 00:00 03:00")
    == ["main verdict=balanced loss=0:measured loss_periods=3/3 off_periods=0 checked_periods=3/3"]
}

const roof_feeders = "main:feeder array:feeder:main+500 roof:solar:array"

test "a feeder of roofs isn't called backward for drawing its load, and nor is its parent" {
  var campus = campus_of(roof_feeders)
  for feeder in ["main", "array"] { campus.record(feeder, "0 500 1000 1500") }
  campus.record("roof", "0 0 0 0")
  expect campus.ask("BACKWARD 00:00 03:00").is_empty()

  campus.site = site_of(roof_feeders.replace("+500", "+0"), 60)
  expect campus.ask("BACKWARD 00:00 03:00")
    == ["main evidence=direction net=1500:measured", "array evidence=direction net=1500:measured"]
}

test "a reversed feeder of roofs that has a load is named by its balance" {
  var campus = campus_of(roof_feeders)
  campus.record("main", "0 0 0 0", exports: "0 2500 5000 7500")
  campus.record("array", "0 2500 5000 7500")
  campus.record("roof", "0 0 0 0", exports: "0 3000 6000 9000")
  expect campus.ask("BACKWARD 00:00 03:00")
    == ["array evidence=balance mismatch=30000:measured if_reversed=0:measured"]
}

test "a feeder of buildings still can't export if it has a load" {
  var campus = campus_of("main:feeder+500 hall:building:main lab:building:main")
  campus.record("hall", "0 1000 2000 3000")
  campus.record("lab", "0 2000 4000 6000")
  campus.record("main", "0 0 0 0", exports: "0 3500 7000 10500")
  expect campus.ask("BACKWARD 00:00 03:00") == ["main evidence=direction net=-10500:measured"]
}

// ## On any campus

test "whichever meters are silent, a reversed one is named if it puts a feeder off" (seed: Int) {
  var rng = random.new(seed)
  site = Site(SiteFile {
    meters: random_file(edit rng).meters,
    tolerance: Tolerance { percent: 0, watt_hours: 0 },
  })

  // A meter may fall silent after any period, and a feeder's often does.
  var reported = random_flows(edit rng, site, 3)
  for id, edit nets in reported {
    if rng.below(if site.meters[id].kind is :feeder { 2 } else { 8 }) == 0 {
      nets.truncate(rng.below(3))
    }
  }

  for reversed in site.all_ids() {
    var state = State()
    for id, nets in reported {
      record_periods(edit state, site.meters[id].name, nets.map(net => if id == reversed {
        -net
      } else {
        net
      }))
    }

    sheet = Sheet(state, site, quarter_hours(0, 3))
    named = find_suspects(site, sheet).map(suspect => suspect.meter)
    if losses.audit_all(site, sheet).any(audit => audit.off_periods > 0) {
      expect named.has(reversed)
    } else {
      expect named.all(meter => meter == reversed)
    }
  }
}

fn gain_of(suspect: Suspect) -> i128? {
  if suspect.evidence is :balance(trial) { trial.as_wired - trial.if_reversed } else { none }
}

// A good battery on the top feeder gives back just what the reversed meter takes, in some periods
// or in all, so that it could pass for the fault. Each feeder's meter is a little off.
test "whichever feeders are silent, one reversal gets only the best named, or a tie" (seed: Int) {
  var rng = random.new(seed)
  twin = MeterEntry { name: "twin", kind: :battery, parent: "top" }
  var meters = [MeterEntry { name: "top", kind: :feeder }, twin] + random_file(edit rng).meters
  for edit meter in meters[2..] {
    meter = MeterEntry { name: meter.name, kind: meter.kind, parent: meter.parent else "top" }
  }

  site = Site(SiteFile { meters, tolerance: Tolerance { percent: 0, watt_hours: 10 } })
  for reversed in 2..meters.size {
    var flows = random_flows(edit rng, site, 3), state = State()
    first_idle = 1 + rng.below(4)
    for index in 0..3 {
      net = if index < first_idle { -flows[reversed][index] } else { 0 }
      flows[0][index] += net - flows[1][index]
      flows[1][index] = net
    }

    for id, meter in site.meters {
      var nets = flows[id].map(net => if id == reversed { -100 * net } else { 100 * net })
      if meter.kind is :feeder {
        for edit net in nets { net += rng.below(5) - 2 }
      }

      // A feeder may start reporting after any period, or never.
      first = if meter.kind is :feeder and id != 0 and id != reversed { rng.below(5) } else { 0 }
      for count in first..=3 {
        record_after(edit state, meter.name, count * 900, nets[..count])
      }
    }

    named = find_suspects(site, Sheet(state, site, quarter_hours(0, 3)))
    expect named.all(suspect => gain_of(suspect) == gain_of(named[0]))
  }
}

// An absent meter carries nothing of its own, but what's behind it may already be connected.
test "whichever meters are absent, no good one is named for its direction" (seed: Int) {
  var rng = random.new(seed), file = random_file(edit rng)
  file.period_minutes = 15
  file.tolerance.watt_hours = 0
  for edit meter in file.meters[1..] {
    if meter.kind is :feeder and rng.below(2) == 0 {
      meter = MeterEntry { name: meter.name, kind: :building, parent: meter.parent }
    }
  }

  site = Site(file)
  for _ in 0..10 {
    var campus = Campus { site }
    absent = site.all_ids().filter(id => site.meters[id].kind is not :feeder and rng.below(2) == 0)
    for id, nets in random_flows(edit rng, site, 3, absent: absent) {
      meter = site.meters[id].name
      if absent.has(id) {
        campus.tell("ABSENT {meter} - -")
      } else {
        campus.record_periods(meter, nets)
      }
    }

    suspects = find_suspects(site, Sheet(campus.state, site, quarter_hours(0, 3)))
    expect not suspects.any(suspect => suspect.evidence is :direction(_))
  }
}
