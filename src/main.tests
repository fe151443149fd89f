// These tests run the real main on a simulated network, disk and clock.
import tasks
import time
import server/scenarios {
  checkpoint, close, move_clock, power_loss, send_sigterm, set_disk_fault, start, udp_connect_to,
  write_bytes,
}
import ./samples { secret_text, signed }

with scenarios

const meter_port: net.Port = 8091

const arguments: List<Str> = [
  "--site", "site.json", "--data", "data", "--meters", "127.0.0.1:8091", "--manager",
  "127.0.0.1:8090",
]

const token = "a-long-token-for-tests"
const bobs_token = "another-long-token-for-tests"

const environment: List<Str> = [
  "METER_SECRET={secret_text}",
  "MANAGER_TOKENS=ann:{token},bob:{bobs_token}",
]

const site_file: [u8] = embed "../example/site.json"

const hall_site = `{"period_minutes": 60, "meters": [{"name": "hall", "kind": "building"}]}`

const hourly_site = """
  \{"period_minutes": 60, "meters": [
    \{"name": "main", "kind": "feeder"},
    \{"name": "hall", "kind": "building", "parent": "main"},
    \{"name": "lab", "kind": "building", "parent": "main"}
  ]}
  """

// Runs `scenario` against a new server, at noon on 8 January 2027.
fn with_server(scenario: fn()) { with_site(site_file, scenario) }

fn with_site(file: [u8], scenario: fn()) {
  scenarios.run(main, settings: environment + arguments, files: [("site.json", file)], () => {
    noon = time.parse("2027-01-08T12:00:00Z") else panic("that's a time")
    move_clock(noon - Clock.now())
    scenario()
  })
}

fn expect_refused_start(file: [u8], settings: [Str] = environment) {
  scenarios.run(main, autostart: false, settings: settings, files: [("site.json", file)], () => {
    expect scenarios.run_command(arguments.join(" ")).exit_code == 2
  })
}

fn restart_with_site(file: Str) {
  send_sigterm()
  scenarios.write_file("site.json", file)
  start([])
}

// Sends one datagram, and returns the reply, which is empty if there wasn't one.
fn send_datagram(sender: Str, text: Str) -> Text {
  udp_connect_to(sender, meter_port)
  write_bytes(sender, text, 5s).bytes().utf8_lossy().trim_end()
}

fn at(clock: Str) -> Text { "2027-01-08T{clock}:00Z" }

fn december(clock: Str) -> Text { "2026-12-01T{clock}:00Z" }

fn report_at(
  meter: Str,
  time: Str,
  imported: Int,
  exported: Int = 0,
  sender: Str = "meter",
) -> Text {
  send_datagram(sender, signed(meter, "{meter} {time} {imported} {exported}"))
}

// Sends a reading for a time of day such as "10:15".
fn report(meter: Str, clock: Str, imported: Int, exported: Int = 0, sender: Str = "meter") -> Text {
  report_at(meter, at(clock), imported, exported, sender)
}

// Sends a meter's imports, some minutes apart from the start of 1 December 2026. A `-` is left out.
fn report_december(meter: Str, imports: Str, minutes: Int = 60) {
  for count, word in imports.words().list() {
    imported = word.to_int() else continue
    clock = "{(count * minutes / 60).zero_pad(2)}:{(count * minutes % 60).zero_pad(2)}"
    expect report_at(meter, december(clock), imported).starts_with("OK ")
  }
}

// Logs in on a new connection, and returns the lines of the reply to one request.
fn ask(request: Str, connection: Str = "manager", login: Str = token) -> List<Text> {
  expect write_bytes(connection, "LOGIN {login}\n", 5s).bytes() == "OK 0\n"
  reply = write_bytes(connection, "{request}\n", 5s).bytes().utf8_lossy()
  close(connection)
  reply.lines().map(line => copy line)
}

// ## Meters

test "a reading can be repeated, but not altered" {
  with_server(() => {
    expect report("hall", "10:00", 500) == "OK hall 2027-01-08T10:00:00Z"
    expect report("hall", "10:00", 501) == "ERR conflict hall 2027-01-08T10:00:00Z"
    expect report("hall", "10:00", 500) == "OK hall 2027-01-08T10:00:00Z"
  })
}

test "a meter's clock may be a little ahead, but not far" {
  with_server(() => {
    expect report("hall", "12:04", 500) == "OK hall 2027-01-08T12:04:00Z"
    expect report("hall", "12:06", 600) == "ERR future hall 2027-01-08T12:06:00Z"
  })
}

test "a meter that isn't in the site file is refused" {
  with_server(() => {
    expect report("gym", "10:00", 500) == "ERR unknown gym 2027-01-08T10:00:00Z"
  })
}

test "a leap second is the second after it, and a reply gives its time in UTC" {
  with_site(hall_site, () => {
    for sent in ["2016-12-31T23:59:60Z", "2017-01-01T01:00:00+01:00"] {
      expect report_at("hall", sent, 500) == "OK hall 2017-01-01T00:00:00Z"
    }

    expect report_at("hall", "2017-01-01T00:00:00Z", 501)
      == "ERR conflict hall 2017-01-01T00:00:00Z"
  })
}

test "the server doesn't start with a bad site file" {
  bad_site = each(`{"meters": [{"name": "main", "kind": "feeder"}]}`, `{"meters": [{"name": "A"}]}`)
  expect_refused_start(bad_site)
}

test "the server doesn't start without a long secret" {
  short_secret = "METER_SECRET={each("", "short")}"
  expect_refused_start(site_file, [short_secret, "MANAGER_TOKENS=ann:{token}"])
}

test "a forged reading isn't saved" {
  with_server(() => {
    expect send_datagram("lab", signed("lab", "hall {at("10:00")} 9 0")) == "ERR signature"
    expect send_datagram("hall", signed("hall", "hall {at("10:00")} 9")) == "ERR syntax"
    expect report("hall", "10:00", 500) == "OK hall 2027-01-08T10:00:00Z"
  })
}

test "a datagram that isn't a signed reading gets no reply" {
  with_server(() => {
    expect send_datagram("stranger", "hall {at("10:00")} 500 0") == ""
    expect send_datagram("stranger", "hello") == ""
    expect send_datagram("stranger", "OK hall 2027-01-08T10:00:00Z") == ""
  })
}

test "a datagram may have 256 bytes, and a longer one is ignored" {
  with_server(() => {
    (size, expected) = each((256, "OK hall {at("10:00")}"), (257, ""), (1_400, ""))
    unpadded = signed("hall", "hall {at("10:00")} 500 0")
    padded = each(
      unpadded.pad_end(size),
      signed("hall", "hall {at("10:00")} {"0".repeat(size - unpadded.size)}500 0"),
    )
    expect send_datagram("hall", padded) == expected
    expect report("lab", "10:00", 1) == "OK lab {at("10:00")}"
  })
}

test "a reading that can't be saved isn't acknowledged" {
  with_server(() => {
    set_disk_fault(:full)
    expect report("hall", "10:00", 500) == "ERR down hall 2027-01-08T10:00:00Z"
    set_disk_fault(:ok)
    expect report("hall", "10:00", 500) == "OK hall 2027-01-08T10:00:00Z"
  })
}

test "of two different readings for one time, only one is accepted" {
  with_server(() => {
    replies = simulate(only: [], () => {
      tasks.map_index(2, i => report("hall", "10:00", 500 + i, sender: "meter-{i}"))
    })

    expect replies.sorted() == ["ERR conflict hall {at("10:00")}", "OK hall {at("10:00")}"]
  })
}

// The second copy may find the first one still on its way to the disk.
test "whatever fails, an acknowledged reading is kept" {
  with_server(() => {
    replies = simulate(() => {
      tasks.map_index(2, i => report("hall", "10:00", 500, sender: "meter-{i}"))
    })

    power_loss()
    start([])
    if replies.has("OK hall {at("10:00")}") {
      expect ask("READINGS hall {at("00:00")}")
        == ["OK 1", "{at("10:00")} import=500:measured export=0:measured"]
    }
  })
}

// ## The manager

test "a meter's readings are listed in order of time, from the time that's asked for" {
  with_server(() => {
    for (clock, imported) in [("10:20", 700), ("10:00", 500), ("10:10", 600), ("10:10", 600)] {
      _ = report("hall", clock, imported, 3)
    }

    _ = report("lab", "10:15", 1)
    expect ask("READINGS hall {at("10:10")}") == [
      "OK 2",
      "2027-01-08T10:10:00Z import=600:measured export=3:measured",
      "2027-01-08T10:20:00Z import=700:measured export=3:measured",
    ]
  })
}

test "readings at odd moments are aligned to the periods, whatever order they arrive in" {
  with_server(() => {
    _ = report("lab", "10:30", 1400, 40)
    _ = report("lab", "09:50", 1000, 0)
    _ = report("lab", "10:45", 1401, 90)
    expect ask("PERIODS lab {at("10:00")} {at("11:00")}") == [
      "OK 4",
      "2027-01-08T10:00:00Z net=135:interpolated import=150:interpolated export=15:interpolated",
      "2027-01-08T10:15:00Z net=135:interpolated import=150:interpolated export=15:interpolated",
      "2027-01-08T10:30:00Z net=-49:measured import=1:measured export=50:measured",
      "2027-01-08T10:45:00Z net=unknown",
    ]
  })
}

// Reports a meter as importing steadily, at each quarter of an hour from 10:00 to 11:00.
fn report_steady_hour(meter: Str, per_period: Int) {
  for count, clock in ["10:00", "10:15", "10:30", "10:45", "11:00"] {
    expect report(meter, clock, count * per_period).starts_with("OK")
  }
}

test "two silent meters share an estimate, which is revised as they return" {
  with_server(() => {
    report_steady_hour("campus", 1000)
    report_steady_hour("battery", 100)
    request = "PERIODS hall {at("10:00")} {at("10:15")}"
    expect ask(request) == ["OK 1", "{at("10:00")} net=unknown group=hall+lab combined=900:deduced"]

    report_steady_hour("lab", 600)
    expect ask(request) == ["OK 1", "{at("10:00")} net=300:deduced"]

    _ = report("hall", "10:00", 5_000)
    _ = report("hall", "10:15", 5_290)
    expect ask(request)
      == ["OK 1", "{at("10:00")} net=290:measured import=290:measured export=0:measured"]
  })
}

test "a relative's silence of over 3,000 periods is filled first, so it shapes a short one" {
  (since, last, first_net, second_net) = each(
    ("2026-07-29T01:00:00Z", 3_001_000, 0, 2_000),
    ("2026-07-29T02:00:00Z", 3_000_000, 1_000, 1_000),
  )
  with_site(hourly_site, () => {
    report_december("main", "0 1000 4000")
    report_december("hall", "0 - 2000")
    expect report_at("lab", since, 0).starts_with("OK ")
    report_december("lab", "- - {last}")
    rows = ask("PERIODS hall {december("00:00")} {december("02:00")}")
    expect rows[1].contains(" net={first_net}:interpolated ")
    expect rows[2].contains(" net={second_net}:interpolated ")
  })
}

test "the manager sees totals, losses and wiring for a campus with two meters reversed" {
  with_server(() => {
    for (meter, imported, exported) in [
      ("campus", 9000, 0),
      ("hall", 0, 4000),
      ("lab", 3000, 0),
      ("lab-roof", 0, 500),
      ("battery", 0, 2000),
    ] {
      _ = report(meter, "10:00", 0, 0)
      _ = report(meter, "10:15", imported, exported)
    }

    range = "{at("10:00")} {at("10:15")}"
    expect ask("BUILDINGS {range}") == [
      "OK 2",
      "hall net=-4000:measured net_periods=1/1 use=-4000:measured use_periods=1/1",
      "lab net=3000:measured net_periods=1/1 use=3500:measured use_periods=1/1",
    ]
    expect ask("LOSSES {range}") == [
      "OK 1",
      "campus verdict=losing loss=12000:measured loss_periods=1/1 off_periods=1 checked_periods=1/1",
    ]
    expect ask("BALANCE campus {range}")
      == ["OK 1", "{at("10:00")} verdict=losing loss=12000:measured"]
    expect ask("BACKWARD {range}") == [
      "OK 2",
      "hall evidence=direction net=-4000:measured",
      "battery evidence=balance mismatch=4000:measured if_reversed=0:measured",
    ]
  })
}

test "one of two glitches in a row can be voided, and stays void" {
  with_server(() => {
    for (clock, imported) in [("10:00", 70_000), ("10:15", 0), ("10:20", 0), ("10:30", 70_200)] {
      _ = report("hall", clock, imported)
    }

    request = "BUILDINGS {at("10:00")} {at("10:30")}"
    expect ask(request)[1].starts_with("hall net=70200:measured net_periods=1/2 ")
    expect ask("VOID hall {at("10:14")}") == ["ERR missing"]
    for _ in 0..2 { expect ask("VOID hall {at("10:15")}") == ["OK 0"] }

    power_loss()
    start([])
    expect report("hall", "10:15", 0) == "ERR voided hall {at("10:15")}"
    expect ask(request)[1].starts_with("hall net=200:interpolated net_periods=2/2 ")
  })
}

test "a stray is acknowledged and kept, and can be voided" {
  with_server(() => {
    for (clock, imported) in [("10:00", 70_000), ("10:30", 70_200), ("10:15", 0)] {
      expect report("hall", clock, imported) == "OK hall {at(clock)}"
    }

    power_loss()
    start([])
    request = "READINGS hall {at("10:15")}"
    expect ask(request)[1] == "{at("10:15")} import=0:measured export=0:measured stray=yes"
    expect ask("VOID hall {at("10:15")}") == ["OK 0"]
    expect ask(request) == ["OK 1", "{at("10:30")} import=70200:measured export=0:measured"]
  })
}

test "a void that can't be saved isn't confirmed" {
  with_server(() => {
    _ = report("hall", "10:00", 500)
    set_disk_fault(:full)
    expect ask("VOID hall {at("10:00")}") == ["ERR down"]
    set_disk_fault(:ok)
    expect ask("VOID hall {at("10:00")}") == ["OK 0"]
    expect ask("READINGS hall {at("10:00")}") == ["OK 0"]
  })
}

test "a repeat that races with a void doesn't bring the reading back" {
  with_server(() => {
    _ = report("hall", "10:00", 500)
    expect write_bytes("voider", "LOGIN {token}\n", 5s).bytes() == "OK 0\n"
    (voided, _) = simulate(
      only: [],
      () => tasks.all(
        () => write_bytes("voider", "VOID hall {at("10:00")}\n", 5s).bytes(),
        () => report("hall", "10:00", 500),
      ),
    )
    expect voided == "OK 0\n" and ask("READINGS hall {at("10:00")}") == ["OK 0"]
  })
}

test "nothing is answered without a login" {
  with_server(() => {
    first_line = each("", "LOGIN wrong\n", "LOGIN \n", "{token}\n")
    reply = write_bytes("stranger", "{first_line}READINGS hall {at("10:00")}\n", 5s)
    expect reply.bytes() == "ERR login\n" and reply.is_closed()
  })
}

test "a mistake is refused, and only a line that isn't a command closes the connection" {
  with_server(() => {
    lines =
      "LOGIN {token}\nREADINGS gym {at("10:00")}\nREADINGS hall noon\nHELLO\nREADINGS hall noon\n"
    reply = write_bytes("manager", lines, 5s)
    expect reply.bytes() == "OK 0\nERR unknown\nERR time\nERR command\n" and reply.is_closed()
  })
}

test "a shutdown doesn't wait for an idle manager" {
  with_server(() => {
    expect write_bytes("manager", "LOGIN {token}\n", 5s).bytes() == "OK 0\n"
    since = checkpoint()
    send_sigterm()
    expect since.exit_codes() == [0] and checkpoint().at - since.at < 1000
  })
}

// ## Corrections

test "corrections are numbered, refused, withdrawn and kept over a restart" {
  with_site(hourly_site, () => {
    first = "REVERSED hall {december("00:00")} {december("02:00")}"
    for login in [token, bobs_token] {
      expect ask(first, login: login) == ["OK 1", "1 {first} by=ann"]
    }

    // They're all sent on one connection, which stays open.
    lines = [
      "LOGIN {token}",
      "REVERSED hall {december("01:00")} -",
      "REVERSED hall {december("02:30")} -",
      "ABSENT main - -",
      "REPLACED hall {december("01:00")} - 0 0 0",
      "REPLACED hall 9999-01-01T00:00:00Z 0 0 0 0",
      "WITHDRAW 2\n",
    ]
    reply = write_bytes("refused", lines.join("\n"), 5s)
    expect reply.bytes()
      == "OK 0\nERR conflict\nERR range\nERR feeder\nERR value\nERR future\nERR missing\n"
    expect not reply.is_closed()

    for login in [bobs_token, token] { expect ask("WITHDRAW 1", login: login) == ["OK 0"] }
    second = "2 REVERSED hall 2026-12-01T01:00:00Z - by=ann"
    expect ask("REVERSED hall 2026-12-01T02:00:00+01:00 -") == ["OK 1", second]

    power_loss()
    start([])
    expect ask("CORRECTIONS") == ["OK 2", "1 {first} by=ann withdrawn_by=bob", second]
    expect ask("REVERSED hall - -") == ["ERR conflict"]
    expect ask("ABSENT hall - -", login: bobs_token) == ["OK 1", "3 ABSENT hall - - by=bob"]
  })
}

test "a meter that the site file drops keeps its readings, and its corrections can be withdrawn" {
  with_lab = hall_site.replace("}]", `}, {"name": "lab", "kind": "building"}]`)
  with_site(with_lab, () => {
    report_december("lab", "0 1000")
    expect ask("REVERSED lab - -")[0] == "OK 1"

    restart_with_site(hall_site)
    expect report_at("lab", december("02:00"), 2_000) == "ERR unknown lab 2026-12-01T02:00:00Z"
    expect ask("REVERSED lab - -") == ["ERR unknown"]
    expect ask("CORRECTIONS") == ["OK 1", "1 REVERSED lab - - by=ann"]
    expect ask("WITHDRAW 1") == ["OK 0"] and ask("WITHDRAW 0") == ["ERR missing"]

    restart_with_site(with_lab)
    expect ask("PERIODS lab {december("00:00")} {december("02:00")}") == [
      "OK 2",
      "2026-12-01T00:00:00Z net=1000:measured import=1000:measured export=0:measured",
      "2026-12-01T01:00:00Z net=unknown",
    ]
  })
}

test "a replacement may be a little ahead of the clock, but not far" {
  with_server(() => {
    request = "REPLACED hall {at("12:04")} {each("- -", "1 2")} 3 4"
    expect ask(request) == ["OK 1", "1 {request} by=ann"]
    for ending in ["", " FORCE"] {
      expect ask("REPLACED hall {at("12:06")} 1 2 3 4{ending}") == ["ERR future"]
    }
  })
}

test "a correction or a withdrawal that can't be saved isn't confirmed" {
  with_server(() => {
    _ = ask("ABSENT hall - -")
    set_disk_fault(:full)
    expect ask(each("ABSENT lab - -", "WITHDRAW 1")) == ["ERR down"]
    set_disk_fault(:ok)
    expect ask("CORRECTIONS") == ["OK 1", "1 ABSENT hall - - by=ann"]
  })
}

fn log_in_racers(count: Size) {
  for index in 0..count {
    expect write_bytes("racer-{index}", "LOGIN {token}\n", 5s).bytes() == "OK 0\n"
  }
}

// Sends all of the requests at once, and returns their replies.
fn race(lines: [Str]) -> List<Text> {
  tasks.map_index(lines.size, index => {
    write_bytes("racer-{index}", "{lines[index]}\n", 5s).bytes().utf8_lossy()
  })
}

test "of corrections that race, a repeat is saved once and a clash is refused" {
  with_server(() => {
    log_in_racers(4)
    replies = simulate(only: [], () => {
      race([
        "ABSENT lab - -",
        "ABSENT lab - -",
        "REVERSED hall - -",
        "REVERSED hall - {at("10:00")}",
      ])
    })

    expect replies[0] == replies[1] and replies[2..].count(each => each == "ERR conflict\n") == 1
    confirmed = replies[1..].filter_map(reply => reply.strip_prefix("OK 1\n")?.trim_end()).sorted()
    expect ask("CORRECTIONS") == ["OK 2", confirmed[0], confirmed[1]]
    expect confirmed[0].starts_with("1 ") and confirmed[1].starts_with("2 ")
  })
}

test "of two replacements that race and don't fit each other, one is refused" {
  with_server(() => {
    log_in_racers(2)
    replies = simulate(only: [], () => {
      race(["REPLACED hall {at("10:00")} 9 0 500 0", "REPLACED hall {at("11:00")} 400 0 0 0"])
    })

    expect replies.count(each => each == "ERR mismatch\n") == 1 and ask("CORRECTIONS")[0] == "OK 1"
  })
}

// The second copy may find the first one still on its way to the disk.
test "whatever fails, a confirmed correction or withdrawal is kept" {
  set_time_limit(120s)
  with_server(() => {
    _ = ask("ABSENT hall - -")
    log_in_racers(2)
    (request, confirmation, row) = each(
      ("ABSENT lab - -", "OK 1\n", "2 ABSENT lab - - by=ann"),
      ("WITHDRAW 1", "OK 0\n", "1 ABSENT hall - - by=ann withdrawn_by=ann"),
    )
    replies = simulate(() => race([request, request]))
    power_loss()
    start([])
    if replies.any(reply => reply.starts_with(confirmation)) { expect ask("CORRECTIONS").has(row) }
  })
}

// ## Mistimed replacements

fn hall_row() -> Text { ask("BUILDINGS {december("00:00")} {december("04:00")}")[1] }

test "a replacement that's an hour early or late is refused, and one that fits isn't" {
  with_site(hall_site, () => {
    report_december("hall", "70000 70500 71000 71500 72000 250 750 1250 1750", minutes: 30)

    // They're both sent on one connection, which stays open.
    lines = ["01:15", "03:15"].map(clock => "REPLACED hall {december(clock)} 72250 0 0 0\n")
    reply = write_bytes("refused", "LOGIN {token}\n{lines.join("")}", 5s)
    expect reply.bytes() == "OK 0\nERR mismatch\nERR mismatch\n" and not reply.is_closed()
    expect ask("CORRECTIONS") == ["OK 0"]

    // At 02:45, the 250 is a stray.
    for (number, clock) in [(1, "02:15"), (2, "02:45")] {
      request = "REPLACED hall {december(clock)} 72250 0 0 0"
      expect ask(request) == ["OK 1", "{number} {request} by=ann"]
      expect hall_row()
        == "hall net=4000:measured net_periods=4/4 use=4000:measured use_periods=4/4"
      expect ask("WITHDRAW {number}") == ["OK 0"]
    }
  })
}

test "a replacement near a real reset has to be forced" {
  with_site(hall_site, () => {
    report_december("hall", "70000 71000 0 1000 500")
    request = "REPLACED hall {december("03:30")} 1500 0 0 0"
    expect ask(request) == ["ERR mismatch"]
    for ending in [" FORCE", "", " FORCE"] {
      expect ask(request + ending) == ["OK 1", "1 {request} by=ann"]
    }

    row = "hall net=3000:measured net_periods=3/4 use=3000:measured use_periods=3/4"
    expect hall_row() == row
    power_loss()
    start([])
    expect hall_row() == row
    for ending in ["", " FORCE"] {
      expect ask("REPLACED hall {december("03:30")} 1600 0 0 0{ending}") == ["ERR conflict"]
    }
  })
}

test "only a reset within 24 hours stops a replacement" {
  with_site(hall_site, () => {
    report_december("hall", "70000 71000 0 1000 500")
    expect ask("REPLACED hall 2026-12-02T01:00:00Z 22000 0 0 0") == ["ERR mismatch"]
    expect ask("REPLACED hall 2026-12-02T01:00:01Z 22000 0 0 0")[0] == "OK 1"
  })
}

// ## Stated loads

// The same site as `hourly_site`, with a load on one meter.
fn loaded_site(meter: Str, watts: Str) -> Text {
  hourly_site.replace(
    "\"name\": \"{meter}\",",
    "\"name\": \"{meter}\", \"unmetered_watts\": {watts},",
  )
}

test "the server starts with a load of up to a gigawatt" {
  with_site(loaded_site("main", each("0", "1000000000")), () => {
    expect ask("CORRECTIONS") == ["OK 0"]
  })
}

test "the server doesn't start with any other load, or with one that isn't a feeder's" {
  (meter, watts) = each(
    ("main", "-1"),
    ("main", "1.5"),
    ("main", "1000000001"),
    ("main", "null"),
    ("main", "500.0"),
    ("main", `"500"`),
    ("hall", "0"),
    ("hall", "null"),
  )
  expect_refused_start(loaded_site(meter, watts))
}

test "a load isn't a loss, and applies to all of history once the server restarts" {
  with_site(loaded_site("main", "500"), () => {
    report_december("main", "0 3500 7000 10500")
    report_december("hall", "0 1000 2000 3000")
    report_december("lab", "0 2000 4000 6000")

    range = "{december("00:00")} {december("03:00")}"
    hall = "hall net=3000:measured net_periods=3/3 use=3000:measured use_periods=3/3"
    expect ask("LOSSES {range}")[1..] == [
      "main verdict=balanced loss=0:measured loss_periods=3/3 off_periods=0 checked_periods=3/3",
    ]
    expect ask("BUILDINGS {range}")[1] == hall

    restart_with_site(each(loaded_site("main", "0"), copy hourly_site))
    expect ask("LOSSES {range}")[1..] == [
      "main verdict=losing loss=1500:measured loss_periods=3/3 off_periods=3 checked_periods=3/3",
    ]
    expect ask("BUILDINGS {range}")[1] == hall
  })
}
