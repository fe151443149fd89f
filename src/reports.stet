// The rows of the manager's reports. A row is a subject, and then words of the form `name=value`.
import ./balance { Balance }
import ./buildings
import ./corrections { Entry, Range }
import ./figures { Figure, Total }
import ./history { Judged }
import ./losses
import ./readings { MeterName, Reading, Registers, Time }
import ./requests { Query }
import ./sheet { Sheet }
import ./site { MeterId, Site }
import ./state { State }
import ./wiring

const readings_per_page = 1_000

pub fn run(state: State, site: Site, query: Query) -> List<Text> {
  match query {
    :readings(meter, from) => list_readings(state, site.meters[meter].name, from)
    :periods(meter, window) => list_periods(site, Sheet(state, site, window), meter)
    :buildings(window) => list_buildings(site, Sheet(state, site, window))
    :backward(window) => list_suspects(site, Sheet(state, site, window))
    :losses(window) => list_losses(site, Sheet(state, site, window))
    :balance(feeder, window) => list_checks(site, Sheet(state, site, window), feeder)
    :corrections => state.entries().map(((number, entry)) => describe_entry(number, entry))
  }
}

pub fn describe_entry(number: Int, entry: Entry) -> Text {
  meter = entry.correction.meter
  request = match entry.correction.fault {
    :reversed(range) => "REVERSED {meter} {describe_range(range)}"
    :absent(range) => "ABSENT {meter} {describe_range(range)}"
    :replaced(replacement) => {
      pairs = "{describe_pair(replacement.closing)} {describe_pair(replacement.opening)}"
      "REPLACED {meter} {readings.format_time(replacement.time)} {pairs}"
    }
  }

  ending = if entry.withdrawn_by is some(manager) { " withdrawn_by={manager}" } else { "" }
  "{number} {request} by={entry.made_by}{ending}"
}

fn describe_range(range: Range) -> Text {
  [range.from, range.to].map(end => end.map(time => readings.format_time(time)) else "-").join(" ")
}

fn describe_pair(pair: Registers?) -> Text {
  if pair is some(Registers { imported, exported }) { "{imported} {exported}" } else { "- -" }
}

fn list_readings(state: State, meter: MeterName, from: Time) -> List<Text> {
  history.list_sent(state, meter, from, readings_per_page).map(sent => describe_reading(sent))
}

fn describe_reading(sent: Judged) -> Text {
  Judged { reading, is_stray } = sent
  Registers { imported, exported } = reading.registers
  words = "import={imported}:measured export={exported}:measured"
  mark = if is_stray { " stray=yes" } else { "" }
  "{readings.format_time(reading.time)} {words}{mark}"
}

fn row_per_period(sheet: Sheet, describe: fn(Size) -> Text) -> List<Text> {
  List.filled_by(sheet.window.size, index => {
    "{readings.format_time(sheet.window.boundary(index))} {describe(index)}"
  })
}

fn list_periods(site: Site, sheet: Sheet, meter: MeterId) -> List<Text> {
  row_per_period(sheet, index => describe_period(site, sheet, meter, index))
}

fn describe_period(site: Site, sheet: Sheet, meter: MeterId, index: Size) -> Text {
  flow =
    sheet.flow(meter, index) else return describe_silence(site, sheet.balance(site, index), meter)
  imported = Figure { watt_hours: flow.imported, source: flow.source }
  exported = Figure { watt_hours: flow.exported, source: flow.source }
  "net={flow.net()} import={imported} export={exported}"
}

// Relatives give only a net, and can't say how much was import and how much export.
fn describe_silence(site: Site, balance: Balance, meter: MeterId) -> Text {
  if balance.absent[meter] { return "net=absent" }
  if balance.nets[meter] is some(net) { return "net={net}" }
  group = balance.groups.first_where(each => each.meters.has(meter)) else return "net=unknown"
  "net=unknown group={group_name(site, group.meters)} combined={group.net}"
}

fn group_name(site: Site, meters: [MeterId]) -> Text {
  meters.map(id => site.meters[id].name).join("+")
}

fn list_buildings(site: Site, sheet: Sheet) -> List<Text> {
  totals = buildings.add_up(site, sheet)
  size = sheet.window.size
  building_rows = totals.buildings.filter(building => building.periods > 0).map(building => {
    net = describe_total("net", building.net, building.periods)
    used = describe_total("use", building.used, building.periods)
    "{site.meters[building.meter].name} {net} {used}"
  })

  building_rows + totals.groups.map(
    (meters, total) => "{group_name(site, meters)} {describe_total("combined", total, size)}"
  )
}

fn list_losses(site: Site, sheet: Sheet) -> List<Text> {
  losses.audit_all(site, sheet).map(audit => {
    loss = describe_total("loss", audit.loss, sheet.window.size)
    verdict = audit.verdict().name
    counts =
      "off_periods={audit.off_periods} checked_periods={audit.checked.loss.periods}/{audit.periods}"
    "{site.meters[audit.feeder].name} verdict={verdict} {loss} {counts}"
  })
}

fn list_checks(site: Site, sheet: Sheet, feeder: MeterId) -> List<Text> {
  row_per_period(sheet, index => {
    check = losses.check_at(site, sheet, feeder, index) else return "verdict=unchecked loss=unknown"
    "verdict={check.verdict().name} loss={check.loss}"
  })
}

fn list_suspects(site: Site, sheet: Sheet) -> List<Text> {
  wiring.find_suspects(site, sheet).map(suspect => {
    evidence = match suspect.evidence {
      :direction(net) => "direction net={net}"
      :balance(trial) => {
        source = trial.source.name
        "balance mismatch={trial.as_wired}:{source} if_reversed={trial.if_reversed}:{source}"
      }
    }

    "{site.meters[suspect.meter].name} evidence={evidence}"
  })
}

fn describe_total(name: Str, total: Total, periods: Size) -> Text {
  "{name}={total} {name}_periods={total.periods}/{periods}"
}
