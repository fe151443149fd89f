// A site and its saved state, which tests talk to as the manager would, but with no server.
import ./decisions
import ./reports
import ./requests { Query }
import ./samples { record, record_hours, record_periods, site_of }
import ./site { PeriodMinutes, Site }
import ./state { State }
import ./window { Window }

pub data Campus { site: Site, state: State = State() }

// The description is as for `site_of`.
pub fn campus_of(description: Str, period_minutes: PeriodMinutes = 60) -> Campus {
  Campus { site: site_of(description, period_minutes) }
}

// The feeder `main` has the building `hall`, and `others` describes any more meters.
pub fn campus_with(others: Str = "", period_minutes: PeriodMinutes = 60) -> Campus {
  campus_of("main:feeder hall:building:main {others}", period_minutes)
}

// Its period is a quarter of an hour, and each meter has its nets as for `Campus.record_periods`.
pub fn campus_measuring(description: Str, meters: [(Str, List<Int>)]) -> Campus {
  var campus = campus_of(description, 15)
  for (meter, nets) in meters { campus.record_periods(meter, nets) }
  campus
}

// ## Readings

// Each word is a register on the hour, from 1970 on, or `-` if there's no reading.
pub fn Campus.record(edit self, meter: Str, imports: Str, exports: Str = "") {
  record_hours(edit @state, meter, imports, exports)
}

pub fn Campus.record_at(edit self, meter: Str, minute: Int, imported: Int, exported: Int = 0) {
  record(edit @state, meter, minute, imported, exported)
}

// The meter measures these nets in the first quarters of an hour, and is silent after them.
pub fn Campus.record_periods(edit self, meter: Str, nets: [Int]) {
  record_periods(edit @state, meter, nets)
}

// ## Requests

// A time such as 02:00 is on the first day of 1970.
fn Campus.parse(self, line: Str) -> requests.Request {
  words =
    line.words().map(word => if word.get(2) == ':' { "1970-01-01T{word}:00Z" } else { copy word })
  requests.parse(@site, words.join(" "))
}

// Sends a request that changes something, and returns whether it was accepted.
pub fn Campus.accepts(edit self, line: Str) -> Bool {
  match @parse(line) {
    :query(_) => panic("{line} changes nothing")
    :void(meter, time) => @state.void(@site.meters[meter].name, time)
    :correct(correction, is_forced) =>
      decisions.correct(edit @state, correction, "ann", is_forced) is :in_force(_, _)
    :withdraw(number) => @state.withdraw(number, "ann")
  }
}

pub fn Campus.tell(edit self, line: Str) { expect @accepts(line) }

pub fn Campus.rows(self, query: Query) -> List<Text> { reports.run(@state, @site, query) }

// Returns a report's rows, with their times as short as the request's.
pub fn Campus.ask(self, line: Str) -> List<Text> {
  :query(query) = @parse(line) else panic("{line} isn't a report")
  @rows(query).map(row => row.replace("1970-01-01T", "").replace(":00Z", ""))
}

// Returns a meter's net in each period, as `PERIODS` gives it.
pub fn Campus.nets(self, meter: Str, range: Str = "00:00 03:00") -> Text {
  @ask("PERIODS {meter} {range}")
    .map(row => copy row.words().list()[1].trim_prefix("net="))
    .join(" ")
}

// Gives each of some amounts the same label, to compare with `Campus.nets`.
pub fn labeled(nets: Str, source: Str) -> Text {
  nets.words().map(net => "{net}:{source}").join(" ")
}

// Returns the rows of every report of figures but `PERIODS`, and of that for the first few meters.
pub fn Campus.all_rows(self, window: Window, meter_count: Size) -> List<Text> {
  queries: List<Query> = [:buildings(window), :losses(window), :backward(window)]
  periods = List.filled_by(meter_count, id => Query.periods(id, window))
  balances = @site.all_of_kind(:feeder).map(id => Query.balance(id, window))
  (queries + periods + balances).flat_map(query => @rows(query))
}
