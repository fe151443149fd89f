// A slow, plain version of the reports, written from README.md and NOTES.md. It shares no logic
// with the real ones, and works out each period with no regard to the range that was asked for.
import random
import ./corrections { Correction, Fault, Range, Replacement }
import ./decisions { Decision }
import ./figures { Figure, Flow, Source }
import ./random_campuses {
  day_periods, random_faults, random_file, random_history, random_window_from,
}
import ./readings { Reading, Registers, Time }
import ./reports
import ./site { Kind, MeterEntry, Site, SiteFile, Tolerance, Watts }
import ./state { State }
import ./window { Window }

// Each meter's readings are in order of time. `histories` has a list for each of its devices, with
// no strays. `faults` has each meter's corrections that are in force.
data World {
  file: SiteFile,
  saved: List<List<Reading>>,
  histories: List<List<List<Reading>>>,
  faults: List<List<Fault>>,
  loads: List<Int> = [],  // By meter, once `during` has chosen a period.
}

// What one meter's readings put in one period.
data Slot { seconds: Int = 0, imported: Int = 0, exported: Int = 0 }

// What a silent meter's relatives say of one period, as its own registers would show it.
data Hint { own: Int? = none, combined: Int? = none }

fn World.period(self) -> Int { @file.period_minutes * 60 }

fn World.ids(self) -> List<Int> { List.filled_by(@file.meters.size, id => id) }

fn World.name(self, id: Int) -> Text { "{@file.meters[id].name}" }

fn World.is_a(self, id: Int, kind: Kind) -> Bool { @file.meters[id].kind == kind }

fn World.branches(self, parent: Int) -> List<Int> {
  @ids().filter(id => @file.meters[id].parent == @file.meters[parent].name)
}

// ## Corrections

fn World.begins_in(self, index: Int, range: Range) -> Bool {
  (range.from else 0) <= index * @period() < (range.to else Int.max_value())
}

fn World.is_reversed(self, id: Int, index: Int) -> Bool {
  @faults[id].any(fault => fault is :reversed(range) and @begins_in(index, range))
}

// Its readings cover a period if each second of it is between two that follow each other.
fn World.is_absent(self, id: Int, index: Int) -> Bool {
  if not @faults[id].any(fault => fault is :absent(range) and @begins_in(index, range)) {
    return false
  }

  var covered = 0
  for (first, last) in @steps(id) {
    covered += max(min(last.time, (index + 1) * @period()) - max(first.time, index * @period()), 0)
  }

  covered < @period()
}

// Returns the campus as it is in one period, with each absent meter taken off its parent.
fn World.during(self, index: Int) -> World {
  var file = copy @file
  for id, edit meter in file.meters {
    if @is_absent(id, index) { meter.parent = none }
  }

  first = index * file.period_minutes % 60
  loads = file.meters.map(meter => {
    used_by(meter, first + file.period_minutes) - used_by(meter, first)
  })

  World { ..self, file, loads }
}

// Returns what a meter's load has used after some minutes of an hour.
pub fn used_by(meter: MeterEntry, minutes: Int) -> Int {
  if meter.unmetered_watts is some(some(watts)) { watts * minutes / 60 } else { 0 }
}

// A replacement gives one reading to the old device, and one to the new.
fn by_device(saved: [Reading], faults: [Fault]) -> List<List<Reading>> {
  var devices: List<List<Reading>> = [[]]
  for time in Set.of(saved.map(each => each.time) + faults.filter_map(replaced_at))
      .keys()
      .sorted() {
    if faults.first_where(fault => replaced_at(fault) == time) is some(:replaced(change)) {
      if change.closing is some(registers) {
        devices[devices.size - 1].push(Reading { time, registers })
      }

      devices.push([Reading { time, registers: change.opening }])
    } else {
      devices[devices.size - 1] += saved.filter(each => each.time == time)
    }
  }

  devices
}

fn replaced_at(fault: Fault) -> Time? {
  if fault is :replaced(change) { change.time } else { none }
}

// Returns each reading with its device's next one, unless a register goes down between them.
fn World.steps(self, id: Int) -> List<(Reading, Reading)> {
  var steps = List<(Reading, Reading)>()
  for history in @histories[id] {
    for at in 1..history.size {
      if not goes_down(history[at - 1], history[at]) { steps.push((history[at - 1], history[at])) }
    }
  }

  steps
}

// ## Strays

fn is_stray(saved: [Reading], at: Int) -> Bool {
  if at == 0 or at == saved.size - 1 { return false }
  imports = saved[at - 1..at + 2].map(each => each.registers.imported)
  exports = saved[at - 1..at + 2].map(each => each.registers.exported)
  [imports, exports].all(three => three[0] <= three[2])
    and [imports, exports].any(three => three[1] < three[0] or three[1] > three[2])
}

pub fn without_strays(saved: [Reading]) -> List<Reading> {
  List.filled_by(saved.size, at => at).filter(at => not is_stray(saved, at)).map(at => saved[at])
}

// ## Alignment

// Returns every meter's flow in every period, by meter. The first round's spans aren't silences,
// so they have no estimates to follow.
fn World.flows(self) -> List<List<Flow?>> {
  var slots = @ids().map(_ => List.filled(day_periods, Slot {})), done = 0
  campuses = List.filled_by(day_periods, index => @during(index))
  for longest in @round_limits() {
    so_far = @ids().map(id => @flows_of(id, slots[id]))
    for id, edit own in slots {
      hints = List.filled_by(day_periods, index => {
        if longest <= Int(@file.silent_after_minutes) * 60 { return Hint {} }
        (campus, nets) = (campuses[index], nets_in(so_far, index))
        sign = if @is_reversed(id, index) { -1 } else { 1 }
        Hint {
          own: campus.net(nets, id).map(net => sign * net.watt_hours),
          combined: campus.buildings_estimate(nets, id).map(net => sign * net),
        }
      })

      own = @with_spans(id, own, done, longest, hints)
    }

    done = longest
  }

  @ids().map(id => @flows_of(id, slots[id]))
}

// It leaves out the rounds that no span in a day can reach.
fn World.round_limits(self) -> List<Int> {
  silent_after = Int(@file.silent_after_minutes) * 60
  halves = List.filled_by(30, count => 3_000 * @period() / (1 << count)).reversed()
  [silent_after] + halves.filter(each => silent_after < each < 2 * day_periods * @period())
}

// Adds the energy between readings that are more than `done` seconds apart, and at most `longest`.
fn World.with_spans(
  self,
  id: Int,
  known: [Slot],
  done: Int,
  longest: Int,
  hints: [Hint],
) -> List<Slot> {
  period = @period()
  var slots = copy known
  for (first, last) in @steps(id) {
    imported = last.registers.imported - first.registers.imported
    exported = last.registers.exported - first.registers.exported
    if not (done < last.time - first.time <= longest) { continue }
    seconds = List.filled_by(day_periods, index => {
      max(min(last.time, (index + 1) * period) - max(first.time, index * period), 0)
    })

    imports = @revised(id, imported, seconds, known, hints, 1)
    exports = @revised(id, exported, seconds, known, hints, -1)
    for index, edit slot in slots {
      slot.seconds += seconds[index]
      slot.imported += imports[index]
      slot.exported += exports[index]
    }
  }

  slots
}

fn World.flows_of(self, id: Int, slots: [Slot]) -> List<Flow?> {
  (steps, period) = (@steps(id), @period())
  List.filled_by(day_periods, index => {
    Slot { seconds, imported, exported } = slots[index]
    if seconds < period { return none }
    ends = steps.count(step => step.0.time == index * period)
      + steps.count(step => step.1.time == (index + 1) * period)
    source: Source = if ends == 2 { :measured } else { :interpolated }
    if @is_reversed(id, index) {
      return Flow { imported: exported, exported: imported, source }
    }

    some(Flow { imported, exported, source })
  })
}

// Returns the seconds that a register is spread over. `sign` is 1 for import, and -1 for export.
fn World.spread_over(self, id: Int, seconds: [Int], sign: Int) -> List<Int> {
  swaps = all_periods().filter(index => seconds[index] > 0).map(index => @is_reversed(id, index))
  if @is_a(id, :feeder) or @is_a(id, :battery) or not (swaps.has(true) and swaps.has(false)) {
    return copy seconds
  }

  List.filled_by(day_periods, index => {
    is_import = (sign > 0) != @is_reversed(id, index)
    if is_import == @is_a(id, :building) { seconds[index] } else { 0 }
  })
}

fn all_periods() -> List<Int> { List.filled_by(day_periods, index => index) }

fn World.revised(
  self,
  id: Int,
  total: Int,
  seconds: [Int],
  known: [Slot],
  hints: [Hint],
  sign: Int,
) -> List<Int> {
  weights = @spread_over(id, seconds, sign)
  steady = divide(total, weights)
  guesses = all_periods().map(index => {
    @start_from(hints[index].own, sign, seconds[index], known[index]) else steady[index]
  })

  var shares = if guesses.sum() > total {
    divide(total, guesses)
  } else {
    added(guesses, divide(total - guesses.sum(), weights))
  }

  caps = all_periods().map(index => {
    @start_from(hints[index].combined, sign, seconds[index], known[index])
  })

  over = all_periods().sum(index => max(shares[index] - (caps[index] else shares[index]), 0))
  if over == 0 { return shares }
  room = all_periods().map(index => max((caps[index] else 0) - shares[index], 0))
  for index, edit share in shares { share = min(share, caps[index] else share) }
  if over <= room.sum() { return added(shares, divide(over, room)) }
  evenly = all_periods().map(index => if caps[index] is none { 0 } else { weights[index] })
  added(added(shares, room), divide(over - room.sum(), evenly))
}

// Returns what some seconds of a silence start from, given a net for their whole period.
fn World.start_from(self, net: Int?, sign: Int, seconds: Int, known: Slot) -> Int? {
  if seconds == 0 { return none }
  rest = (try net) - known.imported + known.exported
  max(sign * rest, 0) * seconds / (@period() - known.seconds)
}

fn added(first: [Int], second: [Int]) -> List<Int> {
  all_periods().map(index => first[index] + second[index])
}

fn divide(total: Int, weights: [Int]) -> List<Int> {
  marks = List.filled_by(weights.size + 1, count => total * weights[..count].sum() / weights.sum())
  List.filled_by(weights.size, at => marks[at + 1] - marks[at])
}

fn nets_in(flows: [List<Flow?>], index: Int) -> List<Figure?> {
  flows.map(own => {
    own[index].map(flow => Figure {
      watt_hours: flow.imported - flow.exported,
      source: flow.source,
    })
  })
}

// ## One period

fn World.from_below(self, own: [Figure?], id: Int) -> Figure? {
  if own[id] is not none or not @is_a(id, :feeder) { return own[id] }
  var watt_hours = @loads[id]
  for branch in @branches(id) { watt_hours += (try @from_below(own, branch)).watt_hours }
  Figure { watt_hours, source: :deduced }
}

// Returns the unknown meters on a meter's feeder, and what's left for them.
fn World.left_over(self, own: [Figure?], id: Int) -> (List<Int>, Figure)? {
  feeder = try @ids().first_where(each => @is_a(each, :feeder) and @branches(each).has(id))
  var watt_hours = (try @net(own, feeder)).watt_hours - @loads[feeder], unknown = List<Int>()
  for branch in @branches(feeder) {
    if @from_below(own, branch) is some(net) {
      watt_hours -= net.watt_hours
    } else {
      unknown.push(branch)
    }
  }

  (unknown, Figure { watt_hours, source: :deduced })
}

fn World.net(self, own: [Figure?], id: Int) -> Figure? {
  if @from_below(own, id) is some(net) { return net }
  (unknown, rest) = try @left_over(own, id)
  if unknown.size == 1 { rest } else { none }
}

// Returns the estimate of the group that a meter is in, if that has only buildings.
fn World.buildings_estimate(self, own: [Figure?], id: Int) -> Int? {
  if @net(own, id) is not none { return none }
  (unknown, rest) = try @left_over(own, id)
  if unknown.all(each => @is_a(each, :building)) { rest.watt_hours } else { none }
}

// Returns the name and the estimate of the group that a meter is in.
fn World.group(self, own: [Figure?], id: Int) -> (Text, Figure)? {
  if @net(own, id) is not none { return none }
  (unknown, rest) = try @left_over(own, id)
  (unknown.map(each => @name(each)).join("+"), rest)
}

fn World.used(self, own: [Figure?], id: Int) -> Figure? {
  difference(@net(own, id), @branches(id).map(branch => @net(own, branch)))
}

// Returns a feeder's loss, and how much it may be off.
fn World.check(self, own: [Figure?], id: Int) -> (Figure, Int)? {
  var loss = try difference(own[id], @branches(id).map(branch => @from_below(own, branch)))
  loss.watt_hours -= @loads[id]
  silent = @ids().filter(each => own[each] is none and @reporter_above(own, each) == id)
  (loss, ([id] + silent).sum(feeder => @tolerance(own, feeder)))
}

// Returns the nearest meter above this one that has a figure of its own.
fn World.reporter_above(self, own: [Figure?], id: Int) -> Int? {
  parent = try @ids().first_where(each => @branches(each).has(id))
  if own[parent] is none { @reporter_above(own, parent) } else { parent }
}

fn World.tolerance(self, own: [Figure?], feeder: Int) -> Int {
  sizes = ([feeder] + @branches(feeder)).map(id => {
    (@from_below(own, id) else panic("there's a loss, so they're all known")).watt_hours.abs()
  })

  max(sizes[0], sizes[1..].sum()) * @file.tolerance.percent / 100 + @file.tolerance.watt_hours
}

// Returns the start and the end of each ended silence that makes a feeder's period rough.
fn World.silences(self, own: [Figure?], feeder: Int, index: Int) -> List<(Int, Int)> {
  var found = List<(Int, Int)>()
  for id in @ids() {
    if own[id] is none or (id != feeder and @reporter_above(own, id) != feeder) { continue }
    for (first, last) in @steps(id) {
      if last.time - first.time > Int(@file.silent_after_minutes) * 60
          and max(first.time, index * @period()) < min(last.time, (index + 1) * @period()) {
        found.push((first.time, last.time))
      }
    }
  }

  found
}

fn goes_down(first: Reading, last: Reading) -> Bool {
  last.registers.imported < first.registers.imported
    or last.registers.exported < first.registers.exported
}

fn difference(whole: Figure?, parts: [Figure?]) -> Figure? {
  var terms: List<Figure> = [try whole]
  for part in parts {
    Figure { watt_hours, source } = try part
    terms.push(Figure { watt_hours: -watt_hours, source })
  }

  sum_of(terms)
}

fn sum_of(terms: [Figure]) -> Figure? {
  source = try [Source.deduced, :interpolated, :measured].first_where(
    each => terms.any(term => term.source == each)
  )
  Figure { watt_hours: terms.sum(term => term.watt_hours), source }
}

// ## Rows

fn shown(figure: Figure?) -> Text {
  if figure is some(known) { "{known.watt_hours}:{known.source.name}" } else { "unknown" }
}

fn total_words(name: Str, terms: [Figure?]) -> Text {
  known = terms.filter_map(term => term)
  "{name}={shown(sum_of(known))} {name}_periods={known.size}/{terms.size}"
}

// `checks` has the periods that are judged.
fn verdict(checks: [(Figure, Int)], is_all_checked: Bool) -> Str {
  if checks.is_empty() { return "unchecked" }
  (loss, allowed) = (checks.sum(check => check.0.watt_hours), checks.sum(check => check.1))
  if loss.abs() > allowed {
    return if loss > 0 { "losing" } else { "gaining" }
  }

  if checks.sum(check => check.0.watt_hours.abs()) > allowed { return "uneven" }
  if is_all_checked { "balanced" } else { "partial" }
}

fn World.reading_rows(self, id: Int, from: Int) -> List<Text> {
  @saved[id].filter(each => each.time >= from).map(each => {
    Registers { imported, exported } = each.registers
    is_sound = @histories[id].any(history => history.has(each))
      and not @faults[id].any(fault => replaced_at(fault) == each.time)
    mark = if is_sound { "" } else { " stray=yes" }
    "{readings.format_time(each.time)} import={imported}:measured export={exported}:measured{mark}"
  })
}

fn World.period_words(self, own: [Figure?], id: Int, index: Int, flow: Flow?) -> Text {
  if @is_absent(id, index) { return "net=absent" }
  net = "net={shown(@net(own, id))}"
  if flow is some(Flow { imported, exported, source }) {
    return "{net} import={imported}:{source.name} export={exported}:{source.name}"
  }

  (name, estimate) = @group(own, id) else return net
  "{net} group={name} combined={shown(estimate)}"
}

// The periods are those from `first` on.
fn World.building_rows(self, periods: [List<Figure?>], first: Int) -> List<Text> {
  campuses = List.filled_by(periods.size, at => @during(first + at))
  var rows = List<Text>()
  for id in @ids().filter(each => @is_a(each, :building)) {
    present = List.filled_by(periods.size, at => at).filter(at => not @is_absent(id, first + at))
    if present.is_empty() { continue }
    net = total_words("net", present.map(at => campuses[at].net(periods[at], id)))
    used = total_words("use", present.map(at => campuses[at].used(periods[at], id)))
    rows.push("{@name(id)} {net} {used}")
  }

  groups = List.filled_by(periods.size, at => {
    Map.of_pairs(@ids().filter_map(id => campuses[at].group(periods[at], id)))
  })

  for name in Set.of(groups.flat_map(each => each.keys())) {
    rows.push("{name} {total_words("combined", groups.map(each => each.get(name)))}")
  }

  rows
}

fn World.balance_words(self, own: [Figure?], id: Int, index: Int) -> Text {
  check = @check(own, id) else return "verdict=unchecked loss=unknown"
  is_checked = @silences(own, id, index).is_empty()
  "verdict={if is_checked { verdict([check], true) } else { "unchecked" }} loss={shown(check.0)}"
}

// The periods are those from `first` on.
fn World.loss_row(self, periods: [List<Figure?>], id: Int, first: Int) -> Text {
  (from, to) = (first * @period(), (first + periods.size) * @period())
  var checked = List<(Figure, Int)>(), rough = List<(Figure, Int)>(), losses = List<Figure?>()
  for at, own in periods {
    campus = @during(first + at)
    losses.push(campus.check(own, id)?.0)
    check = campus.check(own, id) else continue
    silences = campus.silences(own, id, first + at)
    if silences.is_empty() {
      checked.push(check)
    } else if silences.all(((start, end)) => from <= start and end <= to) {
      rough.push(check)
    }
  }

  var judged = copy checked
  if sum_of(rough.map(check => check.0)) is some(loss) {
    judged.push((loss, rough.sum(check => check.1)))
  }

  loss = total_words("loss", losses)
  off = checked.count(check => verdict([check], true) != "balanced")
  counts = "off_periods={off} checked_periods={checked.size}/{periods.size}"
  "{@name(id)} verdict={verdict(judged, checked.size == periods.size)} {loss} {counts}"
}

// ## Comparing it with the reports

fn force(edit state: State, meter: MeterEntry, fault: Fault) -> Decision {
  decisions.correct(edit state, Correction { meter: meter.name, fault }, "ann", is_forced: true)
}

// Makes some corrections and withdraws them, and then makes others twice each, in any order.
// Returns those that are in force.
fn correct_at_random(
  edit rng: random.Rng,
  edit state: State,
  meter: MeterEntry,
  sent: [Reading],
  period: Int,
) -> List<Fault> {
  for fault in random_faults(edit rng, meter.kind, sent, period) {
    :in_force(number, _) = force(edit state, meter, fault) else panic("a clash")
    expect state.withdraw(number, "bob")
  }

  faults = random_faults(edit rng, meter.kind, sent, period)
  var arrivals = faults + faults
  rng.shuffle(edit arrivals)
  for fault in arrivals { expect force(edit state, meter, fault) is :in_force(_, _) }

  faults
}

// The State gets each reading twice, in any order. Some are voided when they first arrive.
fn random_world(edit rng: random.Rng) -> (World, State) {
  file = random_file(edit rng)
  var state = State(), saved = List<List<Reading>>(), faults = List<List<Fault>>()
  for meter in file.meters {
    sent = random_history(edit rng, file.period_minutes * 60)
    voided = sent.filter(_ => rng.below(12) == 0)
    var arrivals = sent + sent
    rng.shuffle(edit arrivals)
    for arrival in arrivals {
      _ = state.record(meter.name, arrival)
      if voided.has(arrival) { expect state.void(meter.name, arrival.time) }
    }

    saved.push(sent.filter(each => not voided.has(each)))
    faults.push(correct_at_random(edit rng, edit state, meter, sent, file.period_minutes * 60))
  }

  histories = List.filled_by(
    saved.size,
    id => by_device(saved[id], faults[id]).map(own => without_strays(own)),
  )
  (World { file, saved, histories, faults }, state)
}

fn rows_by_time(window: Window, words: fn(Size) -> Text) -> List<Text> {
  List.filled_by(
    window.size,
    at => "{readings.format_time(window.start + at * window.period)} {words(at)}",
  )
}

test "the reports agree with the model, on any campus and over any range" (seed: Int) {
  var rng = random.new(seed)
  (world, state) = random_world(edit rng)
  (campus, flows) = (Site(world.file), world.flows())
  first = rng.below(day_periods)
  window = random_window_from(edit rng, campus, first)
  periods = List.filled_by(window.size, at => nets_in(flows, first + at))

  for id in world.ids() {
    expect reports.run(state, campus, :readings(id, window.start))
      == world.reading_rows(id, window.start)
    expect reports.run(state, campus, :periods(id, window)) == rows_by_time(
      window,
      at => world.during(first + at)
        .period_words(periods[at], id, first + at, flows[id][first + at]),
    )
  }

  expect reports.run(state, campus, :buildings(window)).sorted()
    == world.building_rows(periods, first).sorted()

  feeders = world.ids().filter(id => world.is_a(id, :feeder))
  expect reports.run(state, campus, :losses(window))
    == feeders.map(id => world.loss_row(periods, id, first))
  for id in feeders {
    expect reports.run(state, campus, :balance(id, window)) == rows_by_time(
      window,
      at => world.during(first + at).balance_words(periods[at], id, first + at),
    )
  }
}
