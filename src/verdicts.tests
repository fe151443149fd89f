// What a verdict must never do to the manager. This says nothing of how one is reached, so it would
// catch a mistake that model.tests shared with the code.
import random
import ./random_campuses { random_file, random_flows }
import ./reports
import ./requests { Query }
import ./samples { quarter_hours, record_after }
import ./site { Site, SiteFile, Tolerance }
import ./state { State }

const day_periods = 12

fn random_site(edit rng: random.Rng, allowed: u32 = 0) -> Site {
  Site(SiteFile {
    meters: random_file(edit rng).meters,
    silent_after_minutes: 15,
    tolerance: Tolerance { percent: 0, watt_hours: allowed },
  })
}

// Gives each meter a reading at each quarter of an hour for which `is_sent` is true.
fn state_of(campus: Site, flows: [List<Int>], is_sent: [List<Bool>]) -> State {
  var state = State()
  for id, nets in flows {
    for count in 0..=day_periods {
      if not is_sent[id][count] { continue }
      record_after(edit state, campus.meters[id].name, count * 900, nets[..count])
    }
  }

  state
}

fn verdicts(state: State, campus: Site, query: Query) -> List<Text> {
  reports.run(state, campus, query).map(row => copy row.words().list()[1].trim_prefix("verdict="))
}

test "a sound feeder's range is balanced just when each of its periods is" (seed: Int) {
  var rng = random.new(seed)
  campus = random_site(edit rng)
  is_sent = campus.meters.map(_ => {
    (first, last) = (rng.below(2) * rng.below(4), day_periods - rng.below(2) * rng.below(4))
    List.filled_by(day_periods + 1, count => first <= count <= last and rng.below(20) > 0)
  })

  state = state_of(campus, random_flows(edit rng, campus, day_periods), is_sent)
  first = rng.below(day_periods)
  window = quarter_hours(first * 900, 1 + rng.below(day_periods - first))
  of_ranges = verdicts(state, campus, :losses(window))
  for at, feeder in campus.all_of_kind(:feeder) {
    of_periods = verdicts(state, campus, :balance(feeder, window))
    expect (of_ranges[at] == "balanced") == of_periods.all(verdict => verdict == "balanced")
  }
}

test "whichever feeders are silent, the others are off just if all lose too much" (seed: Int) {
  var rng = random.new(seed)
  campus = random_site(edit rng, allowed: 5)
  is_sent = campus.meters.map(meter => {
    List.filled(day_periods + 1, meter.kind is not :feeder or rng.below(2) == 0)
  })

  for (loss, expected) in [(5, "balanced"), (-5, "balanced"), (6, "losing"), (-6, "gaining")] {
    state = state_of(campus, random_flows(edit rng, campus, day_periods, loss), is_sent)
    found = verdicts(state, campus, :losses(quarter_hours(0, day_periods)))
    for at, feeder in campus.all_of_kind(:feeder) {
      expect found[at] == if is_sent[feeder][0] { expected } else { "unchecked" }
    }
  }
}

// ## Silences that have ended

// Each meter reports at both ends of the day, and may miss any reading between. A feeder may never
// report at all.
fn with_ended_silences(edit rng: random.Rng, campus: Site) -> List<List<Bool>> {
  campus.meters.map(meter => {
    (has_meter, misses) =
      (meter.kind is not :feeder or rng.below(4) > 0, rng.below(3) * rng.below(6))
    List.filled_by(day_periods + 1, count => {
      has_meter and (count == 0 or count == day_periods or rng.below(10) >= misses)
    })
  })
}

// Whether readings at both ends of a period give a meter's net, or else those of its branches.
fn is_read(campus: Site, is_sent: [List<Bool>], id: Size, index: Size) -> Bool {
  if is_sent[id][0] { return is_sent[id][index] and is_sent[id][index + 1] }
  campus.meters[id].branches.all(branch => is_read(campus, is_sent, branch, index))
}

test "a period is judged just when all its meters were read, and the day by its total" (seed: Int) {
  var rng = random.new(seed)
  campus = random_site(edit rng)
  is_sent = with_ended_silences(edit rng, campus)
  (loss, real) = [(0, "balanced"), (0, "balanced"), (1, "losing"), (-1, "gaining")][rng.below(4)]
  state = state_of(campus, random_flows(edit rng, campus, day_periods, loss), is_sent)
  day = quarter_hours(0, day_periods)
  of_day = verdicts(state, campus, :losses(day))
  for at, feeder in campus.all_of_kind(:feeder) {
    if not is_sent[feeder][0] { continue }
    of_periods = verdicts(state, campus, :balance(feeder, day))
    for index, verdict in of_periods {
      members = [feeder] + campus.meters[feeder].branches
      is_known = members.all(id => is_read(campus, is_sent, id, index))
      expect verdict == if is_known { real } else { "unchecked" }
    }

    expect of_day[at] == if loss == 0 and of_periods.has("unchecked") { "partial" } else { real }
  }
}

test "with any silences, BACKWARD clears a sound campus and finds a reversal" (seed: Int) {
  var rng = random.new(seed)
  campus = random_site(edit rng)
  is_sent = with_ended_silences(edit rng, campus)
  var flows = random_flows(edit rng, campus, day_periods)
  day = quarter_hours(0, day_periods)
  expect reports.run(state_of(campus, flows, is_sent), campus, :backward(day)).is_empty()

  reversed = rng.below(flows.size)
  for edit net in flows[reversed] { net = -net }
  state = state_of(campus, flows, is_sent)
  if verdicts(state, campus, :losses(day)).any(each => each is "losing" | "gaining" | "uneven") {
    expect reports.run(state, campus, :backward(day)).any(row => {
      row.starts_with("{campus.meters[reversed].name} ")
        and (row.contains("evidence=direction") or row.contains("if_reversed=0:"))
    })
  }
}
