// What a verdict must never do to the manager. This says nothing of how one is reached, so it would
// catch a mistake that model.tests shared with the code.
import random
import ./model { random_file }
import ./reports
import ./requests { Query }
import ./samples { lossless_flows, quarter_hours, record }
import ./site { Site, SiteFile, Tolerance }
import ./state { State }

const day_periods = 12

// A campus that's allowed no error at all.
fn strict_site(edit rng: random.Rng) -> Site {
  Site(SiteFile {
    meters: random_file(edit rng).meters,
    silent_after_minutes: 15,
    tolerance: Tolerance { percent: 0, watt_hours: 0 },
  })
}

// Gives each meter a reading at each quarter of an hour for which `is_sent` is true.
fn state_of(campus: Site, flows: [List<Int>], is_sent: [List<Bool>]) -> State {
  var state = State()
  for id, nets in flows {
    for count in 0..=day_periods {
      if not is_sent[id][count] { continue }
      imported = nets[..count].sum(net => max(net, 0))
      exported = nets[..count].sum(net => max(-net, 0))
      record(edit state, campus.meters[id].name, count * 15, imported, exported)
    }
  }

  state
}

fn verdicts(state: State, campus: Site, query: Query) -> List<Text> {
  reports.run(state, campus, query).map(row => copy row.words().list()[1].trim_prefix("verdict="))
}

test "a sound feeder's range is balanced just when each of its periods is" (seed: Int) {
  var rng = random.new(seed)
  campus = strict_site(edit rng)
  is_sent = campus.meters.map(_ => {
    (first, last) = (rng.below(2) * rng.below(4), day_periods - rng.below(2) * rng.below(4))
    List.filled_by(day_periods + 1, count => first <= count <= last)
  })

  state = state_of(campus, lossless_flows(edit rng, campus, day_periods), is_sent)
  first = rng.below(day_periods)
  window = quarter_hours(first * 900, 1 + rng.below(day_periods - first))
  of_ranges = verdicts(state, campus, :losses(window))
  for at, feeder in campus.all_of_kind(:feeder) {
    of_periods = verdicts(state, campus, :balance(feeder, window))
    expect (of_ranges[at] == "balanced") == of_periods.all(verdict => verdict == "balanced")
  }
}
