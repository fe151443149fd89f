// One reversed meter can make several trials convincing, so a meter isn't named if a rival's trial
// is better. Meters are rivals if they may be explaining the same mismatch.
import ./sheet { Sheet }
import ./site { MeterId, Site }
import ./trials { Trial }

// All that says whether a meter is another's rival.
data Candidate { meter: MeterId, feeders: List<MeterId>, trial: Trial }

// Returns those of the meters that have no better rival among them. `trials` goes by meter.
pub fn keep_best(site: Site, sheet: Sheet, trials: [Trial], meters: [MeterId]) -> List<MeterId> {
  feeders = feeders_by_meter(site, sheet)
  all = meters.map(meter => Candidate { meter, feeders: feeders[meter], trial: trials[meter] })
  all.filter(each => not all.any(other => other.hides(each))).map(best => best.meter)
}

fn Candidate.hides(self, other: Candidate) -> Bool {
  @trial.gain() > other.trial.gain() and @is_rival_of(other)
}

fn Candidate.is_rival_of(self, other: Candidate) -> Bool {
  // Meters on one feeder are rivals whatever their trials say of it. It may have no balance, or
  // their trials may owe more to other feeders.
  if @feeders.any(feeder => other.feeders.has(feeder)) { return true }

  // While a feeder between two meters is silent, they stand in one balance too. If that's for only
  // part of the window, the tree can't say whether it matters, so their trials do. This one has to
  // do at least half as much as `other` for the feeder that `other` helps most.
  chief = other.trial.gains.entry_list().max_by(entry => entry.value) else return false
  2 * (@trial.gains.get(chief.key) else 0) >= chief.value
}

// Returns the feeders that each meter is on: the one above it, and its own if it's a feeder. The
// branches of a feeder that's silent for the whole window count as its parent's.
fn feeders_by_meter(site: Site, sheet: Sheet) -> List<List<MeterId>> {
  var feeders = List.filled(site.meters.size, List<MeterId>())
  for id in site.all_of_kind(:feeder) {
    above = feeders[id].first() else id
    stand_in = if sheet.is_always_silent(id) { above } else { id }
    for branch in site.meters[id].branches { feeders[branch].push(stand_in) }
    feeders[id].push(id)
  }

  feeders
}
