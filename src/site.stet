// The tree of meters, as the operator describes it in the site file.
import json { Json }
import ./readings { MeterName }
import ./window { PeriodSeconds }

const max_meters = 1_000

// A feeder passes on all that it gets, so it should equal the sum of its branches and its load. A
// building uses some itself. Solar roofs and batteries have no branches.
pub type Kind = feeder | building | solar | battery

// A meter's position in `Site.meters`.
pub type MeterId = Size

pub type Watts = Int where 0 <= it <= 1_000_000_000

pub data Meter {
  name: MeterName,
  kind: Kind,
  parent: MeterId?,
  unmetered_watts: Watts,  // A feeder's load, which is steady and is drawn beside its branches.
  branches: List<MeterId> = [],
}

pub type Percent = Int where 0 <= it <= 100

// How far a feeder may be from the sum of its branches in one period, for cables and meters that
// aren't perfect.
pub data Tolerance { percent: Percent = 2, watt_hours: u32 = 50 }

pub fn Tolerance.allowed(self, carried: Int) -> Int {
  Int(i128(carried) * @percent / 100) + @watt_hours
}

pub type Site {
  pub readonly period: PeriodSeconds,
  pub readonly silent_after: Size,  // A meter was silent if its readings are more seconds apart.
  pub readonly tolerance: Tolerance,
  pub readonly meters: List<Meter>,
  ids: Map<Text, MeterId>,
}
  // The meters form a tree, in which each comes after its parent. Deduction relies on that order.
  claim is_tree(@meters)

  // A name leads to the one meter that has it.
  claim is_index(@ids, @meters)

// A meter's branches are just those that have it as their parent, once each.
pub spec fn is_tree(meters: [Meter]) -> Bool {
  every id, meter in meters {
    (if meter.parent is some(parent) { parent < id and meters[parent].branches.has(id) })
      and (every branch in meter.branches {
        id < branch < meters.size
          and meters[branch].parent == id
          and meter.branches.count_of(branch) == 1
      })
  }
}

spec fn is_index(ids: Map<Text, MeterId>, meters: [Meter]) -> Bool {
  (every id, meter in meters { ids.get(meter.name) == id })
    and (every name, id in ids { id < meters.size and meters[id].name == name })
}

pub type PeriodMinutes = Int where 1 <= it <= 60 and 60 % it == 0, "must divide an hour"

pub data MeterEntry {
  name: MeterName,
  kind: Kind,
  parent: MeterName? = none,
  unmetered_watts: Watts?? = none,  // This tells a null, which is refused, from a missing field.
}

pub data SiteFile is Json {
  meters: List<MeterEntry>,
  period_minutes: PeriodMinutes = 15,
  silent_after_minutes: u32 = 60,
  tolerance: Tolerance = Tolerance {},
}

pub type SiteError =
  | too_many_meters
  | repeated(meter: Text)
  | unknown_parent(meter: Text)
  | cannot_have_branches(meter: Text)
  | no_branches(meter: Text)
  | cannot_have_load(meter: Text)
  | null_load(meter: Text)

pub SiteError is Shown {
  fn text(self) -> LogLine {
    match self {
      :too_many_meters => "a site can have at most {max_meters} meters"
      :repeated(meter) => "{meter} is listed twice"
      :unknown_parent(meter) => "the parent of {meter} has to be listed before it"
      :cannot_have_branches(meter) => "{meter} is a parent, so it has to be a feeder or a building"
      :no_branches(meter) => "the feeder {meter} has no branches"
      :cannot_have_load(meter) => "{meter} has unmetered_watts, so it has to be a feeder"
      :null_load(meter) => "the unmetered_watts of {meter} has to be a number"
    }
  }
}

pub fn Site.new(file: SiteFile) -> Site fails SiteError {
  // Each meter has the name, the kind, the parent and the load that the file gives it.
  claim if succeeds {
    result.meters.size == file.meters.size and follows(result.meters, file)
  }

  if file.meters.size > max_meters { fail :too_many_meters }
  var meters = List<Meter>(), ids = Map<Text, MeterId>()
  for id, entry in file.meters {
    invariant meters.size == id
    invariant is_index(ids, meters)

    if ids.has(entry.name) { fail :repeated(entry.name) }
    var parent_id: MeterId? = none
    if entry.parent is some(name) {
      found = ids.get(name) else fail :unknown_parent(entry.name)
      if meters[found].kind is :solar | :battery { fail :cannot_have_branches(name) }
      meters[found].branches.push(id)
      parent_id = found
    }

    unmetered_watts = stated_watts(entry)
    meters.push(Meter { name: entry.name, kind: entry.kind, parent: parent_id, unmetered_watts })
    ids[entry.name] = id
  }

  // Such a feeder would be deduced to carry nothing but its load.
  if meters.first_where(meter => meter.kind is :feeder and meter.branches.is_empty())
      is some(bare) {
    fail :no_branches(bare.name)
  }

  Site {
    period: file.period_minutes * 60,
    silent_after: Int(file.silent_after_minutes) * 60,
    tolerance: file.tolerance,
    meters,
    ids,
  }
}

fn stated_watts(entry: MeterEntry) -> Watts fails SiteError {
  given = entry.unmetered_watts else return 0
  if entry.kind is not :feeder { fail :cannot_have_load(entry.name) }
  given else fail :null_load(entry.name)
}

spec fn follows(meters: [Meter], file: SiteFile) -> Bool {
  every id, meter in meters {
    file.meters.get(id) is some(entry)
      and meter.name == entry.name
      and meter.kind == entry.kind
      and (if entry.unmetered_watts is some(given) {
        meter.kind is :feeder and given == meter.unmetered_watts
      } else {
        meter.unmetered_watts == 0
      })
      and (meter.parent is none) == (entry.parent is none)
      and if meter.parent is some(parent) { parent < id and meters[parent].name == entry.parent }
  }
}

pub fn Site.find(self, name: Str) -> MeterId? {
  claim every id, meter in @meters { (result == id) == (meter.name == name) }
  claim if result is some(id) { id < @meters.size }

  @ids.get(name)
}

// Returns the watt-hours that each meter's load uses in the period that begins at `start`.
pub fn Site.loads_at(self, start: Int) -> List<Int> {
  claim result.size == @meters.size and every id, meter in @meters {
    result[id] == load_between(meter.unmetered_watts, start, start + @period)
  }

  second = start.floor_mod(3_600)
  (from, to) = (second, second + @period)
  var loads = List.filled(@meters.size, 0)
  for id, meter in @meters {
    watts = meter.unmetered_watts
    if watts > 0 { loads[id] = watts * to / 3_600 - watts * from / 3_600 }  // Few meters have one.
  }

  loads
}

// What a load has used so far is rounded down. That's a whole number at each hour, so it may be
// counted from 1970 as well as from the start of the hour.
pub spec fn load_between(watts: Int, start: Int, end: Int) -> Int {
  (watts * end).floor_div(3_600) - (watts * start).floor_div(3_600)
}

pub fn Site.all_ids(self) -> List<MeterId> { List.filled_by(@meters.size, id => MeterId(id)) }

pub fn Site.all_of_kind(self, kind: Kind) -> List<MeterId> {
  claim every id in result { id < @meters.size and result.count_of(id) == 1 }
  claim every id, meter in @meters { result.has(id) == (meter.kind == kind) }

  @all_ids().filter(id => @meters[id].kind == kind)
}
