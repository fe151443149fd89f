// The tree of meters, as the operator describes it in the site file.
import json { Json }
import ./readings { MeterName }
import ./window { PeriodSeconds }

const max_meters = 1_000

// A feeder passes on all that it gets, so it should equal the sum of its branches. A building uses
// some itself. Solar roofs and batteries have no branches.
pub type Kind = feeder | building | solar | battery

// A meter's position in `Site.meters`.
pub type MeterId = Size

pub data Meter { name: MeterName, kind: Kind, parent: MeterId?, branches: List<MeterId> = [] }

pub type Percent = Int where 0 <= it <= 100

// How far a feeder may be from the sum of its branches in one period, for cables and meters that
// aren't perfect.
pub data Tolerance { percent: Percent = 2, watt_hours: u32 = 50 }

pub fn Tolerance.allowed(self, carried: Int) -> Int {
  Int(i128(carried) * @percent / 100) + @watt_hours
}

pub type Site {
  pub readonly period: PeriodSeconds,
  pub readonly silent_after: Size,  // A meter was silent if its readings are more seconds apart.
  pub readonly tolerance: Tolerance,
  pub readonly meters: List<Meter>,
  ids: Map<Text, MeterId>,
}
  // The meters form a tree, in which each comes after its parent. Deduction relies on that order.
  claim is_tree(@meters)

  // A name leads to the one meter that has it.
  claim is_index(@ids, @meters)

// A meter's branches are just those that have it as their parent, once each.
pub spec fn is_tree(meters: [Meter]) -> Bool {
  every id, meter in meters {
    (if meter.parent is some(parent) { parent < id and meters[parent].branches.has(id) })
      and (every branch in meter.branches {
        id < branch < meters.size
          and meters[branch].parent == id
          and meter.branches.count_of(branch) == 1
      })
  }
}

spec fn is_index(ids: Map<Text, MeterId>, meters: [Meter]) -> Bool {
  (every id, meter in meters { ids.get(meter.name) == id })
    and (every name, id in ids { id < meters.size and meters[id].name == name })
}

pub type PeriodMinutes = Int where 1 <= it <= 60 and 60 % it == 0, "must divide an hour"

pub data MeterEntry { name: MeterName, kind: Kind, parent: MeterName? = none }

pub data SiteFile is Json {
  meters: List<MeterEntry>,
  period_minutes: PeriodMinutes = 15,
  silent_after_minutes: u32 = 60,
  tolerance: Tolerance = Tolerance {},
}

pub type SiteError =
  | too_many_meters
  | repeated(meter: Text)
  | unknown_parent(meter: Text)
  | cannot_have_branches(meter: Text)
  | no_branches(meter: Text)

pub SiteError is Shown {
  fn text(self) -> LogLine {
    match self {
      :too_many_meters => "a site can have at most {max_meters} meters"
      :repeated(meter) => "{meter} is listed twice"
      :unknown_parent(meter) => "the parent of {meter} has to be listed before it"
      :cannot_have_branches(meter) => "{meter} is a parent, so it has to be a feeder or a building"
      :no_branches(meter) => "the feeder {meter} has no branches"
    }
  }
}

pub fn Site.new(file: SiteFile) -> Site fails SiteError {
  // Each meter has the name, the kind and the parent that the file gives it.
  claim if succeeds {
    result.meters.size == file.meters.size and follows(result.meters, file)
  }

  if file.meters.size > max_meters { fail :too_many_meters }
  var meters = List<Meter>(), ids = Map<Text, MeterId>()
  for id, entry in file.meters {
    invariant meters.size == id
    invariant is_index(ids, meters)

    if ids.has(entry.name) { fail :repeated(entry.name) }
    var parent_id: MeterId? = none
    if entry.parent is some(name) {
      found = ids.get(name) else fail :unknown_parent(entry.name)
      if meters[found].kind is :solar | :battery { fail :cannot_have_branches(name) }
      meters[found].branches.push(id)
      parent_id = found
    }

    meters.push(Meter { name: entry.name, kind: entry.kind, parent: parent_id })
    ids[entry.name] = id
  }

  // Such a feeder would be deduced to carry nothing.
  if meters.first_where(meter => meter.kind is :feeder and meter.branches.is_empty())
      is some(bare) {
    fail :no_branches(bare.name)
  }

  Site {
    period: file.period_minutes * 60,
    silent_after: Int(file.silent_after_minutes) * 60,
    tolerance: file.tolerance,
    meters,
    ids,
  }
}

spec fn follows(meters: [Meter], file: SiteFile) -> Bool {
  every id, meter in meters {
    file.meters.get(id) is some(entry)
      and meter.name == entry.name
      and meter.kind == entry.kind
      and (meter.parent is none) == (entry.parent is none)
      and if meter.parent is some(parent) { parent < id and meters[parent].name == entry.parent }
  }
}

pub fn Site.find(self, name: Str) -> MeterId? {
  claim every id, meter in @meters { (result == id) == (meter.name == name) }
  claim if result is some(id) { id < @meters.size }

  @ids.get(name)
}

pub fn Site.all_ids(self) -> List<MeterId> { List.filled_by(@meters.size, id => MeterId(id)) }

pub fn Site.all_of_kind(self, kind: Kind) -> List<MeterId> {
  claim every id in result { id < @meters.size and result.count_of(id) == 1 }
  claim every id, meter in @meters { result.has(id) == (meter.kind == kind) }

  @all_ids().filter(id => @meters[id].kind == kind)
}
