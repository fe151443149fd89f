// What a manager can say was wrong with a meter. No correction alters a reading: reports allow for
// the ones that are in force as they read.
import ./readings { MeterName, Registers, Time }

// It includes `from` but not `to`. None means no limit.
pub data Range { from: Time?, to: Time? }

// `closing` is none if the old meter couldn't be read.
pub data Replacement { time: Time, closing: Registers?, opening: Registers }

pub type Fault = reversed(Range) | absent(Range) | replaced(Replacement)

pub data Correction { meter: MeterName, fault: Fault }

// A correction as it's saved, with the names of the managers who made it and withdrew it.
pub data Entry { correction: Correction, made_by: Text, withdrawn_by: Text? = none }

pub spec fn Range.has(self, time: Int) -> Bool {
  (if @from is some(start) { start <= time }) and if @to is some(end) { time < end }
}

pub fn Range.is_empty(self) -> Bool { @to is some(end) and end <= (@from else 0) }

fn Range.overlaps(self, other: Range) -> Bool {
  claim result == any time: Time { @has(time) and other.has(time) }

  start = max(@from else 0, other.from else 0)
  not Range { from: start, to: @to }.is_empty()
    and not Range { from: start, to: other.to }.is_empty()
}

// Whether one meter can't have both of these in force.
pub fn Fault.clashes_with(self, other: Fault) -> Bool {
  claim result
    == ((self is :replaced(first) and other is :replaced(second) and first.time == second.time)
      or any time: Time {
        (self is :reversed(first)
            and other is :reversed(second)
            and first.has(time)
            and second.has(time))
          or (self is :absent(first)
            and other is :absent(second)
            and first.has(time)
            and second.has(time))
      })

  match (self, other) {
    (:reversed(first), :reversed(second)) | (:absent(first), :absent(second)) =>
      first.overlaps(second)
    (:replaced(first), :replaced(second)) => first.time == second.time
    else => false
  }
}

pub fn reversals(faults: [Fault]) -> List<Range> {
  claim every range: Range { result.has(range) == faults.has(:reversed(range)) }

  faults.filter_map(fault => if fault is :reversed(range) { some(range) } else { none })
}

pub fn absences(faults: [Fault]) -> List<Range> {
  claim every range: Range { result.has(range) == faults.has(:absent(range)) }

  faults.filter_map(fault => if fault is :absent(range) { some(range) } else { none })
}

pub fn replacements(faults: [Fault]) -> List<Replacement> {
  claim every each: Replacement { result.has(each) == faults.has(:replaced(each)) }

  faults.filter_map(fault => if fault is :replaced(each) { some(each) } else { none })
}
