// An amount of energy, together with how it's known.

// These go from the most certain to the least.
pub type Source =
  | measured      // It's the difference of readings at the two ends of the period.
  | interpolated  // It's a share of the difference between readings at other times.
  | deduced       // It comes from other meters.

// A net figure is positive if the energy flowed away from the grid.
pub data Figure { watt_hours: Int, source: Source }

pub Figure is Shown {
  fn text(self) -> Text { "{@watt_hours}:{@source.name}" }
}

// What a meter's own registers say about one period.
pub data Flow { imported: Int, exported: Int, source: Source }

pub fn Flow.net(self) -> Figure {
  claim result.watt_hours == @imported - @exported and result.source == @source

  Figure { watt_hours: @imported - @exported, source: @source }
}

pub fn Flow.swapped(self) -> Flow {
  Flow { imported: @exported, exported: @imported, source: @source }
}

spec fn doubt(source: Source) -> Int {
  match source {
    :measured => 0
    :interpolated => 1
    :deduced => 2
  }
}

pub spec fn is_no_better(source: Source, than: Source) -> Bool { doubt(source) >= doubt(than) }

// The source of a figure that's made from others: no better than any of theirs, and no worse than
// it has to be.
pub spec fn weakest(parts: [Figure]) -> Source {
  if parts.any(part => part.source is :deduced) { return :deduced }
  if parts.any(part => part.source is :interpolated) { :interpolated } else { :measured }
}

// Returns the source of a figure that's worked out from two others.
pub fn weaker(first: Source, second: Source) -> Source {
  claim is_no_better(result, first) and is_no_better(result, second)
  claim result == first or result == second

  if Int(first) >= Int(second) { first } else { second }
}

// The sum of a figure over the periods in which it was known.
pub type Total {
  pub readonly watt_hours: i128,
  pub readonly source: Source,
  pub readonly periods: Size,
  pub readonly parts: ProofOnly<List<Figure>>,
}
  // A total is the exact sum of the figures that were added, and has the weakest of their sources.
  claim @watt_hours == @parts.sum(part => part.watt_hours) and @periods == @parts.size
  claim @source == weakest(@parts)

pub fn Total.new() -> Total {
  claim result.parts.is_empty()

  Total { watt_hours: 0, source: :measured, periods: 0, parts: proof_only([]) }
}

pub fn Total.add(edit self, figure: Figure) {
  claim @parts == old @parts + [figure]

  @watt_hours += figure.watt_hours
  @source = weaker(@source, figure.source)
  @periods += 1
  @parts = proof_only(@parts + [figure])
}

pub Total is Shown {
  fn text(self) -> Text {
    if @periods == 0 { "unknown" } else { "{@watt_hours}:{@source.name}" }
  }
}
