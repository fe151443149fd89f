// An amount of energy, together with how it's known.

// These go from the most certain to the least.
pub type Source =
  | measured      // It's the difference of readings at the two ends of the period.
  | interpolated  // It's a share of the difference between readings at other times.
  | deduced       // It comes from other meters.

// A net figure is positive if the energy flowed away from the grid.
pub data Figure { watt_hours: Int, source: Source }

pub Figure is Shown {
  fn text(self) -> Text { "{@watt_hours}:{@source.name}" }
}

// What a meter's own registers say about one period.
pub data Flow { imported: Int, exported: Int, source: Source }

pub fn Flow.net(self) -> Figure {
  Figure { watt_hours: @imported - @exported, source: @source }
}
