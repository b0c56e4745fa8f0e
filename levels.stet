// The noise level, which can grow with the load.

// A gross error is more than this many noise levels from the pattern.
pub const gross_sigmas = 5.0

// A cell's noise level is `base`, plus `share` of its load's size.
pub data NoiseLevel { base: F64, share: F64 = 0.0 }

pub inline fn NoiseLevel.at(self, load: F64) -> F64 {
  if @share == 0.0 { @base } else { @base + @share * load.abs() }
}

// Returns the level of readings that have been divided by `scale`. The share has no units.
pub fn NoiseLevel.divided_by(self, scale: F64) -> NoiseLevel {
  NoiseLevel { base: @base / scale, share: @share }
}

// Returns the level that's a part of the way to the other, or none if that overflows.
pub fn NoiseLevel.toward(self, other: NoiseLevel, way: F64) -> NoiseLevel? {
  claim if result is some(found) { found.is_in_range() }

  base = @base + way * (other.base - @base)
  NoiseLevel { base, share: @share + way * (other.share - @share) }.checked()
}

// Returns none unless the split would accept this level.
pub fn NoiseLevel.checked(self) -> NoiseLevel? {
  if @base.is_finite() and @base >= 0.0 and 0.0 <= @share <= 1.0 { self } else { none }
}

pub spec fn NoiseLevel.is_in_range(self) -> Bool {
  @base.is_finite() and @base >= 0.0 and 0.0 <= @share <= 1.0
}
