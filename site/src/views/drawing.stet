// Where things go in the one SVG that sketch.stet and profile.stet share. From left to right it has
// the floors' names, the tower, the bars and their figures.
import ../rules/tower { Floor, elevation_mm }

pub const width = 420.0
pub const height = 568.0
pub const pixels_per_cm = 0.06

// The floors' names end here.
pub const names_right = 28.0

// A span's band takes the clicks for its whole row, from just after the names to the right edge.
pub const band_left = names_right + 4.0
pub const band_width = width - band_left

// The tower is drawn no further than `widest_swing` to either side, so it stays clear of the names
// and the bars.
pub const tower_center = 122.0
pub const tower_half_width = 40.0
pub const widest_swing = 44.0

pub const bars_left = 220.0
pub const longest_bar = 108.0

// The figures end just inside their band.
pub const figures_right = width - 4.0

// The basement's floor has a margin under it.
const basement_y = height - 12.0

pub fn floor_y(floor: Floor) -> F64 { basement_y - F64(elevation_mm(floor)) / 10.0 * pixels_per_cm }
