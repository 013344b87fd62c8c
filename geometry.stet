// Points and directions on a flat map, in metres.

// The largest coordinate or distance, which is more than twice round the Earth. Up to here a float
// resolves 15 nanometres, which is well inside `touching`.
pub const largest_distance = 1e8

// Things that are this close are in the same place. Without it, rounding would decide whether a
// line that should just reach a point does.
pub const touching = 1e-6

// A place or a direction, with x to the east and y to the north.
pub data Point { x: F64, y: F64 }
pub Point is vector

// This is false if either coordinate is NaN or infinite.
internal fn Point.is_on_map(self) -> Bool {
  @x.abs() <= largest_distance and @y.abs() <= largest_distance
}

internal fn Point.is_finite(self) -> Bool { @x.is_finite() and @y.is_finite() }

internal fn Point.has_nan(self) -> Bool { @x.is_nan() or @y.is_nan() }

pub fn Point.dot(self, other: Point) -> F64 { @x * other.x + @y * other.y }

pub fn Point.length(self) -> F64 { @dot(self).sqrt() }

// These subtract from 0 because negating 0 would give -0, which prints that way.
internal fn Point.turned_left(self) -> Point { Point { x: 0.0 - @y, y: @x } }
internal fn Point.turned_right(self) -> Point { Point { x: @y, y: 0.0 - @x } }

pub proof fn touching_keeps_order(near: F64, far: F64) {
  claim if near <= far { near + touching <= far + touching }
}

test Point.is_on_map {
  Point { x: -1e8, y: 1e8 }           => true
  Point { x: 0.0, y: -1.1e8 }         => false
  Point { x: F64.nan(), y: 0.0 }      => false
  Point { x: 0.0, y: F64.infinity() } => false
}
