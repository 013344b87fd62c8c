// Bounding boxes.

part proofs/bounds

import ./geometry { Point, touching }

// A box is a little larger than what it holds, so that it covers whatever only touches that.
const margin = 4.0 * touching

// An area is made of squares this many metres wide, so it says only roughly where things are.
pub const square_size = 100.0

pub data Bounds { west: F64, south: F64, east: F64, north: F64 }
  where west <= east and south <= north

pub fn Bounds.around(a: Point, b: Point) -> Bounds {
  require not a.has_nan(), not b.has_nan()

  claim never panics

  Bounds {
    west: min(a.x, b.x) - margin,
    south: min(a.y, b.y) - margin,
    east: max(a.x, b.x) + margin,
    north: max(a.y, b.y) + margin,
  }
}

pub fn Bounds.overlaps(self, other: Bounds) -> Bool {
  @west <= other.east and other.west <= @east and @south <= other.north and other.south <= @north
}

// Nothing in the box is nearer to the point than this.
pub fn Bounds.least_distance(self, point: Point) -> F64 {
  (least_square(@west, @east, point.x) + least_square(@south, @north, point.y)).sqrt()
}

// Nothing in the box is farther from the point than this.
pub fn Bounds.greatest_distance(self, point: Point) -> F64 {
  (greatest_square(@west, @east, point.x) + greatest_square(@south, @north, point.y)).sqrt()
}

// These give the square of the distance, along one axis, to the range from `low` to `high`.
fn least_square(low: F64, high: F64, from: F64) -> F64 { square(from.clamp(low, high) - from) }

fn greatest_square(low: F64, high: F64, from: F64) -> F64 {
  max(square(low - from), square(high - from))
}

fn square(x: F64) -> F64 { x * x }

// The squares that the box is in, and a metre more, so that rounding can't leave any of it out.
pub fn Bounds.area(self) -> Bounds {
  claim if @is_near_map() { result.covers(self) }

  Bounds {
    west: (@west / square_size).floor() * square_size - 1.0,
    south: (@south / square_size).floor() * square_size - 1.0,
    east: (@east / square_size).ceil() * square_size + 1.0,
    north: (@north / square_size).ceil() * square_size + 1.0,
  }
}

pub spec fn Bounds.is_near_map(self) -> Bool {
  -2e8 <= @west and @east <= 2e8 and -2e8 <= @south and @north <= 2e8
}

pub spec fn Bounds.covers(self, other: Bounds) -> Bool {
  @west <= other.west and other.east <= @east and @south <= other.south and other.north <= @north
}

pub spec fn Bounds.holds(self, point: Point) -> Bool {
  @west <= point.x <= @east and @south <= point.y <= @north
}

pub proof fn holds_its_ends(a: Point, b: Point) {
  require not a.has_nan(), not b.has_nan()

  claim Bounds.around(a, b).holds(a) and Bounds.around(a, b).holds(b)
}

pub spec fn is_between(a: F64, middle: F64, b: F64) -> Bool { a <= middle <= b or b <= middle <= a }

pub proof fn covers_what_is_between(a: Point, middle: Point, b: Point) {
  require is_between(a.x, middle.x, b.x), is_between(a.y, middle.y, b.y)

  claim Bounds.around(a, b).covers(Bounds.around(a, middle))

  margin_keeps_order(min(a.x, b.x), min(a.x, middle.x))
  margin_keeps_order(min(a.y, b.y), min(a.y, middle.y))
  margin_keeps_order(max(a.x, middle.x), max(a.x, b.x))
  margin_keeps_order(max(a.y, middle.y), max(a.y, b.y))
}

proof fn margin_keeps_order(low: F64, high: F64) {
  claim if low <= high {
    low - margin <= high - margin and low + margin <= high + margin
  }
}

pub fn Bounds.union(self, other: Bounds) -> Bounds {
  Bounds {
    west: min(@west, other.west),
    south: min(@south, other.south),
    east: max(@east, other.east),
    north: max(@north, other.north),
  }
}
