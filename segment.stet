// A transect as a shape, and where other lines meet it.

part proofs/segment

import ./bounds { Bounds, covers_what_is_between, holds_its_ends, is_between }
import ./geometry { Point, touching }

// The direction is a unit vector.
pub data Segment { origin: Point, direction: Point, length: F64 }
  where is_drawable(origin, direction, length)

pub fn is_drawable(origin: Point, direction: Point, length: F64) -> Bool {
  origin.is_finite() and direction.is_finite() and length.is_finite() and length >= 0.0
}

// Part of a segment, as distances from its origin. It's one place unless a line runs along it.
pub data Stretch { near: F64, far: F64 }

// Degrees between a segment and the perpendicular to a line: 0 if they meet squarely, and 90 if the
// line runs along the segment.
pub type Slant = F64 where 0.0 <= it <= 90.0

pub fn Segment.end(self) -> Point {
  claim not result.has_nan()

  @origin + @direction * @length
}

pub fn Segment.doubled(self) -> Segment { Segment { ..self, length: 2.0 * @length } }

pub fn Segment.bounds(self) -> Bounds { Bounds.around(@origin, @end()) }

// If this is false, the segment touches nothing in the box. Overlapping bounds aren't enough to go
// by, since those of a long, slanting segment cover far more than it does.
pub fn Segment.passes_through(self, box: Bounds) -> Bool {
  box.overlaps(@bounds()) and not @is_beside(box)
}

// Whether the whole box is on one side of the line that the segment lies on.
fn Segment.is_beside(self, box: Bounds) -> Bool {
  a = @leftward(Point { x: box.west, y: box.south })
  b = @leftward(Point { x: box.west, y: box.north })
  c = @leftward(Point { x: box.east, y: box.south })
  d = @leftward(Point { x: box.east, y: box.north })
  (a > touching and b > touching and c > touching and d > touching)
    or (a < -touching and b < -touching and c < -touching and d < -touching)
}

// How far along this segment it first touches the other one.
pub fn Segment.distance_to(self, other: Segment) -> F64? {
  if not @bounds().overlaps(other.bounds()) { return none }
  @contact(other.origin, other.end())?.near
}

// Where the straight line between two points touches this segment.
pub fn Segment.contact(self, a: Point, b: Point) -> Stretch? {
  claim if result is some(stretch) { @holds(stretch) }

  found = try @contact_if_endless(a, b)
  if not (found.near <= @length + touching and found.far >= -touching) { return none }

  // What's just off an end touches that end.
  Stretch { near: found.near.clamp(0.0, @length), far: found.far.clamp(0.0, @length) }
}

// Each point's side is worked out by itself, so two edges that share a point agree on it, and a
// segment can't slip between them.
fn Segment.contact_if_endless(self, a: Point, b: Point) -> Stretch? {
  (along_a, along_b) = (@along(a), @along(b))
  (left_a, left_b) = (@leftward(a), @leftward(b))
  match (left_a.abs() <= touching, left_b.abs() <= touching) {
    (true, true) => Stretch { near: min(along_a, along_b), far: max(along_a, along_b) }
    (true, false) => only_at(along_a)
    (false, true) => only_at(along_b)
    (false, false) => {
      if (left_a > 0.0) == (left_b > 0.0) { return none }
      only_at(along_a + (along_b - along_a) * (left_a / (left_a - left_b)))
    }
  }
}

// Its slant, in degrees, to the straight line between two different points.
pub fn Segment.slant_to(self, a: Point, b: Point) -> F64 {
  span = b - a
  (ahead, across) = (@direction.dot(span), @direction.turned_left().dot(span))
  ahead.abs().atan2(across.abs()).to_degrees()
}

fn only_at(distance: F64) -> Stretch { Stretch { near: distance, far: distance } }

fn Segment.along(self, point: Point) -> F64 { @direction.dot(point - @origin) }

fn Segment.leftward(self, point: Point) -> F64 { @direction.turned_left().dot(point - @origin) }

pub spec fn Segment.holds(self, stretch: Stretch) -> Bool {
  0.0 <= stretch.near <= @length and 0.0 <= stretch.far <= @length
}

// It starts within the nearer stretch, or no more than a micrometre after it.
pub spec fn Stretch.continues(self, nearer: Stretch) -> Bool {
  nearer.near < @near <= nearer.far + 1e-6
}

// Each is found to touch the other, as they are whenever they share a point.
pub spec fn Segment.crosses(self, other: Segment) -> Bool {
  @distance_to(other) is not none and other.distance_to(self) is not none
}
