// A transect as a shape, and where other lines meet it.

part proofs/segment

import ./bounds { Bounds, covers_what_is_between, holds_its_ends, is_between }
import ./geometry { Point, touching }

// A surveyed point that touches a segment stands for its edge's crossing if that's this near.
// Otherwise a corner at the end of a steep edge would be listed twice.
const corner_leeway = 1e-4

// The direction is a unit vector.
pub data Segment { origin: Point, direction: Point, length: F64 }
  where is_drawable(origin, direction, length)

pub fn is_drawable(origin: Point, direction: Point, length: F64) -> Bool {
  origin.is_finite() and direction.is_finite() and length.is_finite() and length >= 0.0
}

// Part of a segment, as distances from its origin. It's one place unless a line runs along it.
pub data Stretch { near: F64, far: F64 }

// Degrees between a segment and the perpendicular to a line: 0 if they meet squarely, and 90 if the
// line runs along the segment.
pub type Slant = F64 where 0.0 <= it <= 90.0

pub fn Segment.end(self) -> Point {
  claim not result.has_nan()

  @origin + @direction * @length
}

pub fn Segment.doubled(self) -> Segment { Segment { ..self, length: 2.0 * @length } }

pub fn Segment.bounds(self) -> Bounds { Bounds.around(@origin, @end()) }

// If this is false, the segment touches nothing in the box. Overlapping bounds aren't enough to go
// by, since those of a long, slanting segment cover far more than it does.
pub fn Segment.passes_through(self, box: Bounds) -> Bool {
  box.overlaps(@bounds()) and not @is_beside(box)
}

// Whether the whole box is on one side of the line that the segment lies on.
fn Segment.is_beside(self, box: Bounds) -> Bool {
  a = @leftward(Point { x: box.west, y: box.south })
  b = @leftward(Point { x: box.west, y: box.north })
  c = @leftward(Point { x: box.east, y: box.south })
  d = @leftward(Point { x: box.east, y: box.north })
  (a > touching and b > touching and c > touching and d > touching)
    or (a < -touching and b < -touching and c < -touching and d < -touching)
}

// How far along this segment it first touches the other one.
pub fn Segment.distance_to(self, other: Segment) -> F64? {
  if not @bounds().overlaps(other.bounds()) { return none }
  @contact(other.origin, other.end(), leeway: touching)?.near
}

// Where the straight line between two points touches this segment.
pub fn Segment.contact(self, a: Point, b: Point, leeway: F64 = corner_leeway) -> Stretch? {
  claim if result is some(stretch) { @holds(stretch) }

  found = try @contact_if_endless(a, b, leeway)
  if @reaches(found) { return @clipped(found) }

  // At a shallow angle, what meets the line far beyond an end may still run alongside the segment.
  close = @alongside(a, b)
  if close.near <= @length and close.far >= 0.0 { @clipped(close) } else { none }
}

// What's just off an end touches that end.
fn Segment.reaches(self, stretch: Stretch) -> Bool {
  stretch.near <= @length + touching and stretch.far >= -touching
}

fn Segment.clipped(self, stretch: Stretch) -> Stretch {
  Stretch { near: stretch.near.clamp(0.0, @length), far: stretch.far.clamp(0.0, @length) }
}

// Each point's side is worked out by itself, so two edges that share a point agree on it, and a
// segment can't slip between them.
fn Segment.contact_if_endless(self, a: Point, b: Point, leeway: F64) -> Stretch? {
  (left_a, left_b) = (@leftward(a), @leftward(b))
  match (left_a.abs() <= touching, left_b.abs() <= touching) {
    (true, true) => between(@along(a), @along(b))
    (true, false) => @contact_from(a, b, leeway)
    (false, true) => @contact_from(b, a, leeway)
    (false, false) => {
      if (left_a > 0.0) == (left_b > 0.0) { return none }
      only_at(@passing(a, b, 0.0))
    }
  }
}

// A line that touches at its start may go on a long way before it crosses to the other side.
fn Segment.contact_from(self, start: Point, end: Point, leeway: F64) -> Stretch {
  touch = @along(start)
  if (@leftward(start) > 0.0) == (@leftward(end) > 0.0) { return only_at(touch) }

  crossing = @passing(start, end, 0.0)
  if (crossing - touch).abs() > leeway { between(touch, crossing) } else { only_at(touch) }
}

// Where the line from a to b is within a micrometre of this segment's line, given that they meet.
fn Segment.alongside(self, a: Point, b: Point) -> Stretch {
  between(@alongside_toward(a, a, b), @alongside_toward(b, a, b))
}

// The end of that stretch that's toward one end of the line.
fn Segment.alongside_toward(self, end: Point, a: Point, b: Point) -> F64 {
  left = @leftward(end)
  if left.abs() <= touching { @along(end) } else { @passing(a, b, left.clamp(-touching, touching)) }
}

// How far along this segment the line from a to b is at that distance to its left.
// `Sheaf.least_distance` follows these steps, so they have to change together.
pub fn Segment.passing(self, a: Point, b: Point, left: F64) -> F64 {
  share = (@leftward(a) - left).abs() / (@leftward(a) - @leftward(b)).abs()
  @along(a) + (@along(b) - @along(a)) * share
}

// Its slant, in degrees, to the straight line between two different points.
pub fn Segment.slant_to(self, a: Point, b: Point) -> F64 {
  span = b - a
  (ahead, across) = (@direction.dot(span), @direction.turned_left().dot(span))
  ahead.abs().atan2(across.abs()).to_degrees()
}

fn only_at(distance: F64) -> Stretch { Stretch { near: distance, far: distance } }

fn between(a: F64, b: F64) -> Stretch { Stretch { near: min(a, b), far: max(a, b) } }

pub fn Segment.along(self, point: Point) -> F64 { @direction.dot(point - @origin) }

pub fn Segment.leftward(self, point: Point) -> F64 { @direction.turned_left().dot(point - @origin) }

pub spec fn Segment.holds(self, stretch: Stretch) -> Bool {
  0.0 <= stretch.near <= @length and 0.0 <= stretch.far <= @length
}

// It starts within the nearer stretch, or no more than a micrometre after it.
pub spec fn Stretch.continues(self, nearer: Stretch) -> Bool {
  nearer.near < @near <= nearer.far + 1e-6
}

// Each is found to run into the other, as they are whenever they share a point.
pub spec fn Segment.crosses(self, other: Segment) -> Bool {
  @runs_into(other) and other.runs_into(self)
}

// The other crosses this one, or has an end that touches it.
pub spec fn Segment.runs_into(self, other: Segment) -> Bool {
  @bounds().overlaps(other.bounds())
    and @contact_if_endless(other.origin, other.end(), touching) is some(found)
    and @reaches(found)
}
