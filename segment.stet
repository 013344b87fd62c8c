// A transect as a shape, and where other lines touch it.

part proofs/segment

import ./bounds { Bounds, covers_what_is_between, holds_its_ends, is_between }
import ./geometry { Point, touching }

// Shorelines and other transects touch a segment by the same rule, apart from this leeway. A line
// may have one end within a micrometre of the segment's line, and only cross it farther on. If
// those two places are within the leeway, the end stands for both.
pub table LineKind | leeway: F64 {
  // With less, a surveyed corner between two steep edges would be listed twice.
  shoreline        | 1e-4

  // With more, a conflict could be put beyond the true crossing by more than the micrometre that
  // trimming leaves, and the trimmed transect could still cross the other.
  transect         | touching
}

// The direction is a unit vector.
pub data Segment { origin: Point, direction: Point, length: F64 }
  where is_drawable(origin, direction, length)

pub fn is_drawable(origin: Point, direction: Point, length: F64) -> Bool {
  origin.is_finite() and direction.is_finite() and length.is_finite() and length >= 0.0
}

// Part of a segment, as distances from its origin. It's one place unless a line runs along it.
pub data Stretch { near: F64, far: F64 }

// Degrees between a segment and the perpendicular to a line: 0 if they meet squarely, and 90 if the
// line runs along the segment.
pub type Slant = F64 where 0.0 <= it <= 90.0

pub fn Segment.end(self) -> Point {
  claim not result.has_nan()

  @origin + @direction * @length
}

pub fn Segment.doubled(self) -> Segment { Segment { ..self, length: 2.0 * @length } }

pub fn Segment.bounds(self) -> Bounds { Bounds.around(@origin, @end()) }

// If this is false, the segment touches nothing in the box. Overlapping bounds aren't enough to go
// by, since those of a long, slanting segment cover far more than it does.
pub fn Segment.passes_through(self, box: Bounds) -> Bool {
  box.overlaps(@bounds()) and not @is_beside(box)
}

// Whether the whole box is on one side of the line that the segment lies on.
fn Segment.is_beside(self, box: Bounds) -> Bool {
  a = @leftward(Point { x: box.west, y: box.south })
  b = @leftward(Point { x: box.west, y: box.north })
  c = @leftward(Point { x: box.east, y: box.south })
  d = @leftward(Point { x: box.east, y: box.north })
  (a > touching and b > touching and c > touching and d > touching)
    or (a < -touching and b < -touching and c < -touching and d < -touching)
}

// How far along this segment it first touches the other one.
pub fn Segment.distance_to(self, other: Segment) -> F64? {
  if not @bounds().overlaps(other.bounds()) { return none }
  @contact(other.origin, other.end(), :transect)?.near
}

// Where the straight line between two points touches this segment, which is to say that it crosses
// it or comes within a micrometre. That's where it meets the segment's line, if the segment reaches
// there. At a shallow angle, it may meet the line far beyond an end and still run alongside.
pub fn Segment.contact(self, a: Point, b: Point, kind: LineKind) -> Stretch? {
  claim if result is some(stretch) { @holds(stretch) }

  meeting = try @meeting_with_line(a, b, kind)
  if @reaches(meeting) { return @clipped(meeting) }

  alongside = between(@alongside_until(a, b, end: a), @alongside_until(a, b, end: b))
  if alongside.near <= @length and alongside.far >= 0.0 { @clipped(alongside) } else { none }
}

// Where the line from a to b meets the endless line that this segment lies on. That's at each end
// that's within a micrometre of it, and where it passes from one side to the other.
//
// Each end's side is worked out by itself, so two edges that share a point agree on it, and a
// segment can't slip between them.
fn Segment.meeting_with_line(self, a: Point, b: Point, kind: LineKind) -> Stretch? {
  (left_a, left_b) = (@leftward(a), @leftward(b))
  changes_side = (left_a > 0.0) != (left_b > 0.0)
  (on_line, off_line) = match (left_a.abs() <= touching, left_b.abs() <= touching) {
    (true, true) => return between(@along(a), @along(b))
    (false, false) => return if changes_side { only_at(@passing(a, b, 0.0)) } else { none }
    (true, false) => (a, b)
    (false, true) => (b, a)
  }

  touch = @along(on_line)
  if not changes_side { return only_at(touch) }

  crossing = @passing(on_line, off_line, 0.0)
  if (crossing - touch).abs() > kind.leeway { between(touch, crossing) } else { only_at(touch) }
}

// The line from a to b meets this segment's line, and runs alongside while it's within a micrometre
// of it. This is how far along the segment that stops, on the way to one of its ends.
fn Segment.alongside_until(self, a: Point, b: Point, end: Point) -> F64 {
  left = @leftward(end)
  if left.abs() <= touching { @along(end) } else { @passing(a, b, left.clamp(-touching, touching)) }
}

// What's just off an end touches that end.
fn Segment.reaches(self, stretch: Stretch) -> Bool {
  stretch.near <= @length + touching and stretch.far >= -touching
}

fn Segment.clipped(self, stretch: Stretch) -> Stretch {
  Stretch { near: stretch.near.clamp(0.0, @length), far: stretch.far.clamp(0.0, @length) }
}

// How far along this segment the line from a to b is at that distance to its left.
// `Sheaf.least_distance` follows these steps, so they have to change together.
pub fn Segment.passing(self, a: Point, b: Point, left: F64) -> F64 {
  share = (@leftward(a) - left).abs() / (@leftward(a) - @leftward(b)).abs()
  @along(a) + (@along(b) - @along(a)) * share
}

// Its slant, in degrees, to the straight line between two different points.
pub fn Segment.slant_to(self, a: Point, b: Point) -> F64 {
  span = b - a
  (ahead, across) = (@direction.dot(span), @direction.turned_left().dot(span))
  ahead.abs().atan2(across.abs()).to_degrees()
}

fn only_at(distance: F64) -> Stretch { Stretch { near: distance, far: distance } }

fn between(a: F64, b: F64) -> Stretch { Stretch { near: min(a, b), far: max(a, b) } }

pub fn Segment.along(self, point: Point) -> F64 { @direction.dot(point - @origin) }

pub fn Segment.leftward(self, point: Point) -> F64 { @direction.turned_left().dot(point - @origin) }

pub spec fn Segment.holds(self, stretch: Stretch) -> Bool {
  0.0 <= stretch.near <= @length and 0.0 <= stretch.far <= @length
}

// It starts within the nearer stretch, or no more than a micrometre after it.
pub spec fn Stretch.continues(self, nearer: Stretch) -> Bool {
  nearer.near < @near <= nearer.far + 1e-6
}

// Each is found to run into the other, as they are whenever they share a point.
pub spec fn Segment.crosses(self, other: Segment) -> Bool {
  @runs_into(other) and other.runs_into(self)
}

// The other crosses this one, or has an end that touches it. Unlike `contact`, this leaves out
// running alongside, since trimming doesn't prevent that. At a shallow angle, a transect is only
// cut back from where it meets the other's line, and what's left may still be within a micrometre.
pub spec fn Segment.runs_into(self, other: Segment) -> Bool {
  @bounds().overlaps(other.bounds())
    and @meeting_with_line(other.origin, other.end(), :transect) is some(meeting)
    and @reaches(meeting)
}
