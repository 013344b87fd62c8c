import time { Date }
import ./geometry { Point }

pub fn point(x: F64, y: F64) -> Point { Point { x, y } }

pub fn line(pairs: [(F64, F64)]) -> List<Point> { pairs.map(((x, y)) => Point { x, y }) }

pub fn new_year(year: Int) -> Date { Date.of(year, 1, 1) else panic("no such year") }

pub fn is_near(a: Point, b: Point) -> Bool { (a.x - b.x).hypot(a.y - b.y) <= 1e-6 }

// A place on a small grid, so that generated lines often touch, overlap and double back.
pub type Cell = Int where -6 <= it <= 6
pub type Sketch = List<(Cell, Cell)> where it.size <= 8

pub fn sketched(sketch: Sketch) -> List<Point> {
  sketch.map(((x, y)) => point(F64(x) * 10.0, F64(y) * 10.0))
}

// The point that's a given distance along a line, found by walking from its start.
pub fn walk(points: [Point], distance: F64) -> Point {
  var left = distance
  for i in 1..points.size {
    span = points[i] - points[i - 1]
    length = span.x.hypot(span.y)
    if left < length { return points[i - 1] + span * (left / length) }
    left -= length
  }

  points[points.size - 1]
}

pub fn distance_to_line(place: Point, points: [Point]) -> F64 {
  var nearest = (place - points[0]).length()
  for i in 1..points.size {
    span = points[i] - points[i - 1]
    if span.length() == 0.0 { continue }
    offset = place - points[i - 1]
    share = (offset.x * span.x + offset.y * span.y) / (span.x * span.x + span.y * span.y)
    nearest = min(nearest, (offset - span * share.clamp(0.0, 1.0)).length())
  }

  nearest
}

// The places beside a line that generated lines run between, when they should all but coincide with
// it. They're so many metres along it, and so many tenths of a micrometre to its left.
pub type Metres = Int where -100 <= it <= 200
pub type Tenths = Int where -30 <= it <= 30
pub data Offset { along: Metres, left: Tenths }

// The line runs in this direction from the map's origin.
pub fn Offset.beside(self, direction: Point) -> Point {
  direction * F64(@along) + point(-direction.y, direction.x) * (F64(@left) * 1e-7)
}

// How far along the line is the place where it's crossed on the way from here to there.
pub fn Offset.crossing_toward(self, other: Offset) -> F64? {
  if @left * other.left >= 0 { return none }
  F64(@along * other.left - other.along * @left) / F64(other.left - @left)
}
