// Bounds for a group of segments that lie side by side. One box round them all would cover far more
// than they do if they're long and slanting, so this has a box for each end.

part proofs/sheaf

import ./bounds { Bounds }
import ./geometry { Point, touching }
import ./segment { Segment }

pub data Sheaf { origins: Bounds, ends: Bounds }

pub fn Sheaf.of(segment: Segment) -> Sheaf {
  claim result.holds(segment)

  end = segment.end()
  Sheaf { origins: Bounds.around(segment.origin, segment.origin), ends: Bounds.around(end, end) }
}

pub fn Sheaf.union(self, other: Sheaf) -> Sheaf {
  claim every member: Segment {
    if @holds(member) or other.holds(member) { result.holds(member) }
  }

  Sheaf { origins: @origins.union(other.origins), ends: @ends.union(other.ends) }
}

// The segment meets no member nearer than this to its origin. It's infinite if it can meet none.
pub fn Sheaf.least_distance(self, segment: Segment) -> F64 {
  if not segment.bounds().overlaps(@origins.union(@ends)) { return F64.infinity() }

  left = segment.direction.turned_left()
  origins = extent(@origins, segment.origin, left)
  ends = extent(@ends, segment.origin, left)
  if not (origins.is_to_one_side() and ends.is_to_one_side()) { return 0.0 }
  if (origins.low > touching) == (ends.low > touching) { return F64.infinity() }

  least = least_passing(
    extent(@origins, segment.origin, segment.direction),
    extent(@ends, segment.origin, segment.direction),
    shares(origins, ends),
  )

  if least > segment.length + touching { F64.infinity() } else { min(least, segment.length) }
}

data Extent { low: F64, high: F64 }

// How far what's in the box is from the origin, in that direction.
fn extent(box: Bounds, origin: Point, direction: Point) -> Extent {
  (low_x, high_x) = if direction.x < 0.0 { (box.east, box.west) } else { (box.west, box.east) }
  (low_y, high_y) = if direction.y < 0.0 { (box.north, box.south) } else { (box.south, box.north) }
  Extent {
    low: direction.dot(Point { x: low_x, y: low_y } - origin),
    high: direction.dot(Point { x: high_x, y: high_y } - origin),
  }
}

fn Extent.is_to_one_side(self) -> Bool { @low > touching or @high < -touching }

fn Extent.minus(self, other: Extent) -> Extent {
  Extent { low: @low - other.high, high: @high - other.low }
}

// This is only for one that doesn't span 0.
fn Extent.abs(self) -> Extent {
  if @low >= 0.0 { self } else { Extent { low: -@high, high: -@low } }
}

// This and `least_passing` take the steps of `Segment.passing`, with the extreme of each value. So
// they round as it does, and need no margin.
//
// The share of its way at which a member touches a line, given how far to the left its ends are.
fn shares(origins: Extent, ends: Extent) -> Extent {
  part = origins.minus(Extent { low: -touching, high: touching }).abs()
  whole = origins.minus(ends).abs()
  Extent { low: part.low / whole.high, high: part.high / whole.low }
}

// How far along the line that is at the least, given how far along it the ends are.
fn least_passing(origins: Extent, ends: Extent, share: Extent) -> F64 {
  step = ends.minus(origins).low
  origins.low + step * if step < 0.0 { share.high } else { share.low }
}

pub spec fn Sheaf.holds(self, member: Segment) -> Bool {
  @origins.holds(member.origin)
    and @ends.holds(member.end())
    and @origins.union(@ends).covers(member.bounds())
}
