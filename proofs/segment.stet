// However the floats round, shortening a segment can't make it run into anything new, and it
// touches nothing in a box that it doesn't pass through.

part of segment

pub spec fn Segment.is_start_of(self, untrimmed: Segment) -> Bool {
  identical(@origin, untrimmed.origin)
    and identical(@direction, untrimmed.direction)
    and @length <= untrimmed.length
}

proof fn start_is_covered(start: Segment, untrimmed: Segment) {
  require start.is_start_of(untrimmed)

  claim untrimmed.bounds().covers(start.bounds())

  stays_between(untrimmed.origin.x, untrimmed.direction.x, start.length, untrimmed.length)
  stays_between(untrimmed.origin.y, untrimmed.direction.y, start.length, untrimmed.length)
  covers_what_is_between(untrimmed.origin, start.end(), untrimmed.end())
}

// Rounding can't put the end of a shorter segment beyond that of a longer one.
proof fn stays_between(origin: F64, direction: F64, short: F64, long: F64) {
  require origin.is_finite(), direction.is_finite(), long.is_finite(), 0.0 <= short <= long

  claim is_between(origin, origin + direction * short, origin + direction * long)
}

pub proof fn start_stops_short(start: Segment, untrimmed: Segment, other: Segment) {
  require start.is_start_of(untrimmed)
  require if untrimmed.distance_to(other) is some(distance) { start.length + touching < distance }

  claim not start.runs_into(other)

  start_is_covered(start, untrimmed)
  start_has_no_contact(start, untrimmed, other.origin, other.end())
}

proof fn start_has_no_contact(start: Segment, untrimmed: Segment, a: Point, b: Point) {
  require start.is_start_of(untrimmed)

  claim if start.meeting_with_line(a, b, :transect) is some(found) and start.reaches(found) {
    untrimmed.contact(a, b, :transect) is some(stretch) and stretch.near <= start.length + touching
  }

  prove identical(
    start.meeting_with_line(a, b, :transect),
    untrimmed.meeting_with_line(a, b, :transect),
  )
  prove 0.0 <= start.length + touching <= untrimmed.length + touching
}

pub proof fn passes_what_it_touches(segment: Segment, a: Point, b: Point) {
  require not a.has_nan(), not b.has_nan()

  claim if Bounds.around(a, b).overlaps(segment.bounds())
      and segment.contact(a, b, :shoreline) is not none {
    segment.passes_through(Bounds.around(a, b))
  }

  holds_its_ends(a, b)
  on_same_side(segment, Bounds.around(a, b), a)
  on_same_side(segment, Bounds.around(a, b), b)
}

pub proof fn passes_what_covers(segment: Segment, inner: Bounds, outer: Bounds) {
  claim if outer.covers(inner) and segment.passes_through(inner) { segment.passes_through(outer) }

  on_same_side(segment, outer, Point { x: inner.west, y: inner.south })
  on_same_side(segment, outer, Point { x: inner.west, y: inner.north })
  on_same_side(segment, outer, Point { x: inner.east, y: inner.south })
  on_same_side(segment, outer, Point { x: inner.east, y: inner.north })
}

// What's in a box that's beside a segment is on the same side as its corners.
proof fn on_same_side(segment: Segment, box: Bounds, point: Point) {
  claim if segment.is_beside(box) and box.holds(point) {
    if segment.leftward(Point { x: box.west, y: box.south }) > touching {
      segment.leftward(point) > touching
    } else {
      segment.leftward(point) < -touching
    }
  }

  (left, origin) = (segment.direction.turned_left(), segment.origin)
  term_stays_between(left.x, origin.x, box.west, point.x, box.east)
  term_stays_between(left.y, origin.y, box.south, point.y, box.north)
  sum_stays_between(
    segment.leftward_terms(Point { x: box.west, y: box.south }),
    segment.leftward_terms(point),
    segment.leftward_terms(Point { x: box.east, y: box.north }),
  )
}

// The two products that `leftward` adds up.
spec fn Segment.leftward_terms(self, point: Point) -> Point {
  left = @direction.turned_left()
  Point { x: left.x * (point.x - @origin.x), y: left.y * (point.y - @origin.y) }
}

proof fn sum_stays_between(a: Point, middle: Point, b: Point) {
  spec is_inside = is_between(a.x, middle.x, b.x) and is_between(a.y, middle.y, b.y)

  claim if is_inside
      and a.x + a.y > touching
      and a.x + b.y > touching
      and b.x + a.y > touching
      and b.x + b.y > touching {
    middle.x + middle.y > touching
  }

  claim if is_inside
      and a.x + a.y < -touching
      and a.x + b.y < -touching
      and b.x + a.y < -touching
      and b.x + b.y < -touching {
    middle.x + middle.y < -touching
  }

  sum_keeps_order(min(a.x, b.x), min(a.y, b.y), middle.x, middle.y)
  sum_keeps_order(middle.x, middle.y, max(a.x, b.x), max(a.y, b.y))
}

proof fn sum_keeps_order(low_x: F64, low_y: F64, high_x: F64, high_y: F64) {
  spec is_ordered = low_x <= high_x and low_y <= high_y

  claim if is_ordered and low_x + low_y > touching {
    high_x + low_y > touching and high_x + high_y > touching
  }

  claim if is_ordered and high_x + high_y < -touching {
    high_x + low_y < -touching and low_x + low_y < -touching
  }
}

proof fn term_stays_between(factor: F64, origin: F64, low: F64, middle: F64, high: F64) {
  spec first = factor * (low - origin)
  spec last = factor * (high - origin)

  claim if low <= middle <= high
      and not first.is_nan()
      and not last.is_nan()
      and factor.is_finite()
      and origin.is_finite() {
    is_between(first, factor * (middle - origin), last)
  }
}
