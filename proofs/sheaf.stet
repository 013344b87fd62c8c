// However the floats round, a segment meets no member of a sheaf short of its least distance.

part of sheaf

pub proof fn meets_no_nearer(segment: Segment, sheaf: Sheaf, member: Segment) {
  require sheaf.holds(member)

  claim if segment.distance_to(member) is some(distance) {
    not distance < sheaf.least_distance(segment)
  }

  (a, b) = (member.origin, member.end())
  (origin, left) = (segment.origin, segment.direction.turned_left())
  is_in_extent(sheaf.origins, a, origin, left)
  is_in_extent(sheaf.ends, b, origin, left)
  (origins, ends) = (extent(sheaf.origins, origin, left), extent(sheaf.ends, origin, left))
  if origins.is_to_one_side()
      and ends.is_to_one_side()
      and segment.distance_to(member) is some(distance) {
    meets_in_passing(segment, a, b)
    if (origins.low > touching) != (ends.low > touching) {
      passes_no_nearer(segment, sheaf, a, b, 0.0)
      passes_no_nearer(segment, sheaf, a, b, touching)
      passes_no_nearer(segment, sheaf, a, b, -touching)
    }
  }
}

// A line whose ends don't touch the segment's line can only meet it on the way across.
proof fn meets_in_passing(segment: Segment, a: Point, b: Point) {
  spec left_a = segment.leftward(a)
  spec left_b = segment.leftward(b)

  require not left_a.abs() <= touching, not left_b.abs() <= touching

  claim if segment.contact(a, b, :transect) is some(stretch) {
    ((left_a > touching and left_b < -touching) or (left_a < -touching and left_b > touching))
      and (is_clipped_to(segment.passing(a, b, 0.0), stretch.near, segment.length)
        or is_clipped_to(segment.passing(a, b, touching), stretch.near, segment.length)
        or is_clipped_to(segment.passing(a, b, -touching), stretch.near, segment.length))
  }

  // Without this, the proof takes a long search.
  prove if left_a.is_nan() or left_b.is_nan() {
    every left: F64 { segment.passing(a, b, left).is_nan() }
  }
}

spec fn is_clipped_to(place: F64, near: F64, length: F64) -> Bool {
  place <= length + touching and (place <= near or length <= near)
}

proof fn passes_no_nearer(segment: Segment, sheaf: Sheaf, a: Point, b: Point, left: F64) {
  spec origins = extent(sheaf.origins, segment.origin, segment.direction.turned_left())
  spec ends = extent(sheaf.ends, segment.origin, segment.direction.turned_left())
  spec from = extent(sheaf.origins, segment.origin, segment.direction)
  spec to = extent(sheaf.ends, segment.origin, segment.direction)
  spec share = shares(origins, ends)
  spec left_a = segment.leftward(a)
  spec left_b = segment.leftward(b)

  require sheaf.origins.holds(a), sheaf.ends.holds(b), -touching <= left <= touching
  require origins.is_to_one_side(),
    ends.is_to_one_side(),
    (origins.low > touching) != (ends.low > touching)

  claim not segment.passing(a, b, left) < least_passing(from, to, share)

  is_in_extent(sheaf.origins, a, segment.origin, segment.direction.turned_left())
  is_in_extent(sheaf.ends, b, segment.origin, segment.direction.turned_left())
  is_in_extent(sheaf.origins, a, segment.origin, segment.direction)
  is_in_extent(sheaf.ends, b, segment.origin, segment.direction)
  is_a_share(origins, ends, left_a, left_b, left)
  steps_no_nearer(
    from,
    to,
    share,
    segment.along(a),
    segment.along(b),
    (left_a - left).abs() / (left_a - left_b).abs(),
  )
}

// A value that's too large to work out is NaN, which rules nothing out.
spec fn Extent.allows(self, value: F64) -> Bool { not value < @low and not @high < value }

proof fn is_in_extent(box: Bounds, place: Point, origin: Point, direction: Point) {
  require box.holds(place), origin.is_finite(), direction.is_finite()

  claim extent(box, origin, direction).allows(direction.dot(place - origin))

  (west, east) = (direction.x * (box.west - origin.x), direction.x * (box.east - origin.x))
  (south, north) = (direction.y * (box.south - origin.y), direction.y * (box.north - origin.y))
  (x, y) = (direction.x * (place.x - origin.x), direction.y * (place.y - origin.y))
  (low_x, high_x) = if direction.x < 0.0 { (east, west) } else { (west, east) }
  (low_y, high_y) = if direction.y < 0.0 { (north, south) } else { (south, north) }
  term_keeps_order(direction.x, origin.x, box.west, place.x)
  term_keeps_order(direction.x, origin.x, place.x, box.east)
  term_keeps_order(direction.y, origin.y, box.south, place.y)
  term_keeps_order(direction.y, origin.y, place.y, box.north)
  sum_keeps_order(low_x, low_y, x, y)
  sum_keeps_order(x, y, high_x, high_y)
}

proof fn is_a_share(origins: Extent, ends: Extent, a: F64, b: F64, left: F64) {
  require origins.allows(a), ends.allows(b), -touching <= left <= touching
  require origins.is_to_one_side(),
    ends.is_to_one_side(),
    (origins.low > touching) != (ends.low > touching)

  spec share = (a - left).abs() / (a - b).abs()
  claim shares(origins, ends).allows(share) and not share < 0.0

  band = Extent { low: -touching, high: touching }
  if not a.is_nan() and not b.is_nan() {
    is_a_difference(origins, band, a, left)
    is_a_difference(origins, ends, a, b)
    (part, whole) = (origins.minus(band).abs(), origins.minus(ends).abs())
    prove part.allows((a - left).abs()) and not part.low < 0.0
    prove whole.allows((a - b).abs()) and not whole.low <= 0.0
    quotient_keeps_order(part.low, whole.high, (a - left).abs(), (a - b).abs())
    quotient_keeps_order((a - left).abs(), (a - b).abs(), part.high, whole.low)
  }
}

proof fn is_a_difference(one: Extent, other: Extent, a: F64, b: F64) {
  require one.allows(a), other.allows(b)

  claim one.minus(other).allows(a - b)

  if one.low <= a and b <= other.high {
    prove not a - other.high < one.low - other.high
    prove not a - b < a - other.high
  }

  if a <= one.high and other.low <= b { prove not one.high - other.low < a - other.low }
}

proof fn steps_no_nearer(
  origins: Extent,
  ends: Extent,
  bounds: Extent,
  a: F64,
  b: F64,
  share: F64,
) {
  require origins.allows(a), ends.allows(b), bounds.allows(share), not share < 0.0

  claim not a + (b - a) * share < least_passing(origins, ends, bounds)

  step = ends.low - origins.high
  extreme = if step < 0.0 { bounds.high } else { bounds.low }
  is_a_difference(ends, origins, b, a)
  product_keeps_order(step, extreme, b - a, share)
  sum_keeps_order(origins.low, step * extreme, a, (b - a) * share)
}

proof fn term_keeps_order(factor: F64, origin: F64, low: F64, high: F64) {
  require low <= high

  claim if factor < 0.0 {
    not factor * (low - origin) < factor * (high - origin)
  } else {
    not factor * (high - origin) < factor * (low - origin)
  }
}

proof fn sum_keeps_order(low_a: F64, low_b: F64, a: F64, b: F64) {
  claim if not a < low_a and not b < low_b { not a + b < low_a + low_b }

  if low_a <= a and low_b <= b { prove not a + low_b < low_a + low_b }
}

proof fn product_keeps_order(low_a: F64, extreme: F64, a: F64, b: F64) {
  require not a < low_a, not b < 0.0, if low_a < 0.0 { not extreme < b } else { not b < extreme }

  claim not a * b < low_a * extreme

  if a * b < low_a * extreme {
    prove not a * b < low_a * b
    prove not low_a * b < low_a * extreme
  }
}

proof fn quotient_keeps_order(low_a: F64, high_b: F64, a: F64, b: F64) {
  claim if not low_a < 0.0 and not a < low_a and not b <= 0.0 and not high_b < b {
    not a / b < low_a / high_b
  }

  if 0.0 <= low_a <= a and 0.0 < b <= high_b {
    prove not a / b < low_a / b
    prove not low_a / b < low_a / high_b
  }
}
