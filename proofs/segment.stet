// Shortening a segment can't make it touch anything new, however the floats round.

part of segment

pub spec fn Segment.is_start_of(self, whole: Segment) -> Bool {
  identical(@origin, whole.origin)
    and identical(@direction, whole.direction)
    and @length <= whole.length
}

pub proof fn start_is_covered(start: Segment, whole: Segment) {
  require start.is_start_of(whole)

  claim whole.bounds().covers(start.bounds())

  stays_between(whole.origin.x, whole.direction.x, start.length, whole.length)
  stays_between(whole.origin.y, whole.direction.y, start.length, whole.length)
  covers_what_is_between(whole.origin, start.end(), whole.end())
}

// Rounding can't put the end of a shorter segment beyond that of a longer one.
proof fn stays_between(origin: F64, direction: F64, short: F64, long: F64) {
  require origin.is_finite(), direction.is_finite(), long.is_finite(), 0.0 <= short <= long

  claim is_between(origin, origin + direction * short, origin + direction * long)
}

pub proof fn start_stops_short(start: Segment, whole: Segment, other: Segment) {
  require start.is_start_of(whole)
  require if whole.distance_to(other) is some(distance) { start.length + touching < distance }

  claim start.distance_to(other) is none

  start_is_covered(start, whole)
  start_has_no_contact(start, whole, other.origin, other.end())
}

proof fn start_has_no_contact(start: Segment, whole: Segment, a: Point, b: Point) {
  require start.is_start_of(whole)

  claim if start.contact(a, b) is not none {
    whole.contact(a, b) is some(stretch) and stretch.near <= start.length + touching
  }

  prove identical(start.contact_if_endless(a, b), whole.contact_if_endless(a, b))
  prove 0.0 <= start.length + touching <= whole.length + touching
}
