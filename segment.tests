// The proofs that transects don't cross rest on `distance_to`, so here it's compared with exact
// geometry in whole numbers.

import ./helpers { point }

type Place = (Int, Int)

fn gap(from: Place, to: Place) -> Place { (to.0 - from.0, to.1 - from.1) }
fn cross(a: Place, b: Place) -> Int { a.0 * b.1 - a.1 * b.0 }
fn dot(a: Place, b: Place) -> Int { a.0 * b.0 + a.1 * b.1 }

// The share of the way from a to b at which that line first meets the one from c to d. Only the
// second may be a single point.
fn first_meeting(a: Place, b: Place, c: Place, d: Place) -> F64? {
  (first, second, offset) = (gap(a, b), gap(c, d), gap(a, c))
  turn = cross(first, second)
  if turn != 0 {
    along_first = cross(offset, second) * turn.sign()
    along_second = cross(offset, first) * turn.sign()
    if not (0 <= along_first <= turn.abs() and 0 <= along_second <= turn.abs()) { return none }
    return F64(along_first) / F64(turn.abs())
  }

  if cross(first, offset) != 0 { return none }
  (to_c, to_d, to_b) = (dot(first, offset), dot(first, gap(a, d)), dot(first, first))
  if max(to_c, to_d) < 0 or min(to_c, to_d) > to_b { return none }
  F64(max(0, min(to_c, to_d))) / F64(to_b)
}

fn drawn(from: Place, to: Place, corner: Point, scale: F64) -> Segment {
  span = point(F64(to.0 - from.0), F64(to.1 - from.1))
  Segment {
    origin: corner + point(F64(from.0), F64(from.1)) * scale,
    direction: if from == to { point(0.6, 0.8) } else { span / span.length() },
    length: span.length() * scale,
  }
}

test "segments on a small grid meet just where exact geometry says, at any size and place" {
  scale = each(0.01, 70.0, 2e7)
  corner = each(point(0.0, 0.0), point(-1e8, -1e8))
  places: List<Place> = List.filled_by(20, i => (i / 4, i % 4))
  for a in places {
    for b in places.filter(place => place != a) {
      segment = drawn(a, b, corner, scale)
      for c in places {
        for d in places {
          found = segment.distance_to(drawn(c, d, corner, scale))
          match first_meeting(a, b, c, d) {
            some(share) => expect found is some(it) and it.is_near(share * segment.length, 1e-6)
            none => expect found is none
          }
        }
      }
    }
  }
}

test "a shoreline's point stands for a crossing that's just short of it, but a transect's doesn't" {
  northward = drawn((0, 0), (0, 100), point(0.0, 0.0), 1.0)
  (a, b) = (point(-1.0, 5.0), point(0.9e-6, 25.0))
  expect northward.contact(a, b, :shoreline) == Stretch { near: 25.0, far: 25.0 }
  expect northward.contact(a, b, :transect)?.near.round_to(6) == 24.999_982
}

test "a slant stays in range when a line is all but along a segment, or all but square to it" {
  for turn in 0..360 {
    direction = point(F64(turn).to_radians().cos(), F64(turn).to_radians().sin())
    segment = Segment { origin: point(0.0, 0.0), direction, length: 1.0 }
    for halvings in 30..90 {
      (ahead, left, tiny) = (direction * 1e8, direction.turned_left() * 1e8, 0.5.powi(halvings))
      expect 89.999_999 < segment.slant_to(segment.origin, ahead + left * tiny) <= 90.0
      expect 0.0 <= segment.slant_to(segment.origin, left + ahead * tiny) < 1e-6
    }
  }
}

test "a segment with no length meets only what passes through it" {
  speck = drawn((1, 1), (1, 1), point(0.0, 0.0), 1.0)
  expect speck.distance_to(drawn((0, 2), (2, 0), point(0.0, 0.0), 1.0)) is some(it) and it == 0.0
  expect speck.distance_to(drawn((0, 3), (3, 0), point(0.0, 0.0), 1.0)) is none
}

test "a slanting segment passes through the boxes that it touches, and not all within its bounds" {
  segment = drawn((0, 0), (9, 9), point(0.0, 0.0), 1.0)
  expect segment.passes_through(Bounds.around(point(4.0, 3.0), point(5.0, 6.0)))
  expect segment.passes_through(Bounds.around(point(4.0, 4.0), point(5.0, 3.0)))
  expect not segment.passes_through(Bounds.around(point(4.001, 4.0), point(5.0, 3.0)))
  expect not segment.passes_through(Bounds.around(point(4.0, 4.001), point(3.0, 5.0)))
  expect not segment.passes_through(Bounds.around(point(9.001, 9.0), point(10.0, 10.0)))
}
