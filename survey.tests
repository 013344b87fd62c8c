import ./helpers { Cell, Offset, Sketch, distance_to_line, line, new_year, point, sketched }

const northward = Segment { origin: point(0.0, 0.0), direction: point(0.0, 1.0), length: 100.0 }

// Also checks that restricting a survey makes no difference to its distances.
fn distances(points: [Point], segment: Segment = northward) -> List<F64> {
  found = Survey.open(new_year(2020), points).distances_along(segment)
  expect Survey.restricted(new_year(2020), points).distances_along(segment) == found
  found
}

test "a shoreline is crossed between its points" {
  expect distances(line([(-10.0, 20.0), (30.0, 60.0)])) == [30.0]
}

test "a shoreline that's beside, behind or beyond the segment isn't crossed" {
  expect distances(line([(0.001, 20.0), (30.0, 20.0)])) == []
  expect distances(line([(-10.0, -0.001), (10.0, -0.001)])) == []
  expect distances(line([(-10.0, 100.001), (10.0, 100.001)])) == []
}

test "a shoreline at either end of the segment is crossed" {
  expect distances(line([(-10.0, -1e-9), (10.0, -1e-9)])) == [0.0]
  expect distances(line([(-10.0, 100.000000001), (10.0, 100.000000001)])) == [100.0]
}

test "a surveyed point on the segment counts once" {
  expect distances(line([(-10.0, 20.0), (0.0, 25.0), (0.0, 25.0), (10.0, 20.0)])) == [25.0]
  expect distances(line([(-10.0, 20.0), (0.0, 25.0), (-10.0, 30.0)])) == [25.0]
  expect distances(line([(10.0, 20.0), (1e-9, 25.0)])) == [25.0]
}

test "a corner that's within a micrometre counts once, even if its edges are steep" {
  x = each(0.9e-6, -0.9e-6)
  expect distances(line([(-1.0, 5.0), (x, 25.0), (1.0, 45.0)])) == [25.0]
}

test "a spit is crossed on both sides, and then the shore behind it" {
  spit = line([(9.0, 70.0), (-9.0, 70.0), (-9.0, 30.0), (5.0, 30.0), (5.0, 20.0), (-9.0, 20.0)])
  expect distances(spit) == [20.0, 30.0, 70.0]
}

test "a shoreline that runs along the segment gives only where it joins and leaves" {
  groyne = line([(-9.0, 20.0), (0.0, 20.0), (0.0, 33.0), (0.0, 40.0), (9.0, 40.0)])
  expect distances(groyne) == [20.0, 40.0]
  expect distances(line([(0.0, 80.0), (0.0, 150.0)])) == [80.0, 100.0]
}

test "places that are only a few micrometres apart are both listed" {
  sliver = line([(-9.0, 20.0), (9.0, 20.0), (9.0, 20.000003), (-9.0, 20.000003)])
  expect distances(sliver) == [20.0, 20.000003]

  step = line([(-9.0, 20.0), (0.0, 20.0), (0.0, 20.000003), (9.0, 20.000003)])
  expect distances(step) == [20.0, 20.000003]
}

test "a shoreline that misses by over a micrometre doesn't touch" {
  expect distances(line([(0.9e-6, 20.0), (9.0, 20.0)])) == [20.0]
  expect distances(line([(1.1e-6, 20.0), (9.0, 20.0)])) == []
}

// The origin is off the grid, so no point is on the segment, and Cramer's rule is enough.
test "the distances agree with solving for each edge" (sketch: Sketch, turn: Cell) {
  points = sketched(sketch)
  if points.size < 2 { return }

  origin = point(1.234, -2.345)
  direction = point((F64(turn) / 2.0).cos(), (F64(turn) / 2.0).sin())
  var expected = List<F64>()
  for i in 1..points.size {
    (span, gap) = (points[i] - points[i - 1], points[i - 1] - origin)
    determinant = direction.x * span.y - direction.y * span.x
    distance = (gap.x * span.y - gap.y * span.x) / determinant
    share = (gap.x * direction.y - gap.y * direction.x) / determinant
    is_new = not expected.any(other => other.is_near(distance, 1e-6))
    if 0.0 <= share <= 1.0 and 0.0 <= distance <= 55.0 and is_new { expected.push(distance) }
  }

  found = distances(points, Segment { origin, direction, length: 55.0 })
  expect found.size == expected.size
  for i, distance in expected.sorted_by(distance => distance) {
    expect found[i].is_near(distance, 1e-9)
  }
}

test "a shoreline that all but coincides with the segment is listed just if it touches" (
  a: Offset,
  b: Offset,
) {
  direction = each(point(0.0, 1.0), point(-0.6, -0.8))
  points = [a.beside(direction), b.beside(direction)]
  ends = [point(0.0, 0.0), direction * 100]
  found = distances(points, Segment { ..northward, direction })
  expect found.all(distance => distance_to_line(direction * distance, points) < 1.01e-6)

  // It's listed no farther out than it crosses, so trimming can't leave a crossing unlisted.
  if a.crossing_toward(b) is some(crossing) and 0.0 <= crossing <= 100.0 {
    expect found.first() is some(first) and first < crossing + 1e-3
  }

  touches = points.any(place => distance_to_line(place, ends) < 0.99e-6)
    or ends.any(place => distance_to_line(place, points) < 0.99e-6)
  if touches { expect not found.is_empty() }
}

// To four places. Also checks that it's the same with the points listed backward.
fn slant(pairs: [(F64, F64)], distance: F64) -> F64? {
  found = Survey.open(new_year(2020), line(pairs)).slant_at(northward, distance)
  backward = Survey.open(new_year(2020), line(pairs).reversed()).slant_at(northward, distance)
  expect backward == found
  found?.round_to(4)
}

test "a slant runs from 0 for a square meeting to 90 along the segment, and has no sign" {
  expect slant([(-10.0, 20.0), (10.0, 20.0)], 20.0) == 0.0
  expect slant([(-10.0, 10.0), (10.0, 30.0)], 20.0) == 45.0
  expect slant([(-10.0, 30.0), (10.0, 10.0)], 20.0) == 45.0
  expect slant([(0.0, 20.0), (0.0, 40.0)], each(20.0, 40.0)) == 90.0
}

test "a slant is the largest of the edges that touch within a micrometre" {
  expect slant([(-10.0, 20.0), (0.0, 20.0), (3.0, 24.0)], 20.0) == 53.1301

  // A level edge at 20, and then a slanting one that comes back just before or beyond it.
  (gap, expected) = each((0.9e-6, 45.0), (1.1e-6, 0.0))
  y = 20.0 + gap * each(1.0, -1.0)
  expect slant([(-9.0, 20.0), (9.0, 20.0), (9.0, y + 9.0), (-9.0, y - 9.0)], 20.0) == expected
}

test "an edge that stops over a micrometre to one side has no say in the slant" {
  (x, expected) = each((0.9e-6, 90.0), (1.1e-6, 0.0))
  expect slant([(-9.0, 20.0), (x, 20.0), (x, 30.0)], 20.0) == expected
}

test "a repeated point makes no edge, but the shortest step does" {
  expect slant([(0.0, 20.0), (0.0, 20.0), (-0.0, 20.0)], 20.0) is none
  expect slant([(0.0, 20.0), (0.0, 20.0), (4.0, 23.0)], 20.0) == 36.8699
  expect slant([(0.0, 0.0), (4e-300, 3e-300)], 0.0) == 36.8699
}

test "a restricted survey has no slant" {
  points = line([(-10.0, 10.0), (10.0, 30.0)])
  expect Survey.restricted(new_year(2020), points).slant_at(northward, 20.0) is none
}

test "only an open survey gives its points back" {
  points = line([(1.0, 2.0), (3.0, 4.0)])
  expect Survey.open(new_year(2020), points).points() == points
  expect Survey.restricted(new_year(2020), points).points() is none
}

test "a restricted survey's area gives away no more than its squares" (sketch: Sketch) {
  points = sketched(sketch).map(place => point(250.0, -350.0) + place * 0.8)
  if points.size < 2 { return }

  expect Survey.restricted(new_year(2020), points).area()
    == Bounds { west: 199.0, south: -401.0, east: 301.0, north: -299.0 }
}

test "a bad survey is refused, in words that don't depend on its points" {
  bad = point(777.0, each(F64.nan(), F64.infinity(), -1.1e8))
  expect Survey.open(new_year(2020), [point(1.0, 2.0), bad]) fails :point_off_map
  expect Survey.restricted(new_year(2020), [point(1.0, 2.0), bad]) fails :point_off_map
  expect Survey.restricted(new_year(2020), [point(1.0, 2.0)]) fails :too_few_points
  expect "{SurveyError.too_few_points}" == "a survey needs at least two points"
  expect "{SurveyError.point_off_map}"
    == "a survey's coordinates must be within 100000000 metres of 0"
}
