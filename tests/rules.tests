// Checks whole castings against the rules in NOTES.md, as a user of the package would, with
// geometry that's written separately from the package's.

import math { tau }
import random
import transects { Casting, CrossedSurvey, Point, Settings, Survey, Transect, Warning, cast }
import ../helpers { Sketch, distance_to_line, line, new_year, point, sketched }
import ./coasts { arc, circle, frame, straight, usual }

fn place_on(transect: Transect, distance: F64) -> Point {
  transect.origin + transect.direction * distance
}

// From the origin to the farthest shoreline, or none if the transect reaches no shoreline.
fn measuring_part(transect: Transect) -> List<Point>? {
  if transect.crossings.is_empty() { return none }
  var farthest = 0.0
  for crossing in transect.crossings { farthest = max(farthest, crossing.distance) }
  [transect.origin, place_on(transect, farthest)]
}

// Where the line from a to b crosses the one from c to d, unless they're nearly parallel.
fn intersection(a: Point, b: Point, c: Point, d: Point) -> Point? {
  (first, second, gap) = (b - a, d - c, c - a)
  determinant = first.x * second.y - first.y * second.x
  if determinant.abs() <= 1e-6 * first.length() * second.length() { return none }
  along_first = (gap.x * second.y - gap.y * second.x) / determinant
  along_second = (gap.x * first.y - gap.y * first.x) / determinant
  if 0.0 <= along_first <= 1.0 and 0.0 <= along_second <= 1.0 {
    a + first * along_first
  } else {
    none
  }
}

fn expect_apart(transects: [Transect]) {
  for other in transects {
    part = measuring_part(other) else continue
    for transect in transects {
      if transect.number == other.number { continue }
      ends = [transect.origin, place_on(transect, transect.length)]
      expect intersection(ends[0], ends[1], part[0], part[1]) is none

      // These catch two that overlap on one line.
      expect ends.all(end => distance_to_line(end, part) > 1e-7)
      expect part.all(end => distance_to_line(end, ends) > 1e-7)
    }
  }
}

fn expect_true_crossings(
  transect: Transect,
  is_trimmed: Bool,
  shorelines: [List<Point>],
  surveys: [Survey],
) {
  expect transect.crossings.map(crossing => crossing.date).is_sorted()
  for crossing in transect.crossings {
    expect 0.0 <= crossing.distance <= transect.length
    expect crossing.date == surveys[crossing.survey].date
    expect distance_to_line(place_on(transect, crossing.distance), shorelines[crossing.survey])
      < 1e-5
  }

  end = place_on(transect, transect.length)
  for index, shoreline in shorelines {
    listed = transect.crossings
      .filter(crossing => crossing.survey == index)
      .map(crossing => place_on(transect, crossing.distance))

    for i in 1..shoreline.size {
      found = intersection(transect.origin, end, shoreline[i - 1], shoreline[i]) else continue
      if listed.any(place => (place - found).length() < 1e-5) { continue }

      // Only the ends are listed of a stretch where the shoreline runs along the transect, and
      // trimming may have cut off its far end.
      expect not listed.is_empty()
      expect distance_to_line(found, if is_trimmed { listed + [end] } else { listed }) < 1e-5
      expect distance_to_line(found + transect.direction * 0.01, shoreline) < 1e-5
    }
  }
}

// `untrimmed` is the same casting without shorelines, which has every transect at its full length.
fn expect_explained(casting: Casting, untrimmed: [Transect]) {
  expect casting.transects.map(transect => transect.number).is_sorted()
  for original in untrimmed {
    returned = casting.transects.filter(transect => transect.number == original.number)
    expect returned.all(it => it.origin == original.origin and it.direction == original.direction)

    lengths = returned.map(transect => transect.length)
    adjustments = casting.adjustments.filter(adjustment => adjustment.transect == original.number)
    [adjustment] = adjustments else {
      expect adjustments == [] and lengths == [original.length]
      continue
    }

    match adjustment.action {
      :trimmed(length) => expect lengths == [length]
      :dropped => expect lengths == []
    }

    neighbour = casting.transects.first_where(other => other.number == adjustment.reason.neighbour)
      else panic("the neighbour wasn't returned")
    obstacle = measuring_part(neighbour) else panic("the neighbour reaches no shoreline")
    expect neighbour.number != original.number
    expect distance_to_line(place_on(original, adjustment.reason.distance), obstacle) < 1e-5
  }
}

// Whatever an adjusted transect would have crossed before its conflict, it still reaches.
fn expect_nothing_wasted(casting: Casting, untrimmed: [Transect], shorelines: [List<Point>]) {
  for adjustment in casting.adjustments {
    original = untrimmed[adjustment.transect]
    conflict = place_on(original, adjustment.reason.distance)
    for shoreline in shorelines {
      for i in 1..shoreline.size {
        found =
          intersection(original.origin, conflict, shoreline[i - 1], shoreline[i]) else continue

        // A shoreline that runs along the transect is only listed at the ends of that stretch.
        is_along = [-0.01, 0.01].all(step => {
          distance_to_line(found + original.direction * step, shoreline) < 1e-5
        })

        if is_along or (found - conflict).length() < 1e-5 { continue }
        expect adjustment.action is :trimmed(length)
          and (found - original.origin).length() < length + 1e-5
      }
    }
  }
}

// A later place only wins if it's nearer by over a micrometre, or the line comes on nearer from the
// best place so far.
fn nearest_place(origin: Point, baseline: [Point]) -> Point {
  var best = baseline[0]
  for i in 1..baseline.size {
    span = baseline[i] - baseline[i - 1]
    if span.length() == 0.0 { continue }
    heading = span / span.length()
    place =
      baseline[i - 1] + heading * heading.dot(origin - baseline[i - 1]).clamp(0.0, span.length())
    gain = (best - origin).length() - (place - origin).length()
    if gain > 1e-6 or (best - baseline[i - 1]).length() < 1e-7 { best = place }
  }

  best
}

// How near the straight line from a to b comes to the shoreline.
fn clearance(a: Point, b: Point, shoreline: [Point]) -> F64 {
  var least = min(distance_to_line(a, shoreline), distance_to_line(b, shoreline))
  for place in shoreline { least = min(least, distance_to_line(place, [a, b])) }
  for i in 1..shoreline.size {
    if intersection(a, b, shoreline[i - 1], shoreline[i]) is not none { return 0.0 }
  }

  least
}

fn expect_warned(
  casting: Casting,
  baseline: [Point],
  shorelines: [List<Point>],
  surveys: [Survey],
) {
  var expected = List<Warning>()
  for transect in casting.transects {
    place = nearest_place(transect.origin, baseline)
    if (place - transect.origin).length() <= 1e-6 { continue }

    var crossed = List<CrossedSurvey>()
    for survey, shoreline in shorelines {
      if clearance(transect.origin, place, shoreline) > 1e-6 { continue }
      crossed.push(CrossedSurvey { survey, date: surveys[survey].date })
    }

    if crossed.is_empty() { continue }
    crossed.sort_by(it => (it.date, it.survey))
    expected.push(Warning { transect: transect.number, origin: transect.origin, surveys: crossed })
  }

  expect casting.warnings == expected
}

fn checked_cast(baseline: [Point], shorelines: [List<Point>], settings: Settings) -> Casting {
  var surveys = List<Survey>(), open_surveys = List<Survey>()
  for index, shoreline in shorelines {
    date = new_year(2000 + index * 7 % 3)
    surveys.push(Survey.restricted(date, shoreline))
    open_surveys.push(Survey.open(date, shoreline))
  }

  casting = cast(baseline, surveys, settings)
  expect casting == cast(baseline, open_surveys, settings)
  expect_apart(casting.transects)
  expect_warned(casting, baseline, shorelines, surveys)
  for transect in casting.transects {
    expect_true_crossings(transect, transect.length < settings.length, shorelines, surveys)
  }

  untrimmed = cast(baseline, [], settings).transects
  expect_explained(casting, untrimmed)
  expect_nothing_wasted(casting, untrimmed, shorelines)
  casting
}

test "the rules hold for lines on a grid" (baseline: Sketch, first: Sketch, second: Sketch) {
  if baseline.all(cell => cell == baseline[0]) { return }
  shorelines = [sketched(first), frame, sketched(second)].filter(points => points.size >= 2)
  settings = Settings { spacing: 10.0, length: 90.0, shore: :left, smoothing: each(0.01, 15.0) }
  _ = checked_cast(sketched(baseline), shorelines, settings)
}

test "a transect may be trimmed partway along a shoreline that runs along it" {
  baseline = sketched([(1, 4), (1, 2), (2, 2)])
  shorelines = [sketched([(3, 4), (0, 4), (2, 4), (0, 0)]), sketched([(2, 4), (0, 0)]), frame]
  settings = Settings { spacing: 10.0, length: 90.0, shore: :left, smoothing: 0.01 }
  first = checked_cast(baseline, shorelines, settings).transects[0]
  expect first.crossings.map(crossing => (crossing.survey, crossing.distance))
    == [(0, 0.0), (1, 10.0)]
}

test "the earlier of two with equally far shorelines is kept, whichever way the survey runs" {
  baseline = line([(40.0, 30.0), (30.0, 50.0), (10.0, 50.0)])
  shore = line(each([(30.0, 30.0), (-20.0, 30.0)], [(-20.0, 30.0), (30.0, 30.0)]))
  settings = Settings { spacing: 10.0, length: 90.0, shore: :left, smoothing: 0.01 }
  casting = checked_cast(baseline, [shore], settings)
  expect casting.transects.map(it => (it.number, it.length)) == [(0, 90.0), (1, 90.0), (4, 90.0)]
  expect casting.adjustments.map(adjustment => "{adjustment}") == [
    "transect 2 was dropped, losing 1 shoreline crossing: it would cross transect 4 at 20.90 m",
    "transect 3 was dropped, losing 1 shoreline crossing: it would cross transect 1 at 17.64 m",
  ]
}

test "a shoreline that all but runs along a transect is listed, whichever way it runs" {
  points = line([(49.999_999_1, -10.0), (50.000_002, 290.0)])
  survey = Survey.open(new_year(2020), each(points, points.reversed()))
  transects = cast(straight, [survey], usual).transects
  expect transects.map(it => it.crossings.map(crossing => crossing.distance.round_to(1)))
    == [[], [0.0, 83.1], []]
}

test "one of two transects gives way if they face each other and all but coincide" {
  baseline = line([(0.0, 0.0), (1000.0, 0.0), (1000.0, 199.999_98), (0.000_000_9, 200.0)])
  shore = line([(-10.0, 30.0), (900.0, 30.0), (900.0, 180.0), (-10.0, 180.0)])
  settings = Settings { spacing: 2_199.996_211_25, length: 190.0, shore: :left, smoothing: 0.01 }
  casting = cast(baseline, [Survey.open(new_year(2020), shore)], settings)
  expect casting.transects.map(it => it.crossings.map(crossing => crossing.distance.round_to(2)))
    == [[30.0], [20.0, 170.0]]
  expect casting.adjustments[0].transect == 0 and casting.adjustments[0].reason.neighbour == 1
  expect casting.adjustments[0].reason.distance.round() == 155.0
}

fn winding_line(edit rng: random.Rng, corner: Point, north: F64) -> List<Point> {
  var points = List<Point>()
  for i in 0..60 {
    x = F64(i) * 20.0
    wobble = point(rng.float(), rng.float()) * 25
    points.push(corner + point(x, north + 120.0 * (x / 70.0).sin()) + wobble)
  }

  points
}

test "the rules hold on a winding coast, anywhere on the map" (seed: u64) {
  var rng = random.new(seed), shorelines = List<List<Point>>()
  corner = each(point(0.0, 0.0), point(-9.9e7, 9.9e7))
  baseline = winding_line(edit rng, corner, 0.0)
  for north in [150.0, 90.0, 120.0, 60.0] { shorelines.push(winding_line(edit rng, corner, north)) }

  casting =
    checked_cast(baseline, shorelines, Settings { spacing: 20.0, length: 300.0, shore: :left })
  expect casting.adjustments.any(adjustment => adjustment.action is :trimmed(_))
}

test "the rules hold when smoothing carries the baseline ashore, anywhere on the map" (seed: u64) {
  var rng = random.new(seed)
  corner = each(point(0.0, 0.0), point(-9.9e7, 9.9e7))
  baseline = winding_line(edit rng, corner, 0.0)
  shorelines = [80.0, 30.0, 120.0, 50.0].map(north => winding_line(edit rng, corner, north))
  settings = Settings { spacing: 30.0, length: 200.0, shore: :left, smoothing: 700.0 }
  casting = checked_cast(baseline, shorelines, settings)
  expect 0 < casting.warnings.size < casting.transects.size
}

test "the rules hold when every transect aims at the middle of an island" {
  settings = Settings { spacing: 10.0, length: 150.0, shore: :left }
  casting = checked_cast(circle(100.0), [circle(30.0)], settings)

  // Every one keeps the near side of the island, including those where the ring was closed.
  expect casting.transects.size == 62
  expect casting.adjustments.all(adjustment => adjustment.action is :trimmed(_))
  expect casting.transects.all(transect => transect.crossings[0].distance.is_near(69.3, 0.1))
}

test "long smoothing doesn't make close transects cross on a gentle bend" {
  // They aim at a centre that's 5 km away, and the shore is less than a third of the way there.
  shore = Survey.open(new_year(2020), arc(3500.0, 3.0, 300))
  settings = Settings { spacing: 5.0, length: 1600.0, shore: :left, smoothing: 2500.0 }
  expect cast(arc(5000.0, 3.0, 300), [shore], settings).adjustments.size == 0
}

// A smaller circle could need a spacing that's under the least allowed.
type Radius = Int where 50 <= it <= 100_000
type Count = Int where 8 <= it <= 1000
type Percent = Int where 2 <= it <= 90

test "transects from a circle only meet near its centre, at any spacing and smoothing" (
  radius: Radius,
  count: Count,
  share: Percent,
) {
  // The mean of an arc is nearer the centre than the arc is.
  half_angle = tau / 2.0 * F64(share) / 100.0
  smoothed_radius = F64(radius) * half_angle.sin() / half_angle

  // The last transect is most of a spacing short of the first.
  spacing = tau * smoothed_radius / (F64(count) - 0.1)
  smoothing = 2.0 * half_angle * F64(radius)
  shore = Survey.open(new_year(2020), circle(0.1 * smoothed_radius, 100))
  settings = Settings { spacing, length: 0.91 * smoothed_radius, shore: :left, smoothing }
  casting = cast(circle(F64(radius), 5000), [shore], settings)
  expect casting.adjustments.size == 0
  expect casting.transects.size == count
  for transect in casting.transects {
    expect transect.origin.length().is_near(smoothed_radius, 1e-3 * smoothed_radius)
    expect transect.crossings.size == 1
  }
}

fn length_of(points: [Point]) -> F64 {
  var length = 0.0
  for i in 1..points.size { length += (points[i] - points[i - 1]).length() }
  length
}

test "a ring that's divided into 60 spacings has 60 transects, and loses none" {
  ring = circle(500.0, 40)
  settings = Settings { spacing: 50.0, length: 150.0, shore: :left, smoothing: 200.0 }
  spacing = length_of(cast(ring, [], settings).smoothed_baseline) / 60.0
  casting = checked_cast(ring, [circle(400.0, 77)], Settings { ..settings, spacing })
  expect casting.adjustments == []
  expect casting.transects.size == 60
}

type Hundredths = Int where -49 <= it <= 49

test "a ring that's shorter than a spacing has one transect" {
  settings = Settings { spacing: each(700.0, 1e8), length: 50.0, shore: :left, smoothing: 10.0 }
  expect cast(circle(100.0, 40), [], settings).transects.size == 1
}

test "the last transect on a ring doesn't crowd the first" (count: Count, left_over: Hundredths) {
  ring = circle(500.0, 500)
  settings = Settings { spacing: 50.0, length: 400.0, shore: :left, smoothing: 200.0 }
  length = length_of(cast(ring, [], settings).smoothed_baseline)
  spacing = length / (F64(count) + F64(left_over) / 100.0)
  shore = Survey.open(new_year(2020), circle(150.0, 100))
  casting = cast(ring, [shore], Settings { ..settings, spacing })
  expect casting.adjustments == []
  expect casting.transects.size == count
}

test "distances at the ends of their ranges are accepted" {
  size = each(0.02, 100.0, 4e7)
  corner = each(point(0.0, 0.0), point(-1e8, -1e8))
  baseline = line([(0.0, 0.0), (1.0, 0.0), (1.0, 1.0)]).map(place => corner + place * size)
  shore = line([(0.0, 0.3), (0.7, 0.3), (0.7, 1.0)]).map(place => corner + place * size)
  spacing = each(size / 2.0, 1e8)
  settings = Settings { spacing, length: each(0.01, 1e8), shore: :left, smoothing: each(0.01, 1e8) }
  expect not checked_cast(baseline, [shore], settings).transects.is_empty()
}
