import ./helpers { Sketch, distance_to_line, is_near, line, new_year, point, sketched, walk }

const usual = Settings { spacing: 25.0, length: 100.0, shore: :left }
const eastward = line([(0.0, 0.0), (100.0, 0.0)])

test "a straight baseline gets parallel transects, from end to end" {
  transects = cast(eastward, [], usual).transects
  expect transects.map(transect => transect.number) == [0, 1, 2, 3, 4]
  expect transects.map(transect => transect.origin.x) == [0.0, 25.0, 50.0, 75.0, 100.0]
  expect transects.all(transect => transect.direction == point(0.0, 1.0))
  expect transects.all(transect => transect.length == 100.0)
}

test "transects point to the side that the shore is on" {
  transects = cast(eastward, [], Settings { ..usual, shore: :right }).transects
  expect transects.all(transect => transect.direction == point(0.0, -1.0))
}

test "what's left of the baseline after the last whole spacing has no transect" {
  expect cast(eastward, [], Settings { ..usual, spacing: 40.0 }).transects.size == 3
  expect cast(eastward, [], Settings { ..usual, spacing: 101.0 }).transects.size == 1
}

test "rounding doesn't lose the last transect" {
  expect cast(line([(0.0, 0.0), (0.3, 0.0)]), [], Settings { ..usual, spacing: 0.1 }).transects.size
    == 4
}

test "transects from a circular baseline are radial" {
  arc = List.filled_by(1001, i => point((F64(i) / 500.0).cos(), (F64(i) / 500.0).sin()) * 1000)
  transects = cast(arc, [], Settings { ..usual, shore: :right }).transects

  // The windows of the first and last few overhang an end.
  for transect in transects[3..transects.size - 3] {
    expect (transect.direction - transect.origin / transect.origin.length()).length() < 0.001
  }
}

test "the smoothing is four spacings unless it's given" {
  bent = line([(0.0, 0.0), (200.0, 0.0), (200.0, -200.0)])
  expect cast(bent, [], usual) == cast(bent, [], Settings { ..usual, smoothing: 100.0 })
  expect cast(bent, [], usual) != cast(bent, [], Settings { ..usual, smoothing: 50.0 })
}

test "each origin is on the smoothed baseline, a spacing on, and at a right angle" (
  sketch: Sketch,
) {
  corner = each(point(0.0, 0.0), point(512_345.6, 6_543_210.9), point(-9.9e7, 9.9e7))
  drawn = sketched(sketch).map(place => place + corner)
  if drawn.all(place => place == drawn[0]) { return }

  casting = cast(drawn, [], Settings { spacing: 7.3, length: 1.0, shore: :left, smoothing: 15.0 })
  baseline = casting.smoothed_baseline
  for transect in casting.transects {
    station = F64(transect.number) * 7.3
    expect is_near(transect.origin, walk(baseline, station))
    expect transect.direction.length().is_near(1.0, 1e-12)

    // An origin at a corner of the baseline may go by either edge.
    ahead = point(transect.direction.y, -transect.direction.x)
    expect any i in 1..baseline.size {
      span = baseline[i] - baseline[i - 1]
      detour =
        (baseline[i] - transect.origin).length() + (baseline[i - 1] - transect.origin).length()
      detour - span.length() < 1e-5 and is_near(span / span.length(), ahead)
    }
  }
}

test "the tolerance is the millimetre that the README states" { expect spacing_tolerance == 0.001 }

// How far along a line a place is, if the line never comes near itself.
fn station_of(place: Point, points: [Point]) -> F64 {
  edges = List.filled_by(points.size - 1, i => distance_to_line(place, points[i..i + 2]))
  nearest = edges.find_min_by(distance => distance) else panic("a line has an edge")
  expect edges[nearest] < 1e-6

  var station = (place - points[nearest]).length()
  for i in 0..nearest { station += (points[i + 1] - points[i]).length() }
  station
}

test "neighbouring origins are a spacing apart along the baseline, to within the tolerance" {
  spacing = each(0.01, 7.3, 3e6)
  corner = each(point(0.0, 0.0), point(-1e8, -1e8))
  zigzag = line([(0.0, 0.0), (3.1, 4.0), (5.0, 0.7), (11.0, 2.0)])
  casting = cast(zigzag.map(place => corner + place * spacing), [], Settings { ..usual, spacing })
  baseline = casting.smoothed_baseline
  stations = casting.transects.map(transect => station_of(transect.origin, baseline))
  expect stations[0] == 0.0
  for i in 1..stations.size {
    expect (stations[i] - stations[i - 1]).is_near(spacing, spacing_tolerance)
  }

  expect station_of(baseline[baseline.size - 1], baseline) < stations[stations.size - 1] + spacing
}

test "rounding doesn't build up over a million points, far along a baseline" {
  bend = List.filled_by(20_000, i => {
    angle = F64(i) / 500.0
    point(angle.sin(), 1.0 - angle.cos()) * 250
  })

  drawn = [point(-7e7, 0.0)] + bend + [point(1e6, 0.0)]
  casting = cast(drawn, [], Settings { ..usual, spacing: 7.05e7, smoothing: 1.0 })
  baseline = casting.smoothed_baseline
  last_corner = baseline.size - 2

  // The short steps are added up by themselves, so that they keep their digits.
  var along = 0.0
  for i in 1..last_corner { along += (baseline[i + 1] - baseline[i]).length() }
  along += (baseline[1] - casting.transects[0].origin).length()
  along += (casting.transects[1].origin - baseline[last_corner]).length()
  expect along.is_near(7.05e7, spacing_tolerance)
}

fn level_shore(y: F64) -> List<Point> { line([(0.0, y), (100.0, y)]) }

test "crossings are listed by date, whatever the order of the surveys and of their distances" {
  surveys = [
    Survey.open(new_year(2020), level_shore(60.0)),
    Survey.restricted(new_year(9999), level_shore(10.0)),
    Survey.restricted(new_year(1890), level_shore(70.0)),
    Survey.open(new_year(2000), level_shore(101.0)),
  ]

  transects = cast(eastward, surveys, usual).transects
  expect transects.size == 5
  for transect in transects {
    expect transect.crossings == [
      Crossing { survey: 2, date: new_year(1890), distance: 70.0 },
      Crossing { survey: 0, date: new_year(2020), distance: 60.0 },
      Crossing { survey: 1, date: new_year(9999), distance: 10.0 },
    ]
  }
}

test "crossings with one date are in order of survey, and then of distance" {
  spit = line([(-5.0, 80.0), (5.0, 80.0), (5.0, 50.0), (-5.0, 50.0)])
  surveys = [Survey.open(new_year(2020), spit), Survey.open(new_year(2020), level_shore(20.0))]
  crossings = cast(eastward, surveys, usual).transects[0].crossings
  expect crossings.map(crossing => (crossing.survey, crossing.distance))
    == [(0, 50.0), (0, 80.0), (1, 20.0)]
}

test "a transect that misses every shoreline is returned with no crossings" {
  surveys = [Survey.open(new_year(2020), line([(20.0, 9.0), (60.0, 9.0)]))]
  transects = cast(eastward, surveys, usual).transects
  expect transects.map(transect => transect.crossings.size) == [0, 1, 1, 0, 0]
}

test "a distance that's out of range is refused" {
  bad = each(0.0, -5.0, 0.009, 1.1e8, F64.nan(), F64.infinity())
  expect cast(eastward, [], Settings { ..usual, spacing: bad }) fails :out_of_range(:spacing)
  expect cast(eastward, [], Settings { ..usual, length: bad }) fails :out_of_range(:length)
  expect cast(eastward, [], Settings { ..usual, smoothing: bad }) fails :out_of_range(:smoothing)
}

test "a baseline that can't be used is refused" {
  expect cast([], [], usual) fails :out_of_range(:baseline_length)
  expect cast(line([(1.0, 1.0), (1.0, 1.0)]), [], usual) fails :out_of_range(:baseline_length)
  expect cast(line([(-1e8, 0.0), (1e8, 0.0)]), [], usual) fails :out_of_range(:baseline_length)
  expect cast(line([(0.0, 0.0), (F64.nan(), 0.0)]), [], usual) fails :baseline_point_off_map(1)
  expect cast(line([(0.0, 0.0), (9.0, 0.0), (0.0, 0.0)]), [], usual) fails :baseline_smoothed_away
}

const long_baseline = line([(0.0, 0.0), (500_000.0, 0.0)])

test "a baseline that's over a million spacings long is refused" {
  spacing = each(0.01, 0.05, 0.499, 0.499_999_999)
  expect cast(long_baseline, [], Settings { ..usual, spacing }) fails :too_many_spacings
}

test "the limit goes by the drawn baseline, however much smoothing would shorten it" {
  hairpin = line([(0.0, 0.0), (250_000.0, 0.0), (0.0, each(0.0, 10.0))])
  settings = Settings { ..usual, spacing: 0.499, smoothing: 1e8 }
  expect cast(hairpin, [], settings) fails :too_many_spacings
}

test "rounding doesn't refuse a baseline of exactly a million spacings" {
  for millimetres in 10..2000 {
    baseline = line([(0.1, 0.0), (F64(millimetres) * 1000.0 + 0.1, 0.0)])
    settings = Settings { ..usual, spacing: F64(millimetres) / 1000.0 }
    expect baselines(baseline, settings) succeeds
  }
}

test "what's out of range is reported ahead of too many spacings" {
  fine = Settings { ..usual, spacing: 0.05 }
  expect cast(long_baseline, [], Settings { ..fine, spacing: 0.005 }) fails :out_of_range(:spacing)
  expect cast(long_baseline, [], Settings { ..fine, length: 0.0 }) fails :out_of_range(:length)
  expect cast(long_baseline, [], Settings { ..fine, smoothing: 0.0 }) fails :out_of_range(
    :smoothing
  )
  expect cast(long_baseline + [point(2e8, 0.0)], [], fine) fails :baseline_point_off_map(2)
  expect cast(line([(-1e8, 0.0), (1e8, 0.0)]), [], fine) fails :out_of_range(:baseline_length)
}

test "a failure says what's allowed" {
  expect "{CastError.too_many_spacings}"
    == "the baseline must be at most 1,000,000 spacings long, and the spacing is in metres"
  expect "{CastError.out_of_range(:baseline_length)}"
    == "the baseline length must be from 0.01 to 100000000 metres"
  expect "{CastError.baseline_point_off_map(3)}"
    == "baseline point 3 must have coordinates within 100000000 metres of 0"
}
