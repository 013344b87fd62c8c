// Checks the warnings about smoothing, as a user of the package would.

import transects { CrossedSurvey, Point, Settings, Survey, Warning, cast }
import ../helpers { line, new_year }
import ./coasts { along, circle, straight, straightened, tray }

const coarse = Settings { spacing: 100.0, length: 100.0, shore: :left }
const round_a_point = line([(-500.0, 0.0), (0.0, 0.0), (0.0, 500.0)])

// The right-angled shoreline that's this far inside that baseline.
fn headland(inland: F64) -> List<Point> {
  line([(-500.0, inland), (-inland, inland), (-inland, 500.0)])
}

fn headland_surveys() -> List<Survey> {
  [Survey.open(new_year(1990), headland(20.0)), Survey.open(new_year(2020), headland(60.0))]
}

test "a transect that smoothing carries behind a shoreline has a warning" {
  casting = cast(round_a_point, headland_surveys(), coarse)
  expect casting.transects.size == 10

  fifth = casting.transects[5]
  surveys = [CrossedSurvey { survey: 0, date: new_year(1990) }]
  expect casting.warnings == [Warning { transect: 5, origin: fifth.origin, surveys }]
  expect fifth.origin.x.is_near(-27.1, 0.05) and fifth.origin.y.is_near(79.8, 0.05)
  expect fifth.crossings.map(crossing => crossing.survey) == [1]
  expect fifth.crossings[0].distance.is_near(38.2, 0.05)
}

test "with less smoothing, it has none" {
  casting = cast(round_a_point, headland_surveys(), Settings { ..coarse, smoothing: 100.0 })
  expect casting.transects.size == 10
  expect casting.warnings == []
}

test "round a small island, every transect has a warning, with the oldest survey first" {
  surveys = [
    Survey.restricted(new_year(2010), circle(112.0)),
    Survey.open(new_year(2000), circle(120.0)),
    Survey.open(new_year(2020), circle(100.0)),
  ]

  casting = cast(circle(150.0), surveys, coarse)
  expect casting.transects.size == 7
  expect casting.warnings.map(warning => warning.transect) == [0, 1, 2, 3, 4, 5, 6]
  expect casting.warnings.all(warning => warning.surveys.map(crossed => crossed.survey) == [1, 0])
  expect "{casting.warnings[3]}"
    == "transect 3 starts across the shorelines of 2000-01-01 and 2010-01-01 from the drawn "
      + "baseline, so use less smoothing or draw the baseline farther out"
}

test "an origin that's on the drawn baseline has no warning, even on a shoreline" {
  surveys = [Survey.open(new_year(2020), line([(0.0, -10.0), (100.0, 10.0)]))]
  casting = cast(straight, surveys, Settings { ..coarse, spacing: 50.0 })
  expect casting.transects[1].crossings.map(crossing => crossing.distance) == [0.0]
  expect casting.warnings == []
}

// The baseline's ends are at (0, 0) and (100, 0), so transect 1 starts at (50, 0).
fn warned_of(baseline: [Point], shoreline: [(F64, F64)]) -> List<Int> {
  casting = cast(baseline, [along(2020, shoreline)], Settings { ..straightened, length: 100.0 })
  casting.warnings.map(warning => warning.transect)
}

test "an origin has to be over a micrometre from the drawn baseline" {
  shoreline = [(40.0, 0.0), (60.0, 0.0)]
  expect warned_of(line([(0.0, 0.0), (50.0, -0.9e-6), (100.0, 0.0)]), shoreline) == []
  expect warned_of(line([(0.0, 0.0), (50.0, -1.1e-6), (100.0, 0.0)]), shoreline) == [1]
}

test "a shoreline counts if it touches the line back to the baseline, and not if it's just clear" {
  expect warned_of(tray, [(40.0, 0.0), (60.0, 0.0)]) == [1]
  expect warned_of(tray, [(40.0, -20.0), (60.0, -20.0)]) == [1]
  expect warned_of(tray, [(40.0, -9.0), (50.0, -9.0)]) == [1]
  expect warned_of(tray, [(50.0, -5.0), (50.0, -9.0)]) == [1]
  expect warned_of(tray, [(40.0, 0.001), (60.0, 0.001)]) == []
  expect warned_of(tray, [(40.0, -20.001), (60.0, -20.001)]) == []
  expect warned_of(tray, [(40.0, -9.0), (49.999, -9.0)]) == []
}

test "of two places that are equally near, only the first along the baseline counts" {
  notch = line([(0.0, 0.0), (50.0, -50.0), (100.0, 0.0)])
  (west, east) = ([(40.0, -5.0), (40.0, -30.0)], [(60.0, -5.0), (60.0, -30.0)])
  expect warned_of(notch, west) == [1] and warned_of(notch, east) == []
  expect warned_of(notch.reversed(), west) == [] and warned_of(notch.reversed(), east) == [1]
}

test "surveys with one date are each listed once, in my order, and the date is printed once" {
  spit = headland(5.0) + headland(10.0).reversed()
  surveys =
    [headland(15.0), spit, headland(20.0)].map(points => Survey.open(new_year(1990), points))
  [warning] = cast(round_a_point, surveys, coarse).warnings.filter(it => it.transect == 5)
    else panic("transect 5 should have one warning")
  expect warning.surveys.map(crossed => crossed.survey) == [0, 1, 2]
  expect "{warning}".starts_with("transect 5 starts across the shoreline of 1990-01-01 from the")
}

test "a trimmed transect has its warning, and a dropped one has none" {
  shorelines = [circle(140.0), if each(false, true) { circle(50.0) } else { circle(130.0) }]
  surveys = shorelines.map(points => Survey.open(new_year(2020), points))
  casting = cast(circle(150.0), surveys, Settings { ..coarse, length: 300.0 })
  expect not casting.adjustments.is_empty()
  expect casting.adjustments.all(it => (it.action is :dropped) == (shorelines[1] == circle(130.0)))
  expect casting.warnings.map(it => it.transect) == casting.transects.map(it => it.number)
}

test "a warning doesn't tell where a restricted shoreline is, or how often it's crossed" {
  one = [headland(20.0), headland(24.0)]
  other = [headland(25.0) + headland(23.0).reversed(), headland(21.0)]
  warnings = [one, other].map(shorelines => {
    surveys = shorelines.map(points => Survey.restricted(new_year(1990), points))
    cast(round_a_point, surveys, coarse).warnings
  })

  expect warnings[0].size == 1 and warnings[0] == warnings[1]
}

test "a baseline that was drawn on land isn't noticed" {
  expect cast(headland(70.0), headland_surveys(), coarse).warnings == []
}
