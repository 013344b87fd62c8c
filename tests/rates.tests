// Checks the rates of change, as a user of the package would.

import time { Date }
import transects {
  Choice, Entry, Figures, LeftOut, Rates, Settings, Summary, Survey, Trend, UncertaintyError, cast,
  cast_rates,
}
import ../helpers { line, new_year }
import ./coasts { along, level, straight, straightened, tray, usual }

// Each position's survey and distance, to four places.
fn positions_of(entry: Entry) -> List<(Int, F64)> {
  entry.positions.map(position => (position.survey, position.distance.round_to(4)))
}

fn figures_of(entry: Entry) -> Figures { entry.figures else panic("it should have figures") }

fn trends(rates: Rates) -> List<F64?> {
  rates.entries.map(entry => entry.figures.map(figures => figures.trend.round_to(4)))
}

// How many are counted, set aside and retreating, and the mean trend to four places.
fn tally(summary: Summary) -> (Int, Int, Int, F64?) {
  (summary.counted, summary.set_aside, summary.retreating, summary.mean_trend?.round_to(4))
}

fn lowest(summary: Summary) -> (Int, F64)? {
  summary.lowest_trend.map(trend => (trend.transect, trend.rate.round_to(4)))
}

fn beach() -> List<Survey> {
  restricted = Survey.restricted(new_year(2008), line([(-10.0, 74.0), (110.0, 74.0)]))
  [level(2020, 70.0), level(2000, 50.0), restricted]
}

test "every date has a position, oldest first, even a restricted survey's" {
  rates = cast_rates(straight, beach(), usual)
  expect rates.entries.map(entry => entry.transect) == [0, 1, 2]
  for entry in rates.entries {
    expect positions_of(entry) == [(1, 50.0), (2, 74.0), (0, 70.0)]
    expect entry.positions.map(position => position.date.year) == [2000, 2008, 2020]
    expect entry.left_out == []
  }
}

test "three positions give every figure" {
  for entry in cast_rates(straight, beach(), usual).entries {
    figures = figures_of(entry)
    expect figures.net_movement == -20.0 and figures.envelope == 24.0
    expect figures.end_point_rate == -1.0 and figures.end_point_uncertainty is none
    expect figures.trend.round_to(4) == -0.8947 and figures.trend_error?.round_to(4) == 0.9116
  }
}

test "the summary takes the first of the trends that tie for the lowest" {
  summary = cast_rates(straight, beach(), usual).summary
  expect tally(summary) == (3, 0, 3, -0.8947) and lowest(summary) == (0, -0.8947)
}

test "a trend has to be below -0.001 to be retreating" {
  (before, after, retreating) = each((0.1, 0.0, 0), (0.0, 0.0, 0), (0.0, 0.02, 0), (0.0, 0.0201, 3))
  summary = cast_rates(straight, [level(2000, before), level(2020, after)], usual).summary
  expect summary.counted == 3 and summary.retreating == retreating
}

test "an uncertain survey counts for less" {
  rates = cast_rates(straight, beach(), usual, uncertainties: [1.0, 10.0, 2.0])
  expect trends(rates) == [0.1873, 0.1873, 0.1873]
  expect tally(rates.summary) == (3, 0, 0, 0.1873)
  for entry in rates.entries {
    figures = figures_of(entry)
    expect figures.trend_error?.round_to(4) == 0.4472
    expect figures.end_point_rate == -1.0 and figures.end_point_uncertainty?.round_to(4) == 0.5025
  }
}

test "where surveys of one date overlap, the first one's uncertainty is used" {
  surveys = [level(2000, 50.0), level(2020, 70.0), level(2020, each(69.999_999_5, 70.000_000_5))]
  rates = cast_rates(straight, surveys, usual, each(Choice.all), [3.0, 4.0, 100.0])
  expect rates.entries.all(entry => figures_of(entry).end_point_uncertainty == 0.25)
}

fn island() -> List<Survey> {
  both_shores = along(2020, [(-10.0, 70.0), (110.0, 70.0), (110.0, 142.0), (-10.0, 142.0)])
  [level(2000, 150.0), level(2000, 50.0), both_shores]
}

test "an island is measured on its near shore by default" {
  entries = cast_rates(straight, island(), usual).entries
  expect entries.size == 3
  for entry in entries {
    expect positions_of(entry) == [(1, 50.0), (2, 70.0)]

    figures = figures_of(entry)
    expect figures.end_point_rate == -1.0 and figures.trend == -1.0 and figures.trend_error is none
  }
}

test "an island is measured on its far shore if I choose" {
  entries = cast_rates(straight, island(), usual, :farthest).entries
  expect entries.size == 3
  for entry in entries {
    expect positions_of(entry) == [(0, 150.0), (2, 142.0)]

    figures = figures_of(entry)
    expect figures.end_point_rate == 0.4 and figures.trend == 0.4 and figures.trend_error is none
  }
}

fn island_between(year: Int, near: F64, far: F64) -> Survey {
  along(year, [(-10.0, near), (110.0, near), (110.0, far), (-10.0, far), (-10.0, near)])
}

test "retreat is positive on a shore that faces away from the baseline" {
  shrinking = [island_between(2000, 50.0, 150.0), island_between(2020, 60.0, 140.0)]
  (choice, trend, retreating) = each((Choice.nearest, -0.5, 3), (Choice.farthest, 0.5, 0))
  rates = cast_rates(straight, shrinking, usual, choice)
  expect trends(rates) == [trend, trend, trend]
  expect tally(rates.summary) == (3, 0, retreating, trend)
}

test "a baseline that's on land in an old survey turns retreat into advance, with no warning" {
  baseline = line([(0.0, 60.0), (100.0, 60.0)])
  surveys = [island_between(2000, 50.0, 150.0), island_between(2020, 70.0, 150.0)]
  expect cast(baseline, surveys, usual).warnings == []

  rates = cast_rates(baseline, surveys, usual)
  expect rates.entries.all(entry => positions_of(entry) == [(0, 90.0), (1, 10.0)])
  expect trends(rates) == [4.0, 4.0, 4.0] and tally(rates.summary) == (3, 0, 0, 4.0)
}

fn short_survey() -> List<Survey> {
  [level(2000, 50.0), along(2020, [(-10.0, 36.0), (60.0, 64.0)])]
}

test "a date that a transect doesn't cross is in neither list" {
  rates = cast_rates(straight, short_survey(), usual)
  expect positions_of(rates.entries[2]) == [(0, 50.0)] and rates.entries[2].left_out == []
  expect trends(rates) == [0.5, -0.5, none]
  expect tally(rates.summary) == (2, 1, 1, 0.0) and lowest(rates.summary) == (1, -0.5)
}

test "a baseline that's drawn the other way gives the same trends, numbered from its other end" {
  rates = cast_rates(straight.reversed(), short_survey(), Settings { ..usual, shore: :right })
  expect rates.entries[0].positions.size == 1 and trends(rates) == [none, -0.5, 0.5]
}

const corner = line([(-130.0, 0.0), (0.0, 0.0), (0.0, 150.0)])
const unsmoothed = Settings { spacing: 100.0, length: 100.0, shore: :left, smoothing: 0.01 }

fn headland() -> List<Survey> {
  shores = [(2000, 20.0), (2008, 25.0), (2020, 28.0)].map(((year, d)) => along(year, [
    (-200.0, d),
    (-d, d),
    (-d, 200.0),
  ]))
  shores + [along(2008, [(-50.0, 60.0), (-50.0, 90.0), (-10.0, 90.0)])]
}

test "losing a crossing that wasn't chosen leaves nothing out" {
  [adjustment] = cast(corner, headland(), unsmoothed).adjustments else panic("one is trimmed")
  expect adjustment.transect == 1 and adjustment.lost_crossings == 1

  rates = cast_rates(corner, headland(), unsmoothed)
  expect trends(rates) == [-0.3882, -0.3882, -0.3882]
  expect tally(rates.summary) == (3, 0, 3, -0.3882)
  for entry in rates.entries {
    expect positions_of(entry) == [(0, 20.0), (1, 25.0), (2, 28.0)] and entry.left_out == []
  }
}

test "a date is left out if trimming took its chosen crossing" {
  rates = cast_rates(corner, headland(), unsmoothed, :farthest)
  expect positions_of(rates.entries[1]) == [(0, 20.0), (2, 28.0)]
  expect rates.entries[1].left_out == [LeftOut { date: new_year(2008), reason: :trimming }]
  expect positions_of(rates.entries[2]) == [(0, 20.0), (3, 50.0), (2, 28.0)]
  expect trends(rates) == [-0.3882, -0.4, -0.2237]
  expect tally(rates.summary) == (2, 1, 2, -0.3059) and lowest(rates.summary) == (0, -0.3882)
}

test "a dropped transect has no entry, and is set aside" {
  surveys = [
    along(2000, [(-40.0, 60.0), (-40.0, 80.0), (-10.0, 80.0)]),
    along(2020, [(-50.0, 60.0), (-50.0, 90.0), (-10.0, 90.0)]),
  ]

  rates = cast_rates(corner, surveys, unsmoothed)
  expect rates.entries.map(entry => (entry.transect, entry.positions.size)) == [(0, 0), (2, 2)]
  expect trends(rates) == [none, -0.5]
  expect tally(rates.summary) == (1, 2, 1, -0.5) and lowest(rates.summary) == (2, -0.5)
}

fn spit() -> List<Survey> {
  hook = along(1992, [(40.0, -9.0), (70.0, -9.0), (70.0, 120.0), (40.0, 120.0)])
  [hook, level(2000, 50.0), level(2020, 70.0)]
}

test "a date in the warning is left out, though the transect crosses it" {
  expect cast(tray, spit(), straightened).transects[1].crossings[0].distance.is_near(120.0, 1e-6)

  rates = cast_rates(tray, spit(), straightened)
  expect rates.entries.map(entry => entry.left_out)
    == [[], [LeftOut { date: new_year(1992), reason: :warning }], []]
  expect rates.entries.all(entry => positions_of(entry) == [(1, 50.0), (2, 70.0)])
  expect trends(rates) == [-1.0, -1.0, -1.0]
  expect tally(rates.summary) == (2, 1, 2, -1.0)
}

test "a warning leaves out the whole date once, whether or not it's crossed" {
  behind = [-5.0, -9.0].map(y => along(1992, [(40.0, y), (60.0, y)]))
  surveys = behind + [level(each(1992, 2000), 50.0)]
  entry = cast_rates(tray, surveys, straightened, each(Choice.all)).entries[1]
  expect entry.left_out == [LeftOut { date: new_year(1992), reason: :warning }]
  expect entry.positions.size == if surveys[2].date.year == 1992 { 0 } else { 1 }
}

// Its sides and its tip are this far inside the baseline of the test below.
fn hooked_spit(year: Int, inset: F64) -> Survey {
  (outer, inner) = (1000.0 - inset, 900.0 + inset)
  along(year, [
    (-10.0, inset),
    (outer, inset),
    (outer, outer),
    (inner, outer),
    (inner, 100.0 - inset),
    (-10.0, 100.0 - inset),
  ])
}

test "smoothing can carry a transect over a narrow spit with no warning, to measure another shore" {
  baseline = line([
    (0.0, 0.0),
    (1000.0, 0.0),
    (1000.0, 1000.0),
    (900.0, 1000.0),
    (900.0, 100.0),
    (0.0, 100.0),
  ])
  surveys = [
    hooked_spit(2000, 30.0),
    hooked_spit(2020, 40.0),

    // The mainland, behind the spit.
    along(2000, [(-10.0, 300.0), (700.0, 300.0), (700.0, 1100.0)]),
    along(2020, [(-10.0, 290.0), (710.0, 290.0), (710.0, 1100.0)]),
  ]

  settings = Settings { spacing: 225.0, length: 400.0, shore: :left }
  casting = cast(baseline, surveys, settings)
  stray = casting.transects[4]
  expect casting.warnings == []
  expect (stray.origin.x.round(), stray.origin.y.round()) == (876.0, 102.0)
  expect stray.crossings.map(crossing => crossing.survey) == [2, 3]

  rates = cast_rates(baseline, surveys, settings)
  expect rates.summary.counted == 14 and rates.summary.set_aside == 0
  expect figures_of(rates.entries[4]).trend.round_to(2) == 0.68
}

test "a shoreline that has retreated beyond the length is left out, even a restricted one" {
  retreated = line([(-10.0, 210.0), (110.0, 210.0)])
  newest =
    each(Survey.open(new_year(2020), retreated), Survey.restricted(new_year(2020), retreated))

  rates = cast_rates(straight, [level(2000, 50.0), level(2010, 50.0), newest], usual)
  expect trends(rates) == [0.0, 0.0, 0.0]
  expect tally(rates.summary) == (0, 3, 0, none)
  for entry in rates.entries {
    expect positions_of(entry) == [(0, 50.0), (1, 50.0)]
    expect entry.left_out.map(omitted => "{omitted}")
      == ["2020-01-01 because its shoreline is beyond the transect's length"]
  }
}

test "a shoreline is noticed up to twice the length, and no farther" {
  (y, counted) = each((400.0, 0), (401.0, 3))
  rates = cast_rates(straight, [level(2000, 50.0), level(2010, 50.0), level(2020, y)], usual)
  expect rates.summary.counted == counted
  expect rates.entries.count(entry => entry.left_out == []) == counted
}

test "a shoreline that's out of reach is told from one that wasn't surveyed there" {
  newest = along(2020, [(-10.0, 170.0), (30.0, 170.0), (40.0, 230.0), (80.0, 230.0)])
  rates = cast_rates(straight, [level(2000, 150.0), level(2010, 160.0), newest], usual)
  expect rates.entries.map(entry => entry.positions.size) == [3, 2, 2]
  expect rates.entries.map(entry => entry.left_out)
    == [[], [LeftOut { date: new_year(2020), reason: :length }], []]
  expect tally(rates.summary) == (2, 1, 2, -0.9999)
}

test "a date that's crossed isn't left out for another of its surveys that's beyond the length" {
  surveys = [level(2000, 50.0), level(2020, 60.0), level(2020, 210.0)]
  rates = cast_rates(straight, surveys, usual, :farthest)
  expect trends(rates) == [-0.5, -0.5, -0.5] and rates.summary.counted == 3
  for entry in rates.entries {
    expect positions_of(entry) == [(0, 50.0), (1, 60.0)] and entry.left_out == []
  }
}

test "a trimmed transect looks for shorelines to twice its full length" {
  far = along(1990, [(-40.0, 190.0), (-20.0, 190.0)])
  expect cast_rates(corner, headland() + [far], unsmoothed).entries[1].left_out
    == [LeftOut { date: new_year(1990), reason: :length }]
}

test "surveys that are a day apart keep their figures, but don't swamp the summary" {
  next_day = Date.of(2020, 1, 2) else panic("a valid date")
  surveys = [
    along(2000, [(-10.0, 50.0), (60.0, 50.0)]),
    level(2020, 60.0),
    Survey.open(next_day, line([(90.0, 61.0), (110.0, 61.0)])),
  ]

  rates = cast_rates(straight, surveys, usual)
  expect trends(rates) == [-0.5, -0.5, -365.25]
  expect tally(rates.summary) == (2, 1, 2, -0.5) and lowest(rates.summary) == (0, -0.5)
  expect "{rates.entries[2]}".ends_with(", from 2 positions, which span less than a year")
}

test "positions have to span 365 days to be counted" {
  rates = cast_rates(straight, [level(2021, 50.0), level(2022, 60.0)], usual)
  expect tally(rates.summary) == (3, 0, 3, -10.0068)
  expect "{rates.entries[0]}".ends_with(", from 2 positions")

  day_before = Date.of(2021, 12, 31) else panic("a valid date")
  sooner = Survey.open(day_before, line([(-10.0, 60.0), (110.0, 60.0)]))
  expect tally(cast_rates(straight, [level(2021, 50.0), sooner], usual).summary) == (0, 3, 0, none)
}

test "365 days are enough in a leap year too" {
  last_day = Date.of(2020, 12, 31) else panic("a valid date")
  surveys = [level(2020, 50.0), Survey.open(last_day, line([(40.0, 60.0), (60.0, 60.0)]))]
  expect "{cast_rates(straight, surveys, usual).summary}"
    == "1 transect is counted and 2 set aside, with 1 retreating, a mean trend of -10.0068 m a "
      + "year and a lowest of -10.0068 m a year at transect 1"
}

test "with no surveys, each transect still has an entry" {
  rates = cast_rates(straight, [], usual)
  expect rates.entries
    == List.filled_by(3, transect => Entry { transect, positions: [], left_out: [], figures: none })
  expect tally(rates.summary) == (0, 3, 0, none) and rates.summary.lowest_trend is none
}

test "the first uncertainty that's out of range is refused" {
  bad = each(0.0, -1.0, 0.0099, 1000.1, F64.nan(), F64.infinity())
  expect cast_rates(straight, beach(), usual, uncertainties: [
    1.0,
    bad,
    2000.0,
  ]) fails :uncertainty_out_of_range(1)
  expect cast_rates(straight, beach(), usual, uncertainties: [0.01, 1000.0, 0.01]) succeeds
}

test "uncertainties that aren't one for each survey are refused" {
  uncertainties = List.filled(each(0, 2, 4), each(1.0, 0.0))
  expect cast_rates(
    straight,
    beach(),
    usual,
    :nearest,
    uncertainties,
  ) fails :not_one_for_each_survey
  expect cast_rates(straight, [], usual, uncertainties: []) succeeds
}

test "a cast that's refused is reported ahead of the uncertainties" {
  bad = List.filled(each(2, 3), 0.0)
  there_and_back = line([(0.0, 0.0), (9.0, 0.0), (0.0, 0.0)])
  expect cast_rates(there_and_back, beach(), usual, :nearest, bad) fails :baseline_smoothed_away
  expect cast_rates([], beach(), usual, :nearest, bad) fails :out_of_range(:baseline_length)
}

test "a refusal of uncertainties says what's allowed" {
  expect "{UncertaintyError.not_one_for_each_survey}"
    == "there must be one uncertainty for each survey"
  expect "{UncertaintyError.uncertainty_out_of_range(1)}"
    == "the uncertainty of survey 1 must be from 0.01 to 1000 metres"
}

test "an entry's sentence gives its figures, with units" {
  expect "{cast_rates(straight, beach(), usual, uncertainties: [1.0, 10.0, 2.0]).entries[1]}"
    == "transect 1 has a trend of 0.1873 m a year (standard error 0.4472 m a year), an end-point "
      + "rate of -1.0000 m a year (uncertainty 0.5025 m a year), a net movement of -20.00 m and an "
      + "envelope of 24.00 m, from 3 positions"
  expect "{cast_rates(straight, short_survey(), usual).entries[2]}"
    == "transect 2 has 1 position, which is too few for a rate"
}

test "an entry's sentence names the dates left out, and why" {
  expect "{cast_rates(corner, headland(), unsmoothed, :farthest).entries[1]}"
    == "transect 1 has a trend of -0.4000 m a year, an end-point rate of -0.4000 m a year, a net "
      + "movement of -8.00 m and an envelope of 8.00 m, from 2 positions, and leaves out "
      + "2008-01-01 because trimming took away its crossing"

  behind = [1992, 1980].map(year => along(year, [(40.0, -9.0), (60.0, -9.0)]))
  expect "{cast_rates(tray, behind, straightened).entries[1]}"
    == "transect 1 has 0 positions, which is too few for a rate, and leaves out 1980-01-01 because "
      + "the transect's warning names it, and 1992-01-01 because the transect's warning names it"
}

test "an entry's sentence gives a short span, then the dates left out, and then the slant" {
  july = Date.of(2020, 7, 1) else panic("a valid date")
  surveys = [
    level(2020, 50.0),
    Survey.open(july, line([(40.0, 40.0), (60.0, 80.0)])),
    level(2021, 210.0),
  ]
  rates = cast_rates(straight, surveys, usual)
  expect trends(rates)[1] == -20.0687 and rates.summary.counted == 0
  expect "{rates.entries[1]}".ends_with(
    "from 2 positions, which span less than a year, and leaves out 2021-01-01 because its "
      + "shoreline is beyond the transect's length, and meets a shoreline at a slant of 63 degrees"
  )
}

test "the summary prints as a sentence, with units" {
  expect "{cast_rates(straight, short_survey(), usual).summary}"
    == "2 transects are counted and 1 set aside, with 1 retreating, a mean trend of 0.0000 m a "
      + "year and a lowest of -0.5000 m a year at transect 1"
  expect "{cast_rates(straight, [], usual).summary}"
    == "0 transects are counted and 3 set aside, with 0 retreating"
}

test "a figure that rounds to zero prints with no sign" {
  rates = cast_rates(straight, [level(2000, 50.0), level(2020, 50.0001)], usual)
  expect not "{rates.entries[0]} {rates.summary}".contains("-0")
}
