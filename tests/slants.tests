// Checks the slants in a cast's rates, as a user of the package would.

import transects { Choice, Rates, Settings, Survey, cast_rates }
import ../helpers { line, new_year }

const straight = line([(0.0, 0.0), (100.0, 0.0)])
const usual = Settings { spacing: 50.0, length: 200.0, shore: :left }

fn along(year: Int, points: [(F64, F64)]) -> Survey { Survey.open(new_year(year), line(points)) }

fn level(year: Int) -> Survey { along(year, [(-10.0, 50.0), (110.0, 50.0)]) }

// These give a list for each entry, to four places.
fn slants(rates: Rates) -> List<List<F64?>> {
  rates.entries.map(entry => entry.positions.map(position => position.slant?.round_to(4)))
}

fn distances(rates: Rates) -> List<List<F64>> {
  rates.entries.map(entry => entry.positions.map(position => position.distance.round_to(4)))
}

test "each position has a slant, whichever way round its survey runs" {
  points = each([(-10.0, 36.0), (60.0, 64.0)], [(60.0, 64.0), (-10.0, 36.0)])
  rates = cast_rates(straight, [level(2000), along(2020, points)], usual)
  expect slants(rates) == [[0.0, 21.8014], [0.0, 21.8014], [0.0]]
}

const steep = [(-10.0, 20.0), (60.0, 160.0)]

test "a steep slant changes no rate, and sets no transect aside" {
  rates = cast_rates(straight, [level(2000), along(2020, steep)], usual)
  expect slants(rates) == [[0.0, 63.4349], [0.0, 63.4349], [0.0]]
  expect rates.summary.counted == 2
  expect rates.summary.lowest_trend.map(it => (it.transect, it.rate.round_to(4))) == (1, -4.5)
}

test "a corner has the larger of its edges' slants, even if its point is repeated" {
  bent = along(2000, [(-10.0, 50.0), (50.0, 50.0), (50.0, 50.0), (110.0, 130.0)])
  rates = cast_rates(straight, [bent], usual)
  expect slants(rates) == [[0.0], [53.1301], [53.1301]]
}

test "a shoreline that runs along a transect has a slant of 90 at both ends" {
  step = along(2000, [(-10.0, 50.0), (50.0, 50.0), (50.0, 80.0), (110.0, 80.0)])
  (choice, distance) = each((Choice.nearest, 50.0), (Choice.farthest, 80.0))
  rates = cast_rates(straight, [step], usual, choice)
  expect distances(rates)[1] == [distance] and slants(rates) == [[0.0], [90.0], [0.0]]
}

test "the slant is that of the crossing that's chosen" {
  island = along(2000, [(-10.0, 70.0), (110.0, 70.0), (110.0, 100.0), (-10.0, 190.0)])
  expect slants(cast_rates(straight, [island], usual)) == [[0.0], [0.0], [0.0]]

  rates = cast_rates(straight, [island], usual, :farthest)
  expect distances(rates) == [[182.5], [145.0], [107.5]]
  expect slants(rates) == [[36.8699], [36.8699], [36.8699]]
}

test "a survey whose points are all the same has no slant, and is still used" {
  surveys = [along(2000, [(-10.0, 0.0), (110.0, 120.0)]), along(2020, [(50.0, 70.0), (50.0, 70.0)])]
  rates = cast_rates(straight, surveys, usual)
  expect distances(rates)[1] == [60.0, 70.0] and slants(rates)[1] == [45.0, none]
  expect rates.entries[1].figures?.trend.round_to(4) == -0.5
}

test "a slant goes by the transect's direction, and not by the map's" {
  surveys = [along(2000, [(-200.0, 100.0), (200.0, 100.0)])]
  rates = cast_rates(line([(0.0, 0.0), (80.0, 60.0)]), surveys, usual)
  expect distances(rates) == [[125.0], [87.5], [50.0]]
  expect slants(rates) == [[36.8699], [36.8699], [36.8699]]
}

test "another survey of the same date has no say in a position's slant" {
  through = along(2000, [(40.0, 30.0), (60.0, 70.0)])
  expect slants(cast_rates(straight, [level(2000), through], usual))[1] == [0.0]
  expect slants(cast_rates(straight, [through, level(2000)], usual))[1] == [63.4349]
}

test "a restricted survey's positions have no slant, and are still used" {
  rates = cast_rates(straight, [level(2000), Survey.restricted(new_year(2020), line(steep))], usual)
  expect slants(rates) == [[0.0, none], [0.0, none], [0.0]]
  expect rates.summary == cast_rates(straight, [level(2000), along(2020, steep)], usual).summary
}

// With slants, the lines through the first two positions would meet at the surveyed peak.
test "restricted shorelines with the same distances can't be told apart by their rates" {
  peaked = line([(0.0, 50.0), (each(10.0, 25.0), 90.0), (50.0, 50.0), (100.0, 50.0)])
  flat = line([(0.0, 50.0), (100.0, 50.0)])
  expect cast_rates(straight, [Survey.restricted(new_year(2000), peaked)], usual)
    == cast_rates(straight, [Survey.restricted(new_year(2000), flat)], usual)
}
