// Checks the slants in a cast's rates, as a user of the package would.

import transects { Choice, Rates, Survey, cast_rates }
import ../helpers { line, new_year }
import ./coasts { along, level, straight, straightened, tray, usual }

// These give a list for each entry, to four places.
fn slants(rates: Rates) -> List<List<F64?>> {
  rates.entries.map(entry => entry.positions.map(position => position.slant?.round_to(4)))
}

fn distances(rates: Rates) -> List<List<F64>> {
  rates.entries.map(entry => entry.positions.map(position => position.distance.round_to(4)))
}

// What each entry's sentence says after "a slant of", if it mentions one.
fn mentions(rates: Rates) -> List<Text?> {
  rates.entries.map(entry => "{entry}".cut_text("a slant of ").1.map(rest => copy rest))
}

test "each position has a slant, whichever way round its survey runs" {
  points = each([(-10.0, 36.0), (60.0, 64.0)], [(60.0, 64.0), (-10.0, 36.0)])
  rates = cast_rates(straight, [level(2000, 50.0), along(2020, points)], usual)
  expect slants(rates) == [[0.0, 21.8014], [0.0, 21.8014], [0.0]]
  expect mentions(rates) == [none, none, none]
}

const steep = [(-10.0, 20.0), (60.0, 160.0)]

test "a steep slant changes no rate, and sets no transect aside" {
  rates = cast_rates(straight, [level(2000, 50.0), along(2020, steep)], usual)
  expect slants(rates) == [[0.0, 63.4349], [0.0, 63.4349], [0.0]]
  expect mentions(rates) == ["63 degrees", "63 degrees", none]
  expect rates.summary.counted == 2
  expect rates.summary.lowest_trend.map(it => (it.transect, it.rate.round_to(4))) == (1, -4.5)
}

test "a corner has the larger of its edges' slants, even if its point is repeated" {
  bent = along(2000, [(-10.0, 50.0), (50.0, 50.0), (50.0, 50.0), (110.0, 130.0)])
  rates = cast_rates(straight, [bent], usual)
  expect slants(rates) == [[0.0], [53.1301], [53.1301]]
  expect mentions(rates) == [none, "53 degrees", "53 degrees"]
}

test "a shoreline that runs along a transect has a slant of 90 at both ends" {
  step = along(2000, [(-10.0, 50.0), (50.0, 50.0), (50.0, 80.0), (110.0, 80.0)])
  (choice, distance) = each((Choice.nearest, 50.0), (Choice.farthest, 80.0))
  rates = cast_rates(straight, [step], usual, choice)
  expect distances(rates)[1] == [distance] and slants(rates) == [[0.0], [90.0], [0.0]]
}

test "the slant is that of the crossing that's chosen" {
  island = along(2000, [(-10.0, 70.0), (110.0, 70.0), (110.0, 100.0), (-10.0, 190.0)])
  expect slants(cast_rates(straight, [island], usual)) == [[0.0], [0.0], [0.0]]

  rates = cast_rates(straight, [island], usual, :farthest)
  expect distances(rates) == [[182.5], [145.0], [107.5]]
  expect slants(rates) == [[36.8699], [36.8699], [36.8699]]
}

test "a survey whose points are all the same has no slant, and is still used" {
  surveys = [along(2000, [(-10.0, 0.0), (110.0, 120.0)]), along(2020, [(50.0, 70.0), (50.0, 70.0)])]
  rates = cast_rates(straight, surveys, usual)
  expect distances(rates)[1] == [60.0, 70.0] and slants(rates)[1] == [45.0, none]
  expect rates.entries[1].figures?.trend.round_to(4) == -0.5
  expect mentions(rates) == [none, none, none]
}

test "a slant goes by the transect's direction, and not by the map's" {
  surveys = [along(2000, [(-200.0, 100.0), (200.0, 100.0)])]
  rates = cast_rates(line([(0.0, 0.0), (80.0, 60.0)]), surveys, usual)
  expect distances(rates) == [[125.0], [87.5], [50.0]]
  expect slants(rates) == [[36.8699], [36.8699], [36.8699]]
}

test "another survey of the same date has no say in a position's slant" {
  through = along(2000, [(40.0, 30.0), (60.0, 70.0)])
  expect slants(cast_rates(straight, [level(2000, 50.0), through], usual))[1] == [0.0]
  expect slants(cast_rates(straight, [through, level(2000, 50.0)], usual))[1] == [63.4349]
}

test "a restricted survey's positions have no slant, and are still used" {
  rates =
    cast_rates(straight, [level(2000, 50.0), Survey.restricted(new_year(2020), line(steep))], usual)
  expect slants(rates) == [[0.0, none], [0.0, none], [0.0]]
    and mentions(rates) == [none, none, none]
  expect rates.summary
    == cast_rates(straight, [level(2000, 50.0), along(2020, steep)], usual).summary
}

// With slants, the lines through the first two positions would meet at the surveyed peak.
test "restricted shorelines with the same distances can't be told apart by their rates" {
  peaked = line([(0.0, 50.0), (each(10.0, 25.0), 90.0), (50.0, 50.0), (100.0, 50.0)])
  flat = line([(0.0, 50.0), (100.0, 50.0)])
  expect cast_rates(straight, [Survey.restricted(new_year(2000), peaked)], usual)
    == cast_rates(straight, [Survey.restricted(new_year(2000), flat)], usual)
}

// It crosses transect 1 at 60, and no other.
fn tilted(year: Int, degrees: F64) -> Survey {
  (x, y) = (10.0 * degrees.to_radians().cos(), 10.0 * degrees.to_radians().sin())
  along(year, [(50.0 - x, 60.0 - y), (50.0 + x, 60.0 + y)])
}

test "a sentence gives a slant only if it's over 45 once it's rounded" {
  expect mentions(cast_rates(straight, [tilted(2000, 45.499)], usual))[1] is none
  expect mentions(cast_rates(straight, [tilted(2000, 45.501)], usual))[1] == "46 degrees"
  expect mentions(cast_rates(straight, [tilted(2000, 89.6)], usual))[1] == "90 degrees"
}

test "a sentence gives the greatest of the slants that its positions have" {
  hidden = Survey.restricted(new_year(1990), line([(49.0, 0.0), (51.0, 100.0)]))
  surveys = [hidden, tilted(2000, 50.0), tilted(2010, -70.0), tilted(2020, 60.0)]
  expect mentions(cast_rates(straight, surveys, usual)) == [none, "70 degrees", none]
}

test "a slant ends the sentence, with or without a rate" {
  expect "{cast_rates(straight, [level(2000, 50.0), along(2020, steep)], usual).entries[1]}"
    == "transect 1 has a trend of -4.5000 m a year, an end-point rate of -4.5000 m a year, a net "
      + "movement of -90.00 m and an envelope of 90.00 m, from 2 positions, and meets a shoreline "
      + "at a slant of 63 degrees"

  // Transect 1 starts across the survey of 1992, so its slant of 80 isn't given.
  surveys = [along(1992, [(40.0, -9.0), (60.0, -9.0)]), tilted(1992, 80.0), tilted(2000, 50.0)]
  expect "{cast_rates(tray, surveys, straightened).entries[1]}"
    == "transect 1 has 1 position, which is too few for a rate, and leaves out 1992-01-01 because "
      + "the transect's warning names it, and meets a shoreline at a slant of 50 degrees"
}
