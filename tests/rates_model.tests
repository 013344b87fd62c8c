// Checks the rates on generated coasts against a plain model, written from the rules. Its fit goes
// by pairs and triples of positions, and so shares no formula with the package's.

import random
import time { Date }
import transects {
  Choice, Crossing, Entry, Figures, LeftOut, Point, Position, Rates, Settings, Survey, Transect,
  Trend, cast, cast_rates,
}
import ../helpers { Sketch, distance_to_line, line, new_year, point, sketched }
import ./coasts { frame, straight, usual }

// A transect that's cast by itself has no neighbour to give way to.
fn crossings_alone(transect: Transect, surveys: [Survey], length: F64) -> List<Crossing> {
  ahead = point(transect.direction.y, -transect.direction.x)
  settings = Settings { spacing: 1e8, length, shore: :left, smoothing: 1e8 }
  cast([transect.origin, transect.origin + ahead * 1e6], surveys, settings).transects[0].crossings
}

fn position_on(date: Date, crossings: [Crossing], choice: Choice) -> Crossing? {
  of_date = crossings.filter(crossing => crossing.date == date)
  distances = of_date.map(crossing => crossing.distance).sorted()
  extreme = try if choice is :nearest { distances.first() } else { distances.last() }
  of_date
    .sorted_by(crossing => crossing.survey)
    .first_where(crossing => crossing.distance.is_near(extreme, 1e-6))
}

fn is_close(found: F64?, expected: F64?) -> Bool {
  match (found, expected) {
    (some(a), some(b)) => a.is_finite() and a.is_near(b, 1e-7 * (1.0 + b.abs()))
    else => found is none and expected is none
  }
}

fn expect_figures(entry: Entry, uncertainties: [F64]?) {
  positions = entry.positions
  n = positions.size
  expect (entry.figures is none) == (n < 2)
  figures = entry.figures else return

  t = positions.map(position => F64(position.date.day_number()) / 365.25)
  d = positions.map(position => position.distance)
  u = positions.map(position => if uncertainties is some(all) { all[position.survey] } else { 1.0 })
  var rise = 0.0, run = 0.0, misfit = 0.0, envelope = 0.0
  for j in 0..n {
    for i in 0..j {
      envelope = max(envelope, (d[j] - d[i]).abs())
      rise += (t[j] - t[i]) * (d[i] - d[j]) / (u[i] * u[j]).powi(2)
      run += ((t[j] - t[i]) / (u[i] * u[j])).powi(2)
      for k in j + 1..n {
        bend = (t[j] - t[i]) * (d[k] - d[i]) - (t[k] - t[i]) * (d[j] - d[i])
        misfit += (bend / (u[i] * u[j] * u[k])).powi(2)
      }
    }
  }

  years = t[n - 1] - t[0]
  expect figures.net_movement == d[0] - d[n - 1] and figures.envelope == envelope
  expect is_close(figures.end_point_rate, (d[0] - d[n - 1]) / years)
  expect is_close(
    figures.end_point_uncertainty,
    uncertainties.map(_ => u[0].hypot(u[n - 1]) / years),
  )
  expect is_close(figures.trend, rise / run)

  weight = u.sum(metres => metres.powi(-2))
  error = if n > 2 { some((weight * misfit / F64(n - 2)).sqrt() / run) } else { none }
  expect is_close(figures.trend_error, error)
}

// Tries every edge, and goes by the cosine rule. That keeps only half its digits near 90 degrees.
fn expect_slants(entry: Entry, transect: Transect, surveys: [Survey]) {
  for position in entry.positions {
    place = transect.origin + transect.direction * position.distance
    points = surveys[position.survey].points() else []
    var slants = List<F64>()
    for i in 1..points.size {
      span = points[i] - points[i - 1]
      if span.length() == 0.0 or distance_to_line(place, points[i - 1..i + 1]) > 1e-6 { continue }
      cosine = 1.0 - (span / span.length() - transect.direction).length().powi(2) / 2.0
      slants.push((90.0 - cosine.clamp(-1.0, 1.0).acos().to_degrees()).abs())
    }

    match slants.max() {
      some(largest) => expect position.slant is some(slant) and slant.is_near(largest, 1e-5)
      none => expect position.slant is none
    }
  }
}

fn expect_summed_up(rates: Rates, dropped: Int) {
  var trends = List<Trend>(), set_aside = dropped
  for entry in rates.entries {
    days = entry.positions.map(position => position.date.day_number())
    spans_a_year = days.any(one => days.any(other => other - one >= 365))
    if entry.figures is some(figures) and entry.left_out == [] and spans_a_year {
      trends.push(Trend { transect: entry.transect, rate: figures.trend })
    } else {
      set_aside += 1
    }
  }

  summary = rates.summary
  expect summary.counted == trends.size and summary.set_aside == set_aside
  expect summary.retreating == trends.filter(trend => trend.rate < -0.001).size
  expect summary.lowest_trend == trends.sorted_by(trend => (trend.rate, trend.transect)).first()
  mean = trends.sum(trend => trend.rate / F64(trends.size))
  expect is_close(summary.mean_trend, if trends.is_empty() { none } else { mean })
}

fn checked_rates(
  baseline: [Point],
  surveys: [Survey],
  settings: Settings,
  choice: Choice,
  uncertainties: [F64]?,
) -> Rates {
  casting = cast(baseline, surveys, settings)
  rates = cast_rates(baseline, surveys, settings, choice, uncertainties)
  expect rates.entries.map(entry => entry.transect) == casting.transects.map(it => it.number)

  dates = Set.of(surveys.map(survey => survey.date)).keys().sorted()
  for i, transect in casting.transects {
    untrimmed = crossings_alone(transect, surveys, settings.length)

    // No length over 1e8 is allowed, and none of these shorelines is farther than that.
    twice = crossings_alone(transect, surveys, min(2.0 * settings.length, 1e8))
    warned =
      casting.warnings.filter(it => it.transect == transect.number).flat_map(it => it.surveys)
    var positions = List<Crossing>(), left_out = List<LeftOut>()
    for date in dates {
      if warned.any(crossed => crossed.date == date) {
        left_out.push(LeftOut { date, reason: :warning })
      } else if position_on(date, untrimmed, choice) is some(chosen) {
        kept = transect.crossings.first_where(crossing => {
          crossing.survey == chosen.survey and crossing.distance.is_near(chosen.distance, 1e-7)
        })

        match kept {
          some(crossing) => positions.push(crossing)
          none => left_out.push(LeftOut { date, reason: :trimming })
        }
      } else if twice.any(crossing => crossing.date == date) {
        left_out.push(LeftOut { date, reason: :length })
      }
    }

    used = rates.entries[i].positions.map(position => {
      Crossing { survey: position.survey, date: position.date, distance: position.distance }
    })

    expect used == positions and rates.entries[i].left_out == left_out
    expect_figures(rates.entries[i], uncertainties)
    expect_slants(rates.entries[i], transect, surveys)
  }

  expect_summed_up(rates, casting.adjustments.count(adjustment => adjustment.action is :dropped))
  rates
}

test "the rates follow the rules for lines on a grid" (baseline: Sketch, a: Sketch, b: Sketch) {
  if baseline.all(cell => cell == baseline[0]) { return }
  shorelines = [(2010, sketched(a)), (2000, frame), (2010, sketched(b)), (1990, sketched(b))]
  surveys = shorelines
    .filter(((_, points)) => points.size >= 2)
    .map(((year, points)) => Survey.restricted(new_year(year), points))
  settings = Settings { spacing: 10.0, length: 90.0, shore: :left, smoothing: each(0.01, 15.0) }
  _ = checked_rates(sketched(baseline), surveys, settings, each(Choice.all), none)
}

test "slants on a grid follow the rules, and change nothing else" (
  baseline: Sketch,
  shore: Sketch,
) {
  if baseline.all(cell => cell == baseline[0]) or shore.size < 2 { return }
  (drawn, date, choice) = (sketched(baseline), new_year(2010), each(Choice.all))
  settings = Settings { spacing: 10.0, length: 90.0, shore: :left, smoothing: each(0.01, 15.0) }
  [forward, backward, hidden] = [
    Survey.open(date, sketched(shore)),
    Survey.open(date, sketched(shore).reversed()),
    Survey.restricted(date, sketched(shore)),
  ].map(survey => {
    checked_rates(drawn, [Survey.open(new_year(2000), frame), survey], settings, choice, none)
  }) else panic("there are three")

  expect hidden.summary == forward.summary and backward.entries.size == forward.entries.size
  for i, entry in forward.entries {
    positions =
      entry.positions.map(it => if it.survey == 1 { Position { ..it, slant: none } } else { it })
    expect hidden.entries[i] == Entry { ..entry, positions }

    other = backward.entries[i]
    expect other.transect == entry.transect and other.left_out == entry.left_out
    expect other.positions.map(it => (it.date, it.slant))
      == entry.positions.map(it => (it.date, it.slant))
  }
}

// A long, thin island, which the transects cross from both sides.
fn oval(edit rng: random.Rng, offshore: F64) -> List<Point> {
  points = List.filled_by(36, i => {
    angle = (F64(i) * 10.0).to_radians()
    margin = offshore + rng.float() * 15.0
    point((400.0 + margin) * angle.cos(), (60.0 + margin) * angle.sin())
  })

  points + [points[0]]
}

fn checked_island(seed: u64, choice: Choice) -> Rates {
  var rng = random.new(seed), surveys = List<Survey>()
  for index in 0..8 {
    date = Date.from_day_number(index % 6 * -7000 + 1)
    surveys.push(Survey.open(date, oval(edit rng, 0.0)))
  }

  uncertainties = List.filled_by(8, _ => 0.01 * 1e5.pow(rng.float()))
  settings = Settings { spacing: 60.0, length: 300.0, shore: :left, smoothing: each(500.0, 700.0) }
  checked_rates(oval(edit rng, 40.0), surveys, settings, choice, uncertainties)
}

test "the rates follow the rules round a barrier island" (seed: u64) {
  _ = checked_island(seed, each(Choice.all))
}

// Not every island does, since the transects at its tips may be dropped.
test "a generated island has dates left out for a warning, and others for trimming" {
  rates = checked_island(0, :farthest)
  expect rates.entries.any(entry => entry.left_out.any(omitted => omitted.reason is :warning))
  expect rates.entries.any(entry => entry.left_out.any(omitted => omitted.reason is :trimming))
  expect rates.entries.any(entry => entry.figures?.trend_error is not none)
}

type Day = Int where 0 <= it <= 800
type Metres = Int where 0 <= it <= 100
type Visits = List<(Day, Metres, Metres)> where it.size <= 6

// Each visit surveys the shore from one place to the end, so the transects see different dates.
test "a shore that stays within 100 m is never summed up as moving much faster than that a year" (
  visits: Visits,
) {
  surveys = visits.map(((day, from, y)) => {
    Survey.open(Date.from_day_number(day), line([(F64(from), F64(y)), (110.0, F64(y))]))
  })

  rates = checked_rates(straight, surveys, usual, :nearest, none)
  expect (rates.summary.mean_trend else 0.0).abs() <= 200.0
}

test "the figures are right at the ends of the ranges of dates, distances and uncertainties" {
  days = each([-719_528, -719_527, 2_932_896], [-719_528, 2_932_895, 2_932_896], [0, 1, 2])
  surveys = days.map(day => {
    y = each(0.0, 1e8)
    Survey.open(Date.from_day_number(day), line([(-10.0, y), (10.0, y)]))
  })

  settings = Settings { spacing: 50.0, length: 1e8, shore: :left }
  uncertainties = days.map(_ => each(0.01, 1000.0))
  rates = checked_rates(line([(0.0, 0.0), (1.0, 0.0)]), surveys, settings, :nearest, uncertainties)
  expect rates.entries[0].positions.size == 3
}
