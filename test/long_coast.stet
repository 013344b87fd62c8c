// Casts along 500 km of winding coast, against 20 surveys with a point every 5 metres. The coast
// runs diagonally, which is the worst case for bounding boxes. Then it asks for the rates, and
// again with open surveys, which have slants.

import time { Date }
import transects { Point, Rates, Settings, Survey, cast, cast_rates }

const coast_length = 500_000.0
const survey_count = 20
const settings = Settings { spacing: 5.0, length: 1000.0, shore: :left, smoothing: 250.0 }

fn coast(point_count: Int, inland: F64) -> List<Point> {
  List.filled_by(point_count + 1, i => {
    along = coast_length * F64(i) / F64(point_count)
    across = inland + 400.0 * (along / 450.0).sin() + 3.0 * (along / 17.0).sin()
    Point { x: 400_000.0, y: 5_000_000.0 }
      + Point { x: along - across, y: along + across } / 2.0.sqrt()
  })
}

fn yearly_surveys(are_open: Bool) -> List<Survey> {
  List.filled_by(survey_count, index => {
    date = Date.of(2020 - index, 6, 1) else panic("a valid date")
    points = coast(100_000, 500.0 - 5.0 * F64(index))
    if are_open { Survey.open(date, points) } else { Survey.restricted(date, points) }
  })
}

fn timed_rates(surveys: [Survey]) -> Rates {
  started = Clock.monotonic()
  uncertainties = List.filled_by(survey_count, index => 1.0 + F64(index))
  rates = cast_rates(coast(10_000, 0.0), surveys, settings, :farthest, uncertainties)
  Console.print("{rates.entries.size} rates in {Clock.monotonic() - started}: {rates.summary}")
  rates
}

fn main() -> u8 {
  surveys = yearly_surveys(are_open: false)
  started = Clock.monotonic()
  casting = cast(coast(10_000, 0.0), surveys, settings)
  complete = casting.transects.count(transect => transect.crossings.size >= survey_count)
  Console.print("{casting.transects.size} transects in {Clock.monotonic() - started}")
  Console.print("{complete} cross every shoreline, {casting.adjustments.size} were adjusted")

  if complete <= 80_000 or casting.adjustments.is_empty() { return 1 }

  rates = timed_rates(surveys)

  // The shoreline has gone inland by 5 m a year, and slanting transects see less of that.
  is_plausible = rates.summary.retreating > 80_000
    and rates.summary.mean_trend is some(mean)
    and -5.0 < mean < -3.0
  if rates.entries.size != casting.transects.size or not is_plausible { return 1 }

  open = timed_rates(yearly_surveys(are_open: true))
  has_slants =
    open.entries.all(entry => entry.positions.all(position => position.slant is not none))
  if has_slants and open.summary == rates.summary { 0 } else { 1 }
}
