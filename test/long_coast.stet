// Casts along 500 km of winding coast, against 20 surveys with a point every 5 metres. Then it asks
// for the rates, and again with open surveys, which have slants.

import time { Date }
import transects { Rates, Settings, Survey, cast, cast_rates }
import ./support { winding_coast }

const ripple = 3.0
const survey_count = 20
const settings = Settings { spacing: 5.0, length: 1000.0, shore: :left, smoothing: 250.0 }

fn yearly_surveys(are_open: Bool) -> List<Survey> {
  List.filled_by(survey_count, index => {
    date = Date.of(2020 - index, 6, 1) else panic("a valid date")
    points = winding_coast(100_000, 500.0 - 5.0 * F64(index), ripple)
    if are_open { Survey.open(date, points) } else { Survey.restricted(date, points) }
  })
}

fn timed_rates(surveys: [Survey]) -> Rates {
  started = Clock.monotonic()
  uncertainties = List.filled_by(survey_count, index => 1.0 + F64(index))
  rates =
    cast_rates(winding_coast(10_000, 0.0, ripple), surveys, settings, :farthest, uncertainties)
  Console.print("{rates.entries.size} rates in {Clock.monotonic() - started}: {rates.summary}")
  rates
}

fn main() -> u8 {
  surveys = yearly_surveys(are_open: false)
  started = Clock.monotonic()
  casting = cast(winding_coast(10_000, 0.0, ripple), surveys, settings)
  complete = casting.transects.count(transect => transect.crossings.size >= survey_count)
  Console.print("{casting.transects.size} transects in {Clock.monotonic() - started}")
  Console.print("{complete} cross every shoreline, {casting.adjustments.size} were adjusted")

  if complete <= 80_000 or casting.adjustments.is_empty() { return 1 }

  rates = timed_rates(surveys)

  // The shoreline has gone inland by 5 m a year, and slanting transects see less of that.
  is_plausible = rates.summary.retreating > 80_000
    and rates.summary.mean_trend is some(mean)
    and -5.0 < mean < -3.0
  if rates.entries.size != casting.transects.size or not is_plausible { return 1 }

  open = timed_rates(yearly_surveys(are_open: true))
  has_slants =
    open.entries.all(entry => entry.positions.all(position => position.slant is not none))
  if has_slants and open.summary == rates.summary { 0 } else { 1 }
}
