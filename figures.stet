// How far and how fast a shoreline has moved, from its positions on one transect.

import ./measuring { Crossing }

const days_in_a_year = 365.25

// Distances are in metres, and rates in metres a year. Movement toward the baseline is positive, so
// retreat is negative.
pub data Figures {
  // From the oldest position to the newest.
  net_movement: F64,

  // The largest distance less the smallest.
  envelope: F64,

  // The net movement over the years that it took.
  end_point_rate: F64,

  // This takes the surveys' uncertainties.
  end_point_uncertainty: F64?,

  // The least-squares slope of movement against time, weighted by any uncertainties.
  trend: F64,

  // The trend's standard error, which takes three positions.
  trend_error: F64?,
}
  where net_movement.is_finite()
    and envelope.is_finite()
    and end_point_rate.is_finite()
    and trend.is_finite()
    and is_absent_or_finite(end_point_uncertainty)
    and is_absent_or_finite(trend_error)

pub fn is_absent_or_finite(figure: F64?) -> Bool { figure?.is_finite() else true }

Figures is Shown {
  fn text(self) -> Text {
    var trend = "a trend of {rate_text(@trend)}"
    if @trend_error is some(error) { trend += " (standard error {rate_text(error)})" }

    var end_point = "an end-point rate of {rate_text(@end_point_rate)}"
    if @end_point_uncertainty is some(rate) { end_point += " (uncertainty {rate_text(rate)})" }

    net = "a net movement of {distance_text(@net_movement)}"
    "{trend}, {end_point}, {net} and an envelope of {distance_text(@envelope)}"
  }
}

// These round first, so that a tiny retreat doesn't print as -0.
pub fn rate_text(rate: F64) -> Text { "{rate.round_to(4).to_fixed(4)} m a year" }
fn distance_text(distance: F64) -> Text { "{distance.round_to(2).to_fixed(2)} m" }

// The positions are oldest first, and no two share a date. Returns none if there aren't two.
pub fn figures_of(positions: [Crossing], uncertainties: [F64]?) -> Figures? {
  proved require every position in positions { position.distance.is_finite() }

  claim (result is none) == (positions.size < 2)
  claim if result is some(figures) {
    (oldest, newest) = (positions[0], positions[positions.size - 1])
    years = F64(newest.date.day_number() - oldest.date.day_number()) / 365.25
    figures.net_movement == oldest.distance - newest.distance
      and figures.end_point_rate == figures.net_movement / years
      and is_envelope(figures.envelope, positions)
      and (figures.trend_error is none) == (positions.size == 2)
      and (figures.end_point_uncertainty is none) == (uncertainties is none)
  }

  [oldest, .., newest] = positions else return none
  samples = positions.map(position => sample_of(position, oldest, uncertainties))
  Sample { years, movement, .. } = samples[samples.size - 1]
  (trend, trend_error) = fit_line(samples)
  Figures {
    net_movement: movement,
    envelope: envelope_of(positions),
    end_point_rate: movement / years,
    end_point_uncertainty: uncertainties.map(metres => {
      (first, last) = (metres[oldest.survey], metres[newest.survey])
      (first * first + last * last).sqrt() / years
    }),
    trend,
    trend_error,
  }
}

fn envelope_of(positions: [Crossing]) -> F64 {
  proved require every position in positions { position.distance.is_finite() }

  claim is_envelope(result, positions)

  nearest = positions.min_by(position => position.distance) else panic("there's a position")
  farthest = positions.max_by(position => position.distance) else panic("there's a position")
  farthest.distance - nearest.distance
}

// The time and the movement since the oldest position, and how much it counts for in the trend.
data Sample { years: F64, movement: F64, weight: F64 }

fn sample_of(position: Crossing, oldest: Crossing, uncertainties: [F64]?) -> Sample {
  // Equal weights give the plain fit.
  uncertainty = if uncertainties is some(metres) { metres[position.survey] } else { 1.0 }
  Sample {
    years: F64(position.date.day_number() - oldest.date.day_number()) / days_in_a_year,
    movement: oldest.distance - position.distance,
    weight: 1.0 / (uncertainty * uncertainty),
  }
}

// Returns the slope and its standard error. The means are taken off before anything is squared,
// since subtracting large sums would lose the digits of a close fit.
fn fit_line(samples: [Sample]) -> (F64, F64?) {
  total = samples.sum(sample => sample.weight)
  mean_years = samples.sum(sample => sample.weight * sample.years) / total
  mean_movement = samples.sum(sample => sample.weight * sample.movement) / total
  centred = samples.map(sample => {
    Sample { ..sample, years: sample.years - mean_years, movement: sample.movement - mean_movement }
  })

  spread = centred.sum(sample => sample.weight * sample.years * sample.years)
  slope = centred.sum(sample => sample.weight * sample.years * sample.movement) / spread
  if samples.size < 3 { return (slope, none) }

  misfit = centred.sum(sample => {
    residual = sample.movement - slope * sample.years
    sample.weight * residual * residual
  })

  (slope, (misfit / F64(samples.size - 2) / spread).sqrt())
}

pub spec fn is_envelope(envelope: F64, positions: [Crossing]) -> Bool {
  any near in positions {
    any far in positions {
      identical(envelope, far.distance - near.distance)
        and every other in positions { near.distance <= other.distance <= far.distance }
    }
  }
}
