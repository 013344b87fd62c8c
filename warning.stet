// Warns of the transects that smoothing has carried across a shoreline.

import time { Date }
import ./edge_index { EdgeIndex }
import ./geometry { Point, touching }
import ./measuring { Transect }
import ./polyline { Polyline }
import ./segment { Segment }
import ./survey_index { SurveyIndex }

// This is all that a warning says of a survey, so it's safe for a restricted one.
pub data CrossedSurvey {
  // The survey's position in the list that was given to `cast`.
  survey: Size,
  date: Date,
}

// The straight line from this transect's origin to the nearest place on the drawn baseline crosses
// or touches a shoreline. So the transect may miss that shoreline, or measure its far side.
pub data Warning {
  transect: Size,
  origin: Point,

  // Each one once, oldest first, and in the order they were given within a date.
  surveys: List<CrossedSurvey>,
}

Warning is Shown {
  fn text(self) -> Text {
    var dates = @surveys.map(crossed => "{crossed.date}")
    dates.dedup()
    noun = if dates.size == 1 { "shoreline" } else { "shorelines" }
    problem = "starts across the {noun} of {dates.join(" and ")} from the drawn baseline"
    "transect {@transect} {problem}, so use less smoothing or draw the baseline farther out"
  }
}

pub fn warnings_for(transects: [Transect], drawn: Polyline, index: SurveyIndex) -> List<Warning> {
  edges = EdgeIndex.new(drawn)
  var warnings = List<Warning>()
  for transect in transects {
    way = way_back(transect.origin, edges) else continue
    surveys = surveys_across(way, index)
    if surveys.is_empty() { continue }
    warnings.push(Warning { transect: transect.number, origin: transect.origin, surveys })
  }

  warnings
}

// From an origin to the nearest place on the drawn baseline, or none if it's already there.
fn way_back(origin: Point, drawn: EdgeIndex) -> Segment? {
  nearest = drawn.nearest(origin)
  if nearest.distance <= touching { return none }
  Segment {
    origin,
    direction: (nearest.place - origin) / nearest.distance,
    length: nearest.distance,
  }
}

// The order doesn't depend on the distances, so it doesn't tell which shoreline is nearer.
fn surveys_across(segment: Segment, index: SurveyIndex) -> List<CrossedSurvey> {
  index.along(segment)
    .filter(position => not index.surveys[position].distances_along(segment).is_empty())
    .map(position => CrossedSurvey { survey: position, date: index.surveys[position].date })
    .sorted_by(crossed => crossed.date)
}
