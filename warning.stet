// Warns of the transects that smoothing has carried across a shoreline.

import time { Date }
import ./bounds_tree { is_rising }
import ./edge_index { EdgeIndex }
import ./geometry { Point, touching }
import ./measuring { Transect }
import ./polyline { Polyline }
import ./segment { Segment }
import ./survey { Survey }
import ./survey_index { SurveyIndex }

// This is all that a warning says of a survey, so it's safe for a restricted one.
pub data CrossedSurvey {
  // The survey's number, counting from 0 in the list that was given to `cast`.
  survey: Size,
  date: Date,
}

// The straight line from this transect's origin to the nearest place on the drawn baseline crosses
// or touches a shoreline. So the transect may miss that shoreline, or measure its far side.
pub data Warning {
  transect: Size,
  origin: Point,

  // Each one once, oldest first, and in the order they were given within a date.
  surveys: List<CrossedSurvey>,
}

Warning is Shown {
  fn text(self) -> Text {
    var dates = @surveys.map(crossed => "{crossed.date}")
    dates.dedup()
    noun = if dates.size == 1 { "shoreline" } else { "shorelines" }
    problem = "starts across the {noun} of {dates.join(" and ")} from the drawn baseline"
    "transect {@transect} {problem}, so use less smoothing or draw the baseline farther out"
  }
}

pub fn warnings_for(transects: [Transect], drawn: Polyline, index: SurveyIndex) -> List<Warning> {
  proved require every later in 0..transects.size {
    every earlier in 0..later { transects[earlier].number < transects[later].number }
  }

  claim are_true_warnings(result, transects, drawn, index.surveys)

  edges = EdgeIndex.new(drawn)
  var warnings = List<Warning>()
  for done, transect in transects {
    // The warnings so far are just those of the transects so far.
    invariant are_true_warnings(warnings, transects[..done], drawn, index.surveys)

    if warning_for(transect, edges, index) is some(found) { warnings.push(found) }
  }

  warnings
}

fn warning_for(transect: Transect, drawn: EdgeIndex, index: SurveyIndex) -> Warning? {
  claim match result {
    some(found) =>
      found.transect == transect.number and found.is_true_of(transect, drawn, index.surveys)
    none => not starts_across(transect, drawn, index.surveys)
  }

  surveys = surveys_across(try way_back(transect.origin, drawn), index)
  if surveys.is_empty() { return none }
  Warning { transect: transect.number, origin: transect.origin, surveys }
}

// From an origin to the nearest place on the drawn baseline, or none if it's already there.
fn way_back(origin: Point, drawn: EdgeIndex) -> Segment? {
  proved require origin.is_finite()

  nearest = drawn.nearest(origin)
  if nearest.distance <= touching { return none }
  Segment {
    origin,
    direction: (nearest.place - origin) / nearest.distance,
    length: nearest.distance,
  }
}

// The order doesn't depend on the distances, so it doesn't tell which shoreline is nearer.
fn surveys_across(segment: Segment, index: SurveyIndex) -> List<CrossedSurvey> {
  claim lists_surveys(result, segment, index.surveys)

  met = index.along(segment)
    .filter(survey => not index.surveys[survey].distances_along(segment).is_empty())
  oldest_first(met, index.surveys)
}

// The sort is stable, so surveys with the same date stay in order of number.
fn oldest_first(met: [Size], surveys: [Survey]) -> List<CrossedSurvey> {
  proved require is_rising(met), every survey in met { survey < surveys.size }

  claim are_oldest_first(result)
  claim every crossed in result {
    met.has(crossed.survey) and crossed.date == surveys[crossed.survey].date
  }

  claim every survey in met {
    any crossed in result { crossed.survey == survey }
  }

  met
    .map(survey => CrossedSurvey { survey, date: surveys[survey].date })
    .sorted_by(crossed => crossed.date)
}

// Just the transects that start across a shoreline have a warning, and they have one each, in
// order.
pub spec fn are_true_warnings(
  warnings: [Warning],
  transects: [Transect],
  drawn: Polyline,
  surveys: [Survey],
) -> Bool {
  edges = EdgeIndex.new(drawn)
  are_warnings_in_order(warnings)
    and (every warning in warnings {
      any transect in transects {
        warning.transect == transect.number and warning.is_true_of(transect, edges, surveys)
      }
    })
    and every transect in transects {
      if starts_across(transect, edges, surveys) {
        any warning in warnings { warning.transect == transect.number }
      }
    }
}

pub spec fn starts_across(transect: Transect, drawn: EdgeIndex, surveys: [Survey]) -> Bool {
  opaque
  way_back(transect.origin, drawn) is some(way)
    and any surveyed in surveys { not surveyed.distances_along(way).is_empty() }
}

// This fixes every field, so it holds nothing else of a survey.
internal spec fn Warning.is_true_of(
  self,
  transect: Transect,
  drawn: EdgeIndex,
  surveys: [Survey],
) -> Bool {
  opaque
  identical(self, Warning { transect: transect.number, origin: transect.origin, surveys: @surveys })
    and not @surveys.is_empty()
    and way_back(transect.origin, drawn) is some(way)
    and lists_surveys(@surveys, way, surveys)
}

// It has each survey that the segment meets once, and no other, by date and then by number.
pub spec fn lists_surveys(listed: [CrossedSurvey], segment: Segment, surveys: [Survey]) -> Bool {
  (every crossed in listed {
    crossed.survey < surveys.size
      and crossed == CrossedSurvey { survey: crossed.survey, date: surveys[crossed.survey].date }
      and not surveys[crossed.survey].distances_along(segment).is_empty()
  })
    and (every survey, surveyed in surveys {
      surveyed.distances_along(segment).is_empty()
        or any crossed in listed { crossed.survey == survey }
    })
    and are_oldest_first(listed)
}

pub spec fn are_oldest_first(listed: [CrossedSurvey]) -> Bool {
  every later in 0..listed.size {
    every earlier in 0..later {
      (one, other) = (listed[earlier], listed[later])
      one.date < other.date or (one.date == other.date and one.survey < other.survey)
    }
  }
}

pub spec fn are_warnings_in_order(warnings: [Warning]) -> Bool {
  every later in 0..warnings.size {
    every earlier in 0..later { warnings[earlier].transect < warnings[later].transect }
  }
}
