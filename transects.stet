// Casts transects from a smoothed offshore baseline, and measures where they cross dated shorelines
// and how fast the shoreline has moved.
//
// Coordinates and distances are in metres, on a flat map with x to the east and y to the north.

pub module

import ./core_index
import ./figures
import ./geometry { largest_distance, touching }
import ./measuring { is_in_date_order, lists_distances, measure }
import ./polyline { Polyline }
import ./positions
import ./rates { entry_for }
import ./segment { Segment }
import ./smoothing { smooth }
import ./summary { summarise }
import ./survey
import ./survey_index { SurveyIndex }
import ./uncertainty { are_usable, check_uncertainties }
import ./untangling {
  are_as_cast, are_called_for, are_untangled, is_true_report, respect_priority, untangle,
}
import ./warning { are_true_warnings, warnings_for }
import ./workings { Workings }

pub type Point = geometry.Point
pub type Survey = survey.Survey
pub type SurveyError = survey.SurveyError
pub type Transect = measuring.Transect
pub type Crossing = measuring.Crossing
pub type Adjustment = untangling.Adjustment
pub type Action = untangling.Action
pub type Conflict = core_index.Conflict
pub type Warning = warning.Warning
pub type CrossedSurvey = warning.CrossedSurvey
pub type Choice = positions.Choice
pub type LeftOut = positions.LeftOut
pub type Omission = positions.Omission
pub type Figures = figures.Figures
pub type Slant = segment.Slant
pub type Position = rates.Position
pub type Entry = rates.Entry
pub type Summary = summary.Summary
pub type Trend = summary.Trend
pub type UncertaintyError = uncertainty.UncertaintyError

// Measured along the smoothed baseline, the gap between one origin and the next is within this of
// the spacing.
pub const spacing_tolerance = 0.001

// Below this, the tolerance would be a large part of the distance.
const smallest_distance = 0.01

// A baseline may be this many spacings long. More is likely to be a slip of units, and could use up
// the memory.
const most_spacings = 1_000_000

// A bend is drawn as straight edges, and two transects turn toward each other by all the corners
// between them. With this many edges between, that's within a sixteenth of the bend's true turn.
const edges_per_spacing = 16.0

// As seen by someone who follows the baseline from its first point to its last.
pub type Side = left | right

pub data Settings {
  spacing: F64,
  length: F64,
  shore: Side,

  // How much of the drawn baseline is averaged for each place on the smoothed one. Wobbles that are
  // shorter than this are evened out. The default is four spacings.
  smoothing: F64? = none,
}

pub data Casting {
  smoothed_baseline: List<Point>,

  // In order along the baseline, with the trimmed ones and without the dropped ones.
  transects: List<Transect>,

  // One for each transect that was trimmed or dropped, in the same order.
  adjustments: List<Adjustment>,

  // One for each returned transect that starts across a shoreline from the baseline as it was
  // drawn, in the same order.
  warnings: List<Warning>,
}

pub data Rates {
  // One for each transect that `cast` returns, in the same order.
  entries: List<Entry>,
  summary: Summary,
}

pub type Distance = spacing | length | smoothing | baseline_length

pub type CastError =
  | out_of_range(Distance)
  | baseline_point_off_map(Size)
  | baseline_smoothed_away
  | too_many_spacings

CastError is Shown {
  fn text(self) -> Text {
    match self {
      :out_of_range(distance) => {
        name = distance.name.replace("_", " ")
        "the {name} must be from {smallest_distance} to {largest_distance} metres"
      }
      :baseline_point_off_map(index) =>
        "baseline point {index} must have coordinates within {largest_distance} metres of 0"
      :baseline_smoothed_away => "the smoothing is so long that the baseline shrinks to a point"
      :too_many_spacings => {
        limit = most_spacings.with_commas()
        "the baseline must be at most {limit} spacings long, and the spacing is in metres"
      }
    }
  }
}

// Smooths the baseline, and casts a transect from its first point and from each spacing after that.
// Where two would cross before the farthest shoreline of either, one is trimmed or dropped.
pub fn cast(baseline: [Point], surveys: [Survey], settings: Settings) -> Casting fails CastError {
  claim if succeeds {
    every transect in result.transects { is_in_date_order(transect.crossings) }
  }

  claim if succeeds { are_untangled(result.transects) }
  claim if succeeds { result.transects.size <= 1_000_001 }

  // It differs from what was first cast just as its adjustments say, and only where it has to.
  claim if succeeds {
    lines = baselines(baseline, settings)
    untrimmed = work_out(lines, surveys, settings).untrimmed
    identical(result.smoothed_baseline, lines.smoothed.points)
      and is_true_report(untrimmed, result.transects, result.adjustments)
      and are_called_for(untrimmed, result.transects, result.adjustments)
      and respect_priority(untrimmed, result.transects, result.adjustments)
  }

  // The warnings go by the baseline as it was drawn, and by the transects that are returned.
  claim if succeeds {
    drawn = baselines(baseline, settings).drawn
    are_true_warnings(result.warnings, result.transects, drawn, surveys)
  }

  // It's refused as too long just when all else is in range, and it's over a million spacings.
  claim (fails CastError.too_many_spacings)
    == (are_in_range(baseline, settings)
      and Polyline.through(baseline) is some(line)
      and line.length() > 1e6 * settings.spacing + 1e-6)

  // A refusal doesn't depend on the surveys, so it can't give one away.
  claim if fails problem { baselines(baseline, settings) fails problem }

  lines = baselines(baseline, settings)
  Workings { kept, adjustments, warnings, .. } = work_out(lines, surveys, settings)
  Casting { smoothed_baseline: lines.smoothed.points, transects: kept, adjustments, warnings }
}

// Casts as `cast` does, and gives the rate of shoreline change on each transect that it returns. A
// Casting isn't enough to work these out from, as it doesn't say which crossings were trimmed away.
//
// Any uncertainties are in metres, with one for each survey, in the same order.
pub fn cast_rates(
  baseline: [Point],
  surveys: [Survey],
  settings: Settings,
  choice: Choice = :nearest,
  uncertainties: [F64]? = none,
) -> Rates fails CastError | UncertaintyError {
  spec worked = work_out(baselines(baseline, settings), surveys, settings)

  // The rates go by the transects and warnings that `cast` returns.
  claim if succeeds {
    casting = cast(baseline, surveys, settings)
    identical(worked.kept, casting.transects) and identical(worked.warnings, casting.warnings)
  }

  claim if succeeds {
    result.entries.size == worked.kept.size and every i, entry in result.entries {
      entry.transect == worked.kept[i].number
        and entry.is_true_of(worked.kept[i], worked, choice, uncertainties)
        and entry.does_no_harm(worked.kept[i], worked)
    }
  }

  claim if succeeds {
    result.summary.is_true_of(result.entries, worked.untrimmed.size)
  }

  // The cast's own refusal comes first, and then only unusable uncertainties are refused.
  claim if baselines(baseline, settings) fails problem { fails CastError(same) and same == problem }
  claim if baselines(baseline, settings) succeeds {
    fails == (uncertainties is some(given) and not are_usable(given, surveys.size))
  }

  claim if fails UncertaintyError(problem) {
    uncertainties is some(given) and problem.is_true_of(given, surveys.size)
  }

  lines = baselines(baseline, settings)
  if uncertainties is some(given) { check_uncertainties(given, surveys.size) }

  workings = work_out(lines, surveys, settings)
  entries = workings.kept.map(kept => entry_for(kept, workings, choice, uncertainties))
  Rates { entries, summary: summarise(entries, workings.untrimmed.size) }
}

// Every step of a cast after the baselines. None of them can refuse it.
fn work_out(lines: Baselines, surveys: [Survey], settings: Settings) -> Workings {
  from surveys  // Otherwise the baselines, which can be large, would be kept as long as the result.

  proved require smallest_distance <= settings.spacing <= largest_distance

  // The claims on `cast` and `cast_rates` judge their results against these two.
  claim identical(result.index.surveys, surveys)
  claim identical(
    result.untrimmed,
    cast_untrimmed(lines.smoothed, SurveyIndex.new(surveys), settings),
  )

  index = SurveyIndex.new(surveys)
  untrimmed = cast_untrimmed(lines.smoothed, index, settings)
  (kept, adjustments) = untangle(untrimmed)
  warnings = warnings_for(kept, lines.drawn, index)
  Workings { index, untrimmed, kept, adjustments, warnings }
}

data Baselines { drawn: Polyline, smoothed: Polyline }

fn baselines(baseline: [Point], settings: Settings) -> Baselines {
  claim if succeeds { identical(some(result.drawn), Polyline.through(baseline)) }

  check_range(:spacing, settings.spacing)
  check_range(:length, settings.length)
  if settings.smoothing is some(smoothing) { check_range(:smoothing, smoothing) }

  // One that's just at the limit is accepted, however that rounds.
  drawn = checked_baseline(baseline)
  if drawn.length() > F64(most_spacings) * settings.spacing + touching {
    fail CastError.too_many_spacings
  }

  window = settings.smoothing else (4.0 * settings.spacing)
  smoothed = smooth(drawn, window, settings.spacing / edges_per_spacing)
    else fail CastError.baseline_smoothed_away
  Baselines { drawn, smoothed }
}

// Every transect, before any is trimmed or dropped.
fn cast_untrimmed(baseline: Polyline, index: SurveyIndex, settings: Settings) -> List<Transect> {
  proved require smallest_distance <= settings.spacing <= largest_distance

  claim result.size <= 1_000_001
  claim are_as_cast(result) and are_spaced(result.size, baseline, settings.spacing)
  claim every transect in result {
    is_placed(transect.number, transect.segment(), baseline, settings)
      and lists_distances(transect.crossings, transect.segment(), index.surveys)
  }

  var measured = List<Transect>()
  for number, segment in lay_out(baseline, settings) {
    measured.push(measure(number, segment, index))
  }

  measured
}

fn check_range(name: Distance, metres: F64) {
  if not smallest_distance <= metres <= largest_distance { fail CastError.out_of_range(name) }
}

fn checked_baseline(points: [Point]) -> Polyline {
  if points.find_where(point => not point.is_on_map()) is some(index) {
    fail CastError.baseline_point_off_map(index)
  }

  line = Polyline.through(points) else fail CastError.out_of_range(:baseline_length)
  check_range(:baseline_length, line.length())
  line
}

fn lay_out(baseline: Polyline, settings: Settings) -> List<Segment> {
  proved require smallest_distance <= settings.spacing <= largest_distance

  claim result.size <= 1_000_001
  claim are_spaced(result.size, baseline, settings.spacing)
  claim every number, segment in result { is_placed(number, segment, baseline, settings) }

  count = transect_count(baseline, settings.spacing)
  if count > most_spacings + 1 { panic("smoothing doesn't lengthen a baseline") }

  List.filled_by(count, number => {
    tangent = baseline.at(F64(number) * settings.spacing)
    direction = match settings.shore {
      :left => tangent.heading.turned_left()
      :right => tangent.heading.turned_right()
    }

    Segment { origin: tangent.point, direction, length: settings.length }
  })
}

fn transect_count(baseline: Polyline, spacing: F64) -> Size {
  proved require smallest_distance <= spacing <= largest_distance

  claim are_spaced(result, baseline, spacing)

  if baseline.is_ring() {
    // Its end is its start, which already has a transect.
    stations_within(max(baseline.length() - spacing / 2.0, 0.0), spacing)
  } else {
    // If it's a whole number of spacings long, it gets its last transect, however that rounds.
    stations_within(baseline.length() + touching, spacing)
  }
}

// How many multiples of the spacing there are from 0 to this distance.
fn stations_within(distance: F64, spacing: F64) -> Size {
  proved require smallest_distance <= spacing <= largest_distance

  claim if 0.0 <= distance <= 2.1e8 {
    result >= 1
      and F64(result - 1) * spacing <= distance + 1e-7
      and F64(result) * spacing >= distance - 1e-7
  }

  last = (distance / spacing).floor().to_int() else panic("the length and the spacing are in range")
  last + 1
}

spec fn are_in_range(baseline: [Point], settings: Settings) -> Bool {
  0.01 <= settings.spacing <= 1e8
    and 0.01 <= settings.length <= 1e8
    and (if settings.smoothing is some(smoothing) { 0.01 <= smoothing <= 1e8 })
    and (every point in baseline { point.x.abs() <= 1e8 and point.y.abs() <= 1e8 })
    and Polyline.through(baseline) is some(line)
    and 0.01 <= line.length() <= 1e8
}

// It starts its number of spacings along the baseline, and points a quarter turn toward the shore.
spec fn is_placed(number: Size, segment: Segment, baseline: Polyline, settings: Settings) -> Bool {
  polyline.Tangent { point, heading } = baseline.at(F64(number) * settings.spacing)
  shoreward = match settings.shore {
    :left => Point { x: 0.0 - heading.y, y: heading.x }
    :right => Point { x: heading.y, y: 0.0 - heading.x }
  }

  segment.origin == point and segment.direction == shoreward and segment.length == settings.length
}

// Rounding leaves each of this many stations within the tolerance of a spacing from the one before,
// and they stop where the baseline has no room for another. No drawn baseline is longer than the
// limit here, but that smoothing doesn't lengthen one is only tested.
spec fn are_spaced(count: Size, baseline: Polyline, spacing: F64) -> Bool {
  if 0.0 <= baseline.length() <= 2e8 {
    count >= 1 and stop_in_time(count, baseline, spacing) and every number in 1..count {
      (F64(number) * spacing - F64(number - 1) * spacing - spacing).abs() <= spacing_tolerance
    }
  }
}

// On a ring, the last and the first are neighbours too, and are from a half to one and a half
// spacings apart.
spec fn stop_in_time(count: Size, baseline: Polyline, spacing: F64) -> Bool {
  last = F64(count - 1) * spacing
  next = F64(count) * spacing
  if baseline.is_ring() {
    (count == 1 or last + spacing / 2.0 <= baseline.length() + spacing_tolerance)
      and next + spacing / 2.0 > baseline.length() - spacing_tolerance
  } else {
    last <= baseline.length() + spacing_tolerance and next > baseline.length()
  }
}
