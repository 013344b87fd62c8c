// Surveyed shorelines. All that a restricted one lets out is distances along a segment.

import time { Date }
import ./bounds { Bounds, BoundsTree }
import ./geometry { Point, largest_distance, touching }
import ./segment { Segment, Stretch }

// What's sealed can't be printed, traced, compared, encoded or passed to a port.
sealed Restricted

// The boxes are made from the points, so they're hidden along with them.
type Shoreline { points: List<Point>, edges: BoundsTree } where points.size >= 2

// A shoreline that can only be measured. No code can read a stored function's arguments, so even
// revealing the seal doesn't reach the points.
type Gauge { distances_along: fn(Segment) -> List<F64> }
  claim every segment: Segment {
    every distance in @distances_along(segment) { 0.0 <= distance <= segment.length }
  }

// A seal can't be copied, so it's in a Frozen, which lets callers copy a Survey like any value.
type Access = open(Shoreline) | restricted(Frozen<Restricted<Gauge>>)

// One unbroken shoreline, as it was on one day.
pub type Survey { pub readonly date: Date, access: Access }

// The cases hold nothing, so that a message can't give away a point.
pub type SurveyError = too_few_points | point_off_map

SurveyError is Shown {
  fn text(self) -> Text {
    match self {
      :too_few_points => "a survey needs at least two points"
      :point_off_map => "a survey's coordinates must be within {largest_distance} metres of 0"
    }
  }
}

// A survey whose points may be passed on.
pub fn Survey.open(date: Date, points: [Point]) -> Survey fails SurveyError {
  claim fails == not is_shoreline(points)
  claim if succeeds { result.date == date and not result.is_restricted() }
  claim if succeeds { result.points() is some(kept) and identical(kept, points) }

  Survey { date, access: :open(Shoreline.through(points)) }
}

// A survey whose points can't be read back.
pub fn Survey.restricted(date: Date, points: [Point]) -> Survey fails SurveyError {
  claim fails == not is_shoreline(points)
  claim if succeeds { result.date == date and result.is_restricted() }

  // It keeps nothing but the date outside the seal.
  claim if succeeds { identical(result, Survey { date, access: result.access }) }

  // Restricting a survey makes no difference to what's measured.
  claim if succeeds {
    every segment: Segment {
      identical(result.distances_along(segment), Survey.open(date, points).distances_along(segment))
    }
  }

  gauge = Gauge { distances_along: Shoreline.distances_along(Shoreline.through(points), _) }
  Survey { date, access: :restricted(Frozen.of(Restricted(gauge))) }
}

pub fn Survey.is_restricted(self) -> Bool { @access is :restricted(_) }

// Returns none if the survey is restricted.
pub fn Survey.points(self) -> List<Point>? {
  claim (result is none) == @is_restricted()

  match @access {
    :open(shoreline) => shoreline.points
    :restricted(_) => none
  }
}

// The distances at which the shoreline meets the segment, nearest first.
internal fn Survey.distances_along(self, segment: Segment) -> List<F64> {
  claim every distance in result { 0.0 <= distance <= segment.length }

  match @access {
    :open(shoreline) => shoreline.distances_along(segment)
    :restricted(hidden) => (reveal hidden.value).distances_along(segment)
  }
}

fn Shoreline.through(points: [Point]) -> Shoreline {
  if points.size < 2 { fail SurveyError.too_few_points }
  if not points.all(point => point.is_on_map()) { fail SurveyError.point_off_map }

  edges = List.filled_by(points.size - 1, edge => Bounds.around(points[edge], points[edge + 1]))
  Shoreline { points: copy points, edges: BoundsTree.new(edges) }
}

fn Shoreline.distances_along(self, segment: Segment) -> List<F64> {
  claim every distance in result { 0.0 <= distance <= segment.length }

  var contacts = List<Stretch>()
  for edge in @edges.overlapping(segment.bounds()) {
    invariant every contact in contacts { segment.holds(contact) }

    if segment.contact(@points[edge], @points[edge + 1]) is some(contact) { contacts.push(contact) }
  }

  joined(contacts).flat_map(ends)
}

// Joins the stretches that touch, so that a point that two edges share is counted once.
fn joined(stretches: [Stretch]) -> List<Stretch> {
  claim every segment: Segment {
    if (every stretch in stretches { segment.holds(stretch) }) {
      every stretch in result { segment.holds(stretch) }
    }
  }

  var separate = List<Stretch>()
  for stretch in stretches.sorted_by(stretch => stretch.near) {
    if edit separate.last() is some(last) and stretch.near <= last.far + touching {
      last.far = max(last.far, stretch.far)
    } else {
      separate.push(stretch)
    }
  }

  separate
}

fn ends(stretch: Stretch) -> List<F64> {
  if stretch.far - stretch.near > touching { [stretch.near, stretch.far] } else { [stretch.near] }
}

pub spec fn is_shoreline(points: [Point]) -> Bool {
  points.size >= 2 and every point in points { point.x.abs() <= 1e8 and point.y.abs() <= 1e8 }
}
