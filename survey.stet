// Surveyed shorelines. All that a restricted one lets out is distances along a segment, and the
// rough area in which to look for them.

part proofs/survey

import time { Date }
import ./bounds { Bounds }
import ./bounds_tree { BoundsTree }
import ./geometry { Point, largest_distance, touching }
import ./segment { Segment, Slant, Stretch, passes_what_covers, passes_what_it_touches }

// What's sealed can't be printed, traced, compared, encoded or passed to a port.
sealed Restricted

// The boxes are made from the points, so they're hidden along with them.
type Shoreline { points: List<Point>, edges: BoundsTree, area: Bounds } where points.size >= 2
  claim is_shoreline(@points) and @edges.boxes.size == @points.size - 1
  claim every edge, box in @edges.boxes {
    identical(box, Bounds.around(@points[edge], @points[edge + 1])) and @area.covers(box)
  }

// A shoreline that can only be measured. No code can read a stored function's arguments, so even
// revealing the seal doesn't reach the points.
type Gauge { distances_along: fn(Segment) -> List<F64>, area: Bounds }
  claim every segment: Segment {
    every distance in @distances_along(segment) {
      0.0 <= distance <= segment.length and segment.passes_through(@area)
    }
  }

// A seal can't be copied, so it's in a Frozen, which lets callers copy a Survey like any value.
type Access = open(Shoreline) | restricted(Frozen<Restricted<Gauge>>)

// One unbroken shoreline, as it was on one day.
pub type Survey { pub readonly date: Date, access: Access }

// The cases hold nothing, so that a message can't give away a point.
pub type SurveyError = too_few_points | point_off_map

SurveyError is Shown {
  fn text(self) -> Text {
    match self {
      :too_few_points => "a survey needs at least two points"
      :point_off_map => "a survey's coordinates must be within {largest_distance} metres of 0"
    }
  }
}

// A survey whose points may be passed on.
pub fn Survey.open(date: Date, points: [Point]) -> Survey fails SurveyError {
  claim fails == not is_shoreline(points)
  claim if succeeds { result.date == date and not result.is_restricted() }
  claim if succeeds { result.points() is some(kept) and identical(kept, points) }

  Survey { date, access: :open(Shoreline.through(points)) }
}

// A survey whose points can't be read back. It uses no ports, so it can't log or send them either.
pub fn Survey.restricted(date: Date, points: [Point]) -> Survey fails SurveyError uses nothing {
  claim fails == not is_shoreline(points)
  claim if succeeds { result.date == date and result.is_restricted() }

  // It keeps nothing but the date outside the seal.
  claim if succeeds { identical(result, Survey { date, access: result.access }) }

  // Restricting a survey makes no difference to what's measured.
  claim if succeeds {
    every segment: Segment {
      identical(result.distances_along(segment), Survey.open(date, points).distances_along(segment))
    }
  }

  shoreline = Shoreline.through(points)
  gauge = Gauge { area: shoreline.area, distances_along: Shoreline.distances_along(shoreline, _) }
  Survey { date, access: :restricted(Frozen.of(Restricted(gauge))) }
}

pub fn Survey.is_restricted(self) -> Bool { @access is :restricted(_) }

// Returns none if the survey is restricted.
pub fn Survey.points(self) -> List<Point>? {
  claim (result is none) == @is_restricted()

  match @access {
    :open(shoreline) => shoreline.points
    :restricted(_) => none
  }
}

// The whole squares of the map that the shoreline lies within.
internal fn Survey.area(self) -> Bounds {
  match @access {
    :open(shoreline) => shoreline.area
    :restricted(hidden) => (reveal hidden.value).area
  }
}

// The distances at which the shoreline meets the segment, nearest first.
internal fn Survey.distances_along(self, segment: Segment) -> List<F64> {
  claim every distance in result { 0.0 <= distance <= segment.length }
  claim result.is_empty() or segment.passes_through(@area())
  claim if @points() is some(points) { are_meetings(result, segment, points) }

  match @access {
    :open(shoreline) => shoreline.distances_along(segment)
    :restricted(hidden) => (reveal hidden.value).distances_along(segment)
  }
}

// The largest slant of the edges that touch the segment at that distance along it, if any do.
//
// A restricted survey gives none. A slant isn't a distance, and those of two edges that meet could
// fix the surveyed point between them.
internal fn Survey.slant_at(self, segment: Segment, distance: F64) -> Slant? {
  claim if @is_restricted() { result is none }
  claim if @points() is some(points) { is_largest_slant(result, segment, distance, points) }

  match @access {
    :open(shoreline) => shoreline.slant_at(segment, distance)
    :restricted(_) => none
  }
}

fn Shoreline.through(points: [Point]) -> Shoreline {
  claim fails == not is_shoreline(points)
  claim if succeeds { identical(result.points, points) }

  if points.size < 2 { fail SurveyError.too_few_points }
  if not points.all(point => point.is_on_map()) { fail SurveyError.point_off_map }

  edges = List.filled_by(points.size - 1, edge => Bounds.around(points[edge], points[edge + 1]))
  var area = edges[0].area()
  for done, edge in edges {
    invariant every earlier in edges[..done] { area.covers(earlier) }

    area = area.union(edge.area())
  }

  Shoreline { points: copy points, edges: BoundsTree.new(edges), area }
}

fn Shoreline.distances_along(self, segment: Segment) -> List<F64> {
  claim every distance in result { 0.0 <= distance <= segment.length }
  claim result.is_empty() or segment.passes_through(@area)
  claim are_meetings(result, segment, @points)

  contacts = @contacts(segment)
  stretches = joined(contacts)
  distances = stretches.flat_map(ends)
  prove every stretch in stretches {
    any distance in distances { distance == stretch.near }
  }

  prove every distance in distances {
    any stretch in stretches { distance == stretch.near or distance == stretch.far }
  }

  proof meets_at_ends(distances, stretches, contacts, segment, @points)
  distances
}

fn Shoreline.contacts(self, segment: Segment) -> List<Stretch> {
  claim result.is_empty() or segment.passes_through(@area)
  claim are_contacts(result, segment, @points)

  var contacts = List<Stretch>()
  nearby = @edges.along(segment)
  prove every edge in 0..@points.size - 1 {
    if is_nearby(segment, @points, edge) and contact_with(segment, @points, edge) is not none {
      nearby.has(edge)
    }
  } by {
    passes_what_it_touches(segment, @points[edge], @points[edge + 1])
  }

  prove every edge in nearby { segment.passes_through(@area) } by {
    passes_what_covers(segment, @edges.boxes[edge], @area)
  }

  for done, edge in nearby {
    invariant every contact in contacts { is_contact(contact, segment, @points) }
    invariant every other in nearby[..done] { is_found(other, contacts, segment, @points) }

    (a, b) = (@points[edge], @points[edge + 1])
    if segment.contact(a, b, :shoreline) is some(contact) { contacts.push(contact) }
  }

  contacts
}

fn Shoreline.slant_at(self, segment: Segment, distance: F64) -> Slant? {
  claim is_largest_slant(result, segment, distance, @points)

  nearby = @edges.along(segment)
  prove every edge in 0..@points.size - 1 {
    if is_edge_at(segment, distance, @points, edge) { nearby.has(edge) }
  } by {
    passes_what_it_touches(segment, @points[edge], @points[edge + 1])
  }

  var largest: Slant? = none
  for done, edge in nearby {
    invariant if largest is some(slant) { is_a_slant(slant, segment, distance, @points) }
    invariant every other in nearby[..done] {
      is_no_less(largest, segment, distance, @points, other)
    }

    (a, b) = (@points[edge], @points[edge + 1])
    contact = segment.contact(a, b, :shoreline) else continue
    if a != b and contact.near - touching <= distance <= contact.far + touching {
      slant: Slant = segment.slant_to(a, b)
      largest = max(largest else slant, slant)
    }
  }

  largest
}

// Joins the contacts that touch into stretches, so that a point that two edges share is counted
// once.
fn joined(contacts: [Stretch]) -> List<Stretch> {
  proved require every contact in contacts { contact.near >= 0.0 and contact.far >= 0.0 }

  claim every stretch in result { is_made_from(stretch, contacts) }
  claim every contact in contacts { starts_or_continues(contact, result, contacts) }

  var stretches = List<Stretch>()
  in_order = contacts.sorted_by(contact => contact.near)
  for done, contact in in_order {
    invariant every stretch in stretches { is_made_from(stretch, in_order[..done]) }
    invariant every earlier in in_order[..done] {
      starts_or_continues(earlier, stretches, contacts)
    }

    if edit stretches.last() is some(last) and contact.near <= last.far + touching {
      last.far = max(last.far, contact.far)
    } else {
      stretches.push(contact)
    }
  }

  stretches
}

fn ends(stretch: Stretch) -> List<F64> {
  if stretch.far - stretch.near > touching { [stretch.near, stretch.far] } else { [stretch.near] }
}

pub spec fn is_shoreline(points: [Point]) -> Bool {
  points.size >= 2 and every point in points { point.x.abs() <= 1e8 and point.y.abs() <= 1e8 }
}

// Each distance is where the segment meets an edge of the line, and each edge that it meets is
// listed, unless that carries on from a nearer meeting.
pub spec fn are_meetings(distances: [F64], segment: Segment, points: [Point]) -> Bool {
  (every distance in distances {
    any edge in 0..points.size - 1 {
      contact_with(segment, points, edge) is some(contact)
        and (distance == contact.near or distance == contact.far)
    }
  })
    and every edge in 0..points.size - 1 {
      if is_nearby(segment, points, edge) and contact_with(segment, points, edge) is some(contact) {
        (any distance in distances { distance == contact.near })
          or any other in 0..points.size - 1 {
            contact_with(segment, points, other) is some(nearer) and contact.continues(nearer)
          }
      }
    }
}

// It's the slant of an edge that's at that distance, and no other's is larger. It's none just when
// there's no such edge.
pub spec fn is_largest_slant(
  slant: Slant?,
  segment: Segment,
  distance: F64,
  points: [Point],
) -> Bool {
  (if slant is some(largest) { is_a_slant(largest, segment, distance, points) })
    and every edge in 0..points.size - 1 { is_no_less(slant, segment, distance, points, edge) }
}

pub spec fn is_a_slant(slant: F64, segment: Segment, distance: F64, points: [Point]) -> Bool {
  any edge in 0..points.size - 1 {
    is_edge_at(segment, distance, points, edge)
      and slant == segment.slant_to(points[edge], points[edge + 1])
  }
}

pub spec fn is_no_less(
  slant: Slant?,
  segment: Segment,
  distance: F64,
  points: [Point],
  edge: Int,
) -> Bool {
  if is_edge_at(segment, distance, points, edge) {
    slant is some(largest) and segment.slant_to(points[edge], points[edge + 1]) <= largest
  }
}

// It joins two different points, and meets the segment within a micrometre of that distance.
pub spec fn is_edge_at(segment: Segment, distance: F64, points: [Point], edge: Int) -> Bool {
  is_nearby(segment, points, edge)
    and points[edge] != points[edge + 1]
    and contact_with(segment, points, edge) is some(contact)
    and contact.near - 1e-6 <= distance <= contact.far + 1e-6
}

pub spec fn contact_with(segment: Segment, points: [Point], edge: Int) -> Stretch? {
  if 0 <= edge < points.size - 1 {
    segment.contact(points[edge], points[edge + 1], :shoreline)
  } else {
    none
  }
}

pub spec fn is_nearby(segment: Segment, points: [Point], edge: Int) -> Bool {
  is_shoreline(points)
    and 0 <= edge < points.size - 1
    and Bounds.around(points[edge], points[edge + 1]).overlaps(segment.bounds())
}
