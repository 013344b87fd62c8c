// Finds the nearest place on a line, without trying every edge.

import ./bounds { Bounds }
import ./bounds_tree { BoundsTree }
import ./geometry { Point, touching }
import ./polyline { Polyline }

// Edge i runs from point i to the next.
pub type EdgeIndex { points: [Point], edges: BoundsTree }

// The place on one edge that's nearest to a point, and how far away that is.
pub data Approach { edge: Size, place: Point, distance: F64 }

pub fn EdgeIndex.new(line: Polyline) -> EdgeIndex {
  points = line.points[..]
  edges = List.filled_by(points.size - 1, edge => Bounds.around(points[edge], points[edge + 1]))
  EdgeIndex { points, edges: BoundsTree.new(edges) }
}

// If several places are equally near, to within a micrometre, this is the first along the line.
pub fn EdgeIndex.nearest(self, point: Point) -> Approach {
  approaches = @edges.around(point).map(edge => @approach(edge, point))
  best = approaches.min_by(approach => approach.distance) else panic("a line has an edge")
  ties = approaches.filter(approach => approach.distance <= best.distance + touching)

  // From 100 m away, a corner that's a centimetre short of the nearest place is within a micrometre
  // of being as near. It's only on the way there, so it doesn't count.
  ties.first_where(tie => not ties.any(other => @leads_to(tie, other))) else best
}

fn EdgeIndex.approach(self, edge: Size, point: Point) -> Approach {
  start = @points[edge]
  span = @points[edge + 1] - start
  share = (point - start).dot(span) / span.dot(span)
  place = start + span * share.clamp(0.0, 1.0)
  Approach { edge, place, distance: (place - point).length() }
}

// Whether one place is an end of the other's edge, and that edge comes nearer.
fn EdgeIndex.leads_to(self, one: Approach, other: Approach) -> Bool {
  other.distance < one.distance
    and @points[other.edge..other.edge + 2].any(end => (end - one.place).length() <= touching)
}
