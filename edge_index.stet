// Finds the nearest place on a line, without trying every edge.

part proofs/edge_index

import ./bounds { Bounds, holds_at_distance }
import ./bounds_tree { BoundsTree, is_outdone }
import ./geometry { Point, touching, touching_keeps_order }
import ./polyline { Polyline }

// Edge i runs from point i to the next.
pub type EdgeIndex { points: [Point], edges: BoundsTree }
  claim @edges.boxes.size == @points.size - 1
  claim every point in @points { not point.has_nan() }
  claim every edge, box in @edges.boxes {
    identical(box, Bounds.around(@points[edge], @points[edge + 1]))
  }

// The place on one edge that's nearest to a point, and how far away that is.
pub data Approach { edge: Size, place: Point, distance: F64 }

pub fn EdgeIndex.new(line: Polyline) -> EdgeIndex {
  claim identical(result.points, line.points)

  points = line.points[..]
  edges = List.filled_by(points.size - 1, edge => Bounds.around(points[edge], points[edge + 1]))
  EdgeIndex { points, edges: BoundsTree.new(edges) }
}

// If several places are equally near, to within a micrometre, this is the first along the line.
pub fn EdgeIndex.nearest(self, point: Point) -> Approach {
  proved require point.is_finite()

  claim result.edge < @points.size - 1 and identical(result, @approach(result.edge, point))
  claim if @is_measurable_from(point) {
    every edge in 0..@points.size - 1 {
      result.distance <= @approach(edge, point).distance + touching
    }
  }

  nearby = @edges.around(point)
  approaches = nearby.map(edge => @approach(edge, point))
  best = approaches.min_by(approach => approach.distance) else panic("a line has an edge")
  prove if @is_measurable_from(point) {
    every edge in 0..@points.size - 1 { best.distance <= @approach(edge, point).distance }
  } by {
    gives_the_nearest(self, nearby, point)
  }

  prove every edge in 0..@points.size - 1 {
    if @is_measurable_from(point) {
      best.distance <= best.distance + touching <= @approach(edge, point).distance + touching
    }
  } by {
    touching_keeps_order(best.distance, @approach(edge, point).distance)
  }

  ties = approaches.filter(approach => approach.distance <= best.distance + touching)

  // From 100 m away, a corner that's a centimetre short of the nearest place is within a micrometre
  // of being as near. It's only on the way there, so it doesn't count.
  ties.first_where(tie => not ties.any(other => @leads_to(tie, other))) else best
}

fn EdgeIndex.approach(self, edge: Size, point: Point) -> Approach {
  start = @points[edge]
  span = @points[edge + 1] - start
  share = (point - start).dot(span) / span.dot(span)
  place = start + span * share.clamp(0.0, 1.0)
  Approach { edge, place, distance: (place - point).length() }
}

// Whether one place is an end of the other's edge, and that edge comes nearer.
fn EdgeIndex.leads_to(self, one: Approach, other: Approach) -> Bool {
  other.distance < one.distance
    and @points[other.edge..other.edge + 2].any(end => (end - one.place).length() <= touching)
}

// The line is on the map, and each edge's distance from the point is a number.
spec fn EdgeIndex.is_measurable_from(self, point: Point) -> Bool {
  (every corner in @points { corner.is_on_map() })
    and every edge in 0..@points.size - 1 { @approach(edge, point).distance >= 0.0 }
}
