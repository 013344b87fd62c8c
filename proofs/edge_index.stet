// The edges that the tree leaves out are farther away than one that it gives.

part of edge_index

proof fn gives_the_nearest(index: EdgeIndex, nearby: [Size], point: Point) {
  require index.is_measurable_from(point), point.is_finite(), index.points.size >= 2
  require every edge, box in index.edges.boxes {
    nearby.has(edge) or is_outdone(box, index.edges.boxes, point)
  }

  claim any nearest in nearby {
    nearest < index.points.size - 1 and every edge in 0..index.points.size - 1 {
      index.approach(nearest, point).distance <= index.approach(edge, point).distance
    }
  }

  prove every edge, box in index.edges.boxes {
    distance = index.approach(edge, point).distance
    box.least_distance(point) <= distance <= box.greatest_distance(point) + touching
  } by {
    is_within_box(index, edge, point)
  }

  nearest = nearest_before(index, index.points.size - 1, point)
  prove not is_outdone(index.edges.boxes[nearest], index.edges.boxes, point)
  prove nearby.has(nearest)
}

spec fn nearest_before(index: EdgeIndex, end: Int, point: Point) -> Int {
  require index.is_measurable_from(point), 1 <= end <= index.points.size - 1

  claim 0 <= result < end and every edge in 0..end {
    index.approach(result, point).distance <= index.approach(edge, point).distance
  }

  if end == 1 { return 0 }
  best = nearest_before(index, end - 1, point)
  if index.approach(end - 1, point).distance < index.approach(best, point).distance {
    end - 1
  } else {
    best
  }
}

proof fn is_within_box(index: EdgeIndex, edge: Size, point: Point) {
  require index.is_measurable_from(point), point.is_finite(), edge < index.points.size - 1

  spec box = index.edges.boxes[edge]
  spec distance = index.approach(edge, point).distance

  claim box.least_distance(point) <= distance <= box.greatest_distance(point) + touching

  (start, end) = (index.points[edge], index.points[edge + 1])
  share = (point - start).dot(end - start) / (end - start).dot(end - start)
  stays_in_box(start, end, share.clamp(0.0, 1.0))
  holds_at_distance(box, index.approach(edge, point).place, point)
}

proof fn stays_in_box(a: Point, b: Point, share: F64) {
  require a.is_on_map(), b.is_on_map(), 0.0 <= share <= 1.0

  claim Bounds.around(a, b).holds(a + (b - a) * share)
}
