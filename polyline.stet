// A line of straight edges, which can be measured along.

import ./geometry { Point, touching }

// A station is a distance along the line from its start. There's one for each point.
pub type Polyline { pub readonly points: List<Point>, pub readonly stations: List<F64> }
  where points.size >= 2 and stations.size == points.size

// A place on a line, and the unit vector along the line there.
pub data Tangent { point: Point, heading: Point }

// Leaves out each point that touches the one before, since an edge between them would have no
// direction. Returns none if that leaves fewer than two.
pub fn Polyline.through(points: [Point]) -> Polyline? {
  var previous = try points.first(), station = 0.0, excess = 0.0
  var kept: List<Point> = [previous], stations: List<F64> = [station]
  for point in points[1..] {
    step = (point - previous).length()
    if step <= touching { continue }

    // What rounding adds to one station is taken off the next. Even steps all round the same way,
    // so a plain sum would drift by millimetres over a million of them.
    corrected = step - excess
    next = station + corrected
    excess = (next - station) - corrected
    station = next
    previous = point
    kept.push(point)
    stations.push(station)
  }

  if kept.size < 2 { return none }
  Polyline { points: kept, stations }
}

pub fn Polyline.length(self) -> F64 { @stations[@stations.size - 1] }

pub fn Polyline.is_ring(self) -> Bool {
  (@points[@points.size - 1] - @points[0]).length() <= touching
}

// At a corner, the heading is that of the edge which leaves it.
pub fn Polyline.at(self, station: F64) -> Tangent {
  edge = @edge_at(station)
  span = @points[edge + 1] - @points[edge]
  heading = span / span.length()
  Tangent { point: @points[edge] + heading * (station - @stations[edge]), heading }
}

// The centre of gravity of the line between two stations. It goes by length, so it doesn't matter
// how closely the points were drawn.
pub fn Polyline.mean_between(self, from: F64, to: F64) -> Point {
  require from < to

  // The sum is of offsets from the start, since map coordinates are large enough to lose digits.
  start = @at(from).point
  var sum = Point { x: 0.0, y: 0.0 }, previous = sum, station = from
  for corner in @edge_at(from) + 1..=@edge_at(to) {
    offset = @points[corner] - start
    sum += (previous + offset) / 2 * (@stations[corner] - station)
    previous = offset
    station = @stations[corner]
  }

  sum += (previous + (@at(to).point - start)) / 2 * (to - station)
  start + sum / (to - from)
}

// A station that's off an end of the line belongs to the edge at that end.
fn Polyline.edge_at(self, station: F64) -> Int {
  @stations[1..@stations.size - 1].partition_point(corner => corner <= station)
}
