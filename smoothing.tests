import ./helpers { Sketch, distance_to_line, is_near, line, point, sketched, walk }

fn smoothed(points: [Point], window: F64, longest_edge: F64 = 1e8) -> Polyline {
  drawn = Polyline.through(points) else panic("the test's line has a length")
  smooth(drawn, window, longest_edge) else panic("the test's line is longer than the window")
}

test "a straight line is unchanged, however unevenly it was drawn" {
  result = smoothed(line([(0.0, 7.0), (1.0, 7.0), (2.0, 7.0), (90.0, 7.0), (100.0, 7.0)]), 30.0)
  expect result.points.all(each_point => each_point.y == 7.0)
  expect result.length().is_near(100.0, 1e-9)
}

test "a corner is rounded, and the line outside its window is left alone" {
  result = smoothed(line([(-100.0, 0.0), (0.0, 0.0), (0.0, 100.0)]), 40.0)

  // Half of the window is on each arm, with its mean 10 from the corner.
  expect is_near(result.at(result.length() / 2.0).point, point(-5.0, 5.0))
  expect is_near(result.at(80.0).point, point(-20.0, 0.0))
  expect is_near(result.at(result.length() - 80.0).point, point(0.0, 20.0))
}

test "a shaky hand is evened out" {
  // The drawn edges are 17 degrees off the true line.
  shaky = List.filled_by(101, i => point(F64(i) * 10.0, if i % 2 == 0 { 0.0 } else { 3.0 }))
  result = smoothed(shaky, 200.0)
  for station in 0..1000 { expect result.at(F64(station)).heading.y.abs() < 0.031 }
}

test "a window that's far longer than the line straightens it" {
  result = smoothed(line([(0.0, 0.0), (10.0, 30.0), (40.0, 0.0)]), 1e8)
  expect result.points.all(each_point => each_point.y.abs() < 1e-9)
  expect result.length().is_near(40.0, 1e-9)
}

test "a tiny window on a long line needs few points" {
  expect smoothed(line([(0.0, 0.0), (1e7, 0.0), (1e7, 1e7)]), 0.01).points.size < 140
}

test "a bend is drawn with short edges, and the straight line beyond it with one" {
  corner = smoothed(line([(-900.0, 0.0), (0.0, 0.0), (0.0, 900.0)]), 400.0, longest_edge: 0.1)
  edges = List.filled_by(corner.points.size - 1, i => corner.stations[i + 1] - corner.stations[i])
  expect edges[0] > 690.0 and edges[edges.size - 1] > 690.0
  expect edges[1..edges.size - 1].all(edge => edge < 0.101)

  // The mean of a right angle's two arms follows a parabola.
  for place in corner.points.filter(place => place.x < 0.0 and place.y > 0.0) {
    expect ((-place.x).sqrt() + place.y.sqrt()).is_near(200.0.sqrt(), 1e-6)
  }
}

test "a ring is rounded where it was closed, like at its other corners" {
  square = line([(0.0, 0.0), (100.0, 0.0), (100.0, 100.0), (0.0, 100.0), (0.0, 0.0)])
  result = smoothed(square, 40.0)
  expect result.is_ring()
  expect is_near(result.at(0.0).point, point(5.0, 5.0))
  expect is_near(result.at(result.length() / 2.0).point, point(95.0, 95.0))
}

test "a ring inside its window shrinks to nothing" {
  ring =
    Polyline.through(line([(0.0, 0.0), (9.0, 0.0), (0.0, 9.0), (0.0, 0.0)])) else panic("a ring")
  expect smooth(ring, 1000.0, 1.0) is none
}

test "a ring that's only just longer than its window is kept" {
  square = line([(0.0, 0.0), (100.0, 0.0), (100.0, 100.0), (0.0, 100.0), (0.0, 0.0)])

  // The window leaves out a metre on each side of the far corner, whose mean is (99.75, 99.75).
  expected = (50.0 * 400.0 - 99.75 * 2.0) / 398.0
  expect is_near(smoothed(square, 398.0).at(0.0).point, point(expected, expected))
}

// The mean of 200 places in the window, each found by walking the drawn line.
fn plain_mean(points: [Point], length: F64, station: F64, window: F64) -> Point {
  var sum = point(0.0, 0.0)
  for i in 0..200 {
    at = station + window * ((F64(i) + 0.5) / 200.0 - 0.5)
    sum += if points[0] == points[points.size - 1] {
      walk(points, at.floor_mod(length))
    } else if at < 0.0 {
      points[0] * 2 - walk(points, -at)
    } else if at > length {
      points[points.size - 1] * 2 - walk(points, 2.0 * length - at)
    } else {
      walk(points, at)
    }
  }

  sum / 200
}

test "the result follows a plain moving average" (sketch: Sketch) {
  points = sketched(sketch)
  drawn = Polyline.through(points) else return
  result = smoothed(points, 15.0, longest_edge: each(1e8, 0.05))
  for i in 0..=40 {
    expected = plain_mean(points, drawn.length(), drawn.length() * F64(i) / 40.0, 15.0)
    expect distance_to_line(expected, result.points) < 0.001
  }
}

test "smoothing never lengthens a line, or takes it outside what was drawn" (sketch: Sketch) {
  points = sketched(sketch)
  drawn = Polyline.through(points) else return
  window = each(0.01, 15.0, 300.0, 1e8)
  if drawn.is_ring() and window >= drawn.length() { return }

  result = smoothed(points, window, longest_edge: each(1e8, 0.5))
  expect result.length() <= drawn.length() + 1e-6
  for toward in line([(1.0, 0.0), (1.0, 1.0), (0.0, 1.0), (-1.0, 1.0)]) {
    reaches = points.map(place => place.dot(toward))
    expect result.points.all(place => {
      reach = place.dot(toward)
      reaches.any(low => low <= reach + 1e-6) and reaches.any(high => high >= reach - 1e-6)
    })
  }
}
