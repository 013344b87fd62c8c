import ./helpers { Cell, Sketch, distance_to_line, is_near, line, point, sketched }

fn nearest_place(points: [Point], from: Point) -> Point {
  drawn = Polyline.through(points) else panic("it has two different points")
  EdgeIndex.new(drawn).nearest(from).place
}

test "the nearest place may be on an edge, at a corner or at an end" {
  bent = line([(0.0, 0.0), (10.0, 0.0), (10.0, 10.0)])
  expect nearest_place(bent, point(4.0, 3.0)) == point(4.0, 0.0)
  expect nearest_place(bent, point(8.0, 5.0)) == point(10.0, 5.0)
  expect nearest_place(bent, point(12.0, -3.0)) == point(10.0, 0.0)
  expect nearest_place(bent, point(-2.0, 3.0)) == point(0.0, 0.0)
  expect nearest_place(bent, point(9.0, 13.0)) == point(10.0, 10.0)
}

test "of two places that are equally near, the first is taken, however they round" {
  corner = each(point(0.0, 0.0), point(512_345.6, 6_543_210.9), point(-9.9e7, 9.9e7))
  angle = F64(each(0..12))
  (east, north) = (point(angle.cos(), angle.sin()), point(-angle.sin(), angle.cos()))
  bent = [corner + east * 90, corner, corner + north * 90]
  between = corner + (east + north) * 30
  expect is_near(nearest_place(bent, between), corner + east * 30)
  expect is_near(nearest_place(bent.reversed(), between), corner + north * 30)
}

test "a later place is taken if it's nearer by over a micrometre" {
  bent = line([(90.0, 0.0), (0.0, 0.0), (0.0, 90.0)])
  expect is_near(nearest_place(bent, point(30.0 - 2e-6, 30.0)), point(0.0, 30.0))
}

test "a corner that's just beside the nearest place isn't taken for a tie" {
  straight = line([(-50.0, 0.0), (-0.01, 0.0), (-0.005, 0.0), (50.0, 0.0)])
  expect is_near(nearest_place(straight, point(0.0, 100.0)), point(0.0, 0.0))

  ring = line([(0.01, 0.0), (500.0, 0.0), (0.0, 500.0), (-500.0, 0.0), (0.01, 0.0)])
  expect is_near(nearest_place(ring, point(0.0, 100.0)), point(0.0, 0.0))
}

// On the grid, the square of a distance to an edge is a fraction of whole numbers, so ties are
// exact.
fn first_nearest(cells: [(Cell, Cell)], x: Int, y: Int) -> Point {
  var nearest = point(0.0, 0.0), least = (1, 0)
  for i in 1..cells.size {
    ((from_x, from_y), (to_x, to_y)) = (cells[i - 1], cells[i])
    (east, north) = (to_x - from_x, to_y - from_y)
    whole = east * east + north * north
    if whole == 0 { continue }
    part = ((x - from_x) * east + (y - from_y) * north).clamp(0, whole)
    (place_x, place_y) = (from_x * whole + east * part, from_y * whole + north * part)
    square = ((place_x - x * whole).pow(2) + (place_y - y * whole).pow(2), whole * whole)
    if square.0 * least.1 < least.0 * square.1 {
      least = square
      nearest = point(F64(place_x), F64(place_y)) * 10 / F64(whole)
    }
  }

  nearest
}

test "the place is the one that exact geometry gives" (first: Sketch, second: Sketch) {
  cells = first + second
  if cells.all(cell => cell == cells[0]) { return }

  corner = each(point(0.0, 0.0), point(-9.9e7, 9.9e7))
  points = (sketched(first) + sketched(second)).map(place => corner + place)
  for x in -6..=6 {
    for y in -6..=6 {
      found = nearest_place(points, corner + point(F64(x), F64(y)) * 10)
      expect is_near(found, corner + first_nearest(cells, x, y))
    }
  }
}

test "a long line that winds past itself has no nearer place" (x: Cell, y: Cell) {
  spiral = List.filled_by(600, i => point((F64(i) / 9.0).cos(), (F64(i) / 9.0).sin()) * F64(i))
  from = point(F64(x), F64(y)) * 110
  found = nearest_place(spiral, from)
  expect distance_to_line(found, spiral) < 1e-9
  expect (found - from).length().is_near(distance_to_line(from, spiral), 1e-6)
}
