import ./helpers { is_near, line, point }

fn bent_line() -> Polyline {
  Polyline.through(line([(0.0, 0.0), (3.0, 4.0), (3.0, 14.0)])) else panic("it has three points")
}

test "a line is measured along its edges" {
  expect bent_line().stations == [0.0, 5.0, 15.0]
  expect bent_line().length() == 15.0
}

test "a station gives a point and a heading" {
  expect is_near(bent_line().at(2.5).point, point(1.5, 2.0))
  expect is_near(bent_line().at(2.5).heading, point(0.6, 0.8))
  expect bent_line().at(5.0) == Tangent { point: point(3.0, 4.0), heading: point(0.0, 1.0) }
  expect bent_line().at(15.0) == Tangent { point: point(3.0, 14.0), heading: point(0.0, 1.0) }
}

test "repeated points are left out" {
  drawn = line([(0.0, 0.0), (0.0, 0.0), (1.0, 0.0), (1.0, 1e-9), (2.0, 0.0)])
  expect Polyline.through(drawn)?.points == line([(0.0, 0.0), (1.0, 0.0), (2.0, 0.0)])
}

test "a line needs two different points" {
  expect Polyline.through([]) is none
  expect Polyline.through(line([(1.0, 2.0)])) is none
  expect Polyline.through(line([(1.0, 2.0), (1.0, 2.0)])) is none
}

test "a mean weighs each edge by its length" {
  expect is_near(bent_line().mean_between(6.0, 8.0), point(3.0, 6.0))
  expect is_near(bent_line().mean_between(0.0, 15.0), point(2.5, 20.0 / 3.0))
}
