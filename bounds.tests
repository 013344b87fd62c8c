import ./helpers { point }

test "boxes overlap if what they hold touches" {
  box = Bounds.around(point(0.0, 0.0), point(1.0, 1.0))
  expect box.overlaps(Bounds.around(point(1.000001, 1.0), point(2.0, 2.0)))
  expect not box.overlaps(Bounds.around(point(1.001, 1.0), point(2.0, 2.0)))
}

test "what's in a box is between its least and greatest distances from a point" {
  box = Bounds { west: 3.0, south: 4.0, east: 5.0, north: 12.0 }
  expect box.least_distance(point(0.0, 0.0)) == 5.0
  expect box.greatest_distance(point(0.0, 0.0)) == 13.0
  expect box.least_distance(point(4.0, 15.0)) == 3.0
  expect box.least_distance(point(3.5, 5.0)) == 0.0
  expect box.greatest_distance(point(6.0, 8.0)) == 5.0
}
