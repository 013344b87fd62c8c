import ./helpers { point }

test "boxes overlap if what they hold touches" {
  box = Bounds.around(point(0.0, 0.0), point(1.0, 1.0))
  expect box.overlaps(Bounds.around(point(1.000001, 1.0), point(2.0, 2.0)))
  expect not box.overlaps(Bounds.around(point(1.001, 1.0), point(2.0, 2.0)))
}
