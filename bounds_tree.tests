import ./helpers { Cell, point }

test "a tree finds what looking at every box finds" (x: Cell, y: Cell, size: Cell, turn: Cell) {
  // The counts are on each side of where a level is added.
  count = each(0, 1, 8, 9, 64, 65, 513)
  spiral = List.filled_by(count + 1, i => point(F64(i).cos(), F64(i).sin()) * (F64(i) / 80.0))
  boxes = List.filled_by(count, i => Bounds.around(spiral[i], spiral[i + 1]))
  direction = point(F64(turn).cos(), F64(turn).sin())
  segment = Segment { origin: point(F64(x), F64(y)), direction, length: F64(size + 6) }
  expected = List.filled_by(count, i => i).filter(i => segment.passes_through(boxes[i]))
  expect BoundsTree.new(boxes).along(segment) == expected
}

test "a tree leaves out just the boxes that are wholly farther than another" (x: Cell, y: Cell) {
  count = each(0, 1, 8, 9, 64, 65, 513)
  spiral = List.filled_by(count + 1, i => point(F64(i).cos(), F64(i).sin()) * (F64(i) / 80.0))
  boxes = List.filled_by(count, i => Bounds.around(spiral[i], spiral[i + 1]))
  place = point(F64(x), F64(y))
  expected = List.filled_by(count, i => i).filter(i => {
    boxes.all(other => boxes[i].least_distance(place) <= other.greatest_distance(place) + 1e-6)
  })

  expect BoundsTree.new(boxes).around(place) == expected
}
