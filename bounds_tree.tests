import ./helpers { Cell, point }

test "a tree finds what looking at every box finds" (x: Cell, y: Cell, size: Cell) {
  // The counts are on each side of where a level is added.
  count = each(0, 1, 8, 9, 64, 65, 513)
  spiral = List.filled_by(count + 1, i => point(F64(i).cos(), F64(i).sin()) * (F64(i) / 80.0))
  boxes = List.filled_by(count, i => Bounds.around(spiral[i], spiral[i + 1]))
  area = Bounds.around(point(F64(x), F64(y)), point(F64(x + size), F64(y - size)))
  expected = List.filled_by(count, i => i).filter(i => boxes[i].overlaps(area))
  expect BoundsTree.new(boxes).overlapping(area) == expected
}
