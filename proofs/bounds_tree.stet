// A box that's left out with its group would have been left out by itself.

part of bounds_tree

proof fn outdone_with_group(index: Size, boxes: [Bounds], groups: [Bounds], point: Point) {
  require index < boxes.size, are_grouped(boxes, groups), point.is_finite()

  claim if is_outdone(groups[index / group_size], groups, point) {
    is_outdone(boxes[index], boxes, point)
  }

  group = groups[index / group_size]
  covers_at_distance(group, boxes[index], point)
  if groups.find_where(
    other => other.greatest_distance(point) + touching < group.least_distance(point)
  ) is some(nearer) {
    covers_at_distance(groups[nearer], boxes[nearer * group_size], point)
    touching_keeps_order(
      boxes[nearer * group_size].greatest_distance(point),
      groups[nearer].greatest_distance(point),
    )
  }
}
