// A tree of boxes, which finds the few that matter without looking at the rest.

part proofs/bounds_tree

import ./bounds { Bounds, covers_at_distance }
import ./geometry { Point, touching, touching_keeps_order }
import ./segment { Segment, passes_what_covers }

const group_size = 8

// Each level above the first has one box for every `group_size` boxes in a row of the level below.
// That needs no sorting, because things that are in a row along a line are near each other.
pub type BoundsTree { pub readonly boxes: List<Bounds>, groups: Box<BoundsTree>? }
  claim if @groups is some(above) {
    are_grouped(@boxes, above.boxes)
  } else {
    @boxes.size <= group_size
  }

spec fn are_grouped(boxes: [Bounds], groups: [Bounds]) -> Bool {
  groups.size == (boxes.size + group_size - 1) / group_size and every index in 0..boxes.size {
    index / group_size < groups.size and groups[index / group_size].covers(boxes[index])
  }
}

pub spec fn is_rising(indexes: [Size]) -> Bool {
  every later in 0..indexes.size {
    every earlier in 0..later { indexes[earlier] < indexes[later] }
  }
}

pub fn BoundsTree.new(take boxes: List<Bounds>) -> BoundsTree {
  claim identical(result.boxes, old boxes)
  decreases boxes.size

  if boxes.size <= group_size { return BoundsTree { boxes, groups: none } }

  var groups = List<Bounds>()
  for index, box in boxes {
    invariant are_grouped(boxes[..index], groups)

    if index % group_size == 0 {
      groups.push(box)
    } else {
      groups[index / group_size] = groups[index / group_size].union(box)
    }
  }

  BoundsTree { boxes, groups: Box.of(BoundsTree.new(groups)) }
}

// The indexes of the boxes that the segment passes through, in order.
pub fn BoundsTree.along(self, segment: Segment) -> List<Size> {
  claim is_rising(result)
  claim every index in result {
    index < @boxes.size and segment.passes_through(@boxes[index])
  }

  claim every index, box in @boxes {
    if segment.passes_through(box) { result.has(index) }
  }

  groups: List<Size> = if @groups is some(above) { above.along(segment) } else { [0] }
  prove every index, box in @boxes {
    if segment.passes_through(box) { groups.has(index / group_size) }
  } by {
    if @groups is some(above) {
      passes_what_covers(segment, box, above.boxes[index / group_size])
    }
  }

  var found = List<Size>()
  for done, group in groups {
    invariant every index, box in @boxes {
      if segment.passes_through(box) and groups[..done].has(index / group_size) { found.has(index) }
    }

    for index in group * group_size..min((group + 1) * group_size, @boxes.size) {
      if segment.passes_through(@boxes[index]) { found.push(index) }
    }
  }

  found
}

// The indexes of the boxes that may hold what's nearest to the point, or is as near to within a
// micrometre, in order. A box is left out if all of some other box is nearer than that.
pub fn BoundsTree.around(self, point: Point) -> List<Size> {
  proved require point.is_finite()

  claim every index in result { index < @boxes.size }
  claim every index, box in @boxes { result.has(index) or is_outdone(box, @boxes, point) }

  groups: List<Size> = if @groups is some(above) { above.around(point) } else { [0] }
  prove every index, box in @boxes {
    groups.has(index / group_size) or is_outdone(box, @boxes, point)
  } by {
    if @groups is some(above) { outdone_with_group(index, @boxes, above.boxes, point) }
  }

  var members = List<Size>()
  for done, group in groups {
    invariant every index in 0..@boxes.size {
      if groups[..done].has(index / group_size) { members.has(index) }
    }

    for index in group * group_size..min((group + 1) * group_size, @boxes.size) {
      members.push(index)
    }
  }

  closest = members.min_by(index => @boxes[index].greatest_distance(point)) else return []
  reach = @boxes[closest].greatest_distance(point)
  members.filter(index => not reach + touching < @boxes[index].least_distance(point))
}

// All of some box is nearer to the point than any of this one, by over a micrometre.
pub spec fn is_outdone(box: Bounds, boxes: [Bounds], point: Point) -> Bool {
  any other in boxes {
    other.greatest_distance(point) + touching < box.least_distance(point)
  }
}
