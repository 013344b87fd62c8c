// Bounding boxes, and a tree of them that finds the few which matter without looking at the rest.

import ./geometry { Point, touching }

// A box is a little larger than what it holds, so that it covers whatever only touches that.
const margin = 4.0 * touching

const group_size = 8

pub data Bounds { west: F64, south: F64, east: F64, north: F64 }
  where west <= east and south <= north

pub fn Bounds.around(a: Point, b: Point) -> Bounds {
  require not a.has_nan(), not b.has_nan()

  claim never panics

  Bounds {
    west: min(a.x, b.x) - margin,
    south: min(a.y, b.y) - margin,
    east: max(a.x, b.x) + margin,
    north: max(a.y, b.y) + margin,
  }
}

pub fn Bounds.overlaps(self, other: Bounds) -> Bool {
  @west <= other.east and other.west <= @east and @south <= other.north and other.south <= @north
}

pub spec fn Bounds.covers(self, other: Bounds) -> Bool {
  @west <= other.west and other.east <= @east and @south <= other.south and other.north <= @north
}

pub spec fn is_between(a: F64, middle: F64, b: F64) -> Bool { a <= middle <= b or b <= middle <= a }

pub proof fn covers_what_is_between(a: Point, middle: Point, b: Point) {
  require is_between(a.x, middle.x, b.x), is_between(a.y, middle.y, b.y)

  claim Bounds.around(a, b).covers(Bounds.around(a, middle))

  margin_keeps_order(min(a.x, b.x), min(a.x, middle.x))
  margin_keeps_order(min(a.y, b.y), min(a.y, middle.y))
  margin_keeps_order(max(a.x, middle.x), max(a.x, b.x))
  margin_keeps_order(max(a.y, middle.y), max(a.y, b.y))
}

proof fn margin_keeps_order(low: F64, high: F64) {
  claim if low <= high {
    low - margin <= high - margin and low + margin <= high + margin
  }
}

fn Bounds.union(self, other: Bounds) -> Bounds {
  Bounds {
    west: min(@west, other.west),
    south: min(@south, other.south),
    east: max(@east, other.east),
    north: max(@north, other.north),
  }
}

// Each level above the first has one box for every `group_size` boxes in a row of the level below.
// That needs no sorting, because things that are in a row along a line are near each other.
pub type BoundsTree { pub readonly boxes: List<Bounds>, groups: Box<BoundsTree>? }
  claim if @groups is some(above) {
    are_grouped(@boxes, above.boxes)
  } else {
    @boxes.size <= group_size
  }

spec fn are_grouped(boxes: [Bounds], groups: [Bounds]) -> Bool {
  every index in 0..boxes.size {
    index / group_size < groups.size and groups[index / group_size].covers(boxes[index])
  }
}

pub fn BoundsTree.new(take boxes: List<Bounds>) -> BoundsTree {
  claim identical(result.boxes, old boxes)
  decreases boxes.size

  if boxes.size <= group_size { return BoundsTree { boxes, groups: none } }

  var groups = List<Bounds>()
  for index, box in boxes {
    invariant groups.size == (index + group_size - 1) / group_size
    invariant are_grouped(boxes[..index], groups)

    if index % group_size == 0 {
      groups.push(box)
    } else {
      groups[index / group_size] = groups[index / group_size].union(box)
    }
  }

  BoundsTree { boxes, groups: Box.of(BoundsTree.new(groups)) }
}

// The positions of the boxes that overlap the area, in order.
pub fn BoundsTree.overlapping(self, area: Bounds) -> List<Size> {
  claim every index, box in @boxes {
    if box.overlaps(area) { result.has(index) }
  }

  groups: List<Size> = if @groups is some(above) { above.overlapping(area) } else { [0] }
  var found = List<Size>()
  for done, group in groups {
    invariant every index, box in @boxes {
      if box.overlaps(area) and groups[..done].has(index / group_size) { found.has(index) }
    }

    for index in group * group_size..min((group + 1) * group_size, @boxes.size) {
      if @boxes[index].overlaps(area) { found.push(index) }
    }
  }

  found
}
