// Bounding boxes, and a tree of them that finds the few which matter without looking at the rest.

import ./geometry { Point, touching }

// A box is a little larger than what it holds, so that it covers whatever only touches that.
const margin = 4.0 * touching

const group_size = 8

pub data Bounds { west: F64, south: F64, east: F64, north: F64 }
  where west <= east and south <= north

pub fn Bounds.around(a: Point, b: Point) -> Bounds {
  Bounds {
    west: min(a.x, b.x) - margin,
    south: min(a.y, b.y) - margin,
    east: max(a.x, b.x) + margin,
    north: max(a.y, b.y) + margin,
  }
}

pub fn Bounds.overlaps(self, other: Bounds) -> Bool {
  @west <= other.east and other.west <= @east and @south <= other.north and other.south <= @north
}

fn Bounds.union(self, other: Bounds) -> Bounds {
  Bounds {
    west: min(@west, other.west),
    south: min(@south, other.south),
    east: max(@east, other.east),
    north: max(@north, other.north),
  }
}

// Each level above the first has one box for every `group_size` boxes in a row of the level below.
// That needs no sorting, because things that are in a row along a line are near each other.
pub type BoundsTree { pub readonly boxes: List<Bounds>, groups: Box<BoundsTree>? }

pub fn BoundsTree.new(take boxes: List<Bounds>) -> BoundsTree {
  if boxes.size <= group_size { return BoundsTree { boxes, groups: none } }

  var groups = List<Bounds>()
  for index, box in boxes {
    if index % group_size == 0 {
      groups.push(box)
    } else {
      groups[index / group_size] = groups[index / group_size].union(box)
    }
  }

  BoundsTree { boxes, groups: Box.of(BoundsTree.new(groups)) }
}

// The positions of the boxes that overlap the area, in order.
pub fn BoundsTree.overlapping(self, area: Bounds) -> List<Size> {
  var found = List<Size>()
  for group in @groups_overlapping(area) {
    for index in group * group_size..min((group + 1) * group_size, @boxes.size) {
      if @boxes[index].overlaps(area) { found.push(index) }
    }
  }

  found
}

fn BoundsTree.groups_overlapping(self, area: Bounds) -> List<Size> {
  if @groups is some(groups) { groups.overlapping(area) } else { [0] }
}
