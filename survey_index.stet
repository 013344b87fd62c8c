// Finds the surveys that a segment may meet, since a coast can come in thousands of short pieces.

import ./bounds { Bounds, square_size }
import ./bounds_tree { BoundsTree, is_rising }
import ./segment { Segment }
import ./survey { Survey }

// `order` has the number of each area's survey, which is its index in `surveys`.
pub type SurveyIndex { pub readonly surveys: [Survey], order: List<Size>, areas: BoundsTree }
  claim @order.size == @areas.boxes.size
  claim every survey in 0..@surveys.size { @order.has(survey) }
  claim every later in 0..@order.size {
    every earlier in 0..later { @order[earlier] != @order[later] }
  }
  claim every place, survey in @order {
    survey < @surveys.size and identical(@areas.boxes[place], @surveys[survey].area())
  }

pub fn SurveyIndex.new(surveys: [Survey]) -> SurveyIndex {
  claim identical(result.surveys, surveys)

  // The tree needs neighbours to be in a row, and the surveys may be in any order.
  keys = surveys.map(surveyed => z_order(surveyed.area()))
  order = List<Size>.filled_by(surveys.size, survey => survey).sorted_by(survey => keys[survey])
  SurveyIndex { surveys, order, areas: BoundsTree.new(order.map(survey => surveys[survey].area())) }
}

// The numbers of the surveys that the segment may meet, in order.
pub fn SurveyIndex.along(self, segment: Segment) -> List<Size> {
  claim every survey in result { survey < @surveys.size }
  claim is_rising(result)
  claim every survey, surveyed in @surveys {
    result.has(survey) or surveyed.distances_along(segment).is_empty()
  }

  @areas.along(segment).map(place => @order[place]).sorted()
}

// Interleaves the bits of a corner's column and row, so that areas with close keys are close on
// the map.
fn z_order(area: Bounds) -> Int {
  (column, row) = (square_number(area.west), square_number(area.south))
  var key = 0
  for bit in reverse 0..22 {
    key = key * 4 + ((column >> bit) & 1) * 2 + ((row >> bit) & 1)
  }

  key
}

// The map is less than 2^21 squares across, so this counts from beyond its edge.
fn square_number(coordinate: F64) -> Int {
  ((coordinate / square_size).to_int() else panic("a survey is on the map")) + (1 << 21)
}
