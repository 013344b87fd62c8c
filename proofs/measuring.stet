// How crossings are listed, and which of them remain after a cut.

part of measuring

// The crossings that are short of a limit are just those up to the farthest of them.
proof fn cut_at_farthest(untrimmed: Transect, cut: Transect, limit: F64) {
  require identical(
    cut.crossings,
    untrimmed.crossings.filter(crossing => crossing.distance + touching < limit),
  )

  claim if untrimmed.is_well_formed()
      and cut.is_well_formed()
      and cut.farthest() is some(farthest) {
    farthest + touching < limit
      and identical(
        cut.crossings,
        untrimmed.crossings.filter(crossing => crossing.distance <= farthest),
      )
  }

  if untrimmed.is_well_formed() and cut.is_well_formed() and cut.farthest() is some(farthest) {
    prove farthest + touching < limit
    prove every crossing in untrimmed.crossings {
      (crossing.distance + touching < limit) == (crossing.distance <= farthest)
    } by {
      touching_keeps_order(crossing.distance, farthest)
    }
  }
}

spec fn is_a_distance(crossing: Crossing, segment: Segment, surveys: [Survey]) -> Bool {
  crossing.survey < surveys.size
    and crossing.date == surveys[crossing.survey].date
    and any distance in surveys[crossing.survey].distances_along(segment) {
      distance == crossing.distance
    }
}

spec fn is_listed(
  survey: Size,
  crossings: [Crossing],
  segment: Segment,
  surveys: [Survey],
) -> Bool {
  survey < surveys.size and every distance in surveys[survey].distances_along(segment) {
    any crossing in crossings { crossing.survey == survey and crossing.distance == distance }
  }
}
