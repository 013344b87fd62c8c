// A transect, and the shoreline crossings that are measured along it.

part proofs/measuring

import time { Date }
import ./geometry { Point, touching, touching_keeps_order }
import ./segment { Segment, is_drawable }
import ./survey { Survey }
import ./survey_index { SurveyIndex }

pub data Crossing {
  // The survey's number, counting from 0 in the list that was given to `cast`.
  survey: Size,
  date: Date,

  // From the transect's origin.
  distance: F64,
}

pub data Transect {
  // Transects are numbered along the baseline from 0. A dropped one leaves a gap.
  number: Size,
  origin: Point,

  // A unit vector toward the shore.
  direction: Point,
  length: F64,

  // Oldest first. A shoreline may be crossed once, several times or not at all.
  crossings: List<Crossing>,
} where is_drawable(origin, direction, length)

pub fn measure(number: Size, segment: Segment, index: SurveyIndex) -> Transect {
  claim result.number == number and result.is_well_formed()
  claim identical(result.segment(), segment)
    and lists_distances(result.crossings, segment, index.surveys)

  Segment { origin, direction, length } = segment
  Transect { number, origin, direction, length, crossings: crossings_along(segment, index) }
}

// The distance to the farthest shoreline that it crosses, if it crosses any.
pub fn Transect.farthest(self) -> F64? {
  claim (result is none) == @crossings.is_empty()
  claim if @is_well_formed() and result is some(farthest) {
    (every crossing in @crossings { crossing.distance <= farthest })
      and any crossing in @crossings { crossing.distance == farthest }
  }

  @crossings.max_by(crossing => crossing.distance)?.distance
}

internal fn Transect.segment(self) -> Segment {
  Segment { origin: @origin, direction: @direction, length: @length }
}

// The part up to the farthest shoreline, which is all that measures anything.
internal fn Transect.core(self) -> Transect? {
  claim if @is_well_formed() and result is some(core) { core.is_core_of(self) }

  Transect { ..self, length: try @farthest() }
}

// The part up to the last shoreline that's short of the limit.
internal fn Transect.core_before(self, limit: F64) -> Transect? {
  claim if @is_well_formed() and result is some(core) {
    core.is_core_of(self) and core.length + touching < limit
  }

  claim if @is_well_formed() { @loses_nothing_before(limit, result) }

  crossings = @crossings.filter(crossing => crossing.distance + touching < limit)
  proof cut_at_farthest(self, Transect { ..self, crossings }, limit)
  Transect { ..self, crossings }.core()
}

// The sort is stable, so crossings with the same date stay in order of survey, and then of
// distance.
fn crossings_along(segment: Segment, index: SurveyIndex) -> List<Crossing> {
  claim is_in_date_order(result)
  claim every crossing in result { 0.0 <= crossing.distance <= segment.length }
  claim lists_distances(result, segment, index.surveys)

  var crossings = List<Crossing>()
  nearby = index.along(segment)
  for done, survey in nearby {
    invariant every crossing in crossings { is_a_distance(crossing, segment, index.surveys) }
    invariant every earlier in nearby[..done] {
      is_listed(earlier, crossings, segment, index.surveys)
    }

    surveyed = index.surveys[survey]
    for distance in surveyed.distances_along(segment) {
      crossings.push(Crossing { survey, date: surveyed.date, distance })
    }
  }

  crossings.sort_by(crossing => crossing.date)
  crossings
}

// There's a crossing for each of every survey's distances, with that survey's date, and no other.
pub spec fn lists_distances(crossings: [Crossing], segment: Segment, surveys: [Survey]) -> Bool {
  (every crossing in crossings {
    crossing.survey < surveys.size
      and crossing.date == surveys[crossing.survey].date
      and any distance in surveys[crossing.survey].distances_along(segment) {
        distance == crossing.distance
      }
  })
    and every survey, surveyed in surveys {
      every distance in surveyed.distances_along(segment) {
        any crossing in crossings { crossing.survey == survey and crossing.distance == distance }
      }
    }
}

pub spec fn is_in_date_order(crossings: [Crossing]) -> Bool {
  every later in 0..crossings.size {
    every earlier in 0..later { crossings[earlier].date <= crossings[later].date }
  }
}

pub spec fn Transect.is_well_formed(self) -> Bool {
  is_in_date_order(@crossings)
    and every crossing in @crossings { 0.0 <= crossing.distance <= @length }
}

pub spec fn Transect.is_core_of(self, untrimmed: Transect) -> Bool {
  @is_well_formed()
    and @number == untrimmed.number
    and identical(@farthest(), some(@length))
    and identical(@origin, untrimmed.origin)
    and identical(@direction, untrimmed.direction)
    and @length <= untrimmed.length
    and identical(@crossings, untrimmed.crossings.filter(crossing => crossing.distance <= @length))
}

// What remains of it reaches every shoreline that's more than a micrometre short of the limit.
pub spec fn Transect.loses_nothing_before(self, limit: F64, remainder: Transect?) -> Bool {
  every crossing in @crossings {
    if crossing.distance + 1e-6 < limit {
      remainder is some(core) and crossing.distance <= core.length
    }
  }
}

// Whether this transect, anywhere along it, crosses the other before the other's farthest
// shoreline.
pub spec fn Transect.cuts_off(self, other: Transect) -> Bool {
  other.core() is some(core) and @segment().crosses(core.segment())
}
