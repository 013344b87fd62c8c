// Trims or drops the transects that would cross.
//
// A transect's *reach* is the distance to the farthest shoreline that it keeps. No other transect
// may cross it within that, but what's beyond measures nothing, and may be crossed.

import ./bounds { BoundsTree }
import ./geometry { Point, touching }
import ./measuring { Transect }
import ./segment { Segment }

// A trimmed transect ends at the last shoreline before the conflict, and this holds its new length.
// If there's no such shoreline, it's dropped.
pub type Action = trimmed(F64) | dropped

// At this distance from its origin, a transect would have crossed the neighbour with this number,
// before the neighbour's farthest shoreline. The neighbour is always among those returned.
pub data Conflict { neighbour: Size, distance: F64 }

pub data Adjustment {
  transect: Size,
  origin: Point,
  action: Action,
  reason: Conflict,

  // How many shoreline crossings were on the part that was removed.
  lost_crossings: Size,
}

Adjustment is Shown {
  fn text(self) -> Text {
    action = match @action {
      :trimmed(length) => "trimmed to {length.to_fixed(2)} m"
      :dropped => "dropped"
    }

    loss = @lost_crossings.with_noun("shoreline crossing", "shoreline crossings")
    reason = "it would cross transect {@reason.neighbour} at {@reason.distance.to_fixed(2)} m"
    "transect {@transect} was {action}, losing {loss}: {reason}"
  }
}

// Each transect's number is its position in the list.
pub fn untangle(transects: [Transect]) -> (List<Transect>, List<Adjustment>) {
  tree = BoundsTree.new(transects.map(transect => transect.segment().bounds()))
  reaches = settle_reaches(transects, tree)
  var kept = List<Transect>(), adjustments = List<Adjustment>()
  for number, transect in transects {
    reason = first_conflict(transects, tree, reaches, number) else {
      kept.push(transect)
      continue
    }

    var action = Action.dropped, lost_crossings = transect.crossings.size
    if reaches[number] is some(reach) {
      trimmed = transect.trimmed_to(reach)
      action = :trimmed(reach)
      lost_crossings -= trimmed.crossings.size
      kept.push(trimmed)
    }

    adjustments.push(Adjustment {
      transect: number,
      origin: transect.origin,
      action,
      reason,
      lost_crossings,
    })
  }

  (kept, adjustments)
}

// Gives each transect in turn as much reach as those before it have left room for. The one whose
// farthest shoreline is nearest goes first, as it meets the coast most squarely. So a stray one
// that runs along the coast gives way, and doesn't cut off all those that it passes.
//
// A reach is final once it's given, so nothing gives way to a part that's removed later.
fn settle_reaches(transects: [Transect], tree: BoundsTree) -> List<F64?> {
  var reaches = List<F64?>.filled(transects.size, none)
  numbers = List.filled_by(transects.size, number => number)
  for number in numbers.sorted_by(number => transects[number].farthest() else 0.0) {
    reaches[number] = match first_conflict(transects, tree, reaches, number) {
      some(conflict) => farthest_before(transects[number], conflict.distance)
      none => transects[number].farthest()
    }
  }

  reaches
}

// Where a transect, at its full length, first meets another within that one's reach.
fn first_conflict(
  transects: [Transect],
  tree: BoundsTree,
  reaches: [F64?],
  number: Size,
) -> Conflict? {
  segment = transects[number].segment()
  var first: Conflict? = none
  for neighbour in tree.overlapping(segment.bounds()) {
    if neighbour == number { continue }
    reach = reaches[neighbour] else continue
    obstacle = Segment { ..transects[neighbour].segment(), length: reach }
    distance = segment.distance_to(obstacle) else continue
    if first is some(conflict) and conflict.distance <= distance { continue }
    first = Conflict { neighbour, distance }
  }

  first
}

fn farthest_before(transect: Transect, limit: F64) -> F64? {
  clear = transect.crossings.filter(crossing => crossing.distance + touching < limit)
  clear.max_by(crossing => crossing.distance)?.distance
}
