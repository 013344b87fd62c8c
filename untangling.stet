// Trims or drops the transects that would cross.
//
// A transect's *core* is the part up to the farthest shoreline that it keeps. No other transect may
// cross that, but what's beyond it measures nothing, and may be crossed.

import ./bounds { BoundsTree }
import ./geometry { Point }
import ./measuring { Transect }

// A trimmed transect ends at the last shoreline before the conflict, and this holds its new length.
// If there's no such shoreline, it's dropped.
pub type Action = trimmed(F64) | dropped

// At this distance from its origin, a transect would have crossed the neighbour with this number,
// before the neighbour's farthest shoreline. The neighbour is always among those returned.
pub data Conflict { neighbour: Size, distance: F64 }

pub data Adjustment {
  transect: Size,
  origin: Point,
  action: Action,
  reason: Conflict,

  // How many shoreline crossings were on the part that was removed.
  lost_crossings: Size,
}

Adjustment is Shown {
  fn text(self) -> Text {
    action = match @action {
      :trimmed(length) => "trimmed to {length.to_fixed(2)} m"
      :dropped => "dropped"
    }

    loss = @lost_crossings.with_noun("shoreline crossing", "shoreline crossings")
    reason = "it would cross transect {@reason.neighbour} at {@reason.distance.to_fixed(2)} m"
    "transect {@transect} was {action}, losing {loss}: {reason}"
  }
}

// Each transect's number is its position in the list.
pub fn untangle(transects: [Transect]) -> (List<Transect>, List<Adjustment>) {
  tree = BoundsTree.new(transects.map(transect => transect.segment().bounds()))
  cores = settle_cores(transects, tree)
  var kept = List<Transect>(), adjustments = List<Adjustment>()
  for number, transect in transects {
    if first_conflict(transect, cores, tree) is some(reason) {
      if cores[number] is some(core) { kept.push(core) }
      adjustments.push(describe(transect, cores[number], reason))
    } else {
      kept.push(transect)
    }
  }

  (kept, adjustments)
}

// Gives each transect in turn as long a core as those before it have left room for. The one whose
// farthest shoreline is nearest goes first, as it meets the coast most squarely. So a stray one
// that runs along the coast gives way, and doesn't cut off all those that it passes.
//
// A core is final once it's given, so nothing gives way to a part that's removed later.
fn settle_cores(transects: [Transect], tree: BoundsTree) -> List<Transect?> {
  var cores = List<Transect?>.filled(transects.size, none)
  for number in nearest_first(transects) {
    transect = transects[number]
    cores[number] = match first_conflict(transect, cores, tree) {
      some(conflict) => transect.core_before(conflict.distance)
      none => transect.core()
    }
  }

  cores
}

fn nearest_first(transects: [Transect]) -> List<Size> {
  numbers = List<Size>.filled_by(transects.size, number => number)
  numbers.sorted_by(number => transects[number].farthest() else 0.0)
}

// Where a transect, at its full length, first meets the core of another.
fn first_conflict(transect: Transect, cores: [Transect?], tree: BoundsTree) -> Conflict? {
  segment = transect.segment()
  var first: Conflict? = none
  for neighbour in tree.overlapping(segment.bounds()) {
    if neighbour == transect.number { continue }
    core = cores[neighbour] else continue
    distance = segment.distance_to(core.segment()) else continue
    if first is some(conflict) and conflict.distance <= distance { continue }
    first = Conflict { neighbour, distance }
  }

  first
}

fn describe(transect: Transect, remainder: Transect?, reason: Conflict) -> Adjustment {
  Adjustment {
    transect: transect.number,
    origin: transect.origin,
    action: if remainder is some(core) { :trimmed(core.length) } else { :dropped },
    reason,
    lost_crossings: transect.crossings.size - (remainder?.crossings.size else 0),
  }
}
