// Trims or drops the transects that would cross.
//
// A transect's *core* is the part up to the farthest shoreline that it keeps. No other transect may
// cross that, but what's beyond it measures nothing, and may be crossed.

part proofs/untangling

import ./core_index { Conflict, CoreIndex, is_met_at }
import ./geometry { Point, touching }
import ./measuring { Crossing, Transect }
import ./segment { start_stops_short }
import ./ties { has_no_gap, ranks_of }

// A trimmed transect ends at the last shoreline before the conflict, and this holds its new length.
// If there's no such shoreline, it's dropped.
pub type Action = trimmed(F64) | dropped

pub data Adjustment {
  transect: Size,
  origin: Point,
  action: Action,
  reason: Conflict,

  // How many shoreline crossings were on the part that was removed.
  lost_crossings: Size,
}

Adjustment is Shown {
  fn text(self) -> Text {
    action = match @action {
      :trimmed(length) => "trimmed to {length.to_fixed(2)} m"
      :dropped => "dropped"
    }

    loss = @lost_crossings.with_noun("shoreline crossing", "shoreline crossings")
    reason = "it would cross transect {@reason.neighbour} at {@reason.distance.to_fixed(2)} m"
    "transect {@transect} was {action}, losing {loss}: {reason}"
  }
}

pub fn untangle(transects: [Transect]) -> (List<Transect>, List<Adjustment>) {
  proved require are_as_cast(transects)

  claim every transect in result.0 { transect.is_well_formed() }
  claim result.0.size <= transects.size
  claim are_untangled(result.0)
  claim is_true_report(transects, result.0, result.1)
  claim are_called_for(transects, result.0, result.1)
  claim respect_priority(transects, result.0, result.1)

  index = settle_cores(transects)
  cores = index.cores
  var kept = List<Transect>(), adjustments = List<Adjustment>()
  for number, transect in transects {
    invariant every done in kept { done.number < number and is_clear(done, cores) }
    invariant every done in adjustments {
      done.transect < number and done.counts_its_loss(transects[done.transect])
    }

    // The report is true of the transects so far. Without these, its proof takes a long search.
    invariant is_report_in_order(kept, adjustments)
    invariant every done in transects[..number] { is_accounted_for(done, kept, adjustments) }
    invariant every done in kept { is_cast_or_reported(done, transects, adjustments) }
    invariant every done in adjustments { done.was_carried_out(kept) }
    invariant every done in adjustments {
      is_met_at(transects[done.transect], cores, done.reason)
        and done.spares_the_rest(transects[done.transect])
    }

    invariant every done in adjustments { is_for_priority(done, transects, cores) }

    invariant every done in 0..number {
      if cores[done] is not none {
        any transect in kept { transect.number == done }
      }
    }

    if index.first_conflict(transect) is some(reason) {
      if cores[number] is some(core) { kept.push(core) }
      adjustments.push(describe(transect, cores[number], reason))
    } else {
      kept.push(transect)
    }
  }

  // This is a lemma because the search for its proof is unsteady among so many other facts.
  proof gave_way_to_kept(transects, cores, kept, adjustments)
  (kept, adjustments)
}

// Gives each transect in turn as long a core as those before it have left room for. The one whose
// farthest shoreline is nearest goes first, as it meets the coast most squarely. So a stray one
// that runs along the coast gives way, and doesn't cut off all those that it passes.
//
// A core is final once it's given, so nothing gives way to a part that's removed later.
fn settle_cores(transects: [Transect]) -> CoreIndex {
  proved require are_as_cast(transects)

  claim are_cores_of(result.cores, transects) and are_apart(result.cores)
  claim every transect in transects { is_settled(transect, transects, result.cores) }

  var index = CoreIndex.new(transects.size)
  order = nearest_first(transects)
  for done, number in order {
    invariant are_cores_of(index.cores, transects) and are_apart(index.cores)
    invariant every turn in 0..done { is_settled(transects[order[turn]], transects, index.cores) }
    invariant every turn in done..order.size { index.cores[order[turn]] is none }

    transect = transects[number]
    prove every other in 0..index.cores.size {
      if index.cores[other] is not none { has_priority(transects[other], transect, transects) }
    }

    found = match index.first_conflict(transect) {
      some(conflict) => transect.core_before(conflict.distance)
      none => transect.core()
    }

    proof fits_among(found, transect, index.cores)
    if found is some(core) { index.add(number, core) }
    prove is_settled(transect, transects, index.cores)
  }

  index
}

fn nearest_first(transects: [Transect]) -> List<Size> {
  proved require are_as_cast(transects)

  claim every number in 0..transects.size { result.has(number) }
  claim every later in 0..result.size {
    result[later] < transects.size
      and every earlier in 0..later { result[earlier] != result[later] }
  }

  claim every later in 0..result.size {
    every earlier in 0..later {
      has_priority(transects[result[earlier]], transects[result[later]], transects)
    }
  }

  // The sort is stable, so those that tie stay in order along the baseline.
  ranks = ranks_of(transects.map(transect => transect.farthest() else 0.0))
  numbers = List<Size>.filled_by(transects.size, number => number)
  numbers.sorted_by(number => ranks[number])
}

fn describe(transect: Transect, remainder: Transect?, reason: Conflict) -> Adjustment {
  proved require transect.is_well_formed()
  proved require if remainder is some(core) { core.is_core_of(transect) }

  claim result.counts_its_loss(transect)

  Adjustment {
    transect: transect.number,
    origin: transect.origin,
    action: if remainder is some(core) { :trimmed(core.length) } else { :dropped },
    reason,
    lost_crossings: transect.crossings.size - (remainder?.crossings.size else 0),
  }
}

// Each transect's number is its index in the list.
pub spec fn are_as_cast(transects: [Transect]) -> Bool {
  every number, transect in transects { transect.number == number and transect.is_well_formed() }
}

pub spec fn are_untangled(transects: [Transect]) -> Bool {
  every i, one in transects {
    every j, other in transects { i == j or not one.cuts_off(other) }
  }
}

// Together, what's kept and the adjustments say exactly what became of each transect.
pub spec fn is_true_report(
  untrimmed: [Transect],
  kept: [Transect],
  adjustments: [Adjustment],
) -> Bool {
  is_report_in_order(kept, adjustments)
    and (every transect in untrimmed { is_accounted_for(transect, kept, adjustments) })
    and (every transect in kept { is_cast_or_reported(transect, untrimmed, adjustments) })
    and every adjustment in adjustments {
      adjustment.transect < untrimmed.size
        and adjustment.was_carried_out(kept)
        and adjustment.counts_its_loss(untrimmed[adjustment.transect])
    }
}

// So neither list has a transect twice.
pub spec fn is_report_in_order(kept: [Transect], adjustments: [Adjustment]) -> Bool {
  (every later in 0..kept.size {
    every earlier in 0..later { kept[earlier].number < kept[later].number }
  })
    and every later in 0..adjustments.size {
      every earlier in 0..later { adjustments[earlier].transect < adjustments[later].transect }
    }
}

// It's returned just as it was cast, or else an adjustment names it.
pub spec fn is_accounted_for(
  untrimmed: Transect,
  kept: [Transect],
  adjustments: [Adjustment],
) -> Bool {
  (any transect in kept { identical(transect, untrimmed) })
    or any adjustment in adjustments { adjustment.transect == untrimmed.number }
}

// A transect that's returned is either as it was cast, or cut back to one of its shorelines.
pub spec fn is_cast_or_reported(
  kept: Transect,
  untrimmed: [Transect],
  adjustments: [Adjustment],
) -> Bool {
  kept.number < untrimmed.size
    and if adjustments.any(adjustment => adjustment.transect == kept.number) {
      kept.is_core_of(untrimmed[kept.number])
    } else {
      identical(kept, untrimmed[kept.number])
    }
}

pub spec fn Adjustment.was_carried_out(self, kept: [Transect]) -> Bool {
  match @action {
    :trimmed(length) => any transect in kept {
      transect.number == @transect and transect.length == length
    }
    :dropped => every transect in kept { transect.number != @transect }
  }
}

pub spec fn Adjustment.counts_its_loss(self, untrimmed: Transect) -> Bool {
  identical(@origin, untrimmed.origin)
    and @lost_crossings == untrimmed.crossings.count(crossing => @removes(crossing))
}

pub spec fn Adjustment.removes(self, crossing: Crossing) -> Bool {
  match @action {
    :trimmed(length) => crossing.distance > length
    :dropped => true
  }
}

// Each adjustment's neighbour really is in the way, and nothing short of there is lost.
pub spec fn are_called_for(
  untrimmed: [Transect],
  kept: [Transect],
  adjustments: [Adjustment],
) -> Bool {
  every adjustment in adjustments {
    adjustment.transect < untrimmed.size
      and adjustment.spares_the_rest(untrimmed[adjustment.transect])
      and any neighbour in kept {
        adjustment.reason.is_between(untrimmed[adjustment.transect], neighbour)
      }
  }
}

pub spec fn Adjustment.spares_the_rest(self, untrimmed: Transect) -> Bool {
  @spares_before(@reason.distance, untrimmed)
}

// No crossing is removed that's more than a micrometre short of the limit.
pub spec fn Adjustment.spares_before(self, limit: F64, untrimmed: Transect) -> Bool {
  every crossing in untrimmed.crossings {
    if crossing.distance + 1e-6 < limit { not @removes(crossing) }
  }
}

// A transect only loses the crossings from where one with priority over it is in its way.
pub spec fn respect_priority(
  untrimmed: [Transect],
  kept: [Transect],
  adjustments: [Adjustment],
) -> Bool {
  every adjustment in adjustments {
    adjustment.lost_crossings == 0 or any neighbour in kept {
      adjustment.transect < untrimmed.size
        and neighbour.number < untrimmed.size
        and has_priority(untrimmed[neighbour.number], untrimmed[adjustment.transect], untrimmed)
        and neighbour.core() is some(core)
        and untrimmed[adjustment.transect].segment().distance_to(core.segment()) is some(distance)
        and adjustment.spares_before(distance, untrimmed[adjustment.transect])
    }
  }
}

// Its farthest shoreline is nearer by over a micrometre, or else it's earlier on the baseline and
// its shoreline is no farther, apart from ties.
pub spec fn has_priority(one: Transect, other: Transect, untrimmed: [Transect]) -> Bool {
  (reach, other_reach) = (one.farthest() else 0.0, other.farthest() else 0.0)
  reaches = untrimmed.map(transect => transect.farthest() else 0.0)
  reach + 1e-6 < other_reach
    or (one.number < other.number and has_no_gap(other_reach, reach, reaches))
}
