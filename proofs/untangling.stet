// What's true of the cores as they're settled, which shows that the transects end up apart.

part of untangling

// It has lost only the shorelines from where it meets this neighbour, which has priority.
spec fn gave_way_to(
  transect: Transect,
  neighbour: Int,
  untrimmed: [Transect],
  cores: [Transect?],
) -> Bool {
  0 <= neighbour < cores.size
    and transect.number < cores.size
    and untrimmed.size == cores.size
    and has_priority(untrimmed[neighbour], transect, untrimmed)
    and neighbour != transect.number
    and cores[neighbour] is some(core)
    and transect.segment().distance_to(core.segment()) is some(distance)
    and transect.loses_nothing_before(distance, cores[transect.number])
}

// It leaves just the transect's core, and loses crossings only to a neighbour with priority.
spec fn is_for_priority(adjustment: Adjustment, untrimmed: [Transect], cores: [Transect?]) -> Bool {
  adjustment.transect < untrimmed.size
    and untrimmed.size == cores.size
    and (if cores[adjustment.transect] is some(core) {
      adjustment.action is :trimmed(length) and length == core.length
    })
    and (adjustment.lost_crossings == 0 or any neighbour in 0..cores.size {
      gave_way_to(untrimmed[adjustment.transect], neighbour, untrimmed, cores)
    })
}

proof fn gave_way_to_kept(
  untrimmed: [Transect],
  cores: [Transect?],
  kept: [Transect],
  adjustments: [Adjustment],
) {
  require every number, transect in untrimmed { transect.number == number }
  require every transect in kept {
    transect.number < cores.size and identical(cores[transect.number], transect.core())
  }

  require every number in 0..cores.size {
    if cores[number] is not none {
      any transect in kept { transect.number == number }
    }
  }

  require every adjustment in adjustments { is_for_priority(adjustment, untrimmed, cores) }

  claim respect_priority(untrimmed, kept, adjustments)
}

spec fn are_cores_of(cores: [Transect?], transects: [Transect]) -> Bool {
  cores.size == transects.size and every number in 0..cores.size {
    if cores[number] is some(core) { core.is_core_of(transects[number]) }
  }
}

spec fn are_apart(cores: [Transect?]) -> Bool {
  every number in 0..cores.size {
    if cores[number] is some(core) { crosses_no_other(core, number, cores) }
  }
}

spec fn crosses_no_other(transect: Transect, number: Int, cores: [Transect?]) -> Bool {
  every neighbour in 0..cores.size {
    if neighbour != number and cores[neighbour] is some(core) {
      not transect.segment().crosses(core.segment())
    }
  }
}

// It has kept all of its shorelines, unless a neighbour is in its way.
spec fn is_settled(transect: Transect, untrimmed: [Transect], cores: [Transect?]) -> Bool {
  transect.number < cores.size
    and (identical(cores[transect.number], transect.core())
      or any neighbour in 0..cores.size { gave_way_to(transect, neighbour, untrimmed, cores) })
}

spec fn is_clear(transect: Transect, cores: [Transect?]) -> Bool {
  transect.is_well_formed()
    and transect.number < cores.size
    and identical(cores[transect.number], transect.core())
    and crosses_no_other(transect, transect.number, cores)
}

// A core that stops short of its transect's first conflict crosses no other core.
proof fn fits_among(found: Transect?, transect: Transect, cores: [Transect?]) {
  require transect.is_well_formed()
  require if found is some(core) {
    core.is_core_of(transect) and every neighbour in 0..cores.size {
      if neighbour != transect.number
          and cores[neighbour] is some(other)
          and transect.segment().distance_to(other.segment()) is some(distance) {
        core.length + touching < distance
      }
    }
  }

  claim if found is some(core) { crosses_no_other(core, transect.number, cores) }

  if found is some(core) {
    prove every neighbour in 0..cores.size {
      if neighbour != transect.number and cores[neighbour] is some(other) {
        not core.segment().runs_into(other.segment())
      }
    } by {
      if neighbour != transect.number and cores[neighbour] is some(other) {
        start_stops_short(core.segment(), transect.segment(), other.segment())
      }
    }
  }
}
