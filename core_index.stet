// Finds the first core that a transect meets, without trying them all.

part proofs/core_index

import ./measuring { Transect }
import ./segment { Segment }
import ./sheaf { Sheaf, meets_no_nearer }

// At this distance from its origin, a transect would have crossed the neighbour with this number,
// before the neighbour's farthest shoreline. The neighbour is always among those returned.
pub data Conflict { neighbour: Size, distance: F64 }

// A binary tree, in which node 1 is the root and node n has the children 2n and 2n + 1. The nodes
// from `cores.size` on are the cores, by number, and each one before that has a sheaf of the cores
// under it. That needs no sorting, because transects that are in a row lie side by side.
//
// The sheaves grow as cores are added, since a long transect may keep only a short core.
pub type CoreIndex { pub readonly cores: List<Transect?>, sheaves: List<Sheaf?> }
  claim @sheaves.size == @cores.size
  claim are_held(@cores, @sheaves)

pub fn CoreIndex.new(count: Size) -> CoreIndex {
  claim result.cores.size == count and every core in result.cores { core is none }

  CoreIndex { cores: List.filled(count, none), sheaves: List.filled(count, none) }
}

pub fn CoreIndex.add(edit self, number: Size, take core: Transect) {
  proved require number < @cores.size

  claim identical(@cores, (old @cores).with_item_at(number, some(old core)))

  added = Sheaf.of(core.segment())
  leaf = @cores.size + number
  var node = leaf / 2
  while node >= 1 {
    invariant 0 <= node < @cores.size == @sheaves.size and are_held(@cores, @sheaves)
    invariant every above in 1..@sheaves.size {
      if is_under(leaf, above) and not is_under(node, above) { is_held(core, @sheaves[above]) }
    }

    @sheaves[node] = added.union(@sheaves[node] else added)
    node /= 2
  }

  @cores[number] = core
}

// Where a transect, at its full length, first meets the core of another.
pub fn CoreIndex.first_conflict(self, transect: Transect) -> Conflict? {
  claim if result is some(conflict) { is_met_at(transect, @cores, conflict) }
  claim every neighbour in 0..@cores.size { is_met_no_sooner(transect, @cores, neighbour, result) }

  prove every neighbour in 0..@cores.size { is_under(@cores.size + neighbour, 1) } by {
    descends(@cores.size + neighbour, 1)
  }

  @search(1, transect, none)
}

// Gives the first of the conflicts under this node and the one that's already been found.
// allow(may-not-terminate): each call doubles the node, so it soon reaches a core.
fn CoreIndex.search(self, node: Size, transect: Transect, found: Conflict?) -> Conflict? {
  proved require node >= 1, if found is some(conflict) { is_met_at(transect, @cores, conflict) }

  claim if result is some(conflict) { is_met_at(transect, @cores, conflict) }
  claim if found is some(known) {
    result is some(conflict) and conflict.distance <= known.distance
  }

  claim every neighbour in 0..@cores.size {
    if is_under(@cores.size + neighbour, node) {
      is_met_no_sooner(transect, @cores, neighbour, result)
    }
  }

  prove every neighbour in 0..@cores.size {
    leaf = @cores.size + neighbour
    if is_under(leaf, node) and leaf != node {
      node < @cores.size and (is_under(leaf, 2 * node) or is_under(leaf, 2 * node + 1))
    }
  } by {
    descends(@cores.size + neighbour, node)
    descends(@cores.size + neighbour, 2 * node)
    descends(@cores.size + neighbour, 2 * node + 1)
  }

  segment = transect.segment()
  if node >= @cores.size {
    neighbour = node - @cores.size
    if neighbour == transect.number { return found }
    core = @cores[neighbour] else return found
    conflict = Conflict {
      neighbour,
      distance: segment.distance_to(core.segment()) else return found,
    }

    return if found is some(known) and known.is_before(conflict) { known } else { conflict }
  }

  // The nearer child goes first, as a conflict in it often rules out the other.
  (one, other) = (@branch(2 * node, segment), @branch(2 * node + 1, segment))
  (nearer, farther) = if other.least < one.least { (other, one) } else { (one, other) }
  var first = found
  if not nearer.is_beyond(first, segment) { first = @search(nearer.node, transect, first) }
  if not farther.is_beyond(first, segment) { first = @search(farther.node, transect, first) }
  first
}

// Of two that are met at the same distance, the earlier neighbour is named.
fn Conflict.is_before(self, other: Conflict) -> Bool {
  @distance < other.distance or (@distance == other.distance and @neighbour < other.neighbour)
}

// A node, and the least distance at which a segment could meet a core under it.
data Branch { node: Size, least: F64 }

fn CoreIndex.branch(self, node: Size, segment: Segment) -> Branch {
  proved require node >= 1

  claim result.node == node
  claim every neighbour in 0..@cores.size {
    if is_under(@cores.size + neighbour, node)
        and @cores[neighbour] is some(core)
        and segment.distance_to(core.segment()) is some(distance) {
      not distance < result.least
    }
  } by {
    if node < @cores.size
        and is_under(@cores.size + neighbour, node)
        and @cores[neighbour] is some(core)
        and @sheaves[node] is some(held) {
      meets_no_nearer(segment, held, core.segment())
    }
  }

  if node >= @cores.size { return Branch { node, least: 0.0 } }
  Branch { node, least: @sheaves[node]?.least_distance(segment) else F64.infinity() }
}

fn Branch.is_beyond(self, found: Conflict?, segment: Segment) -> Bool {
  (found?.distance else segment.length) < @least
}

pub spec fn is_met_at(transect: Transect, cores: [Transect?], conflict: Conflict) -> Bool {
  conflict.neighbour < cores.size
    and conflict.neighbour != transect.number
    and cores[conflict.neighbour] is some(core)
    and transect.segment().distance_to(core.segment()) == some(conflict.distance)
}

// If the transect meets this neighbour's core, there's a conflict by then.
pub spec fn is_met_no_sooner(
  transect: Transect,
  cores: [Transect?],
  neighbour: Int,
  first: Conflict?,
) -> Bool {
  if 0 <= neighbour < cores.size
      and neighbour != transect.number
      and cores[neighbour] is some(core)
      and transect.segment().distance_to(core.segment()) is some(distance) {
    first is some(conflict) and conflict.distance <= distance
  }
}

// The transect as it was cast meets this neighbour there, before the neighbour's farthest
// shoreline.
pub spec fn Conflict.is_between(self, untrimmed: Transect, neighbour: Transect) -> Bool {
  neighbour.number == @neighbour
    and neighbour.number != untrimmed.number
    and neighbour.core() is some(core)
    and untrimmed.segment().distance_to(core.segment()) == some(@distance)
}
