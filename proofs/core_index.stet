// Which cores are under each node of the tree, and that its sheaf holds them.

part of core_index

// A node counts as under itself.
spec fn is_under(node: Int, above: Int) -> Bool {
  node >= 1 and (node == above or is_under(node / 2, above))
}

// The tree is described from the cores up, and is searched from the root down.
proof fn descends(node: Int, above: Int) {
  require node >= 0
  decreases node

  claim if is_under(node, above) { 1 <= above <= node }
  claim if node >= 1 { is_under(node, 1) }
  claim if is_under(node, above) and node != above {
    is_under(node, 2 * above) or is_under(node, 2 * above + 1)
  }

  if node >= 1 { descends(node / 2, above) }
}

spec fn are_held(cores: [Transect?], sheaves: [Sheaf?]) -> Bool {
  every number in 0..cores.size {
    every node in 1..sheaves.size {
      if cores[number] is some(core) and is_under(cores.size + number, node) {
        is_held(core, sheaves[node])
      }
    }
  }
}

spec fn is_held(core: Transect, bounds: Sheaf?) -> Bool {
  bounds is some(held) and held.holds(core.segment())
}
