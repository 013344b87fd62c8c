// Ranks distances so that rounding doesn't choose between those that are equal.

import ./geometry { touching, touching_keeps_order }

// A greater distance has a greater rank, but those within a micrometre share one. So a whole run
// that are each within a micrometre of the next share one too, however far apart its ends are.
// The ranks may skip numbers.
pub fn ranks_of(distances: [F64]) -> List<Int> {
  proved require every distance in distances { distance >= 0.0 }

  claim result.size == distances.size
  claim every i, one in distances {
    every j, other in distances {
      (if result[i] < result[j] { one + 1e-6 < other })
        and if result[i] == result[j] { has_no_gap(other, one, distances) }
    }
  }

  ends = run_ends(distances)
  ranks = distances.map(distance => ends.partition_point(end => end < distance))
  prove every i, one in distances {
    every j, other in distances {
      if ranks[i] < ranks[j] { one + touching < other }
    }
  } by {
    if ranks[i] < ranks[j] { touching_keeps_order(one, ends[ranks[i]]) }
  }

  ranks
}

// The greatest distance of each run, in order, as often as it occurs.
fn run_ends(distances: [F64]) -> List<F64> {
  proved require every distance in distances { distance >= 0.0 }

  claim every later in 0..result.size {
    result[later] >= 0.0 and every earlier in 0..later { result[earlier] <= result[later] }
  }

  claim every end in result { not is_followed(end, distances) }
  claim every distance in distances { is_followed(distance, distances) or result.has(distance) }

  in_order = distances.sorted_by(distance => distance)
  in_order.filter(distance => {
    next = in_order.get(in_order.partition_point(other => other <= distance)) else return true
    distance + touching < next
  })
}

// From the one distance up to the other, each is within a micrometre of the next.
pub spec fn has_no_gap(from: F64, to: F64, distances: [F64]) -> Bool {
  every distance in distances {
    if from <= distance < to { is_followed(distance, distances) }
  }
}

pub spec fn is_followed(distance: F64, distances: [F64]) -> Bool {
  any next in distances { distance < next <= distance + 1e-6 }
}
