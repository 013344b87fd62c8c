import random
import ./helpers { point }

// Neighbours on a wavy ring, which aim across it and have cores of very different lengths.
fn ring_of(count: Size, edit rng: random.Rng) -> List<Transect> {
  List.filled_by(count, number => {
    angle = F64(number) * 0.05
    aim = angle + 0.4 * (5.0 * angle).sin() + 0.02 * rng.float()
    Transect {
      number,
      origin: point(angle.cos(), angle.sin()) * 100,
      direction: point(-aim.cos(), -aim.sin()),
      length: if rng.below(3) == 0 { 250.0 * rng.float() } else { 10.0 },
      crossings: [],
    }
  })
}

test "the index finds the conflict that trying every core finds" (seed: u64) {
  var rng = random.new(seed)
  cores = ring_of(each(1, 2, 3, 64, 125), edit rng)
  added = cores.filter(core => core.number % 7 != 3)
  var index = CoreIndex.new(cores.size)
  for core in added { index.add(core.number, core) }

  for core in cores {
    untrimmed = Transect { ..core, length: 300.0 * rng.float() }
    conflicts = added.filter(other => other.number != untrimmed.number).filter_map(other => {
      some(Conflict {
        neighbour: other.number,
        distance: try untrimmed.segment().distance_to(other.segment()),
      })
    })

    expect index.first_conflict(untrimmed) == conflicts.min_by(conflict => conflict.distance)
  }
}

test "of two cores that are met at one place, the earlier is named" {
  count = each(3..9)
  var index = CoreIndex.new(count)
  for number in 1..count {
    (origin, direction) = (point(0.0, 5.0), point(F64(number).cos(), F64(number).sin()))
    index.add(number, Transect { number, origin, direction, length: 1.0, crossings: [] })
  }

  (origin, direction) = (point(0.0, 0.0), point(0.0, 1.0))
  expect index.first_conflict(Transect { number: 0, origin, direction, length: 9.0, crossings: [] })
    == Conflict { neighbour: 1, distance: 5.0 }
}
