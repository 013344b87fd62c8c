import ./helpers { new_year, point }
import ./measuring { Crossing }

const north = point(0.0, 1.0)
const east = point(1.0, 0.0)
const west = point(-1.0, 0.0)

// Transects of 100 metres, each from its origin, its direction and its distances to shorelines.
fn numbered(rows: [(Point, Point, List<F64>)]) -> List<Transect> {
  List.filled_by(rows.size, number => {
    (origin, direction, distances) = rows[number]
    crossings = distances.map(distance => Crossing { survey: 0, date: new_year(2020), distance })
    Transect { number, origin, direction, length: 100.0, crossings }
  })
}

// Two transects that meet 50 metres along the first and 40 along the second.
fn pair(first: List<F64>, second: List<F64>) -> List<Transect> {
  numbered([(point(0.0, 0.0), north, first), (point(40.0, 50.0), west, second)])
}

fn messages(transects: [Transect]) -> List<Text> {
  untangle(transects).1.map(adjustment => "{adjustment}")
}

test "transects may cross beyond both of their farthest shorelines" {
  expect untangle(pair([49.0], [39.0])) == (pair([49.0], [39.0]), [])
  expect untangle(pair([], [])) == (pair([], []), [])
}

test "the one with the farther shoreline is trimmed to its last shoreline before the other" {
  transects = pair([80.0, 30.0, 60.0, 20.0], [70.0])
  (kept, adjustments) = untangle(transects)
  expect kept[0].length == 30.0
  expect kept[0].crossings.map(crossing => crossing.distance) == [30.0, 20.0]
  expect kept[1] == transects[1]
  expect adjustments == [
    Adjustment {
      transect: 0,
      origin: point(0.0, 0.0),
      action: :trimmed(30.0),
      reason: Conflict { neighbour: 1, distance: 50.0 },
      lost_crossings: 2,
    },
  ]
}

test "one that's past its farthest shoreline gives way, as it has nothing to lose" {
  expect messages(pair([90.0], [10.0])) == [
    "transect 1 was trimmed to 10.00 m, losing 0 shoreline crossings: it would cross transect 0 at 40.00 m",
  ]
}

test "one with no shoreline before the conflict is dropped" {
  expect untangle(pair([80.0], [70.0])).0.map(transect => transect.number) == [1]
  expect messages(pair([80.0], [70.0]))
    == ["transect 0 was dropped, losing 1 shoreline crossing: it would cross transect 1 at 50.00 m"]
  expect untangle(pair([], [70.0])).0.map(transect => transect.number) == [1]
}

test "every crossing that's lost is counted" {
  beyond = [51.0, 99.0, 60.0, 60.0, 75.0]
  expect untangle(pair(beyond, [45.0])).1[0].lost_crossings == 5
  expect untangle(pair([10.0] + beyond + [20.0], [45.0])).1[0].lost_crossings == 5
}

test "in a tie, the earlier one is kept" {
  expect untangle(pair([70.0], [70.0])).0.map(transect => transect.number) == [0]
}

test "two that meet exactly at a shoreline aren't both kept" {
  expect untangle(pair([50.0], [40.0])).0.map(transect => transect.number) == [1]
}

test "two that face each other on one line conflict only where they overlap" {
  apart = numbered([(point(0.0, 0.0), east, [70.0]), (point(200.0, 0.0), west, [70.0])])
  expect messages(apart) == []

  facing = numbered([(point(0.0, 0.0), east, [70.0]), (point(120.0, 0.0), west, [45.0, 75.0])])
  expect untangle(facing).0.map(transect => transect.length) == [70.0, 45.0]
}

test "a stray transect gives way to all those that it would pass" {
  transects = numbered([
    (point(0.0, 10.0), east, [95.0]),
    (point(60.0, 0.0), north, [50.0]),
    (point(40.0, 0.0), north, [50.0]),
    (point(20.0, 0.0), north, [50.0]),
  ])

  expect untangle(transects).0 == transects[1..]
  expect untangle(transects).1.map(adjustment => adjustment.reason)
    == [Conflict { neighbour: 3, distance: 20.0 }]
}

test "nothing gives way to a transect that was dropped" {
  transects = numbered([
    (point(20.0, 0.0), north, [50.0]),
    (point(0.0, 10.0), east, [60.0]),
    (point(40.0, 0.0), north, [70.0]),
  ])

  expect untangle(transects).0 == [transects[0], transects[2]]
}
