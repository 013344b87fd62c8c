import ./helpers { Cell, Offset, new_year, point }
import ./measuring { Crossing }

const north = point(0.0, 1.0)
const east = point(1.0, 0.0)
const west = point(-1.0, 0.0)

// Transects of 100 metres, each from its origin, its direction and its distances to shorelines.
fn numbered(rows: [(Point, Point, List<F64>)]) -> List<Transect> {
  List.filled_by(rows.size, number => {
    (origin, direction, distances) = rows[number]
    crossings = distances.map(distance => Crossing { survey: 0, date: new_year(2020), distance })
    Transect { number, origin, direction, length: 100.0, crossings }
  })
}

// Two transects that meet 50 metres along the first and 40 along the second.
fn pair(first: List<F64>, second: List<F64>) -> List<Transect> {
  numbered([(point(0.0, 0.0), north, first), (point(40.0, 50.0), west, second)])
}

fn messages(transects: [Transect]) -> List<Text> {
  untangle(transects).1.map(adjustment => "{adjustment}")
}

test "transects may cross beyond both of their farthest shorelines" {
  expect untangle(pair([49.0], [39.0])) == (pair([49.0], [39.0]), [])
  expect untangle(pair([], [])) == (pair([], []), [])
}

test "the one with the farther shoreline is trimmed to its last shoreline before the other" {
  transects = pair([80.0, 30.0, 60.0, 20.0], [70.0])
  (kept, adjustments) = untangle(transects)
  expect kept[0].length == 30.0
  expect kept[0].crossings.map(crossing => crossing.distance) == [30.0, 20.0]
  expect kept[1] == transects[1]
  expect adjustments == [
    Adjustment {
      transect: 0,
      origin: point(0.0, 0.0),
      action: :trimmed(30.0),
      reason: Conflict { neighbour: 1, distance: 50.0 },
      lost_crossings: 2,
    },
  ]
}

test "one that's past its farthest shoreline gives way, as it has nothing to lose" {
  expect messages(pair([90.0], [10.0])) == [
    "transect 1 was trimmed to 10.00 m, losing 0 shoreline crossings: it would cross transect 0 at 40.00 m",
  ]
}

test "one with no shoreline before the conflict is dropped" {
  expect untangle(pair([80.0], [70.0])).0.map(transect => transect.number) == [1]
  expect messages(pair([80.0], [70.0]))
    == ["transect 0 was dropped, losing 1 shoreline crossing: it would cross transect 1 at 50.00 m"]
  expect untangle(pair([], [70.0])).0.map(transect => transect.number) == [1]
}

test "every crossing that's lost is counted" {
  beyond = [51.0, 99.0, 60.0, 60.0, 75.0]
  expect untangle(pair(beyond, [45.0])).1[0].lost_crossings == 5
  expect untangle(pair([10.0] + beyond + [20.0], [45.0])).1[0].lost_crossings == 5
}

test "in a tie, the earlier one is kept" {
  expect untangle(pair([70.0], [70.0])).0.map(transect => transect.number) == [0]
}

test "two that meet exactly at a shoreline aren't both kept" {
  expect untangle(pair([50.0], [40.0])).0.map(transect => transect.number) == [1]
}

test "two that face each other on one line conflict only where they overlap" {
  apart = numbered([(point(0.0, 0.0), east, [70.0]), (point(200.0, 0.0), west, [70.0])])
  expect messages(apart) == []

  facing = numbered([(point(0.0, 0.0), east, [70.0]), (point(120.0, 0.0), west, [45.0, 75.0])])
  expect untangle(facing).0.map(transect => transect.length) == [70.0, 45.0]
}

test "two that face each other both keep shorelines that are over a micrometre apart" {
  facing =
    numbered([(point(0.0, 0.0), east, [20.0 - 103e-9]), (point(30.0, 0.0), west, [10.0 - 898e-9])])
  expect untangle(facing).0.map(transect => transect.crossings.size) == [1, 1]
}

test "two that face each other conflict if they only touch, however shallow the angle" {
  slanting = point(-1.0, 1e-8)
  facing = numbered([(point(0.0, 0.0), east, [5.0, 95.0]), (point(110.0, 5e-7), slanting, [90.0])])
  expect messages(facing) == [
    "transect 0 was trimmed to 5.00 m, losing 1 shoreline crossing: it would cross transect 1 at 60.00 m",
  ]
}

// They're within a micrometre from 70 m along the first, whose shoreline is at 90, and cross at 95.
test "two that touch at a shallow angle keep their shorelines if they only cross beyond one's" {
  slanting = point(1.0, -4e-8)
  transects = numbered([(point(0.0, 0.0), east, [90.0]), (point(55.0, 1.6e-6), slanting, [80.0])])
  expect untangle(transects).0.map(transect => transect.length) == [90.0, 80.0]
}

test "a stray transect gives way to all those that it would pass" {
  transects = numbered([
    (point(0.0, 10.0), east, [95.0]),
    (point(60.0, 0.0), north, [50.0]),
    (point(40.0, 0.0), north, [50.0]),
    (point(20.0, 0.0), north, [50.0]),
  ])

  expect untangle(transects).0 == transects[1..]
  expect untangle(transects).1.map(adjustment => adjustment.reason)
    == [Conflict { neighbour: 3, distance: 20.0 }]
}

test "nothing gives way to a transect that was dropped" {
  transects = numbered([
    (point(20.0, 0.0), north, [50.0]),
    (point(0.0, 10.0), east, [60.0]),
    (point(40.0, 0.0), north, [70.0]),
  ])

  expect untangle(transects).0 == [transects[0], transects[2]]
}

// Transects along the lines of a grid, which can only meet at its points. So the model below needs
// no geometry, and ties and overlaps are common.
type Steps = Int where 0 <= it <= 10
type Shores = List<Steps> where it.size <= 5

table Heading | x: Int | y: Int {
  up          | 0      | 1
  down        | 0      | -1
  left        | -1     | 0
  right       | 1      | 0
}

data GridTransect { x: Cell, y: Cell, heading: Heading, shores: Shores }
type Grid = List<GridTransect> where it.size <= 12

fn GridTransect.places(self, steps: Int) -> List<(Int, Int)> {
  List.filled_by(steps + 1, step => (@x + @heading.x * step, @y + @heading.y * step))
}

// Each shoreline is short of its place on the grid by the error.
fn GridTransect.in_metres(self, error: F64) -> (Point, Point, List<F64>) {
  distances = @shores.map(shore => (F64(shore) * 10.0 - error).clamp(0.0, 100.0))
  (point(F64(@x), F64(@y)) * 10, point(F64(@heading.x), F64(@heading.y)), distances)
}

// How many steps along a transect is the first place where another measures anything.
fn first_meeting(grid: Grid, number: Int, kept_shores: [List<Steps>]) -> Int? {
  var taken = Set<(Int, Int)>()
  for other, shores in kept_shores {
    if other != number and shores.max() is some(farthest) {
      taken.extend(grid[other].places(farthest))
    }
  }

  grid[number].places(10).find_where(place => taken.has(place))
}

test "untangling agrees with a plain model on a grid" (grid: Grid) {
  var kept_shores = List<List<Steps>>.filled(grid.size, [])
  for reach in 0..=10 {
    for number, row in grid {
      if row.shores.max() != some(reach) { continue }
      limit = first_meeting(grid, number, kept_shores) else 11
      kept_shores[number] = row.shores.filter(shore => shore < limit)
    }
  }

  (kept, adjustments) = untangle(numbered(grid.map(row => row.in_metres(0.0))))
  for number, shores in kept_shores {
    meeting = first_meeting(grid, number, kept_shores)
    distances = shores.map(shore => F64(shore) * 10.0)
    length = if meeting is none { some(100.0) } else { distances.max_by(distance => distance) }
    returned = kept.first_where(transect => transect.number == number)
    expect returned?.length == length
    expect (returned?.crossings else []).map(crossing => crossing.distance) == distances

    adjustment = adjustments.first_where(each_one => each_one.transect == number)
    expect adjustment?.reason.distance == meeting.map(steps => F64(steps) * 10.0)
    expect (adjustment?.lost_crossings else 0) == grid[number].shores.size - shores.size
  }
}

// Two of these neither differ by a micrometre, nor add up to one and so part two facing transects.
type Nanometres = Int where -450 <= it <= 450

test "moving shorelines by under a micrometre doesn't change which transect gives way" (
  grid: Grid,
  errors: [Nanometres; 12],
) {
  exact = numbered(grid.map(row => row.in_metres(0.0)))
  rounded = numbered(List.filled_by(grid.size, i => grid[i].in_metres(F64(errors[i]) * 1e-9)))
  expect untangle(rounded).0.map(transect => (transect.number, transect.crossings.size))
    == untangle(exact).0.map(transect => (transect.number, transect.crossings.size))
}

test "two transects that all but coincide never cross before a shoreline that's kept" (
  from: Offset,
  toward: Offset,
  first: Shores,
  second: Shores,
) {
  if from.along == toward.along { return }
  direction = each(north, point(-0.6, -0.8))
  span = toward.beside(direction) - from.beside(direction)
  (kept, _) = untangle(numbered([
    (point(0.0, 0.0), direction, first.map(shore => F64(shore) * 10.0)),
    (from.beside(direction), span / span.length(), second.map(shore => F64(shore) * 10.0)),
  ]))

  // These are how far along each one their lines cross.
  along_one = from.crossing_toward(toward) else return
  along_other = (along_one - F64(from.along)).abs()
  [one, other] = kept else return
  if 0.0 <= along_one <= one.length and along_other <= other.length {
    expect one.crossings.all(crossing => crossing.distance < along_one + 1e-3)
    expect other.crossings.all(crossing => crossing.distance < along_other + 1e-3)
  }
}
