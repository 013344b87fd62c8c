import ./helpers { Cell, new_year, point }

// Each piece is an edge on a grid whose lines are on and between those of the areas.
type Pieces = List<(Cell, Cell, Cell, Cell)> where it.size <= 100

test "the index finds each survey that's met once, in order" (pieces: Pieces, turn: Cell) {
  corner = each(point(0.0, 0.0), point(-1e8 + 600.0, 1e8 - 600.0))
  surveys = pieces.map(((x, y, east, north)) => {
    start = corner + point(F64(x), F64(y)) * 50
    Survey.restricted(new_year(2020), [start, start + point(F64(east), F64(north)) * 25])
  })

  angle = (F64(turn) * 30.0).to_radians()
  segment = Segment { origin: corner, direction: point(angle.cos(), angle.sin()), length: 250.0 }
  found = SurveyIndex.new(surveys).along(segment)
  for i in 1..found.size { expect found[i - 1] < found[i] }
  for index, surveyed in surveys {
    expect found.has(index) or surveyed.distances_along(segment) == []
  }
}

test "the index leaves out surveys that are far from the segment" {
  surveys = [900.0, 0.0, -900.0, 10.0].map(x => {
    Survey.open(new_year(2020), [point(x - 20.0, 50.0), point(x + 20.0, 50.0)])
  })

  segment = Segment { origin: point(0.0, 0.0), direction: point(0.0, 1.0), length: 1e8 }
  expect SurveyIndex.new(surveys[..]).along(segment) == [1, 3]
}
