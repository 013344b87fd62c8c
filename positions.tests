import ./helpers { new_year }

fn crossed(survey: Size, year: Int, distance: F64) -> Crossing {
  Crossing { survey, date: new_year(year), distance }
}

test "of the crossings within a micrometre of the nearest or farthest, the first survey's is taken" {
  (choice, worse) = each((Choice.nearest, 1e-6), (Choice.farthest, -1e-6))

  // Survey 0 is within a micrometre of survey 1, but not of survey 2.
  crossings =
    List.filled_by(3, survey => crossed(survey, 2000, 50.0 + worse * F64(2 - survey) * 0.9))
  expect choose(crossings, choice) == crossings[1]
  expect choose(crossings[..2], choice) == crossings[0]
}

test "a crossing that was trimmed away isn't replaced, even by one that ties with it" {
  crossings = [crossed(0, 2000, 50.000_000_5), crossed(1, 2000, 50.0)]
  expect choose_positions(crossings, 50.0, Set(), Set(), each(Choice.all))
    == ([], [LeftOut { date: new_year(2000), reason: :trimming }])
}

test "dates are left out oldest first, once each, and for the warning ahead of the rest" {
  crossings = [
    crossed(0, 1990, 80.0),
    crossed(1, 2000, 90.0),
    crossed(2, 2010, 50.0),
    crossed(3, 2020, 70.0),
  ]
  warned = Set.of([new_year(2000), new_year(2015)])
  beyond = Set.of([new_year(2015), new_year(1995)])
  (positions, left_out) = choose_positions(crossings, 50.0, warned, beyond, :nearest)
  expect positions == [crossings[2]]
  expect left_out.map(omitted => (omitted.date.year, omitted.reason))
    == [(1990, :trimming), (1995, :length), (2000, :warning), (2015, :warning), (2020, :trimming)]
}
