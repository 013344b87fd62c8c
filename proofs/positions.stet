// Why each run of crossings is the whole of one date.

part of positions

proof fn runs_are_dates(crossings: [Crossing]) {
  require is_in_date_order(crossings)
  decreases crossings.size

  spec runs = crossings.chunks_by(crossing => crossing.date)
  claim every run in runs { is_whole_date(run, crossings) }
  claim every later in 0..runs.size {
    every earlier in 0..later { runs[earlier][0].date < runs[later][0].date }
  }

  claim every crossing in crossings {
    any run in runs { run[0].date == crossing.date }
  }

  if crossings.size > 0 {
    end = runs[0].size
    prove every i in 0..end { crossings[i].date == crossings[0].date }
    prove end == crossings.size or crossings[end].date != crossings[0].date
    rest = crossings[end..].chunks_by(crossing => crossing.date)
    prove identical(runs, [crossings[..end]] + rest)
    runs_are_dates(crossings[end..])
    prove every run in rest { is_whole_date(run, crossings) }
  }
}

spec fn is_whole_date(run: [Crossing], crossings: [Crossing]) -> Bool {
  run.size > 0
    and (every member in run {
      member.date == run[0].date and any crossing in crossings { identical(crossing, member) }
    })
    and every crossing in crossings {
      crossing.date != run[0].date or any member in run { identical(crossing, member) }
    }
}
