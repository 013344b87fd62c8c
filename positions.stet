// Chooses where each date's shoreline is on a transect, or leaves the date out.

import time { Date }
import ./geometry { touching }
import ./measuring { Crossing }

// Which of a date's crossings is its position.
pub type Choice = nearest | farthest

// Either the transect's warning names a survey of that date, or else trimming took away the chosen
// crossing.
pub type Omission = warning | trimming

pub data LeftOut { date: Date, reason: Omission }

LeftOut is Shown {
  fn text(self) -> Text {
    match @reason {
      :warning => "{@date} because the transect's warning names it"
      :trimming => "{@date} because trimming took away its crossing"
    }
  }
}

// Sorts a transect's dates into those with a position and those that are left out, oldest first.
// The crossings are those that it had at full length, and `length` is what it was returned with.
pub fn choose_positions(
  crossings: [Crossing],
  length: F64,
  warned: Set<Date>,
  choice: Choice,
) -> (List<Crossing>, List<LeftOut>) {
  var positions = List<Crossing>()
  var left_out = warned.keys().map(date => LeftOut { date, reason: :warning })
  for same_date in crossings.chunks_by(crossing => crossing.date) {
    chosen = choose(same_date, choice)
    if warned.has(chosen.date) { continue }
    if chosen.distance <= length {
      positions.push(chosen)
    } else {
      left_out.push(LeftOut { date: chosen.date, reason: :trimming })
    }
  }

  (positions, left_out.sorted_by(omitted => omitted.date))
}

// Where surveys of one date overlap, rounding mustn't decide whose uncertainty is used.
fn choose(same_date: [Crossing], choice: Choice) -> Crossing {
  found = match choice {
    :nearest => same_date.min_by(crossing => crossing.distance)
    :farthest => same_date.max_by(crossing => crossing.distance)
  }

  extreme = found else panic("a date that was crossed has a crossing")
  tied = same_date.filter(crossing => (crossing.distance - extreme.distance).abs() <= touching)
  tied.min_by(crossing => crossing.survey) else panic("a crossing ties with itself")
}
