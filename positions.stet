// Chooses where each date's shoreline is on a transect, or leaves the date out.

part proofs/positions

import time { Date }
import ./geometry { touching }
import ./measuring { Crossing, is_in_date_order }

// Which of a date's crossings is its position.
pub type Choice = nearest | farthest

// The transect's warning names a survey of that date, or else trimming took away the chosen
// crossing, or else it would take up to twice the length to cross that date.
pub type Omission = warning | trimming | length

pub data LeftOut { date: Date, reason: Omission }

LeftOut is Shown {
  fn text(self) -> Text {
    match @reason {
      :warning => "{@date} because the transect's warning names it"
      :trimming => "{@date} because trimming took away its crossing"
      :length => "{@date} because its shoreline is beyond the transect's length"
    }
  }
}

// Sorts a transect's dates into those with a position and those that are left out, oldest first.
// The crossings are those that it had at full length, and `length` is what it was returned with.
// `beyond` has the dates that were out of its reach.
pub fn choose_positions(
  crossings: [Crossing],
  length: F64,
  warned: Set<Date>,
  beyond: Set<Date>,
  choice: Choice,
) -> (List<Crossing>, List<LeftOut>) {
  proved require is_in_date_order(crossings), length.is_finite()
  proved require every crossing in crossings { crossing.distance.is_finite() }
  proved require every crossing in crossings { not beyond.has(crossing.date) }

  claim are_sorted_out(result.0, result.1, crossings, length, warned, beyond, choice)

  chosen = one_for_each_date(crossings, choice)
  doubts = Doubts { warned, trimmed: trimmed_dates(chosen, length), beyond }
  positions = chosen.filter(crossing => doubts.omission(crossing.date) is none)
  prove every date in doubts.trimmed { is_lost(date, crossings, length, choice) }
  prove every position in positions { position.distance <= length }
  (positions, doubts.left_out())
}

// The dates that each reason for leaving one out applies to.
data Doubts { warned: read Set<Date>, trimmed: Set<Date>, beyond: read Set<Date> }

// Why a date has no position, if it's in doubt.
fn Doubts.omission(self, date: Date) -> Omission? {
  if @warned.has(date) { return :warning }
  if @trimmed.has(date) { return :trimming }
  if @beyond.has(date) { return :length }
  none
}

fn Doubts.left_out(self) -> List<LeftOut> {
  claim every later in 0..result.size {
    every earlier in 0..later { result[earlier].date < result[later].date }
  }

  claim every omitted in result { @omission(omitted.date) == some(omitted.reason) }
  claim are_left_out(@warned, result)
    and are_left_out(@trimmed, result)
    and are_left_out(@beyond, result)

  dates = @warned.union(@trimmed).union(@beyond).keys()
  dates
    .map(date => LeftOut { date, reason: @omission(date) else panic("each is in doubt") })
    .sorted_by(omitted => omitted.date)
}

fn trimmed_dates(chosen: [Crossing], length: F64) -> Set<Date> {
  claim every crossing in chosen {
    if crossing.distance > length { result.has(crossing.date) }
  }

  claim every date in result {
    any crossing in chosen { crossing.date == date and crossing.distance > length }
  }

  Set.of(chosen.filter(crossing => crossing.distance > length).map(crossing => crossing.date))
}

fn one_for_each_date(crossings: [Crossing], choice: Choice) -> List<Crossing> {
  proved require is_in_date_order(crossings)
  proved require every crossing in crossings { crossing.distance.is_finite() }

  claim have_rising_dates(result)
  claim every chosen in result {
    chosen.distance.is_finite() and is_chosen(chosen, crossings, choice)
  }

  claim every crossing in crossings {
    any chosen in result { chosen.date == crossing.date }
  }

  proof runs_are_dates(crossings)
  crossings.chunks_by(crossing => crossing.date).map(same_date => choose(same_date, choice))
}

// Where surveys of one date overlap, rounding mustn't decide whose uncertainty is used.
fn choose(same_date: [Crossing], choice: Choice) -> Crossing {
  proved require every crossing in same_date {
    crossing.distance.is_finite() and crossing.date == same_date[0].date
  }

  claim is_chosen(result, same_date, choice)

  found = match choice {
    :nearest => same_date.min_by(crossing => crossing.distance)
    :farthest => same_date.max_by(crossing => crossing.distance)
  }

  extreme = found else panic("a date that was crossed has a crossing")
  tied = same_date.filter(crossing => (crossing.distance - extreme.distance).abs() <= touching)
  tied.min_by(crossing => crossing.survey) else panic("a crossing ties with itself")
}

// Each date that's crossed, warned of or out of reach is in just one list, once, and for the true
// reason.
pub spec fn are_sorted_out(
  positions: [Crossing],
  left_out: [LeftOut],
  crossings: [Crossing],
  length: F64,
  warned: Set<Date>,
  beyond: Set<Date>,
  choice: Choice,
) -> Bool {
  have_rising_dates(positions)
    and (every later in 0..left_out.size {
      every earlier in 0..later { left_out[earlier].date < left_out[later].date }
    })
    and (every position in positions {
      is_chosen(position, crossings, choice)
        and position.distance <= length
        and not warned.has(position.date)
    })
    and (every omitted in left_out { omitted.is_true(crossings, length, warned, beyond, choice) })
    and are_left_out(warned, left_out)
    and are_left_out(beyond, left_out)
    and (every crossing in crossings {
      (any position in positions { position.date == crossing.date })
        or any omitted in left_out { omitted.date == crossing.date }
    })
    and every position in positions {
      every omitted in left_out { position.date != omitted.date }
    }
}

pub spec fn are_left_out(dates: Set<Date>, left_out: [LeftOut]) -> Bool {
  every date in dates {
    any omitted in left_out { omitted.date == date }
  }
}

pub spec fn have_rising_dates(positions: [Crossing]) -> Bool {
  every later in 0..positions.size {
    every earlier in 0..later { positions[earlier].date < positions[later].date }
  }
}

internal spec fn LeftOut.is_true(
  self,
  crossings: [Crossing],
  length: F64,
  warned: Set<Date>,
  beyond: Set<Date>,
  choice: Choice,
) -> Bool {
  match @reason {
    :warning => warned.has(@date)
    :length => not warned.has(@date) and beyond.has(@date)
    :trimming => not warned.has(@date) and is_lost(@date, crossings, length, choice)
  }
}

// The date's chosen crossing is beyond the length that the transect was trimmed to.
pub spec fn is_lost(date: Date, crossings: [Crossing], length: F64, choice: Choice) -> Bool {
  any lost in crossings {
    lost.date == date and is_chosen(lost, crossings, choice) and lost.distance > length
  }
}

// It's within a micrometre of its date's nearest or farthest crossing, and no earlier survey's is.
pub spec fn is_chosen(position: Crossing, crossings: [Crossing], choice: Choice) -> Bool {
  (any crossing in crossings { identical(crossing, position) }) and any extreme in crossings {
    extreme.date == position.date
      and (position.distance - extreme.distance).abs() <= 1e-6
      and every other in crossings {
        if other.date == position.date {
          (if choice is :nearest {
            extreme.distance <= other.distance
          } else {
            extreme.distance >= other.distance
          })
            and (position.survey <= other.survey
              or not (other.distance - extreme.distance).abs() <= 1e-6)
        }
      }
  }
}
