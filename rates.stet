// How fast the shoreline has moved on each transect.

import time { Date }
import ./figures { Figures, figures_of }
import ./measuring { Crossing, Transect }
import ./positions { Choice, LeftOut, are_sorted_out, choose_positions }
import ./segment { Slant }
import ./survey { Survey, is_largest_slant }
import ./survey_index { SurveyIndex }
import ./warning { Warning }
import ./workings { Workings }

// An entry's sentence gives its greatest slant if that rounds to more than this many degrees.
const notable_slant = 45.0

// Over fewer days than this, a small difference between two surveys makes a huge rate.
const shortest_span = 365

// Where a date's shoreline is on a transect, and how squarely the transect meets it there.
pub data Position {
  // These are as in the crossing that was chosen.
  survey: Size,
  date: Date,
  distance: F64,

  // A restricted survey has none, and nor does one whose points are all the same.
  slant: Slant?,
}

pub data Entry {
  transect: Size,

  // One for each date that's used, oldest first.
  positions: List<Position>,

  // Oldest first. A date is in neither list if it's not in the warning, and even twice the length
  // wouldn't cross it.
  left_out: List<LeftOut>,

  // These take two positions.
  figures: Figures?,
}

Entry is Shown {
  fn text(self) -> Text {
    count = @positions.size.with_noun("position", "positions")
    var sentence = match @figures {
      some(figures) => "transect {@transect} has {figures}, from {count}"
      none => "transect {@transect} has {count}, which is too few for a rate"
    }

    if @figures is not none and not @spans_a_year() { sentence += ", which span less than a year" }
    if not @left_out.is_empty() {
      sentence += ", and leaves out {@left_out.map(omitted => "{omitted}").join(", and ")}"
    }

    greatest = @positions.filter_map(position => position.slant).max()
    if greatest?.round() is some(degrees) and degrees > notable_slant {
      sentence += ", and meets a shoreline at a slant of {degrees} degrees"
    }

    sentence
  }
}

internal fn Entry.spans_a_year(self) -> Bool {
  [oldest, .., newest] = @positions else return false
  newest.date.day_number() - oldest.date.day_number() >= shortest_span
}

pub fn entry_for(
  kept: Transect,
  workings: Workings,
  choice: Choice,
  uncertainties: [F64]?,
) -> Entry {
  proved require workings.is_source_of(kept), warning.are_warnings_in_order(workings.warnings)

  claim result.is_true_of(kept, workings, choice, uncertainties)
  claim result.does_no_harm(kept, workings)

  untrimmed = workings.untrimmed[kept.number]
  warned = warned_dates(kept.number, workings.warnings)
  beyond = dates_beyond(untrimmed, workings.index)
  (chosen, left_out) = choose_positions(untrimmed.crossings, kept.length, warned, beyond, choice)
  Entry {
    transect: kept.number,
    positions: chosen.map(crossing => position_at(crossing, untrimmed, workings.index.surveys)),
    left_out,
    figures: figures_of(chosen, uncertainties),
  }
}

fn position_at(crossing: Crossing, untrimmed: Transect, surveys: [Survey]) -> Position {
  Crossing { survey, date, distance } = crossing
  Position {
    survey,
    date,
    distance,
    slant: surveys[survey].slant_at(untrimmed.segment(), distance),
  }
}

fn warned_dates(transect: Size, warnings: [Warning]) -> Set<Date> {
  proved require warning.are_warnings_in_order(warnings)

  claim every date: Date { result.has(date) == is_warned_of(transect, date, warnings) }

  place = warnings.partition_point(warning => warning.transect < transect)
  if warnings.get(place) is some(warning) and warning.transect == transect {
    Set.of(warning.surveys.map(crossed => crossed.date))
  } else {
    Set()
  }
}

// A shoreline that's out of reach can't always be told from one that wasn't surveyed there, so
// this looks as far again, and no farther.
fn dates_beyond(untrimmed: Transect, index: SurveyIndex) -> Set<Date> {
  claim every date: Date {
    result.has(date) == is_beyond(date, untrimmed, index.surveys)
  }

  crossed = Set.of(untrimmed.crossings.map(crossing => crossing.date))
  doubled = untrimmed.segment().doubled()
  missed = index.along(doubled).filter(survey => {
    surveyed = index.surveys[survey]
    not crossed.has(surveyed.date) and not surveyed.distances_along(doubled).is_empty()
  })

  Set.of(missed.map(survey => index.surveys[survey].date))
}

// The transect has no crossing of that date, but would have at twice its length.
pub spec fn is_beyond(date: Date, untrimmed: Transect, surveys: [Survey]) -> Bool {
  (every crossing in untrimmed.crossings { crossing.date != date }) and any surveyed in surveys {
    surveyed.date == date and not surveyed.distances_along(untrimmed.segment().doubled()).is_empty()
  }
}

pub spec fn is_warned_of(transect: Size, date: Date, warnings: [Warning]) -> Bool {
  any warning in warnings {
    warning.transect == transect and any crossed in warning.surveys { crossed.date == date }
  }
}

// What an entry's positions, dates left out and figures have to be. A new rule goes here.
internal spec fn Entry.is_true_of(
  self,
  kept: Transect,
  workings: Workings,
  choice: Choice,
  uncertainties: [F64]?,
) -> Bool {
  opaque
  if not (workings.is_source_of(kept) and warning.are_warnings_in_order(workings.warnings)) {
    return false
  }

  untrimmed = workings.untrimmed[kept.number]
  warned = warned_dates(kept.number, workings.warnings)
  beyond = dates_beyond(untrimmed, workings.index)
  chosen = @positions.map(position => position.crossing())
  are_sorted_out(chosen, @left_out, untrimmed.crossings, kept.length, warned, beyond, choice)
    and (every position in @positions {
      position.has_true_slant(untrimmed, workings.index.surveys)
    })
    and (every crossing in chosen { crossing.distance.is_finite() })
    and identical(@figures, figures_of(chosen, uncertainties))
}

internal spec fn Position.crossing(self) -> Crossing {
  Crossing { survey: @survey, date: @date, distance: @distance }
}

// It's that of the position's own survey, where the transect at full length meets it.
internal spec fn Position.has_true_slant(self, untrimmed: Transect, surveys: [Survey]) -> Bool {
  @survey < surveys.size and match surveys[@survey].points() {
    some(points) => is_largest_slant(@slant, untrimmed.segment(), @distance, points)
    none => @slant is none
  }
}

// This adds no rule to `is_true_of`. It's worded from what would mislead a user or give a survey
// away, so that a slip which the code and the rules share would show.
internal spec fn Entry.does_no_harm(self, kept: Transect, workings: Workings) -> Bool {
  opaque
  workings.is_source_of(kept)
    and @rests_on(kept, workings.warnings)
    and @overlooks_nothing(workings.untrimmed[kept.number], workings.index.surveys)
    and @has_no_restricted_slant(workings.index.surveys)
}

// Each position is a crossing that the returned transect still has, of a date that isn't in doubt.
internal spec fn Entry.rests_on(self, kept: Transect, warnings: [Warning]) -> Bool {
  every position in @positions {
    (any crossing in kept.crossings { identical(crossing, position.crossing()) })
      and not is_warned_of(kept.number, position.date, warnings)
  }
}

// Each date that twice the length would reach either has a position or is left out.
internal spec fn Entry.overlooks_nothing(self, untrimmed: Transect, surveys: [Survey]) -> Bool {
  every surveyed in surveys {
    surveyed.distances_along(untrimmed.segment().doubled()).is_empty()
      or (any position in @positions { position.date == surveyed.date })
      or any omitted in @left_out { omitted.date == surveyed.date }
  }
}

// No slant gives away the direction of a restricted survey's edge.
internal spec fn Entry.has_no_restricted_slant(self, surveys: [Survey]) -> Bool {
  every position in @positions {
    position.slant is none
      or (position.survey < surveys.size and not surveys[position.survey].is_restricted())
  }
}
