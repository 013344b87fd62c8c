// How fast the shoreline has moved on each transect.

import time { Date }
import ./figures { Figures, figures_of }
import ./measuring { Crossing, Transect }
import ./positions { Choice, LeftOut, choose_positions }
import ./warning { Warning }

pub data Entry {
  transect: Size,

  // The chosen crossing of each date that's used, oldest first.
  positions: List<Crossing>,

  // Oldest first. A date that's neither crossed nor in the warning is in neither list.
  left_out: List<LeftOut>,

  // These take two positions.
  figures: Figures?,
}

Entry is Shown {
  fn text(self) -> Text {
    count = @positions.size.with_noun("position", "positions")
    var sentence = match @figures {
      some(figures) => "transect {@transect} has {figures}, from {count}"
      none => "transect {@transect} has {count}, which is too few for a rate"
    }

    if not @left_out.is_empty() {
      sentence += ", and leaves out {@left_out.map(omitted => "{omitted}").join(", and ")}"
    }

    sentence
  }
}

// `whole` has every transect at full length, by number, and `kept` has those that are returned.
pub fn entries_for(
  whole: [Transect],
  kept: [Transect],
  warnings: [Warning],
  choice: Choice,
  uncertainties: [F64]?,
) -> List<Entry> {
  kept.map(transect => {
    crossings = whole[transect.number].crossings
    warned = warned_dates(transect.number, warnings)
    (positions, left_out) = choose_positions(crossings, transect.length, warned, choice)
    figures = figures_of(positions, uncertainties)
    Entry { transect: transect.number, positions, left_out, figures }
  })
}

// The warnings are in order along the baseline.
fn warned_dates(transect: Size, warnings: [Warning]) -> Set<Date> {
  place = warnings.partition_point(warning => warning.transect < transect)
  if warnings.get(place) is some(warning) and warning.transect == transect {
    Set.of(warning.surveys.map(crossed => crossed.date))
  } else {
    Set()
  }
}
