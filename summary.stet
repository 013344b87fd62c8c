// Sums up the trends of the transects that have nothing wrong with them.

import ./figures { rate_text }
import ./rates { Entry }

// A trend has to be below this to be a retreat, so that rounding doesn't make one of a still coast.
const retreating_below = -0.001

pub data Trend { transect: Size, rate: F64 }

// Rates are in metres a year.
pub data Summary {
  // The transects that have a trend and no date left out.
  counted: Size,

  // All the others, including the dropped ones.
  set_aside: Size,

  // The rest are of the counted transects alone.
  retreating: Size,
  mean_trend: F64?,

  // The first along the baseline, if several tie.
  lowest_trend: Trend?,
}

Summary is Shown {
  fn text(self) -> Text {
    counted = @counted.with_noun("transect is", "transects are")
    var sentence = "{counted} counted and {@set_aside.with_commas()} set aside"
    sentence += ", with {@retreating.with_commas()} retreating"
    if @mean_trend is some(mean) and @lowest_trend is some(lowest) {
      sentence += ", a mean trend of {rate_text(mean)}"
      sentence += " and a lowest of {rate_text(lowest.rate)} at transect {lowest.transect}"
    }

    sentence
  }
}

// `cast_count` is how many transects there were before any was dropped.
pub fn summarise(entries: [Entry], cast_count: Size) -> Summary {
  trends = entries.filter_map(counted_trend)
  total = trends.sum(trend => trend.rate)
  Summary {
    counted: trends.size,
    set_aside: cast_count - trends.size,
    retreating: trends.count(trend => trend.rate < retreating_below),
    mean_trend: if trends.is_empty() { none } else { total / F64(trends.size) },
    lowest_trend: trends.min_by(trend => trend.rate),
  }
}

fn counted_trend(entry: Entry) -> Trend? {
  if not entry.left_out.is_empty() { return none }
  Trend { transect: entry.transect, rate: try entry.figures?.trend }
}
