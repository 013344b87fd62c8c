// Sums up the trends of the transects that have nothing wrong with them.

part proofs/summary

import ./figures { is_absent_or_finite, rate_text }
import ./rates { Entry }

// A trend has to be below this to be a retreat, so that rounding doesn't make one of a still coast.
const retreating_below = -0.001

pub data Trend { transect: Size, rate: F64 }

// Rates are in metres a year.
pub data Summary {
  // The transects whose positions span a year or more, and that have no date left out.
  counted: Size,

  // All the others, including the dropped ones.
  set_aside: Size,

  // The rest are of the counted transects alone.
  retreating: Size,
  mean_trend: F64?,

  // The first along the baseline, if several tie.
  lowest_trend: Trend?,
} where is_absent_or_finite(mean_trend)

Summary is Shown {
  fn text(self) -> Text {
    counted = @counted.with_noun("transect is", "transects are")
    var sentence = "{counted} counted and {@set_aside.with_commas()} set aside"
    sentence += ", with {@retreating.with_commas()} retreating"
    if @mean_trend is some(mean) and @lowest_trend is some(lowest) {
      sentence += ", a mean trend of {rate_text(mean)}"
      sentence += " and a lowest of {rate_text(lowest.rate)} at transect {lowest.transect}"
    }

    sentence
  }
}

// `cast_count` is how many transects there were before any was dropped.
pub fn summarise(entries: [Entry], cast_count: Size) -> Summary {
  proved require every later in 0..entries.size {
    every earlier in 0..later { entries[earlier].transect < entries[later].transect }
  }

  claim result.is_true_of(entries, cast_count)

  trends = entries.filter_map(counted_trend)
  proof counts_agree(entries)

  // Without this, the proof that the first wins a tie takes a long search.
  prove every later in 0..trends.size {
    every earlier in 0..later { trends[earlier].transect < trends[later].transect }
  }

  total = trends.sum(trend => trend.rate)
  Summary {
    counted: trends.size,
    set_aside: cast_count - trends.size,
    retreating: trends.count(trend => trend.rate < retreating_below),
    mean_trend: if trends.is_empty() { none } else { total / F64(trends.size) },
    lowest_trend: trends.min_by(trend => trend.rate),
  }
}

fn counted_trend(entry: Entry) -> Trend? {
  if not entry.left_out.is_empty() or not entry.spans_a_year() { return none }
  Trend { transect: entry.transect, rate: try entry.figures?.trend }
}

internal spec fn Summary.is_true_of(self, entries: [Entry], cast_count: Int) -> Bool {
  @counted == entries.count(entry => is_counted(entry))
    and @counted + @set_aside == cast_count
    and @retreating == entries.count(entry => is_retreating(entry))
    and (@mean_trend is none) == (@counted == 0)
    and (@lowest_trend is none) == (@counted == 0)
    and if @lowest_trend is some(lowest) { is_first_lowest(lowest, entries) }
}

pub spec fn is_counted(entry: Entry) -> Bool {
  entry.figures is not none
    and entry.left_out.size == 0
    and entry.positions.first() is some(oldest)
    and entry.positions.last() is some(newest)
    and newest.date.day_number() - oldest.date.day_number() >= 365
}

pub spec fn is_retreating(entry: Entry) -> Bool {
  is_counted(entry) and entry.figures is some(figures) and figures.trend < -0.001
}

pub spec fn is_first_lowest(lowest: Trend, entries: [Entry]) -> Bool {
  (any entry in entries {
    is_counted(entry)
      and entry.transect == lowest.transect
      and entry.figures?.trend == some(lowest.rate)
  })
    and every entry in entries {
      if is_counted(entry) and entry.figures is some(figures) {
        lowest.rate < figures.trend
          or (lowest.rate == figures.trend and lowest.transect <= entry.transect)
      }
    }
}
