// Counting the trends is counting the entries that they came from.

part of summary

proof fn counts_agree(entries: [Entry]) {
  decreases entries.size

  spec trends = entries.filter_map(counted_trend)
  claim trends.size == entries.count(entry => is_counted(entry))
  claim trends.count(trend => trend.rate < retreating_below)
    == entries.count(entry => is_retreating(entry))

  if entries.size > 0 { counts_agree(entries[..entries.size - 1]) }
}
