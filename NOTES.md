# Notes

## Rules that must always hold
1. Every transect starts on the smoothed baseline, at a right angle to it, one spacing along it from the one before, to within a millimetre. On a ring, the gap from the last to the first is from a half to one and a half spacings.
2. No two transects that I get back cross before the farthest shoreline that either reaches, however nearly they coincide.
3. A restricted survey's points never appear in a result or a message. Only distances along transects come out, and they're exact. So its positions have no slant. A warning gives nothing of a restricted survey but its position in my list and its date.
4. The distances on each transect are listed in order of survey date.
5. Every place where a returned transect crosses a shoreline is listed, however nearly they coincide, and nothing else is.
6. No transect is shortened or left out unless I'm told why, and the neighbour that's named really is in its way.
7. A transect keeps every crossing that's short of its conflict, and I'm told exactly how many it lost.
8. I'm warned of every returned transect that starts across a shoreline from the baseline that I drew, and of no other.
9. No call returns more than 1,000,001 transects.
10. Every position in a cast's rates is the one that the transect would have given untrimmed, and none is of a date in its warning.
11. Every date that a returned transect crossed at full length, or would have at twice that length, is either used once or left out once, with the true reason. A transect with a date left out isn't counted in the summary.
12. Every figure comes from the listed positions alone, and is a finite number.
13. A slant is from 0 to 90 degrees. Apart from rounding, it's the same whichever way round a survey's points are listed.
14. A slant is only for me to judge by. No distance, date left out, figure or summary depends on one.
15. No transect is counted in the summary if its positions span less than 365 days.
16. Of two conflicting transects with equally far shorelines, the one that's earlier on the baseline goes first, whichever way round a survey's points are listed.

## Other rules
- An open baseline keeps its drawn ends. One that ends where it began is a ring, and is smoothed all the way round.
- The smoothed baseline is made of straight edges, with at least about 16 to a spacing where it bends. So on a steady bend, two neighbours meet within about 6% of where true right angles to the curve would.
- The first transect is at the start of the smoothed baseline. What's left after the last whole spacing has none. On a ring, there's also none within half a spacing of getting back to the first.
- A shoreline that touches a transect, to within a micrometre, counts as crossing it. One that runs along a transect gives two distances, where it joins and where it leaves. If the transect is trimmed between the two, only the nearer is kept.
- A shoreline that touches a transect's line at a surveyed point, and only crosses it farther on, runs along it from the one place to the other. If they're within a tenth of a millimetre, it has just one distance, which is the point's. One that meets the line only beyond the transect's ends runs along whatever part of the transect it's within a micrometre of.
- Crossings with the same date are in the order that their surveys were given, and then nearest first.
- Two transects that only touch count as crossing.
- Only one of two conflicting transects gives way.
- Two transects may cross beyond both their farthest shorelines, and then both keep their full length. Each is judged by its own farthest shoreline, as returned.
- Farthest shorelines are equally far if their distances are within a micrometre. Where a run of them, on any of the cast's transects, are each within a micrometre of the next, the whole run is equally far.
- A returned transect has one warning if the straight line from its origin to the nearest place on the drawn baseline crosses or touches a shoreline, unless that line is a micrometre long or less.
- Of several places that are equally near an origin, the first along the baseline is taken. Separate places are equally near if their distances are within a micrometre, so that rounding doesn't choose between them.
- A warning's sentence gives each date once, even if several of its surveys share it.
- A drawn baseline that's more than a million spacings long is refused. A micrometre over is allowed, so that rounding doesn't refuse an exact million. A distance or a point that's out of range is reported ahead of this, and a baseline that's smoothed away after it.
- A date's position is its nearest or farthest crossing at full length. Of those within a micrometre of that one, the first survey in my list gives the position, with its own distance and uncertainty. If trimming took that crossing, the date is left out, even if another within the micrometre was kept.
- A date that's in the warning is left out for the warning, even if it's also lost to trimming or beyond the length.
- Two trends only tie for the lowest if they're exactly equal, so the summary's lowest is never above a counted entry's. Where a whole coast moves alike, rounding may choose the transect.
- Of the refusals of rates, the cast's own comes first, then uncertainties that aren't one for each survey, and then the first that's out of range. An empty list counts as uncertainties given. Each is checked, even if no transect crosses its survey.
- Sentences give rates to four places and distances to two. One that rounds to zero has no minus sign.
- A position's slant is the largest among the edges of its own survey that touch the transect within a micrometre of it, along the transect at full length. Another survey of the same date doesn't count.
- Only a point that's exactly repeated makes no edge. Two that differ at all make one, however short.
- An entry's sentence ends with its greatest slant if that rounds to more than 45 degrees. A half rounds up, so that's from 45.5.
