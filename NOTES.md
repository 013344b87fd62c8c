# Notes

## Rules that must always hold
1. Every transect starts on the smoothed baseline, at a right angle to it, one spacing along it from the one before, to within a millimetre. On a ring, the gap from the last to the first is from a half to one and a half spacings.
2. No call returns more than 1,000,001 transects.
3. No two transects that I get back cross before the farthest shoreline that either reaches, however nearly they coincide.
4. Of two conflicting transects with equally far shorelines, the one that's earlier on the baseline goes first, whichever way round a survey's points are listed. Distances within a micrometre are equally far, and so is a whole run of them, on any of the cast's transects, that are each within a micrometre of the next.
5. No transect is shortened or left out unless I'm told why, and the neighbour that's named really is in its way. It keeps every crossing that's short of its conflict, and I'm told exactly how many it lost.
6. Every place where a returned transect crosses a shoreline is listed, however nearly they coincide, and nothing else is. The one exception is the tenth of a millimetre at a surveyed point, below.
7. The distances on each transect are listed in order of survey date. Within a date, they're in the order that their surveys were given, and then nearest first.
8. A restricted survey's points never appear in a result or a message. Only distances along transects come out, and they're exact. So its positions have no slant. A warning gives nothing of a restricted survey but its number in my list and its date.
9. I'm warned once of every returned transect that starts across a shoreline from the baseline that I drew, and of no other.
10. Every date that a returned transect crossed at full length, or would have at twice that length, is either used once or left out once, with the true reason. A date that's used has the position that the transect would have given untrimmed, and isn't in its warning.
11. Every figure comes from the listed positions alone, and is a finite number.
12. The summary counts no transect that has a date left out, or whose positions span less than 365 days.
13. A slant is from 0 to 90 degrees. Apart from rounding, it's the same whichever way round a survey's points are listed. No distance, date left out, figure or summary depends on one.

## Other rules
### The baseline
- An open baseline keeps its drawn ends. One that ends where it began is a ring, and is smoothed all the way round.
- The smoothed baseline is made of straight edges, with at least about 16 to a spacing where it bends. So on a steady bend, two neighbours meet within about 6% of where true right angles to the curve would.
- The first transect is at the start of the smoothed baseline. What's left after the last whole spacing has none.
- A drawn baseline may be a micrometre over a million spacings long, so that rounding doesn't refuse an exact million.

### Touching and crossing
- A shoreline that touches a transect, to within a micrometre, counts as crossing it. One that runs along a transect gives two distances, where it joins and where it leaves. If the transect is trimmed between the two, only the nearer is kept.
- A shoreline that touches a transect's line at a surveyed point, and only crosses it farther on, runs along it from the one place to the other. If they're within a tenth of a millimetre, it has just one distance, which is the point's. If trimming then ends the transect between the two and short of the point, the crossing counts as lost and isn't listed.
- A shoreline that meets a transect's line only beyond the transect's ends runs along whatever part of the transect it's within a micrometre of.
- Two transects that touch, to within a micrometre, count as crossing, except that two which meet at a shallow angle may only conflict where they really cross. If that's beyond a farthest shoreline, both can keep their crossings, and come back still touching.
- Two transects may cross beyond both their farthest shorelines, and then both keep their full length. Each is judged by its own farthest shoreline, as returned.

### Warnings
- A transect starts across a shoreline if the straight line from its origin to the nearest place on the drawn baseline crosses or touches it, unless that line is a micrometre long or less.
- Of several places on the drawn baseline that are equally near an origin, the first along the baseline is taken. Separate places are equally near if their distances are within a micrometre, so that rounding doesn't choose between them.
- A warning lists each survey once, by date and then by number. Its sentence gives each date once, even if several of its surveys share it.

### Rates
- Of a date's crossings that are within a micrometre of its nearest or farthest, the first survey in my list gives the position, with its own distance and uncertainty. If trimming took that crossing, the date is left out, even if another within the micrometre was kept.
- A position's slant is the largest among the edges of its own survey that touch the transect within a micrometre of it, along the transect at full length. Another survey of the same date doesn't count.
- Only a point that's exactly repeated makes no edge. Two that differ at all make one, however short. A survey whose points are all the same gives no slant.
- A transect whose positions span less than 365 days keeps its figures, and its sentence says that they span less than a year.
- Two trends only tie for the lowest if they're exactly equal, so the summary's lowest is never above a counted entry's. The first transect then wins. Where a whole coast moves alike, rounding may choose the transect.
- Sentences give rates to four places and distances to two. One that rounds to zero has no minus sign. A slant is rounded to whole degrees with a half going up, so a sentence gives one from 45.5.

### Refusals
- If a call could be refused for several reasons, the first of these is given: a distance or a point that's out of range, too many spacings, a baseline that's smoothed away, uncertainties that aren't one for each survey, and the first uncertainty that's out of range.
- An empty list counts as uncertainties given. Each is checked, even if no transect crosses its survey.
