# Notes

## Open questions
None.

## Rules that must always hold
1. Every transect starts on the smoothed baseline, at a right angle to it, one spacing along it from the one before, to within a millimetre. On a ring, the gap from the last to the first is from a half to one and a half spacings.
2. No two transects that I get back cross before the farthest shoreline that either reaches.
3. A restricted survey's points never appear in a result or a message. Only distances along transects come out, and they're exact. A warning gives nothing of a restricted survey but its position in my list and its date.
4. The distances on each transect are listed in order of survey date.
5. Every place where a returned transect crosses a shoreline is listed, and nothing else is.
6. No transect is shortened or left out unless I'm told why, and the neighbour that's named really is in its way.
7. A transect keeps every crossing that's short of its conflict, and I'm told exactly how many it lost.
8. I'm warned of every returned transect that starts across a shoreline from the baseline that I drew, and of no other.
9. No call returns more than 1,000,001 transects.

## Other rules
- An open baseline keeps its drawn ends. One that ends where it began is a ring, and is smoothed all the way round.
- The smoothed baseline is made of straight edges, with at least about 16 to a spacing where it bends. So on a steady bend, two neighbours meet within about 6% of where true right angles to the curve would.
- The first transect is at the start of the smoothed baseline. What's left after the last whole spacing has none. On a ring, there's also none within half a spacing of getting back to the first.
- A shoreline that touches a transect, to within a micrometre, counts as crossing it. One that runs along a transect gives two distances, where it joins and where it leaves. If the transect is trimmed between the two, only the nearer is kept.
- Crossings with the same date are in the order that their surveys were given, and then nearest first.
- Two transects that only touch count as crossing.
- Only one of two conflicting transects gives way.
- Two transects may cross beyond both their farthest shorelines, and then both keep their full length. Each is judged by its own farthest shoreline, as returned.
- If two conflicting transects have equally far shorelines, the one that's earlier on the baseline goes first.
- A returned transect has one warning if the straight line from its origin to the nearest place on the drawn baseline crosses or touches a shoreline, unless that line is a micrometre long or less.
- Of several places that are equally near an origin, the first along the baseline is taken. Separate places are equally near if their distances are within a micrometre, so that rounding doesn't choose between them.
- A warning's sentence gives each date once, even if several of its surveys share it.
- A drawn baseline that's more than a million spacings long is refused. A micrometre over is allowed, so that rounding doesn't refuse an exact million. A distance or a point that's out of range is reported ahead of this, and a baseline that's smoothed away after it.
