# Notes

## Open questions about the spec
Each has the answer that the service gives today.

1. **Does a long gap disqualify a pier for good?** No. The waiting period starts again at the first reading after the gap. A pier whose last reading is too old doesn't qualify either.
2. **What if a marker is lost before it can be read beside its replacement?** The readings are still joined with no movement, and the waiting period goes on. But nobody measured what the pier did in between, so it has to be steady for a whole window after that.
3. **What is "nearly stopped sinking"?** The pier's highest and lowest positions in a recent window are within the engineer's tolerance. No settlement curve is fitted, and no future settlement is predicted.
4. **What is "sinking unevenly"?** The difference between two neighbors has changed by more than the engineer's tolerance in that window. Differences that built up before a steady window don't count. What was measured across a long gap does, however long the gap, since nobody knows when in it the pier moved. Once a pair is uneven, it stays so until a whole window has been steady, even if a marker is lost or the readings stop.
5. **Does a pier just outside a stretch matter?** Only if it's known to be sinking unevenly against the stretch's end pier, which holds the stretch back. Losing its marker or leaving it unread doesn't lift that hold, so a pier that's never read again holds the stretch for good. A pier that's added between the two does lift it, since they're no longer neighbors.
6. **Can a pier qualify with no load recorded?** No, since nobody has said what it carries.
7. **Do neighbors have to be compared under their latest loads?** No. They're compared up to the last day that both records cover, which may be `max_gap_days` ago. If that's as long as the waiting period, a stretch can be ready on a comparison from wholly before one pier's load. The alternative is to wait until both have been read for a window since it.
8. **Do differences on either side of a blind join add up?** No, each side is judged by itself. So a pier beyond a stretch's end that moves by just under the tolerance on each of several lost markers is unknown, and doesn't hold the stretch. The alternative is to add up what was measured.

## Rules that must always hold
1. A pier never qualifies until it has been watched for the whole waiting period since its latest load, and has nearly stopped moving.
2. A pier never qualifies across a long gap in its readings, or on readings that have gone stale.
3. Replacing a marker never appears as movement.
4. A correction to a reference point changes just the heights that were measured from that point, on or after the correction's date.
5. An original reading is never overwritten or deleted.
6. A stretch is never called ready while one of its piers doesn't qualify, or is sinking unevenly against a neighbor. Nor can readings or loads that are dated after a report, on any marker, make it ready before that report's earliest date.
7. Only surveyors enter heights, only site managers record loads, and only engineers set waiting periods and tolerances.

## Other rules
- A reading on the day of a load counts as under that load. A load dated before the latest one restarts nothing.
- A window reaches back to the last reading that's at least `window_days` before its end, so it may be longer than that.
- Neighbors that were read on different days are compared by drawing a straight line between each one's readings, to a whole hundredth. Nothing is compared during a long gap or a blind join in either one's record, and no steady window spans one. So a pair is no longer even after one, and an uneven pair stays uneven. A new load changes neither.
- An uneven pair is reported with the last window in which it moved too far. That may span a long gap, or be from before a gap or a blind join.
- An uneven pair's earliest date is the first on which it could stop being uneven. That's the report's own day if one pier is behind with its readings, and its next could show that they had a steady window before the other's blind join.
- Corrections don't add up. Each gives the reference point's true height until the next, and a point has one standing correction a day. Reference points are shared by all viaducts.
- A marker that has no standing readings has no effect, so one that was added by mistake can be left.
- A reading, load, correction or report can't be dated after today, or before 1900.
- A report on an earlier day uses today's criteria, piers and withdrawals, so it may differ from the one that was given then. Earlier criteria aren't kept.
- A stretch may have just one pier, may overlap another, and takes in a pier that's added between its ends.
- A pier can only be deleted while it has no marker or load, and isn't the end of a stretch.
- A height is within 10 km of the datum, a period is 1 to 3,650 days, a tolerance is at most 1 m, and a chainage is 0 to 10,000 km.
- Account 1's only token is `ADMIN_TOKEN`, so asking to replace or revoke it gets 409. Change the setting instead.
- A revoked token is refused from then on, but a request that it began up to about 3 s before may still be saved.
- No role includes another, so the admin can't enter readings, loads or criteria.
