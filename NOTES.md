# Notes

## Open questions about the spec
None.

## Rules that must always hold
1. A pier never qualifies until it has been watched for the whole waiting period since its latest load, and has nearly stopped moving.
2. A pier never qualifies across a long gap in its readings, or on readings that have gone stale.
3. Replacing a marker never appears as movement.
4. A correction to a reference point changes just the heights that were measured from that point, on or after the correction's date.
5. An original reading is never overwritten or deleted.
6. A stretch is never called ready while one of its piers doesn't qualify, or is sinking unevenly against a neighbor. Nor can readings or loads that are dated after a report, on any marker, make it ready before that report's earliest date.
7. Only surveyors enter heights, only site managers record loads, and only engineers set waiting periods and tolerances, or sign off a stretch.
8. What a sign-off saved is never changed or deleted.
9. A sign-off stands only while today's entries show its stretch ready on its day, by the criteria it was signed under.
10. Once a report shows a sign-off lapsed, no reading or load dated after that report makes it stand again.
11. A correction that the surveyor has already allowed for is never counted twice.
12. A reading that's entered without `already_corrected` counts as worked out from its reference point's registered height, as every reading did before that field.
13. Nothing is saved with a token that was revoked more than about 3 s earlier. That goes for every write, signings included.
14. A stretch is never ready, or newly signed off, while a pair that touches it needs reading.
15. No correction moves an `already_corrected` reading unless a surveyor confirmed it. That goes for withdrawing one too.
16. No report or signing is given up before README.md's time limits for being slow. Each report shows the record at one moment.

## Other rules
- A long gap doesn't disqualify a pier for good. Its waiting period starts again at the first reading after the gap.
- If a marker is lost before it's read beside its replacement, the waiting period goes on, but the pier has to be steady for a whole window after that.
- No settlement curve is fitted, and no future settlement is predicted.
- Differences between neighbors that built up before a steady window don't count. What was measured across a long gap does, however long the gap.
- A pier beyond a stretch's end that's uneven holds the stretch for good if it's never read again. A pier that's added between the two lifts that hold.
- A pair stops needing reading once the pier that's behind is overdue. If that one is beyond a stretch's end, the pair then no longer holds the stretch.
- Neighbors are compared up to the last day that both records cover, even if that's before one's latest load.
- For readiness, differences on either side of a blind join are judged apart, and don't add up.
- A reading on the day of a load counts as under that load. A load dated before the latest one restarts nothing, and has to be confirmed. One on the same day needn't be.
- A window reaches back to the last reading that's at least `window_days` before its end, so it may be longer than that.
- Neighbors that were read on different days are compared by drawing a straight line between each one's readings, to a whole hundredth. Nothing is compared during a long gap or a blind join in either one's record, and no steady window spans one. So a pair is no longer even after one, and an uneven pair stays uneven. A new load changes neither.
- An uneven pair is reported with the last window in which it moved too far. That may span a long gap, or be from before a gap or a blind join.
- An uneven pair's earliest date is the first on which it could stop being uneven. That's the report's own day if one pier is behind with its readings, and its next could show that they had a steady window before the other's blind join.
- Corrections don't add up. Each gives the reference point's true height until the next, and a point has one standing correction a day. Reference points are shared by all viaducts.
- An `already_corrected` reading enters the record as it was typed. If a correction is later entered or withdrawn, and that changes the point's true height on the reading's day, it has to be confirmed. The reading then moves by just that change, as any other does.
- Any surveyor may confirm, whoever entered the readings, and that covers all that stand when the change is saved. A request that would be refused for another reason, such as `day_taken`, gets that refusal and isn't asked to confirm.
- A marker that has no standing readings has no effect, so one that was added by mistake can be left.
- A reading, load, correction, sign-off or report can't be dated after today, or before 1900.
- A report on an earlier day uses today's criteria, piers and withdrawals, so it may differ from the one that was given then. Earlier criteria are only kept in sign-offs.
- A backdated entry may bring an earliest date forward.
- A stretch may have just one pier, may overlap another, and takes in a pier that's added between its ends.
- A pier can only be deleted while it has no marker or load, and isn't the end of a stretch.
- A stretch can only be signed off for a day on which it's ready, and only if that sign-off would stand today, and the stretch is ready today. One that's already made doesn't lapse just because its stretch is no longer ready. A stretch may be signed off again, even for the same day. One that has ever been signed off can't be deleted.
- A sign-off is judged by the criteria and waiting periods that it saved, and by today's piers and standing entries. So a withdrawal, a backdated entry or a change to the piers can make one that has lapsed stand again.
- If nothing had been read by a sign-off's day, `moved` and `uneven` start from the first readings after it. A pier with no readings at all isn't overdue.
- A marker that's lost just beyond a stretch may lapse its sign-off as `uneven`, though both piers may have sunk alike.
- A signing is checked against what was on record when its turn came. An entry that arrives while it's being checked counts as coming after it, and may lapse it at once.
- Signing changes no readiness, hold or earliest date.
- A sign-off's note, like a withdrawal's reason, can't be all spaces. A stretch's sign-offs are listed by day, and then as they were entered.
- A saved report is the one from just before the signing, so its `sign_off` is an earlier one, or null.
- A height is within 10 km of the datum, a period is 1 to 3,650 days, a tolerance is at most 1 m, and a chainage is 0 to 10,000 km.
- Account 1's only token is `ADMIN_TOKEN`, so asking to replace or revoke it gets 409. Change the setting instead.
- A revoked or replaced token is refused from then on. A write that it had begun, and that was held up until after that, gets 401 and saves nothing.
- No role includes another, so the admin can't enter readings, loads or criteria.
