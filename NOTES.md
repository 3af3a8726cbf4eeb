# Notes

## Open questions about the spec
None.

## Rules that must always hold
1. A pier never qualifies until it has been watched for the whole waiting period since its latest load, and has nearly stopped moving.
2. A pier never qualifies across a long gap in its readings, or on readings that have gone stale.
3. Replacing a marker never appears as movement.
4. A correction to a reference point changes just the heights that were measured from that point, on or after the correction's date.
5. A correction that the surveyor has already allowed for is never counted twice without asking. Neither entering nor withdrawing one moves an `already_corrected` reading unless a surveyor confirms it.
6. An original reading is never overwritten or deleted, and nor is anything that a sign-off saved.
7. A stretch is never called ready, or newly signed off, while one of its piers doesn't qualify, or a pair that touches it is uneven or needs reading.
8. No reading or load that's dated after a report, on any marker, makes a stretch ready before the earliest date in that report, or makes a sign-off that it showed as lapsed stand again.
9. A sign-off stands only while today's entries show its stretch ready on its day, by the criteria it was signed under.
10. Only surveyors enter heights, only site managers record loads, and only engineers set waiting periods and tolerances, or sign off a stretch.
11. A revoked or replaced token is refused from then on, and nothing is saved with it more than about 3 s later. Any write that was held up until after the revocation, signings included, gets 401 and saves nothing.
12. No report or signing is given up before README.md's time limits for being slow. Each report shows the record at one moment.

## Other rules

### Entries
- A reading, load, correction, sign-off or report can't be dated after today, or before 1900.
- A height is within 10 km of the datum, a period is 1 to 3,650 days, a tolerance is at most 1 m, and a chainage is 0 to 10,000 km.
- A sign-off's note or a withdrawal's reason can't be all spaces.
- A marker that has no standing readings has no effect, so one that was added by mistake can be left.
- Reference points are shared by all viaducts, and each has at most one standing correction a day.
- Any surveyor may confirm a change to the corrections, whoever entered the readings, and that covers all that stand when the change is saved. A request that would be refused for another reason, such as `day_taken`, gets that refusal and isn't asked to confirm.

### Piers and stretches
- A window reaches back to the last reading that's at least `window_days` before its end, so it may be longer than that.
- No settlement curve is fitted, and no future settlement is predicted.
- A report on an earlier day uses today's criteria, piers and withdrawals, so it may differ from the one that was given then. Earlier criteria are only kept in sign-offs.
- A stretch may have just one pier, may overlap another, and takes in a pier that's added between its ends.
- A pier can only be deleted while it has no marker or load, and isn't the end of a stretch.

### Neighbors
- Loads make no difference to a pair's verdict, so it may rest on days before a pier's latest load.
- A pier beyond a stretch's end that's uneven holds the stretch for good if it's never read again. A pier that's added between the two lifts that hold.
- An uneven pair is reported with the last window in which it moved too far. That may be from before a gap or a blind join.
- An uneven pair's earliest date is the first on which it could stop being uneven. That's the report's own day if one pier is behind with its readings, and its next could show that they had a steady window before the other's blind join.

### Sign-offs
- A stretch may be signed off again, even for the same day. Its sign-offs are listed by day, and then as they were entered.
- A signing is checked against what was on record when its turn came. An entry that arrives while it's being checked counts as coming after it.
- A saved report is the one from just before the signing, so its `sign_off` is an earlier one, or null.
- If nothing had been read by a sign-off's day, `moved` and `uneven` start from the first readings after it. A pier with no readings at all isn't overdue.
- A marker that's lost just beyond a stretch may lapse its sign-off as `uneven`, though both piers may have sunk alike.

### Accounts
- Account 1's only token is `ADMIN_TOKEN`, so asking to replace or revoke it gets 409. Change the setting instead.
- No role includes another, so the admin's own token can't enter readings, loads or criteria.
