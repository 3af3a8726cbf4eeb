# Reviews

## 2027-01-07, at 1b91258

**One bug was found:** a heavy report is given up after a few seconds. No wrong answer or lost entry was seen. This review looked where the one below didn't.

### Bug: a report or signing that needs only seconds gets 503
The server had four cores and its default settings. The criteria are `waiting_days` 60, `max_gap_days` 30, `window_days` 30, `max_movement` 100 and `max_difference` 50. Each pier has one marker and one early load, and is read at 600000 up to today. Piers, readings and corrections were loaded by SQL, as test/long_viaduct.py does.

| Input | What `GET /viaducts/:id/report` did |
|-|-|
| 100 piers, read weekly for twenty years. 500 stretches each take in all of them, and each is signed off for today, with 201. Nobody else is calling. | 503 after about 4.5 s, five times out of five. With 250 stretches it answers, but two of four that were sent at once got 503. |
| 50 piers, read daily for ten years from a point that's corrected daily, as in that script's `check_long_history`. 16 callers keep asking for `GET /piers/:id/report`. | 503 after about 4 s, four times out of eight, though it takes 1 s alone. Three of five signings of those piers got 503 too, and saved nothing. With `STET_CORES=1`, eight callers made it fail three times out of three. |
| The same with 25 years, and nobody else calling. | 503 after 5.6 s, three times out of four. With 15 years, two of four that were sent at once got 503. |

**The right answer** is 200 with the report, or 201 for the signing. README.md says that a server works on four reports at a time, that another gets 503 after waiting a minute, and that a report is only given up after two. None of these waited for a turn. It also offers twenty years' weekly readings, and 500 such stretches, as sizes that work, though it doesn't put the two together.

The reply is `{"error":"it can't be done now"}`, and the log says "the transaction was idle for too long between statements". In the first case retrying doesn't help, and stretches that were signed off can't be deleted. It takes a long history: with two years of weekly readings, 500 signed stretches of 5,000 piers were answered, even four at once.

### What else was tried
All of it was sent to running servers, on Postgres, and held.
- An upgrade from d1ef332, which has no `already_corrected`. On 25 drawn sites, 413 reports, records and sign-offs read the same afterward. A keyed retry and a page's `next` carried over, and the old build wouldn't start again.
- The database's connections were cut at random during reports, 8,000 keyed loads and 400 keyed signings. Each was saved once, and a report was either right or 503.
- A correction came and went during reports on 5,000 piers, and each report saw one state. 200 callers who hung up left no report's turn taken.
- 48 callers entering readings on a new database, 32 on one pier, five changing different criteria at once, and eight sending one signing under one key.
- A dump and restore, a changed `ADMIN_TOKEN`, other time zones and date styles, and README.md's example, at an hour when China's date is ahead of UTC's.
- Odd patches, full-width spaces, GBK text, heights with a point, a page of 500 longest reasons, and a list of 500 sign-offs that each saved 2 MB.

### Gaps for the owner to decide
These add to the nine below, and use the same days and criteria.

1. **An old server that's left running through an upgrade signs off a pier that's sinking.** README.md says to stop it first, but nothing makes it stop. A point rose by 300 from day 65, and its pier really sank by 300, which was entered as `already_corrected` for day 70. The new server refused a signing with 409, and the old one saved it with 201. The new one then showed it as `lapsed`.
2. **A sign-off can be made, and stand, while its pier is `still_moving`.** A pier sinks by 90 from day 80 to 90, and by 90 more by day 100. Signing for day 100 gets 409, but signing for day 90 gets 201. Today's report has the stretch not ready, with 180 of recent movement, and its sign-off as `stands`. Should movement on either side of the signed day add up?
3. **Moving a pier takes it out of a stretch, and no record says who did.** The middle pier of three sinks by 20 a day, and a signing gets 409. An engineer changes its `chainage_mm` to beyond another pier, and the signing gets 201 and `stands`. Should a pier that has readings be movable past its neighbors?
4. **Restoring a backup brings back tokens that were revoked since.** A surveyor's token got 401, and after the restore it saved a reference point. README.md says nothing of backups.

### Also seen
A name in the query string that a route doesn't know is ignored, though one in a body gets 400. So `/piers/:id/report?date=…` gives today's report, and `/piers/:id/settlement` takes no notice of `?on=`.

## 2027-01-07, at 1277c36

**No bug was found.** Some gaps could hurt a user, and are listed below for the owner.

### What was tried
All of it was sent to a running server, on Postgres.
- 600 drawn sites were set beside a new model, written from README.md's rules. They had both kinds of reading, late and withdrawn corrections, replaced markers, gaps, new loads, changed criteria and 727 sign-offs. Every record, readiness, uneven pair and lapse agreed, and no stretch was ready before a date that it had been given.
- Strangers and wrong roles, misspelled and repeated fields, odd text, dates, ids and pages, and heights and periods at their limits.
- Up to 64 callers on two servers, with clashing readings, withdrawals and keys. Tokens were revoked during a flood of writes, behind locks, in the queue of reports and halfway through a body. Nothing was saved after a revocation had been answered.
- The server was killed three times during 6,000 writes that were retried under keys. Each was saved once.
- 5,000 piers with 100-character names took 1 s to report on, and 2 s to sign off. With daily corrections and awkward criteria, a report took under 3 s. The slowest took 8 s, for 300 piers with 3,650 readings each and a gap before every one.

### Gaps for the owner to decide
Worst first. README.md or NOTES.md names the first seven. Today is day 100, and the criteria are `waiting_days` 60, `max_gap_days` 30, `window_days` 30, `max_movement` 100 and `max_difference` 50. Piers were loaded on day 0, and are still and read every ten days unless it says otherwise.

1. **A correction that's entered after a flagged reading is counted twice, with no warning.** The reference point was registered at 500000, and has sunk to 499700. A surveyor works from that, and enters an unchanged 600000 for day 70 as `already_corrected`. The correction is then entered, from day 65. The pier shows 300 of settlement and is `still_moving`, which is the ticket's own complaint. If the point rose by 300 and the pier really sank by 300, it shows 0 and **the stretch is ready**. Mending a mistyped correction (499970 for 499700) likewise moves a reading that was right by 270. Should a correction be refused, or warn, when it would move flagged readings?
2. **Adding a pier that has never been read clears an uneven neighbor, and revives a lapsed sign-off.** A stretch ends at P1, and is signed off for day 70. P2, just beyond it, sinks by 1500 by day 100, so the stretch isn't ready and the sign-off has lapsed as `uneven`. An engineer adds a pier 1 mm from P1, with no marker. The stretch is now ready, the sign-off `stands`, and the viaduct's report lists no uneven neighbors.
3. **What one pier does after its neighbor's last reading isn't counted.** P1 was last read on day 70. P2, just beyond the stretch, is loaded on day 75 and sinks by 3000 by day 100. The pair is `even`, and the stretch is ready and can be signed off for day 100. Within a stretch, the same goes for a P2 that sinks by 90, which is over `max_difference` but under `max_movement`.
4. **A lost marker just beyond a stretch splits a difference in two.** P2 sinks by 45 from day 70 to 80, and by 45 on a new marker from day 90 to 100. So 90 was measured in one window, but the pair is `unknown`, and the stretch is ready and can be signed off.
5. **A new load with the wrong year restarts nothing.** A load on day 95 that's typed a year early, as is easy in January, gets 201. It's before the pier's first load and all of its readings, and the stretch stays ready.
6. **A signing can answer `stands` when it has already lapsed.** While one was held up for four seconds, a load was entered for day 90 and `waiting_days` was raised to 200. It got 201 and `stands`, with the old criteria. Reading it straight back gave `lapsed`.
7. **A withdrawn sign-off hides an earlier one in the reports.** A stretch is signed off for days 70 and 80, the second is withdrawn, and a load is entered for day 95. Reports show just `withdrawn` and no lapses. Only reading the first by its id would show that it has lapsed.
8. **A revocation waits behind writes that are stuck.** A lock held up 40 writes for ten seconds, which took all of the server's connections. A revocation that was sent in the first second wasn't answered for 9 s, and 13 of that token's 20 writes were saved just ahead of it. Do the 3 s run from when it's sent, or from when it's answered?
9. **The admin can act in anyone's name.** They ask for a new token for an engineer's account, and sign off a stretch with it. The sign-off is `recorded_by` that engineer. NOTES.md says that the admin can't enter readings, loads or criteria, which is only true of the admin's own token.

### Also seen
These come from the server library, and nothing is lost or saved twice.
- If a write's token is revoked while its body is arriving, and the rest takes 5 s or more, it gets 503 with `Retry-After`. NOTES.md says 401. Nothing is saved.
- A signing of 5,000 piers that's retried under its key gets 409 `already_done`, since its reply was too large to keep.
