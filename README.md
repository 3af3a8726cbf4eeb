# Waiting for Piers to Settle

Before track is laid on a high-speed viaduct, its piers must have nearly stopped sinking. This HTTP service decides when they have. Surveyors enter heights, site managers record each load that's put on a pier, and engineers set the waiting periods and tolerances. The service then reports which stretches are ready for engineering review, which neighboring piers are sinking unevenly, and the earliest date that each could qualify. An engineer can sign off a stretch, and the service says if that sign-off later lapses.

These terms are used throughout:
- A *marker* is fixed to a pier, and a *reading* is its height on one day, measured from a *reference point*.
- A *correction* gives a reference point's true height from some day on, when the point turns out to have moved.
- A pier's *record* says how far it has sunk. It's made by correcting the readings, and joining them across replaced markers. A join is *blind* if the old marker and the new one weren't read on the same day.
- Readings, loads and corrections are *entries*, which are never changed or deleted. A wrong one is withdrawn and entered again. An entry is *standing* until it's withdrawn, and only standing entries count.
- A *stretch* is a row of piers that are reviewed together. Piers are ordered by *chainage*, which is their distance along the line.

Heights, movements and tolerances are whole hundredths of a millimeter, so `100` is 1 mm. Dates are in China Standard Time. [NOTES.md](NOTES.md) has the rules that must always hold, and some finer points that this page leaves out.

## Trying it

You need Stet, Postgres 14 or later, OpenSSL, and curl 7.82 or later. From the project's folder, this builds the service, starts it on a development database, and waits until it's listening:

```sh
stet build
export ADMIN_TOKEN=$(openssl rand -hex 16)
kit/bin/with-database tmp/main > server.log 2>&1 &
curl -s -o /dev/null --retry 30 --retry-delay 1 --retry-connrefused 127.0.0.1:8080/healthz
```

Run the next commands in the same shell. They observe one pier for 60 days, in which its marker is replaced and its reference point sinks by 0.2 mm, and then ask for a report. The ids in them are those of an empty database.

```sh
post() { curl -sSf "127.0.0.1:8080$2" -H "Authorization: Bearer $1" --json "$3"; }
enter() { post "$@" > /dev/null; }
hire() {
  id=$(post $ADMIN_TOKEN /accounts '{"name":"'$1'","role":"'$2'"}' | tr -dc 0-9)
  post $ADMIN_TOKEN /accounts/$id/token '' | cut -d'"' -f4
}
engineer=$(hire Li engineer) surveyor=$(hire Wang surveyor) manager=$(hire Zhao site_manager)

enter $engineer /viaducts '{"name":"North","criteria":{"waiting_days":60,"max_gap_days":30,
  "window_days":30,"max_movement":100,"max_difference":50}}'
enter $engineer /viaducts/1/piers '{"name":"P1","chainage_mm":0}'
enter $engineer /viaducts/1/stretches '{"name":"East","from_pier_id":1,"to_pier_id":1}'
enter $manager /piers/1/loads '{"day":"2026-06-01","stage":"girder erected"}'
enter $surveyor /references '{"name":"BM1","height":5000000}'
enter $surveyor /piers/1/markers '{"name":"A"}'
enter $surveyor /markers/1/readings '{"reference_id":1,"day":"2026-06-01","height":5100000}'
enter $surveyor /markers/1/readings '{"reference_id":1,"day":"2026-07-01","height":5099700}'
enter $surveyor /piers/1/markers '{"name":"B"}'
enter $surveyor /markers/2/readings '{"reference_id":1,"day":"2026-07-01","height":5140000}'
enter $surveyor /markers/2/readings '{"reference_id":1,"day":"2026-07-31","height":5139990}'
enter $surveyor /references/1/corrections '{"day":"2026-07-15","height":4999980}'
curl -s '127.0.0.1:8080/viaducts/1/report?on=2026-07-31' -H "Authorization: Bearer $engineer"
```

That prints this report, though all on one line:

```json
{
  "on": "2026-07-31",
  "criteria": {
    "waiting_days": 60, "max_gap_days": 30, "window_days": 30,
    "max_movement": 100, "max_difference": 50
  },
  "stretches": [{
    "stretch_id": 1, "name": "East", "is_ready": true, "earliest_date": "2026-07-31",
    "held_by_piers": [], "held_by_pairs": [], "sign_off": null
  }],
  "uneven_neighbors": [],
  "piers": [{
    "pier_id": 1, "name": "P1", "qualifies": true, "holds": [], "earliest_date": "2026-07-31",
    "waiting_days": 60, "loaded_on": "2026-06-01", "observed_since": "2026-06-01",
    "last_read_on": "2026-07-31", "settlement": 330, "recent_movement": 30
  }]
}
```

So East is ready. P1 has sunk by 3.3 mm in all, but only by 0.3 mm in its last 30 days. `kill $!` stops the service.

## Advice for surveyors and site managers

### Readings

**Say which height of its reference point a reading was worked out from,** or a correction will be counted twice, or not at all. The two kinds may be mixed freely.

| `already_corrected` | `height` was worked out from | The pier's record gets |
|-|-|-|
| `false`, or left out | The height that the point was registered with | `height`, with that day's correction added |
| `true` | The point's true height on the reading's day, as the service has it when the reading is entered. That's the registered height if no correction applies to that day | `height`, as it was typed |

So **enter a correction before the readings that allow for it.** If one is entered or withdrawn afterward, and that changes the point's true height on a reading's day, either kind moves by just that change. The reply and the pier's list show `height` as it was typed, beside `already_corrected`.

### Late corrections

The service can't know what a surveyor allowed for, so it asks. Entering or withdrawing a correction gets 409 with the code `would_move_readings` if it would move any standing `already_corrected` reading, and the message says how many. They're those from that point, on any viaduct, from the correction's day until the point's next correction.
- **Confirm** if those readings were worked out from the point's true height as the service had it, and that has turned out to be wrong. Send the request again with `confirmed` true, and they move.
- **Withdraw the readings and enter them again** if they already allow for this change, as when the surveyor knew of the correction before it was entered, or it was mistyped. Withdraw them, change the correction, and then enter them as they were. Confirming would count the change twice, which can hide real settlement.

If there are some of each, withdraw the second kind first, and confirm for the rest. A reading that's entered again as `already_corrected` goes by the corrections that stand then.

### Loads

**Check a load's date.** One that's before the pier's latest standing load gets 409 with the code `restarts_nothing`, and the message gives that load's day. If it really is an earlier stage, send it again with `confirmed` true. Other mistyped dates aren't caught, unless they're in the future or before 1900. So a pier's first load, or one that's too early but not before its latest, may cut its waiting period short.

## The rules

An engineer gives each viaduct five `criteria`. A pier qualifies when nothing below holds it back. A value that's exactly at its limit passes.

| A pier's `holds` | Why |
|-|-|
| `no_load_recorded`, `not_read_since_load` | Its observation period starts with the first reading on or after the day of its latest load. |
| `readings_overdue` | Its last reading is more than `max_gap_days` old. |
| `waiting_since_load` | Its readings under that load don't yet span `waiting_days`, or `window_days` if that's longer. |
| `waiting_since_gap` | Its readings don't yet span that long since a *long gap*, which is more than `max_gap_days` between two of them. |
| `still_moving` | Its highest and lowest positions in the last `window_days` are more than `max_movement` apart. |
| `blind_join` | Its record has a blind join in that window. |

Neighbors are piers that are next to each other by chainage. They're `uneven` once one has moved against the other by more than `max_difference` in a window, which may reach back across a long gap but stops at a blind join. They stay so until they've kept within that for a whole window with no long gap or blind join. They're `even` if such a window reaches the last day that both records cover, neither has had a gap or a blind join since, and neither is overdue. Otherwise they're `unknown`.

A pair that isn't `uneven` is `needs_reading`, in place of `even` or `unknown`, when both of these are so:
- One pier has been read, isn't overdue, and was last read on an earlier day than the other.
- The other's highest and lowest positions are more than `max_difference` apart. That counts from its last reading on or before that earlier day, or from its first if there's none.

A stretch is ready when all of its piers qualify, all of the neighbors within it are even, and no pair across an end is uneven or needs reading. An `earliest_date` is a best case, in which readings keep coming, no load changes and nothing moves any more. Needing a reading puts off no date, so a stretch may be held though its date is the report's own.

## Sign-offs

An engineer signs off a stretch for a day, and that saves the stretch's whole `report` for the day. It gets 409 with the code `not_ready` unless the stretch is ready on that day, then `would_lapse` unless the sign-off would stand today, and then `not_ready_today` unless the stretch is ready today as well. A sign-off that's already made doesn't lapse for that last reason, so look at `is_ready` beside it.

Its `status` on a report's day is `stands`, `lapsed` or `withdrawn`. It's judged by the criteria and waiting periods that it saved, and by today's piers and standing entries, up to the report's day. `lapses` has each `reason` that applies, in this order, with the `pier_ids` concerned. "That day" is the sign-off's.

| A `reason` | Why |
|-|-|
| `piers_changed` | A pier has joined or left the stretch. Nothing else is then checked. |
| `basis_changed` | The stretch is no longer ready on that day. |
| `new_load` | One of its piers has a load dated after that day. |
| `not_watched` | One of its piers is overdue, or has a long gap or a blind join that ends after that day. |
| `moved` | A pier's highest and lowest positions are more than `max_movement` apart, from its last reading on or before that day onward. |
| `uneven` | The highest and lowest differences of a pair, within the stretch or across an end, are more than `max_difference` apart. Every day on which they're compared counts, even either side of a gap or a blind join, from the earlier of their last readings on or before that day. |

In a report, each stretch's `sign_off` is the last that was entered of those dated on or before the report's day, even if it was withdrawn, or else null.

## Routes

Send `Authorization: Bearer TOKEN` and JSON. Any account may read everything, and a `viewer` can only read. A write may carry an `Idempotency-Key`, so that a retry is safe.

| Role | Write | Body |
|-|-|-|
| `admin` | `POST /accounts` | `name`, `role` |
| | `POST` or `DELETE /accounts/:id/token` | |
| `engineer` | `POST /viaducts`, `PATCH /viaducts/:id` | `name`, `criteria` |
| | `POST /viaducts/:id/piers`, `PATCH /piers/:id` | `name`, `chainage_mm`, and optionally its own `waiting_days` |
| | `POST /viaducts/:id/stretches` | `name`, `from_pier_id`, `to_pier_id` |
| | `DELETE /piers/:id`, `DELETE /stretches/:id` | |
| | `POST /stretches/:id/sign-offs` | `day`, `note` |
| | `POST /sign-offs/:id/withdrawal` | `reason` |
| `site_manager` | `POST /piers/:id/loads` | `day`, `stage`, and optionally `confirmed` |
| | `POST /loads/:id/withdrawal` | `reason` |
| `surveyor` | `POST /references` | `name`, `height` |
| | `POST /references/:id/corrections` | `day`, the point's true `height` from that day on, and optionally `confirmed` |
| | `POST /piers/:id/markers`, which replaces the pier's last marker | `name` |
| | `POST /markers/:id/readings` | `reference_id`, `day`, `height`, and optionally `already_corrected` |
| | `POST /readings/:id/withdrawal` | `reason` |
| | `POST /corrections/:id/withdrawal` | `reason`, and optionally `confirmed` |

`confirmed` and `already_corrected` are true or false, and any other value, even null, gets 400. `confirmed` isn't saved, and nor is anything in a request that's refused.

| Read | What it has |
|-|-|
| `GET /viaducts/:id/report` | Each stretch and pier, and the uneven neighbors |
| `GET /stretches/:id/report` | One stretch, its piers, and every pair of neighbors that touches it |
| `GET /piers/:id/report` | One pier |
| `GET /piers/:id/settlement` | Its corrected and joined record |
| `GET /sign-offs/:id` | All that it saved, any withdrawal, and its `status` and `lapses`. It takes `?on=` as a report does, but not before its own day |
| `GET /accounts`, `/viaducts`, `/references`, `/viaducts/:id/piers`, `/viaducts/:id/stretches`, `/references/:id/corrections`, `/piers/:id/markers`, `/piers/:id/readings`, `/piers/:id/loads`, `/stretches/:id/sign-offs` | What was entered, as `items`, up to 500 at a time. Pass a page's `next` as `?after=` |

A report is for today, or for an earlier day with `?on=2026-07-31`. However long it takes, it shows the record at one moment.

## Running it in production

`stet release` builds the service into out/. Run that with `DATABASE_URL`, `ADMIN_TOKEN`, `HOST`, `PORT` and `HOSTS`, which lists the names that it answers to. It creates its own tables.

### Time limits

A server works on four reports of viaducts or stretches at a time, so that they don't hold up its other requests. Making or reading a sign-off counts as one. Another waits for up to a minute and then gets 503, and a report or a signing is given up two minutes after it was asked for. Those four get a quarter of the server's connections, so keep `SQL_POOL` at its default of 16, or higher.

### Speed

On 5,000 piers with two years of weekly readings, a viaduct's report takes about 1.5 s. With twenty years' readings it takes 13 s. Signing those two years off in 500 stretches adds under a second. But if each of the 500 takes in all 5,000 piers, the report takes 30 s or more, and about 400 MB.

### Upgrading

Stop the old build before you start a new one. A build that has no `already_corrected` would count such a reading's correction twice, and it won't start again after the upgrade. A build that has no `needs_reading` accepts signings, corrections and loads that this one refuses.

## Known limits

- Restoring a backup brings back any tokens that were revoked since it was made, so revoke them again.
- The admin can issue anyone's token, and so act in their name.
- Moving a pier, by changing its `chainage_mm`, can lift a hold on a stretch, and nothing records who moved it.
- An unknown name in a query string is ignored. So `?date=` in place of `?on=` gets today's report.

## What's proved, and what's tested

### Proved

The statements below are proved of the functions that apply the rules, whenever those give an answer. Each proof assumes that they were handed the right piers, entries and criteria, which is only tested.

Heights:
- A height is changed by just the latest correction that had taken effect on its day, less what the surveyor had allowed for.
- An `already_corrected` reading is at the height that was typed, as long as the corrections stay as they were when it was entered. If they change, it moves as far as a plain reading of that day and point does. So a correction that's confirmed after a reading that allowed for it is still counted twice.
- A pier's record moves exactly as each marker does, and not at all from one marker to the next. How high a marker was fixed makes no difference to it, and later readings leave it as it was.

Piers, neighbors and stretches:
- A pier qualifies exactly when it has waited the whole period under its latest load with no long gap, isn't overdue, and has been steady for a window with no blind join.
- Neighbors are compared on just the days that one of them was read, and that both records cover outside any long gap or blind join. So what one does after the other's last reading isn't in their difference yet. Between two readings, a pier is taken to be on the straight line, to within a hundredth.
- Neighbors are called `even`, `uneven` or `needs_reading` exactly as in [The rules](#the-rules). No steady window spans a gap or a blind join in either record.
- Take two days on which both neighbors were read, in the last window that their records share. If those readings show one moving too far against the other, they're never called even. If no marker was lost in between, they're called uneven, however seldom they were read.
- A stretch is ready exactly as in [The rules](#the-rules), so never while a pair that touches it needs reading.
- Take either pier of a pair that touches a ready stretch. If it has been read and isn't overdue, then from the day of its last reading, the other's readings show no movement of more than `max_difference`.

Earliest dates:
- No later readings or loads can beat an earliest date. Before it, a pier can't qualify, a pair can't be even or stop being uneven, and a stretch can't be ready.
- A pair's date isn't put off beyond the first day on which a steady window could be complete, or the report's day if that's later.
- A stretch's date is the latest of its piers', its own pairs' and those of any uneven pair across an end.

Sign-offs:
- A sign-off has no lapses exactly when none of the reasons in [Sign-offs](#sign-offs) applies.
- If it has none, today's entries show its stretch ready on its day, by the criteria and waiting periods that were signed.
- Once a report shows it lapsed, no later readings or loads make it stand again.

"Later readings or loads" are those dated after the report's day, on any marker. An entry that's dated on or before that day, a withdrawal, or a change to the piers can still bring a date forward, or make a sign-off stand again. Changing the criteria can bring a date forward too.

Callers:
- Every route but `/healthz` asks for a token.
- A route that asks for an engineer, a surveyor or a site manager admits just those in that role. That each route asks for the right role is only tested.

### Checked as it runs

The database checks these rules on each write, and tests see that it does. A reading, load, correction or sign-off can't be deleted, or changed except to withdraw it once. That includes what a reading allowed for. Nor can a stretch that was signed off be deleted. A reference point keeps its registered height. A marker has one standing reading a day, and isn't read on a later day than its replacement's first.

Every call of a rule on piers, neighbors or sign-offs checks that the record is in order of day.

### Only tested

Reports:
- The rules are handed the right piers, readings, loads, corrections and criteria. That includes a pier's own waiting period, a stretch's ends and the piers beyond them.
- A report gives the rules' answers, names the right holds, piers and pairs, and has the right figures and windows.
- A pier or a pair can reach its earliest date. For a pair, that's tried when both were read on the report's day.
- A slow report or signing finishes, and shows one moment. Every kind is held up for nearly two minutes. Scripts try long histories and a busy server, and stop the server midway through each kind that takes a turn. A pier's own report, and the saving of a sign-off, are quick, but like any other request they get 503 if the whole server stalls for 3 s between their statements.

For the first two, every kind of report is set beside a plain model (src/model.tests), on random histories with withdrawals, corrections, replaced markers and each earlier `on`. A script checks a report on 5,000 piers.

Entries:
- A reading is saved with what it allowed for, which is nothing unless it's `already_corrected`. The random histories mix both kinds, with corrections that are entered or withdrawn after them.
- No correction moves an `already_corrected` reading unless it's confirmed, and one that moves none isn't refused. Random changes are judged by the heights before and after, and a reading and a correction are each held up while the other is saved.
- A load that isn't confirmed is either the one that its pier goes by, or is refused. That's tried on random loads and withdrawals.
- Writes that arrive together count as one after the other, and one that's retried under its key is saved once.

Sign-offs:
- A signing is refused when it should be, whether for its own day or for today. Its reply always says `stands`, even if an entry that arrived meanwhile has lapsed it, or holds its stretch.
- A sign-off's terms are saved and fetched as they were signed, and a report shows the right sign-off, with the right `status`, reasons and piers.

The model covers those too, apart from the saved report, which has its own tests. A script signs off 5,000 piers.

Callers:
- Each token signs in its own account, and each role can write only what it should. For everything but accounts, the test finds the routes for itself, so it covers new ones.
- Nothing is saved with a token once its revocation has been answered. Each write is held up for ten seconds while its token is revoked, and gets 401. The check is in src/writes.stet, and package.stet keeps other modules from adding a route by the library's own `change` or `write`.
