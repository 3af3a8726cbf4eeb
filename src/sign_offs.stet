// The routes by which engineers sign off a stretch, and by which anyone reads what they signed.
import error
import format
import json { Json, RawJson }
import sql { Row }
import time { Date }
import server/db { Page, Tx }
import server/http { Created }
import server/row
import server/row_ids { Id }
import server/verbs { Verbs }
import ./access { Engineer, Identity, Reader, SignOffs }
import ./calendar
import ./criteria { Criteria }
import ./entries { Entry, Withdrawal }
import ./lapses { Lapse, Terms }
import ./reports { AsOf, StretchReport }
import ./standings { Standing }
import ./stretches
import ./units { Paging, Remark }
import ./workload
import ./writes

pub fn add_routes(edit router: http.Router<Identity>) {
  router.query("GET /stretches/:id/sign-offs", list_sign_offs)
  router.with(workload.report_options, long => {
    writes.change_after(edit long, "POST /stretches/:id/sign-offs", approve, add_sign_off)
    long.read("GET /sign-offs/:id", show_sign_off)
  })

  writes.change(edit router, "POST /sign-offs/:id/withdrawal", withdraw_sign_off)
}

data SignOff is Json, Row {
  id: Id<SignOffs>,
  stretch_id: Int,
  day: Date,
  note: Remark,
  entry: Entry,
}

SignOff is row_ids.Searchable { skip entry }

// The report is kept as text, so that it reads the same whatever later reports come to have.
data SignOffInFull is Json {
  sign_off: format.Flat<SignOff>,
  standing: format.Flat<Standing>,
  report: RawJson,
}

SignOffInFull is row_ids.Searchable { skip report }

data NewSignOff is Json { day: Date, note: Remark }

fn list_sign_offs(_: Reader, edit tx: Tx, id: Int, paging: Paging) -> Page<SignOff> {
  _ = stretches.find(edit tx, id)
  tx.page<SignOff>(access.sign_offs().where("stretch_id = {id}"), "day, id", paging.page())
}

data Saved is Row { sign_off: SignOff, report: json.AsText<RawJson> }

fn show_sign_off(_: Reader, id: Int, as_of: AsOf) -> SignOffInFull {
  workload.in_turn(tx => {
    Saved { sign_off, report } = error.found(tx.find<Saved>(access.sign_offs(), id))
    standing = standings.of_sign_off(edit tx, id, as_of.day())
    SignOffInFull {
      sign_off: format.Flat(sign_off),
      standing: format.Flat(standing),
      report: report.value,
    }
  })
}

// `terms` are the ones that were checked, and that the sign-off will be judged by.
data Approved { new: NewSignOff, terms: Terms, report: StretchReport }

// This is the work of up to three reports, so it takes its turn with them, ahead of the transaction
// that saves it. An entry that arrives in between counts as coming just after the sign-off, and may
// lapse it like any other.
fn approve(_: Engineer, take _key: http.CallKey, id: Int, new: NewSignOff) -> Approved {
  workload.in_turn(tx => {
    stretch = stretches.find(edit tx, id)
    calendar.check_has_come("day", new.day)
    report = reports.stretch_report(edit tx, stretch, new.day)
    check_is_ready(report, "on that day", code: "not_ready")

    terms = Terms {
      day: new.day.day_number(),
      criteria: report.criteria,
      waiting_days: Map.of(report.piers, pier => (pier.pier_id, pier.waiting_days)),
    }

    today = calendar.today()
    found = standings.lapses_on(edit tx, stretch, terms, today)
    if not found.is_empty() { fail would_lapse(found) }
    if new.day != today {
      current = reports.stretch_report(edit tx, stretch, today)
      check_is_ready(current, "today", code: "not_ready_today")
    }

    Approved { new, terms, report }
  })
}

fn check_is_ready(report: StretchReport, when: Literal, take code: error.Sentence) {
  readiness = report.stretch.readiness.value
  if readiness.is_ready { return }
  (piers, pairs) = (readiness.held_by_piers.size, readiness.held_by_pairs.size)
  fail error.conflict(
    "the stretch isn't ready {when}, but is held by {piers} pier(s) and {pairs} pair(s)",
    code,
  )
}

// A reason may apply to thousands of piers, so this names just the first.
fn would_lapse(found: [Lapse]) -> error.Error {
  var why: error.Sentence = "that sign-off wouldn't stand today"
  for lapse in found {
    why = "{why}; {lapse.reason} at pier {lapse.pier_ids[0]}"
    if lapse.pier_ids.size > 1 { why = "{why} and {lapse.pier_ids.size - 1} more" }
  }

  error.conflict(why, code: "would_lapse")
}

fn add_sign_off(engineer: Engineer, edit tx: Tx, approved: Approved) -> Created<SignOffInFull> {
  Approved { new, terms, report } = approved
  stretch = stretches.find(edit tx, report.stretch.stretch_id)  // It may have been deleted since.
  Criteria { waiting_days, max_gap_days, window_days, max_movement, max_difference } =
    terms.criteria
  (pier_ids, pier_waiting_days) = (terms.waiting_days.keys(), terms.waiting_days.values())
  saved = json.encode_raw(report)
  added = row.required(tx.execute_one<SignOff>("""
    insert into {access.sign_offs_for(engineer)}
      (stretch_id, day, note, report, recorded_by, pier_ids, pier_waiting_days,
        waiting_days, max_gap_days, window_days, max_movement, max_difference)
    values
      ({stretch.id}, {new.day}, {new.note}, {saved.text()}, {engineer.identity.account_id},
        {pier_ids}::bigint[], {pier_waiting_days}::bigint[],
        {waiting_days}, {max_gap_days}, {window_days}, {max_movement}, {max_difference})
    returning *
    """))
  standing = format.Flat(Standing.of([]))
  Created(SignOffInFull { sign_off: format.Flat(added), standing, report: saved })
}

fn withdraw_sign_off(engineer: Engineer, edit tx: Tx, id: Int, withdrawal: Withdrawal) {
  entries.withdraw(
    edit tx,
    access.sign_offs_for(engineer),
    id,
    engineer.identity.account_id,
    withdrawal,
  )
}
