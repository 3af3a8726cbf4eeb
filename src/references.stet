// The routes by which surveyors register reference points, and correct their heights.
import error
import json { Json }
import sql { Row }
import time { Date }
import server/db { Page, Tx }
import server/http { Created }
import server/row
import server/row_ids { Id }
import server/verbs { Verbs }
import ./access { Corrections, Identity, Reader, References, Surveyor }
import ./calendar
import ./entries { Entry, Withdrawal }
import ./units { Height, Name, Paging, Remark }
import ./writes

pub fn add_routes(edit router: http.Router<Identity>) {
  router.read("GET /references", list_references)
  writes.change(edit router, "POST /references", add_reference)
  router.query("GET /references/:id/corrections", list_corrections)
  writes.change(edit router, "POST /references/:id/corrections", add_correction)
  writes.change(edit router, "POST /corrections/:id/withdrawal", withdraw_correction)
}

// `height` is the one that it was registered with, even once it has been corrected.
pub data Reference is Json, Row { id: Id<References>, name: Name, height: Height }
data NewReference is Json { name: Name, height: Height }

// Fails with 404 if there's no such reference point.
fn find(edit tx: Tx, id: Int) -> Reference {
  error.found(tx.find<Reference>(access.references(), id))
}

fn list_references(_: Reader, paging: Paging) -> Page<Reference> {
  db.page<Reference>(access.references(), "id", paging.page())
}

fn add_reference(surveyor: Surveyor, edit tx: Tx, new: NewReference) -> Created<Reference> {
  added = tx.execute_one<Reference>("""
    insert into {access.references_for(surveyor)} (name, height) values ({new.name}, {new.height})
    on conflict (name) do nothing returning *
    """)
  Created(
    added else fail error.conflict("another reference point has that name", code: "name_taken")
  )
}

// From `day` until its next correction, the reference point was really at `height`.
data Correction is Json, Row {
  id: Id<Corrections>,
  reference_id: Int,
  day: Date,
  height: Height,
  entry: Entry,
}

Correction is row_ids.Searchable { skip entry }

data NewCorrection is Json { day: Date, height: Height, confirmed: Bool = false }
data CorrectionWithdrawal is Json { reason: Remark, confirmed: Bool = false }

fn list_corrections(_: Reader, edit tx: Tx, id: Int, paging: Paging) -> Page<Correction> {
  _ = find(edit tx, id)
  tx.page<Correction>(access.corrections().where("reference_id = {id}"), "day, id", paging.page())
}

fn add_correction(
  surveyor: Surveyor,
  edit tx: Tx,
  id: Int,
  new: NewCorrection,
) -> Created<Correction> {
  _ = find(edit tx, id)
  calendar.check_has_come("day", new.day)
  added = tx.execute_one<Correction>("""
    insert into {access.corrections_for(surveyor)} (reference_id, day, height, recorded_by)
    values ({id}, {new.day}, {new.height}, {surveyor.identity.account_id})
    on conflict do nothing returning *
    """)
    else fail error.conflict("that day has a correction, so withdraw it first", code: "day_taken")
  if not new.confirmed { check_moves_no_readings(edit tx, added) }
  Created(added)
}

fn withdraw_correction(surveyor: Surveyor, edit tx: Tx, id: Int, withdrawal: CorrectionWithdrawal) {
  correction = error.found(tx.find<Correction>(access.corrections(), id))
  entries.withdraw(
    edit tx,
    access.corrections_for(surveyor),
    id,
    surveyor.identity.account_id,
    Withdrawal { reason: withdrawal.reason },
  )
  if not withdrawal.confirmed { check_moves_no_readings(edit tx, correction) }
}

// Fails with 409 if an `already_corrected` reading is at one height with this correction, and at
// another without it. Only its surveyor knows which is right.
fn check_moves_no_readings(edit tx: Tx, correction: Correction) {
  Correction { reference_id, day, height, .. } = correction
  standing = access.corrections().where("reference_id = {reference_id} and withdrawn_at is null")
  height_without = tx.one<Height>(
    "select height from {standing} where day < {day} order by day desc limit 1"
  ) else find(edit tx, reference_id).height
  if height == height_without { return }

  next_day = tx.one<Date>("select day from {standing} where day > {day} order by day limit 1")
  count = row.required(tx.one<Int>("""
    select count(*) from {access.readings()}
    where reference_id = {reference_id} and already_corrected and withdrawn_at is null
      and day >= {day} and day < coalesce({next_day}::date, 'infinity')
    """))
  if count > 0 {
    fail error.conflict(
      "that would move {count} reading(s) entered as already_corrected, so it has to be confirmed",
      code: "would_move_readings",
    )
  }
}
