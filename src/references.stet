// Reference points and their corrections: the routes by which surveyors enter them, and what stands
// on record about them. corrections.stet has the rules.
import error
import json { Json }
import sql { Row }
import time { Date }
import server/db { Page, Tx }
import server/http { Created }
import server/row
import server/row_ids { Id }
import server/verbs { Verbs }
import ./access { Corrections, Identity, Reader, References, Surveyor }
import ./calendar
import ./corrections { Correction, Timeline }
import ./entries { Entry, Withdrawal }
import ./units { Height, Name, Paging, Remark, Shift }
import ./writes

pub fn add_routes(edit router: http.Router<Identity>) {
  router.read("GET /references", list_references)
  writes.change(edit router, "POST /references", add_reference)
  router.query("GET /references/:id/corrections", list_corrections)
  writes.change(edit router, "POST /references/:id/corrections", add_correction)
  writes.change(edit router, "POST /corrections/:id/withdrawal", withdraw_correction)
}

// `height` is the one that it was registered with, even once it has been corrected.
pub data Reference is Json, Row { id: Id<References>, name: Name, height: Height }
data NewReference is Json { name: Name, height: Height }

// Fails with 404 if there's no such reference point.
fn find(edit tx: Tx, id: Int) -> Reference {
  error.found(tx.find<Reference>(access.references(), id))
}

fn list_references(_: Reader, paging: Paging) -> Page<Reference> {
  db.page<Reference>(access.references(), "id", paging.page())
}

fn add_reference(surveyor: Surveyor, edit tx: Tx, new: NewReference) -> Created<Reference> {
  added = tx.execute_one<Reference>("""
    insert into {access.references_for(surveyor)} (name, height) values ({new.name}, {new.height})
    on conflict (name) do nothing returning *
    """)
  Created(
    added else fail error.conflict("another reference point has that name", code: "name_taken")
  )
}

// ## Entering corrections

// A correction as it was entered, which may have been withdrawn since. `height` is the reference
// point's true height from `day` on.
data CorrectionEntry is Json, Row {
  id: Id<Corrections>,
  reference_id: Int,
  day: Date,
  height: Height,
  entry: Entry,
}

CorrectionEntry is row_ids.Searchable { skip entry }

data NewCorrection is Json { day: Date, height: Height, confirmed: Bool = false }
data CorrectionWithdrawal is Json { reason: Remark, confirmed: Bool = false }

fn list_corrections(_: Reader, edit tx: Tx, id: Int, paging: Paging) -> Page<CorrectionEntry> {
  _ = find(edit tx, id)
  tx.page<CorrectionEntry>(
    access.corrections().where("reference_id = {id}"),
    "day, id",
    paging.page(),
  )
}

fn add_correction(
  surveyor: Surveyor,
  edit tx: Tx,
  id: Int,
  new: NewCorrection,
) -> Created<CorrectionEntry> {
  _ = find(edit tx, id)
  calendar.check_has_come("day", new.day)
  added = tx.execute_one<CorrectionEntry>("""
    insert into {access.corrections_for(surveyor)} (reference_id, day, height, recorded_by)
    values ({id}, {new.day}, {new.height}, {surveyor.identity.account_id})
    on conflict do nothing returning *
    """)
    else fail error.conflict("that day has a correction, so withdraw it first", code: "day_taken")
  if not new.confirmed { check_moves_no_readings(edit tx, added) }
  Created(added)
}

fn withdraw_correction(surveyor: Surveyor, edit tx: Tx, id: Int, withdrawal: CorrectionWithdrawal) {
  correction = error.found(tx.find<CorrectionEntry>(access.corrections(), id))
  entries.withdraw(
    edit tx,
    access.corrections_for(surveyor),
    id,
    surveyor.identity.account_id,
    Withdrawal { reason: withdrawal.reason },
  )
  if not withdrawal.confirmed { check_moves_no_readings(edit tx, correction) }
}

// Fails with 409 if an `already_corrected` reading is at one height with this correction, and at
// another without it. Only its surveyor knows which is right.
//
// `height_without` has to agree with `corrections.shift_on`, and a test of drawn changes sees that
// it does. It's looked up in SQL because only the corrections on either side matter. Fetching the
// whole timeline would be much slower, for a point that has been corrected daily for years.
fn check_moves_no_readings(edit tx: Tx, correction: CorrectionEntry) {
  CorrectionEntry { reference_id, day, height, .. } = correction
  standing = access.corrections().where("reference_id = {reference_id} and withdrawn_at is null")
  height_without = tx.one<Height>(
    "select height from {standing} where day < {day} order by day desc limit 1"
  ) else find(edit tx, reference_id).height
  if height == height_without { return }

  next_day = tx.one<Date>("select day from {standing} where day > {day} order by day limit 1")
  count = row.required(tx.one<Int>("""
    select count(*) from {access.readings()}
    where reference_id = {reference_id} and already_corrected and withdrawn_at is null
      and day >= {day} and day < coalesce({next_day}::date, 'infinity')
    """))
  if count > 0 {
    fail error.conflict(
      "that would move {count} reading(s) entered as already_corrected, so it has to be confirmed",
      code: "would_move_readings",
    )
  }
}

// ## The corrections that stand

// Has a timeline for each point that was asked for, even one that has no corrections.
pub type Timelines { by_reference: Map<Int, Timeline> }

pub fn Timelines.of(self, reference_id: Int) -> read Timeline {
  @by_reference.get(reference_id) else panic("that point's corrections weren't fetched")
}

data CorrectionRow is Row { reference_id: Int, day: Date, registered: Height, actual: Height }

pub fn timelines(edit tx: Tx, reference_ids: [Int]) -> Timelines {
  rows = tx.all<CorrectionRow>("""
    select correction.reference_id, correction.day,
      reference_point.height as registered, correction.height as actual
    from {access.corrections()}
    join {access.references()} on reference_point.id = correction.reference_id
    where correction.reference_id = any({reference_ids}) and correction.withdrawn_at is null
    """)

  var unsorted = Map<Int, List<Correction>>()
  for CorrectionRow { reference_id, day, registered, actual } in rows {
    correction = Correction { day: day.day_number(), registered, actual }
    unsorted.get_or_insert(reference_id, []).push(correction)
  }

  Timelines { by_reference: Map.of(reference_ids, id => (id, Timeline(unsorted.get(id) else []))) }
}

// Returns how far a reference point was above its registered height on a day.
pub fn shift_of(edit tx: Tx, reference_id: Int, day: Date) -> Shift {
  corrections.shift_on(day.day_number(), timelines(edit tx, [reference_id]).of(reference_id))
}
