// The routes by which surveyors register reference points, and correct their heights.
import error
import json { Json }
import sql { Row }
import time { Date }
import server/db { Page, Tx }
import server/http { Created }
import server/row_ids { Id }
import server/verbs { Verbs }
import ./access { Corrections, Identity, Reader, References, Surveyor }
import ./calendar
import ./entries { Entry, Withdrawal }
import ./units { Height, Name, Paging }
import ./writes

pub fn add_routes(edit router: http.Router<Identity>) {
  router.read("GET /references", list_references)
  writes.change(edit router, "POST /references", add_reference)
  router.query("GET /references/:id/corrections", list_corrections)
  writes.change(edit router, "POST /references/:id/corrections", add_correction)
  writes.change(edit router, "POST /corrections/:id/withdrawal", withdraw_correction)
}

// `height` is the one that it was registered with, even once it has been corrected.
pub data Reference is Json, Row { id: Id<References>, name: Name, height: Height }
data NewReference is Json { name: Name, height: Height }

// Fails with 404 if there's no such reference point.
fn find(edit tx: Tx, id: Int) -> Reference {
  error.found(tx.find<Reference>(access.references(), id))
}

fn list_references(_: Reader, paging: Paging) -> Page<Reference> {
  db.page<Reference>(access.references(), "id", paging.page())
}

fn add_reference(surveyor: Surveyor, edit tx: Tx, new: NewReference) -> Created<Reference> {
  added = tx.execute_one<Reference>("""
    insert into {access.references_for(surveyor)} (name, height) values ({new.name}, {new.height})
    on conflict (name) do nothing returning *
    """)
  Created(
    added else fail error.conflict("another reference point has that name", code: "name_taken")
  )
}

// From `day` until its next correction, the reference point was really at `height`.
data Correction is Json, Row {
  id: Id<Corrections>,
  reference_id: Int,
  day: Date,
  height: Height,
  entry: Entry,
}

Correction is row_ids.Searchable { skip entry }

data NewCorrection is Json { day: Date, height: Height }

fn list_corrections(_: Reader, edit tx: Tx, id: Int, paging: Paging) -> Page<Correction> {
  _ = find(edit tx, id)
  tx.page<Correction>(access.corrections().where("reference_id = {id}"), "day, id", paging.page())
}

fn add_correction(
  surveyor: Surveyor,
  edit tx: Tx,
  id: Int,
  new: NewCorrection,
) -> Created<Correction> {
  _ = find(edit tx, id)
  calendar.check_has_come("day", new.day)
  added = tx.execute_one<Correction>("""
    insert into {access.corrections_for(surveyor)} (reference_id, day, height, recorded_by)
    values ({id}, {new.day}, {new.height}, {surveyor.identity.account_id})
    on conflict do nothing returning *
    """)
  Created(
    added
      else fail error.conflict("that day has a correction, so withdraw it first", code: "day_taken")
  )
}

fn withdraw_correction(surveyor: Surveyor, edit tx: Tx, id: Int, withdrawal: Withdrawal) {
  entries.withdraw(
    edit tx,
    access.corrections_for(surveyor),
    id,
    surveyor.identity.account_id,
    withdrawal,
  )
}
