// The routes by which surveyors fix markers to piers, and enter their heights.
import error
import json { Json }
import sql { Row }
import time { Date }
import server/db { Page, Tx }
import server/http { Created }
import server/row_ids { Id }
import server/verbs { Verbs }
import ./access { Identity, Markers, Reader, Readings, Surveyor }
import ./calendar
import ./entries { Entry, Withdrawal }
import ./piers
import ./references { Reference }
import ./units { Height, Name, Paging }
import ./writes

pub fn add_routes(edit router: http.Router<Identity>) {
  router.query("GET /piers/:id/markers", list_markers)
  writes.change(edit router, "POST /piers/:id/markers", add_marker)
  router.query("GET /piers/:id/readings", list_readings)
  writes.change(edit router, "POST /markers/:id/readings", add_reading)
  writes.change(edit router, "POST /readings/:id/withdrawal", withdraw_reading)
}

// Each of a pier's markers replaces the one before it, in the order of their ids.
data Marker is Json, Row { id: Id<Markers>, pier_id: Int, name: Name }
data NewMarker is Json { name: Name }

fn list_markers(_: Reader, edit tx: Tx, id: Int, paging: Paging) -> Page<Marker> {
  _ = piers.find(edit tx, id)
  tx.page<Marker>(access.markers().where("pier_id = {id}"), "id", paging.page())
}

fn add_marker(surveyor: Surveyor, edit tx: Tx, id: Int, new: NewMarker) -> Created<Marker> {
  _ = piers.find(edit tx, id)
  added = tx.execute_one<Marker>("""
    insert into {access.markers_for(surveyor)} (pier_id, name) values ({id}, {new.name})
    on conflict do nothing returning *
    """)
    else fail error.conflict("that pier has had a marker of that name", code: "name_taken")
  Created(added)
}

// `height` is as the surveyor entered it. If it's `already_corrected`, they worked it out from the
// reference point's true height as that then stood, and otherwise from its registered height.
data Reading is Json, Row {
  id: Id<Readings>,
  marker_id: Int,
  reference_id: Int,
  day: Date,
  height: Height,
  already_corrected: Bool,
  entry: Entry,
}

Reading is row_ids.Searchable { skip entry }

data NewReading is Json {
  reference_id: Int,
  day: Date,
  height: Height,
  already_corrected: Bool = false,
}

fn list_readings(_: Reader, edit tx: Tx, id: Int, paging: Paging) -> Page<Reading> {
  _ = piers.find(edit tx, id)
  tx.page<Reading>(access.readings().where("pier_id = {id}"), "day, marker_id, id", paging.page())
}

// The database's rule markers_are_read_in_order may still refuse the reading, with 409.
fn add_reading(surveyor: Surveyor, edit tx: Tx, id: Int, new: NewReading) -> Created<Reading> {
  marker = error.found(tx.find<Marker>(access.markers(), id))
  reference = tx.find<Reference>(access.references(), new.reference_id)
  _ = error.check_field("reference_id", reference, "isn't a reference point")
  calendar.check_has_come("day", new.day)

  // This is saved, since the correction that they went by may later be withdrawn or overtaken.
  allowed_for = if new.already_corrected {
    references.shift_of(edit tx, new.reference_id, new.day)
  } else {
    0
  }

  added = tx.execute_one<Reading>("""
    insert into {access.readings_for(surveyor)}
      (pier_id, marker_id, reference_id, day, height, already_corrected, allowed_for, recorded_by)
    values
      ({marker.pier_id}, {id}, {new.reference_id}, {new.day}, {new.height},
        {new.already_corrected}, {allowed_for}, {surveyor.identity.account_id})
    on conflict do nothing returning *
    """)
    else fail error.conflict("that day has a reading, so withdraw it first", code: "day_taken")
  Created(added)
}

fn withdraw_reading(surveyor: Surveyor, edit tx: Tx, id: Int, withdrawal: Withdrawal) {
  entries.withdraw(
    edit tx,
    access.readings_for(surveyor),
    id,
    surveyor.identity.account_id,
    withdrawal,
  )
}
