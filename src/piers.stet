// The routes by which engineers lay out a viaduct's piers.
import error
import json { Json }
import sql { Row }
import server/db { Page, Tx }
import server/http { Created }
import server/row_ids { Id }
import server/verbs { Verbs }
import ./access { Engineer, Identity, Piers, Reader }
import ./units { Chainage, Days, Name, Paging }
import ./viaducts
import ./writes

pub fn add_routes(edit router: http.Router<Identity>) {
  router.query("GET /viaducts/:id/piers", list_piers)
  writes.change(edit router, "POST /viaducts/:id/piers", add_pier)
  writes.change(edit router, "PATCH /piers/:id", change_pier)
  writes.change(edit router, "DELETE /piers/:id", remove_pier)
}

// A pier that has its own `waiting_days`, as one on rock might, uses that in place of the
// viaduct's.
pub data Pier is Json, Row {
  id: Id<Piers>,
  viaduct_id: Int,
  name: Name,
  chainage_mm: Chainage,
  waiting_days: Days?,
}

data PierFields is Json { name: Name, chainage_mm: Chainage, waiting_days: Days? }

// Fails with 404 if there's no such pier.
pub fn find(edit tx: Tx, id: Int) -> Pier { error.found(tx.find<Pier>(access.piers(), id)) }

// Returns all of a viaduct's piers, with each beside its neighbors.
pub fn along(edit tx: Tx, viaduct_id: Int) -> List<Pier> {
  tx.all<Pier>(
    "select * from {access.piers()} where viaduct_id = {viaduct_id} order by chainage_mm"
  )
}

fn list_piers(_: Reader, edit tx: Tx, id: Int, paging: Paging) -> Page<Pier> {
  _ = viaducts.find(edit tx, id)
  tx.page<Pier>(access.piers().where("viaduct_id = {id}"), "chainage_mm, id", paging.page())
}

fn add_pier(engineer: Engineer, edit tx: Tx, id: Int, new: PierFields) -> Created<Pier> {
  _ = viaducts.find(edit tx, id)
  added = tx.execute_one<Pier>("""
    insert into {access.piers_for(engineer)} (viaduct_id, name, chainage_mm, waiting_days)
    values ({id}, {new.name}, {new.chainage_mm}, {new.waiting_days})
    on conflict do nothing returning *
    """)
  Created(added else fail error.conflict("another pier has that name or chainage", code: "taken"))
}

fn change_pier(engineer: Engineer, edit tx: Tx, id: Int, patch: http.Patch<PierFields>) -> Pier {
  pier = find(edit tx, id)
  PierFields { name, chainage_mm, waiting_days } = patch.applied_to(PierFields {
    name: pier.name,
    chainage_mm: pier.chainage_mm,
    waiting_days: pier.waiting_days,
  })

  changed = Pier { ..copy pier, name, chainage_mm, waiting_days }
  tx.save(access.piers_for(engineer), pier, changed)
  changed
}

// This is for a pier that was entered by mistake. Foreign keys refuse it, with 409, once anything
// refers to the pier.
fn remove_pier(engineer: Engineer, edit tx: Tx, id: Int) {
  tx.must_change("delete from {access.piers_for(engineer)} where id = {id}")
}
