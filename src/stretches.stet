// The routes by which engineers mark out the stretches that they review.
import error
import json { Json }
import sql { Row }
import server/db { Page, Tx }
import server/http { Created }
import server/row_ids { Id }
import server/verbs { Verbs }
import ./access { Engineer, Identity, Reader, Stretches }
import ./piers { Pier }
import ./units { Name, Paging }
import ./viaducts
import ./writes

pub fn add_routes(edit router: http.Router<Identity>) {
  router.query("GET /viaducts/:id/stretches", list_stretches)
  writes.change(edit router, "POST /viaducts/:id/stretches", add_stretch)
  writes.change(edit router, "DELETE /stretches/:id", remove_stretch)
}

// It has its two end piers, and whichever are between them at the time of a report.
pub data Stretch is Json, Row {
  id: Id<Stretches>,
  viaduct_id: Int,
  name: Name,
  from_pier_id: Int,
  to_pier_id: Int,
}

data NewStretch is Json { name: Name, from_pier_id: Int, to_pier_id: Int }

// Fails with 404 if there's no such stretch.
pub fn find(edit tx: Tx, id: Int) -> Stretch {
  error.found(tx.find<Stretch>(access.stretches(), id))
}

pub fn of_viaduct(edit tx: Tx, viaduct_id: Int) -> List<Stretch> {
  tx.all<Stretch>("select * from {access.stretches()} where viaduct_id = {viaduct_id} order by id")
}

// Returns the positions of its first and last piers in `line`, which has to have both.
pub fn Stretch.ends_in(self, line: [Pier]) -> (Int, Int) {
  (from, to) = (position_of(@from_pier_id, line), position_of(@to_pier_id, line))
  (min(from, to), max(from, to))
}

// Returns its piers in `line`, and the one beyond each end, since that's a neighbor.
pub fn Stretch.with_neighbors_in(self, line: [Pier]) -> [Pier] {
  (first, last) = @ends_in(line)
  line[max(first - 1, 0)..min(last + 2, line.size)]
}

fn position_of(pier_id: Int, line: [Pier]) -> Int {
  line.find_where(pier => pier.id.value == pier_id)
    else panic("a stretch's piers are in its viaduct")
}

fn list_stretches(_: Reader, edit tx: Tx, id: Int, paging: Paging) -> Page<Stretch> {
  _ = viaducts.find(edit tx, id)
  tx.page<Stretch>(access.stretches().where("viaduct_id = {id}"), "id", paging.page())
}

fn add_stretch(engineer: Engineer, edit tx: Tx, id: Int, new: NewStretch) -> Created<Stretch> {
  _ = viaducts.find(edit tx, id)
  check_end(edit tx, id, "from_pier_id", new.from_pier_id)
  check_end(edit tx, id, "to_pier_id", new.to_pier_id)

  added = tx.execute_one<Stretch>("""
    insert into {access.stretches_for(engineer)} (viaduct_id, name, from_pier_id, to_pier_id)
    values ({id}, {new.name}, {new.from_pier_id}, {new.to_pier_id})
    on conflict do nothing returning *
    """)
  Created(added else fail error.conflict("another stretch has that name", code: "name_taken"))
}

fn check_end(edit tx: Tx, viaduct_id: Int, field: Str, pier_id: Int) {
  pier = tx.find<Pier>(access.piers().where("viaduct_id = {viaduct_id}"), pier_id)
  _ = error.check_field(field, pier, "isn't a pier of this viaduct")
}

// A foreign key refuses this, with 409, once the stretch has been signed off.
fn remove_stretch(engineer: Engineer, edit tx: Tx, id: Int) {
  tx.must_change("delete from {access.stretches_for(engineer)} where id = {id}")
}
