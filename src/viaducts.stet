// The routes by which engineers set up viaducts.
import error
import json { Json }
import sql { Row }
import server/db { Page, Tx }
import server/http { Created }
import server/row_ids { Id }
import server/verbs { Verbs }
import ./access { Engineer, Identity, Reader, Viaducts }
import ./criteria { Criteria }
import ./units { Name, Paging }
import ./writes

pub fn add_routes(edit router: http.Router<Identity>) {
  router.read("GET /viaducts", list_viaducts)
  writes.change(edit router, "POST /viaducts", add_viaduct)
  writes.change(edit router, "PATCH /viaducts/:id", change_viaduct)
}

pub data Viaduct is Json, Row { id: Id<Viaducts>, name: Name, criteria: Criteria }
data ViaductFields is Json { name: Name, criteria: Criteria }

// Fails with 404 if there's no such viaduct.
pub fn find(edit tx: Tx, id: Int) -> Viaduct {
  error.found(tx.find<Viaduct>(access.viaducts(), id))
}

fn list_viaducts(_: Reader, paging: Paging) -> Page<Viaduct> {
  db.page<Viaduct>(access.viaducts(), "id", paging.page())
}

fn add_viaduct(engineer: Engineer, edit tx: Tx, new: ViaductFields) -> Created<Viaduct> {
  Criteria { waiting_days, max_gap_days, window_days, max_movement, max_difference } = new.criteria
  added = tx.execute_one<Viaduct>("""
    insert into {access.viaducts_for(engineer)}
      (name, waiting_days, max_gap_days, window_days, max_movement, max_difference)
    values
      ({new.name}, {waiting_days}, {max_gap_days}, {window_days}, {max_movement}, {max_difference})
    on conflict (name) do nothing returning *
    """)
  Created(added else fail error.conflict("another viaduct has that name", code: "name_taken"))
}

fn change_viaduct(
  engineer: Engineer,
  edit tx: Tx,
  id: Int,
  patch: http.Patch<ViaductFields>,
) -> Viaduct {
  viaduct = find(edit tx, id)
  wanted = patch.applied_to(ViaductFields { name: viaduct.name, criteria: viaduct.criteria })
  changed = Viaduct { id: viaduct.id, name: wanted.name, criteria: wanted.criteria }
  tx.save(access.viaducts_for(engineer), viaduct, changed)
  changed
}
