// The routes by which engineers set up viaducts.
import error
import json { Json }
import sql { Row }
import server/db { Tx }
import server/http { Created }
import server/row_ids { Id }
import server/verbs { Verbs }
import ./access { Engineer, Viaducts }
import ./criteria { Criteria }
import ./units { Name }

pub fn add_routes(edit router: http.Router<Text>) { router.change("POST /viaducts", add_viaduct) }

pub data Viaduct is Json, Row { id: Id<Viaducts>, name: Name, criteria: Criteria }
data NewViaduct is Json { name: Name, criteria: Criteria }

fn add_viaduct(engineer: Engineer, edit tx: Tx, new: NewViaduct) -> Created<Viaduct> {
  Criteria { waiting_days, max_gap_days, window_days, max_movement, max_difference } = new.criteria
  added = tx.execute_one<Viaduct>("""
    insert into {access.viaducts_for(engineer)}
      (name, waiting_days, max_gap_days, window_days, max_movement, max_difference)
    values
      ({new.name}, {waiting_days}, {max_gap_days}, {window_days}, {max_movement}, {max_difference})
    on conflict (name) do nothing returning *
    """)
  Created(added else fail error.conflict("another viaduct has that name", code: "name_taken"))
}
