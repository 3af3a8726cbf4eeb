// The routes by which site managers record each change to what a pier carries.
import json { Json }
import sql { Row }
import time { Date }
import server/db { Page, Tx }
import server/http { Created }
import server/row
import server/row_ids { Id }
import server/verbs { Verbs }
import ./access { Identity, Loads, Reader, SiteManager }
import ./calendar
import ./entries { Entry, Withdrawal }
import ./piers
import ./units { Name, Paging }
import ./writes

pub fn add_routes(edit router: http.Router<Identity>) {
  router.query("GET /piers/:id/loads", list_loads)
  writes.change(edit router, "POST /piers/:id/loads", add_load)
  writes.change(edit router, "POST /loads/:id/withdrawal", withdraw_load)
}

data Load is Json, Row { id: Id<Loads>, pier_id: Int, day: Date, stage: Name, entry: Entry }
Load is row_ids.Searchable { skip entry }

data NewLoad is Json { day: Date, stage: Name }

fn list_loads(_: Reader, edit tx: Tx, id: Int, paging: Paging) -> Page<Load> {
  _ = piers.find(edit tx, id)
  tx.page<Load>(access.loads().where("pier_id = {id}"), "day, id", paging.page())
}

fn add_load(manager: SiteManager, edit tx: Tx, id: Int, new: NewLoad) -> Created<Load> {
  _ = piers.find(edit tx, id)
  calendar.check_has_come("day", new.day)
  Created(row.required(tx.execute_one<Load>("""
    insert into {access.loads_for(manager)} (pier_id, day, stage, recorded_by)
    values ({id}, {new.day}, {new.stage}, {manager.identity.account_id})
    returning *
    """)))
}

fn withdraw_load(manager: SiteManager, edit tx: Tx, id: Int, withdrawal: Withdrawal) {
  entries.withdraw(edit tx, access.loads_for(manager), id, manager.identity.account_id, withdrawal)
}
