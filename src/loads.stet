// The routes by which site managers record each change to what a pier carries.
import error
import json { Json }
import sql { Row }
import time { Date }
import server/db { Page, Tx }
import server/http { Created }
import server/row
import server/row_ids { Id }
import server/verbs { Verbs }
import ./access { Identity, Loads, Reader, SiteManager }
import ./calendar
import ./entries { Entry, Withdrawal }
import ./piers
import ./units { Name, Paging }
import ./writes

pub fn add_routes(edit router: http.Router<Identity>) {
  router.query("GET /piers/:id/loads", list_loads)
  writes.change(edit router, "POST /piers/:id/loads", add_load)
  writes.change(edit router, "POST /loads/:id/withdrawal", withdraw_load)
}

data Load is Json, Row { id: Id<Loads>, pier_id: Int, day: Date, stage: Name, entry: Entry }
Load is row_ids.Searchable { skip entry }

data NewLoad is Json { day: Date, stage: Name, confirmed: Bool = false }

fn list_loads(_: Reader, edit tx: Tx, id: Int, paging: Paging) -> Page<Load> {
  _ = piers.find(edit tx, id)
  tx.page<Load>(access.loads().where("pier_id = {id}"), "day, id", paging.page())
}

fn add_load(manager: SiteManager, edit tx: Tx, id: Int, new: NewLoad) -> Created<Load> {
  _ = piers.find(edit tx, id)
  calendar.check_has_come("day", new.day)
  if not new.confirmed and latest_day(edit tx, id) is some(latest) and new.day < latest {
    fail error.conflict(
      "that's before the pier's latest load, on {calendar.spell(latest)}, so it needs confirming",
      code: "restarts_nothing",
    )
  }

  Created(row.required(tx.execute_one<Load>("""
    insert into {access.loads_for(manager)} (pier_id, day, stage, recorded_by)
    values ({id}, {new.day}, {new.stage}, {manager.identity.account_id})
    returning *
    """)))
}

fn latest_day(edit tx: Tx, pier_id: Int) -> Date? {
  tx.one<Date>("""
    select day from {access.loads()} where pier_id = {pier_id} and withdrawn_at is null
    order by day desc limit 1
    """)
}

fn withdraw_load(manager: SiteManager, edit tx: Tx, id: Int, withdrawal: Withdrawal) {
  entries.withdraw(edit tx, access.loads_for(manager), id, manager.identity.account_id, withdrawal)
}
