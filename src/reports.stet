// The routes that say how piers have settled. Nothing here is stored, so a late reading or
// correction shows in the next report.
import json { Json }
import time { Date }
import server/db { Tx }
import server/http
import server/verbs { Verbs }
import ./access { Reader }
import ./calendar
import ./history
import ./piers
import ./settlement

pub fn add_routes(edit router: http.Router<Text>) {
  router.query("GET /piers/:id/settlement", show_settlement)
}

data SettlementPoint is Json {
  day: Date,
  marker_id: Int,
  corrected_height: Int,
  settlement: Int,
  is_blind_join: Bool,
}

data SettlementReport is Json { pier_id: Int, points: List<SettlementPoint> }

fn show_settlement(_: Reader, edit tx: Tx, id: Int) -> SettlementReport {
  _ = piers.find(edit tx, id)
  by_pier = history.levels(edit tx, [id], calendar.today())
  levels = by_pier.get(id) else []
  joined = settlement.join(levels)
  points = List.filled_by(levels.size, i => SettlementPoint {
    day: Date.from_day_number(levels[i].day),
    marker_id: levels[i].marker_id,
    corrected_height: levels[i].height,
    settlement: joined[i].settlement,
    is_blind_join: joined[i].is_blind_join,
  })

  SettlementReport { pier_id: id, points }
}
