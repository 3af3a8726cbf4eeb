// The routes that say how piers have settled. Nothing here is stored, so a late reading or
// correction shows in the next report.
import format
import json { Json }
import time { Date }
import server/db { Tx }
import server/http
import server/verbs { Verbs }
import ./access { Identity, Reader }
import ./calendar
import ./criteria { Criteria }
import ./findings { Findings, PairFinding, PierFinding }
import ./history
import ./piers { Pier }
import ./readiness { Readiness }
import ./settlement
import ./standings { SignOffFinding }
import ./stretches { Stretch }
import ./viaducts
import ./workload

pub fn add_routes(edit router: http.Router<Identity>) {
  router.with(workload.report_options, reports => {
    reports.query("GET /piers/:id/settlement", show_settlement)
    reports.query("GET /piers/:id/report", report_on_pier)
    reports.read("GET /stretches/:id/report", report_on_stretch)
    reports.read("GET /viaducts/:id/report", report_on_viaduct)
  })
}

data SettlementPoint is Json {
  day: Date,
  marker_id: Int,
  corrected_height: Int,
  settlement: Int,
  is_blind_join: Bool,
}

data SettlementReport is Json { pier_id: Int, points: List<SettlementPoint> }

fn show_settlement(_: Reader, edit tx: Tx, id: Int) -> SettlementReport {
  _ = piers.find(edit tx, id)
  by_pier = history.levels(edit tx, [id], calendar.today())
  levels = by_pier.get(id) else []
  joined = settlement.join(levels)
  points = List.filled_by(levels.size, i => SettlementPoint {
    day: Date.from_day_number(levels[i].day),
    marker_id: levels[i].marker_id,
    corrected_height: levels[i].height,
    settlement: joined[i].settlement,
    is_blind_join: joined[i].is_blind_join,
  })

  SettlementReport { pier_id: id, points }
}

// A report on an earlier day leaves out the readings and loads that are dated after it.
pub data AsOf is http.Query { on: Date? }

pub fn AsOf.day(self) -> Date {
  day = @on else return calendar.today()
  calendar.check_has_come("on", day)
  day
}

data PierReport is Json { on: Date, criteria: Criteria, pier: PierFinding }

fn report_on_pier(_: Reader, edit tx: Tx, id: Int, as_of: AsOf) -> PierReport {
  pier = piers.find(edit tx, id)
  (on, criteria) = (as_of.day(), viaducts.find(edit tx, pier.viaduct_id).criteria)
  found = findings.examine(edit tx, [pier], criteria, on, _ => {})
  PierReport { on, criteria, pier: found.piers[0] }
}

pub data StretchFinding {
  stretch_id: Int,
  name: Text,
  readiness: format.Flat<Readiness>,
  sign_off: SignOffFinding?,
}

pub StretchFinding is Json { writes_null = true }

// `line` is a row of neighbors that takes in these stretches, and any pier beyond their ends.
fn examine(
  edit tx: Tx,
  wanted: [Stretch],
  line: [Pier],
  criteria: Criteria,
  on: Date,
) -> (Findings, List<StretchFinding>) {
  var sign_offs = standings.latest(edit tx, wanted, line, on)
  found = findings.examine(edit tx, line, criteria, on, past => sign_offs.add(past))
  of_stretches = wanted.map(stretch => {
    workload.give_way()
    (first, last) = stretch.ends_in(line)
    StretchFinding {
      stretch_id: stretch.id.value,
      name: stretch.name,
      readiness: format.Flat(readiness.of_stretch(found, first, last)),
      sign_off: sign_offs.of_stretch(stretch.id.value),
    }
  })

  (found, of_stretches)
}

pub data StretchReport is Json {
  on: Date,
  criteria: Criteria,
  stretch: StretchFinding,
  neighbors: List<PairFinding>,
  piers: List<PierFinding>,
}

fn report_on_stretch(_: Reader, id: Int, as_of: AsOf) -> StretchReport {
  workload.in_turn(tx => {
    stretch = stretches.find(edit tx, id)
    stretch_report(edit tx, stretch, as_of.day())
  })
}

pub fn stretch_report(edit tx: Tx, stretch: Stretch, on: Date) -> StretchReport {
  criteria = viaducts.find(edit tx, stretch.viaduct_id).criteria
  viaduct = piers.along(edit tx, stretch.viaduct_id)
  line = stretch.with_neighbors_in(viaduct)
  (first, last) = stretch.ends_in(line)
  (found, of_stretches) = examine(edit tx, [stretch], line, criteria, on)
  StretchReport {
    on,
    criteria,
    stretch: of_stretches[0],
    neighbors: found.pairs,
    piers: found.piers[first..last + 1],
  }
}

data ViaductReport is Json {
  on: Date,
  criteria: Criteria,
  stretches: List<StretchFinding>,
  uneven_neighbors: List<PairFinding>,
  piers: List<PierFinding>,
}

fn report_on_viaduct(_: Reader, id: Int, as_of: AsOf) -> ViaductReport {
  workload.in_turn(tx => viaduct_report(edit tx, id, as_of))
}

fn viaduct_report(edit tx: Tx, id: Int, as_of: AsOf) -> ViaductReport {
  (on, criteria) = (as_of.day(), viaducts.find(edit tx, id).criteria)
  line = piers.along(edit tx, id)
  (found, of_stretches) = examine(edit tx, stretches.of_viaduct(edit tx, id), line, criteria, on)
  ViaductReport {
    on,
    criteria,
    stretches: of_stretches,
    uneven_neighbors: found.pairs.filter(pair => pair.verdict == :uneven),
    piers: found.piers,
  }
}
