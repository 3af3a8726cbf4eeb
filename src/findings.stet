// Applies the rules to what's on record, and words the answers for a report.
import json { Json }
import time { Date }
import server/db { Tx }
import ./criteria { Criteria }
import ./history
import ./piers { Pier }
import ./qualification { Hold }
import ./runs
import ./settlement { Point }

pub data PierFinding {
  pier_id: Int,
  name: Text,
  qualifies: Bool,
  holds: List<Hold>,
  earliest_date: Date,
  waiting_days: Int,
  loaded_on: Date?,
  observed_since: Date?,
  last_read_on: Date?,
  settlement: Int?,
  recent_movement: Int?,
}

pub PierFinding is Json { writes_null = true }

// Piers are read this many at a time, so a long viaduct's readings needn't all fit in memory.
const batch_size = 50

// Returns a finding for each pier, in the same order.
pub fn examine(edit tx: Tx, line: [Pier], criteria: Criteria, on: Date) -> List<PierFinding> {
  var found = List<PierFinding>()
  for batch in line.chunks(batch_size) {
    ids = batch.map(pier => pier.id.value)
    (levels, loads) = (history.levels(edit tx, ids, on), history.latest_loads(edit tx, ids, on))
    for pier in batch {
      points = settlement.join(levels.get(pier.id.value) else [])
      found.push(examine_pier(pier, points, loads.get(pier.id.value), criteria, on))
    }
  }

  found
}

fn examine_pier(
  pier: Pier,
  points: [Point],
  loaded_on: Date?,
  usual: Criteria,
  on: Date,
) -> PierFinding {
  criteria = Criteria { ..usual, waiting_days: pier.waiting_days else usual.waiting_days }
  assessment =
    qualification.assess(points, loaded_on.map(day => day.day_number()), criteria, on.day_number())
  PierFinding {
    pier_id: pier.id.value,
    name: pier.name,
    qualifies: assessment.qualifies(),
    holds: assessment.holds,
    earliest_date: date_of(assessment.earliest_day),
    waiting_days: criteria.waiting_days,
    loaded_on,
    observed_since: assessment.observed_since.map(day => date_of(day)),
    last_read_on: points.last().map(point => date_of(point.day)),
    settlement: points.last()?.settlement,
    recent_movement: runs.spread(runs.window(points, criteria.window_days)),
  }
}

fn date_of(day: Int) -> Date {
  Date.from_day_number(
    time.DayNumber.of(day) else panic("no period ends more than ten years from now")
  )
}
