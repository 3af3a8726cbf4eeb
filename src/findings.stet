// Applies the rules to what's on record, and words the answers for a report.
import json { Json }
import time { Date }
import server/db { Tx }
import ./criteria { Criteria }
import ./history
import ./neighbors { Verdict }
import ./piers { Pier }
import ./qualification { Hold }
import ./runs
import ./settlement { Point }

pub data PierFinding {
  pier_id: Int,
  name: Text,
  qualifies: Bool,
  holds: List<Hold>,
  earliest_date: Date,
  waiting_days: Int,
  loaded_on: Date?,
  observed_since: Date?,
  last_read_on: Date?,
  settlement: Int?,
  recent_movement: Int?,
}

pub PierFinding is Json { writes_null = true }

pub data PairFinding {
  pier_ids: [Int; 2],
  names: [Text; 2],
  verdict: Verdict,
  earliest_date: Date,
  compared_from: Date?,
  compared_to: Date?,
  difference: Int?,
}

pub PairFinding is Json { writes_null = true }

// `pairs[i]` is about `piers[i]` and `piers[i + 1]`.
pub data Findings { piers: List<PierFinding> = [], pairs: List<PairFinding> = [] }

// Piers are read this many at a time, so a long viaduct's readings needn't all fit in memory.
const batch_size = 50

// `line` is a row of neighboring piers, in order.
pub fn examine(edit tx: Tx, line: [Pier], criteria: Criteria, on: Date) -> Findings {
  var found = Findings {}, previous_points = List<Point>()
  for batch in line.chunks(batch_size) {
    ids = batch.map(pier => pier.id.value)
    (levels, loads) = (history.levels(edit tx, ids, on), history.latest_loads(edit tx, ids, on))
    for pier in batch {
      points = settlement.join(levels.get(pier.id.value) else [])
      if found.piers.last() is some(previous) {
        comparison = neighbors.compare(previous_points, points, criteria, on.day_number())
        found.pairs.push(describe_pair(previous, pier, comparison))
      }

      found.piers.push(examine_pier(pier, points, loads.get(pier.id.value), criteria, on))
      previous_points = points
    }
  }

  found
}

fn describe_pair(
  first: PierFinding,
  second: Pier,
  comparison: neighbors.Comparison,
) -> PairFinding {
  PairFinding {
    pier_ids: [first.pier_id, second.id.value],
    names: [first.name, second.name],
    verdict: comparison.verdict,
    earliest_date: date_of(comparison.earliest_day),
    compared_from: comparison.recent.first().map(point => date_of(point.day)),
    compared_to: comparison.recent.last().map(point => date_of(point.day)),
    difference: runs.spread(comparison.recent),
  }
}

fn examine_pier(
  pier: Pier,
  points: [Point],
  loaded_on: Date?,
  usual: Criteria,
  on: Date,
) -> PierFinding {
  criteria = Criteria { ..usual, waiting_days: pier.waiting_days else usual.waiting_days }
  assessment =
    qualification.assess(points, loaded_on.map(day => day.day_number()), criteria, on.day_number())
  PierFinding {
    pier_id: pier.id.value,
    name: pier.name,
    qualifies: assessment.qualifies(),
    holds: assessment.holds,
    earliest_date: date_of(assessment.earliest_day),
    waiting_days: criteria.waiting_days,
    loaded_on,
    observed_since: assessment.observed_since.map(day => date_of(day)),
    last_read_on: points.last().map(point => date_of(point.day)),
    settlement: points.last()?.settlement,
    recent_movement: runs.spread(runs.window(points, criteria.window_days)),
  }
}

fn date_of(day: Int) -> Date {
  Date.from_day_number(
    time.DayNumber.of(day) else panic("no period ends more than ten years from now")
  )
}
