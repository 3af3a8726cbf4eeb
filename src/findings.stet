// Applies the rules to what's on record, and words the answers for a report.
import error
import json { Json }
import time { Date, DayNumber }
import server/db { Tx }
import ./criteria { Criteria }
import ./history { History }
import ./neighbors { Verdict }
import ./piers { Pier }
import ./qualification { Hold }
import ./runs { is_in_order }
import ./settlement { Point }
import ./units { Days }

pub data PierFinding {
  pier_id: Int,
  name: Text,
  qualifies: Bool,
  holds: List<Hold>,
  earliest_date: Date,
  waiting_days: Days,
  loaded_on: Date?,
  observed_since: Date?,
  last_read_on: Date?,
  settlement: Int?,
  recent_movement: Int?,
}

pub PierFinding is Json { writes_null = true }

pub data PairFinding {
  pier_ids: [Int; 2],
  names: [Text; 2],
  verdict: Verdict,
  earliest_date: Date,
  compared_from: Date?,
  compared_to: Date?,
  difference: Int?,
}

pub PairFinding is Json { writes_null = true }

// What a pier was judged on. `criteria` has its own waiting period.
pub data Record { points: List<Point>, loaded_on: DayNumber?, criteria: Criteria }

// What's found for a row of neighboring piers. `pairs[i]` is about `piers[i]` and `piers[i + 1]`.
pub type Findings {
  pub readonly criteria: Criteria,
  pub readonly on: Date,
  pub readonly piers: List<PierFinding> = [],
  pub readonly pairs: List<PairFinding> = [],
  pub readonly records: ProofOnly<List<Record>> = proof_only([]),
  last_points: List<Point> = [],
}
  claim @records.size == @piers.size and @pairs.size == max(@piers.size - 1, 0)
  claim @records.size == 0 or @last_points == @records[@records.size - 1].points

  // Each finding is what the rules say of its own pier's record, or of its own two.
  claim every i in 0..min(@piers.size, @records.size) { is_about_pier(@piers[i], @records[i], @on) }
  claim every i in 0..min(@pairs.size, @records.size - 1) {
    is_about_pair(@pairs[i], @records[i].points, @records[i + 1].points, @criteria, @on)
  }

pub spec fn is_about_pier(finding: PierFinding, record: Record, on: Date) -> Bool {
  opaque
  Record { points, loaded_on, criteria } = record
  today = on.day_number()
  is_in_order(points)
    and qualification.assess(points, loaded_on, criteria, today) returns _
    and finding.qualifies == qualification.assess(points, loaded_on, criteria, today).qualifies()
    and finding.earliest_date.day_number()
      == qualification.assess(points, loaded_on, criteria, today).earliest_day
}

pub spec fn is_about_pair(
  finding: PairFinding,
  first: [Point],
  second: [Point],
  criteria: Criteria,
  on: Date,
) -> Bool {
  opaque
  today = on.day_number()
  neighbors.compare(first, second, criteria, today) returns _
    and finding.verdict == neighbors.compare(first, second, criteria, today).verdict
    and finding.earliest_date.day_number()
      == neighbors.compare(first, second, criteria, today).earliest_day
}

// `line` is a row of neighboring piers, in order. `visit` is shown each one's history in passing.
pub fn examine(
  edit tx: Tx,
  line: [Pier],
  criteria: Criteria,
  on: Date,
  visit: fn(Frozen<History>) fails error.Error,
) -> Findings {
  var found = Findings { criteria, on }
  history.read_along(edit tx, line, on, (pier, past) => {
    visit(past)
    found.add(pier, past.points, past.loaded_by(on.day_number()))
  })

  found
}

fn Findings.add(edit self, pier: Pier, take points: List<Point>, loaded_on: DayNumber?) {
  if @piers.last() is some(previous) {
    comparison = neighbors.compare(@last_points, points, @criteria, @on.day_number())
    @pairs.push(describe_pair(previous, pier, comparison))
  }

  criteria = Criteria { ..@criteria, waiting_days: pier.waiting_days else @criteria.waiting_days }
  record = Record { points, loaded_on, criteria }
  @piers.push(examine_pier(pier, record, @on))
  @records = proof_only(@records + [record])
  @last_points = take record.points
}

fn describe_pair(
  first: PierFinding,
  second: Pier,
  comparison: neighbors.Comparison,
) -> PairFinding {
  claim result.verdict == comparison.verdict
  claim result.earliest_date.day_number() == comparison.earliest_day

  PairFinding {
    pier_ids: [first.pier_id, second.id.value],
    names: [first.name, second.name],
    verdict: comparison.verdict,
    earliest_date: date_of(comparison.earliest_day),
    compared_from: comparison.recent.first().map(each => date_of(each.day)),
    compared_to: comparison.recent.last().map(each => date_of(each.day)),
    difference: runs.spread(comparison.recent),
  }
}

fn examine_pier(pier: Pier, record: Record, on: Date) -> PierFinding {
  claim is_about_pier(result, record, on)

  Record { points, loaded_on, criteria } = record
  assessment = qualification.assess(points, loaded_on, criteria, on.day_number())
  PierFinding {
    pier_id: pier.id.value,
    name: pier.name,
    qualifies: assessment.qualifies(),
    holds: assessment.holds,
    earliest_date: date_of(assessment.earliest_day),
    waiting_days: criteria.waiting_days,
    loaded_on: loaded_on.map(day => date_of(day)),
    observed_since: assessment.observed_since.map(day => date_of(day)),
    last_read_on: points.last().map(point => date_of(point.day)),
    settlement: points.last()?.settlement,
    recent_movement: runs.spread(runs.window(points, criteria.window_days)),
  }
}

fn date_of(day: Int) -> Date {
  claim result.day_number() == day

  Date.from_day_number(
    time.DayNumber.of(day) else panic("no period ends more than ten years from now")
  )
}
