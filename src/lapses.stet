// Decides whether a sign-off still stands. Throughout, `terms.day` is the day that was signed for,
// and a history goes up to `today`, which is the day of the report.
import json { Json }
import time { DayNumber }
import ./criteria { Criteria }
import ./differences
import ./history { History }
import ./neighbors
import ./qualification
import ./runs { is_in_order }
import ./settlement { Point }
import ./units { Days }

pub type Reason = piers_changed | basis_changed | new_load | not_watched | moved | uneven

pub data Lapse { reason: Reason, pier_ids: List<Int> }
pub Lapse is Json

// What a sign-off is judged by. `waiting_days` has each pier that was in the stretch, by its id.
pub data Terms { day: DayNumber, criteria: Criteria, waiting_days: Map<Int, Days> }

// ## A stretch

// The piers that each reason applies to so far. It only keeps one history, so that a report can
// review all of its sign-offs as it reads along a viaduct.
pub type Review {
  terms: Terms,
  today: DayNumber,
  piers_changed: List<Int>,
  basis_changed: List<Int> = [],
  new_load: List<Int> = [],
  not_watched: List<Int> = [],
  moved: List<Int> = [],
  uneven: List<Int> = [],
  last: Frozen<History>? = none,
}

// `pier_ids` are the piers that the stretch has now.
pub fn Review.new(take terms: Terms, pier_ids: [Int], today: DayNumber) -> Review {
  present = Set.of(pier_ids)
  joined = pier_ids.filter(id => not terms.waiting_days.has(id))
  left = terms.waiting_days.keys().filter(id => not present.has(id))
  Review { terms, today, piers_changed: joined + left }
}

// Call this for each of a row of neighboring piers, in order. The row has to take in the stretch,
// and any pier beyond each end.
pub fn Review.add(edit self, pier: Frozen<History>) {
  if not @piers_changed.is_empty() { return }

  (id, day, criteria) = (pier.pier_id, @terms.day, @terms.criteria)
  if @terms.waiting_days.get(id) is some(waiting_days) {
    if not qualified_on(pier, day, Criteria { ..criteria, waiting_days }) {
      @basis_changed.push(id)
    }

    if pier.loads.any(load => load > day) { @new_load.push(id) }
    if is_unwatched(pier.points, day, criteria, @today) { @not_watched.push(id) }
    if has_moved(pier.points, day, criteria) { @moved.push(id) }
  }

  if @last is some(previous) {
    ids = [previous.pier_id, id]
    inside = ids.count(each => @terms.waiting_days.has(each))
    if inside > 0 {
      if held_on(previous.points, pier.points, inside == 2, day, criteria) {
        @basis_changed.extend(ids)
      }

      if have_parted(previous.points, pier.points, day, criteria) { @uneven.extend(ids) }
    }
  }

  @last = pier
}

// The sign-off stands if there are none.
pub fn Review.lapses(self) -> List<Lapse> {
  lapse(:piers_changed, @piers_changed)
    + lapse(:basis_changed, @basis_changed)
    + lapse(:new_load, @new_load)
    + lapse(:not_watched, @not_watched)
    + lapse(:moved, @moved)
    + lapse(:uneven, @uneven)
}

fn lapse(reason: Reason, named: [Int]) -> List<Lapse> {
  if named.is_empty() { return [] }
  var pier_ids = named.sorted()
  pier_ids.dedup()
  [Lapse { reason, pier_ids }]
}

// ## A pier

// Returns the record as it was on `day`.
fn until(points: [Point], day: DayNumber) -> [Point] {
  require is_in_order(points)

  points[..points.partition_point(point => point.day <= day)]
}

fn qualified_on(pier: History, day: DayNumber, criteria: Criteria) -> Bool {
  qualification.assess(until(pier.points, day), pier.loaded_by(day), criteria, day).qualifies()
}

fn is_unwatched(points: [Point], since: DayNumber, criteria: Criteria, today: DayNumber) -> Bool {
  last = points.last() else return false
  resumed = differences.resumed_at(points, criteria.max_gap_days)
  today - last.day > criteria.max_gap_days or (resumed > 0 and points[resumed].day > since)
}

fn has_moved(points: [Point], since: DayNumber, criteria: Criteria) -> Bool {
  start = max(until(points, since).size - 1, 0)
  not points.is_empty() and runs.steady_from(points, criteria.max_movement) > start
}

// ## A pair

// True if the pair kept its stretch from being ready on `day`. Later readings are left out, since
// a line that's drawn to one would add to the days that were compared.
fn held_on(
  first: [Point],
  second: [Point],
  is_within: Bool,
  day: DayNumber,
  criteria: Criteria,
) -> Bool {
  verdict = neighbors.compare(until(first, day), until(second, day), criteria, day).verdict
  if is_within { verdict != :even } else { verdict == :uneven }
}

// No window, gap or blind join limits which days are set against each other.
fn have_parted(first: [Point], second: [Point], since: DayNumber, criteria: Criteria) -> Bool {
  start = min(last_read_by(first, since), last_read_by(second, since))
  apart = differences.between(first, second, criteria.max_gap_days)
  if apart.is_empty() { return false }
  steady = runs.steady_from(apart, criteria.max_difference)
  steady > 0 and apart[steady - 1].day >= start
}

// For a pier that hadn't been read, this is `day`, so that its neighbor's reading decides.
fn last_read_by(points: [Point], day: DayNumber) -> DayNumber {
  until(points, day).last()?.day else day
}
