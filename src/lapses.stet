// Decides whether a sign-off still stands. Throughout, `terms.day` is the day that was signed for,
// and a history goes up to `today`, which is the day of the report.
part proofs/lapses

import json { Json }
import time { DayNumber }
import ./criteria { Criteria }
import ./differences { has_break_at, is_compared, sunk_on }
import ./findings { Findings, Record }
import ./history { History, latest_load }
import ./neighbors
import ./qualification
import ./readiness
import ./runs { continues, is_in_order, is_steady }
import ./settlement { Point }
import ./units { Days }

pub type Reason = piers_changed | basis_changed | new_load | not_watched | moved | uneven

pub data Lapse { reason: Reason, pier_ids: List<Int> }
pub Lapse is Json

// What a sign-off is judged by. `waiting_days` has each pier that was in the stretch, by its id.
pub data Terms { day: DayNumber, criteria: Criteria, waiting_days: Map<Int, Days> }

// ## The rules

// The record as it was on `day`.
spec fn as_of(points: [Point], day: Int) -> [Point] {
  points[..points.find_where(point => point.day > day) else points.size]
}

spec fn is_watched(points: [Point], since: Int, max_gap_days: Int, today: Int) -> Bool {
  (points.size == 0 or today - points[points.size - 1].day <= max_gap_days)
    and every i in 1..points.size {
      if has_break_at(points, i, max_gap_days) { points[i].day <= since }
    }
}

// True if no two differences are too far apart, from the earlier of the last readings by `since`.
spec fn keep_together(first: [Point], second: [Point], since: Int, criteria: Criteria) -> Bool {
  start =
    min(as_of(first, since).last()?.day else since, as_of(second, since).last()?.day else since)
  every one: DayNumber {
    every other: DayNumber {
      if min(one, other) >= start
          and is_compared(first, second, one, criteria.max_gap_days)
          and is_compared(first, second, other, criteria.max_gap_days) {
        (sunk_on(first, one) - sunk_on(second, one))
            - (sunk_on(first, other) - sunk_on(second, other))
          <= criteria.max_difference
      }
    }
  }
}

// True if the pair lets its stretch be ready. One across an end may also be unknown.
spec fn is_no_hold(
  first: [Point],
  second: [Point],
  is_inside: Bool,
  day: DayNumber,
  criteria: Criteria,
) -> Bool {
  opaque
  is_in_order(first)
    and is_in_order(second)
    and neighbors.compare(first, second, criteria, day) returns _
    and neighbors.compare(first, second, criteria, day).verdict is :even | :unknown
    and (neighbors.compare(first, second, criteria, day).verdict == :even or not is_inside)
}

// True if no reason applies to the pier itself, as none does to one outside the stretch.
spec fn pier_stands(pier: History, terms: Terms, today: Int) -> Bool {
  opaque
  waiting_days = terms.waiting_days.get(pier.pier_id) else return true
  (day, criteria) = (terms.day, Criteria { ..terms.criteria, waiting_days })
  qualification.meets(as_of(pier.points, day), latest_load(pier.loads, day), criteria, day)
    and every load in pier.loads { load <= day }
    and is_watched(pier.points, day, criteria.max_gap_days, today)
    and is_steady(pier.points, as_of(pier.points, day).size - 1, criteria.max_movement)
}

spec fn pair_stands(first: History, second: History, terms: Terms) -> Bool {
  opaque
  (has_first, has_second) =
    (terms.waiting_days.has(first.pier_id), terms.waiting_days.has(second.pier_id))
  if not has_first and not has_second { return true }
  (day, criteria) = (terms.day, terms.criteria)
  is_no_hold(
    as_of(first.points, day),
    as_of(second.points, day),
    has_first and has_second,
    day,
    criteria,
  ) and keep_together(first.points, second.points, day, criteria)
}

spec fn row_stands(row: [History], terms: Terms, today: Int) -> Bool {
  every i in 0..row.size { pier_stands(row[i], terms, today) }
    and every i in 1..row.size { pair_stands(row[i - 1], row[i], terms) }
}

spec fn has_same_piers(terms: Terms, pier_ids: [Int]) -> Bool {
  every id in pier_ids { terms.waiting_days.has(id) }
    and every id, _ in terms.waiting_days { pier_ids.has(id) }
}

// ## A stretch

// The piers that each reason applies to so far. It only keeps one history, so that a report can
// review all of its sign-offs as it reads along a viaduct.
pub type Review {
  terms: Terms,
  today: DayNumber,
  piers_changed: List<Int>,
  basis_changed: List<Int> = [],
  new_load: List<Int> = [],
  not_watched: List<Int> = [],
  moved: List<Int> = [],
  uneven: List<Int> = [],
  last: Frozen<History>? = none,
  pier_ids: ProofOnly<List<Int>>,
  row: ProofOnly<List<History>> = proof_only([]),
}
  claim @piers_changed.is_empty() == has_same_piers(@terms, @pier_ids)
  claim if @piers_changed.is_empty() {
    match @last {
      none => @row.size == 0
      some(last) => @row.size > 0 and last.value == @row[@row.size - 1]
    }
  }

  claim if @piers_changed.is_empty() {
    row_stands(@row, @terms, @today)
      == (@basis_changed.size + @new_load.size + @not_watched.size + @moved.size + @uneven.size
        == 0)
  }

// `pier_ids` are the piers that the stretch has now.
pub fn Review.new(take terms: Terms, pier_ids: [Int], today: DayNumber) -> Review {
  claim identical(result.terms, old terms) and result.today == today
  claim result.pier_ids == pier_ids and result.row.size == 0

  present = Set.of(pier_ids)
  joined = pier_ids.filter(id => not terms.waiting_days.has(id))
  left = terms.waiting_days.keys().filter(id => not present.has(id))
  Review { terms, today, piers_changed: joined + left, pier_ids: proof_only(pier_ids) }
}

// Call this for each of a row of neighboring piers, in order. The row has to take in the stretch,
// and any pier beyond each end.
pub fn Review.add(edit self, pier: Frozen<History>) {
  claim @row == old @row + [pier.value]
  claim identical(@terms, old @terms) and @today == old @today and @pier_ids == old @pier_ids

  @row = proof_only(@row + [pier.value])
  if not @piers_changed.is_empty() { return }

  (id, day, criteria) = (pier.pier_id, @terms.day, @terms.criteria)
  if @terms.waiting_days.get(id) is some(waiting_days) {
    if not qualified_on(pier, day, Criteria { ..criteria, waiting_days }) {
      @basis_changed.push(id)
    }

    if pier.loads.any(load => load > day) { @new_load.push(id) }
    if is_unwatched(pier.points, day, criteria, @today) { @not_watched.push(id) }
    if has_moved(pier.points, day, criteria) { @moved.push(id) }
  }

  if @last is some(previous) {
    ids = [previous.pier_id, id]
    inside = ids.count(each => @terms.waiting_days.has(each))
    if inside > 0 {
      if held_on(previous.points, pier.points, inside == 2, day, criteria) {
        @basis_changed.extend(ids)
      }

      if have_parted(previous.points, pier.points, day, criteria) { @uneven.extend(ids) }
    }
  }

  @last = pier
}

// The sign-off stands if there are none.
pub fn Review.lapses(self) -> List<Lapse> {
  claim result.is_empty()
    == (has_same_piers(@terms, @pier_ids) and row_stands(@row, @terms, @today))

  lapse(:piers_changed, @piers_changed)
    + lapse(:basis_changed, @basis_changed)
    + lapse(:new_load, @new_load)
    + lapse(:not_watched, @not_watched)
    + lapse(:moved, @moved)
    + lapse(:uneven, @uneven)
}

fn lapse(reason: Reason, named: [Int]) -> List<Lapse> {
  claim result.size == min(named.size, 1)
  claim every each in result {
    each.reason == reason
      and every id: Int { each.pier_ids.has(id) == named.has(id) }
      and every i in 1..each.pier_ids.size { each.pier_ids[i - 1] < each.pier_ids[i] }
  }

  if named.is_empty() { return [] }
  var pier_ids = named.sorted()
  pier_ids.dedup()
  [Lapse { reason, pier_ids }]
}

// ## A pier

fn until(points: [Point], day: DayNumber) -> [Point] {
  require is_in_order(points)
  claim result == as_of(points, day)

  points[..points.partition_point(point => point.day <= day)]
}

fn qualified_on(pier: History, day: DayNumber, criteria: Criteria) -> Bool {
  claim result
    == qualification.meets(as_of(pier.points, day), latest_load(pier.loads, day), criteria, day)

  qualification.assess(until(pier.points, day), pier.loaded_by(day), criteria, day).qualifies()
}

fn is_unwatched(points: [Point], since: DayNumber, criteria: Criteria, today: DayNumber) -> Bool {
  require is_in_order(points)
  claim result == not is_watched(points, since, criteria.max_gap_days, today)

  last = points.last() else return false
  resumed = differences.resumed_at(points, criteria.max_gap_days)
  today - last.day > criteria.max_gap_days or (resumed > 0 and points[resumed].day > since)
}

fn has_moved(points: [Point], since: DayNumber, criteria: Criteria) -> Bool {
  claim result == not is_steady(points, as_of(points, since).size - 1, criteria.max_movement)

  start = max(until(points, since).size - 1, 0)
  not points.is_empty() and runs.steady_from(points, criteria.max_movement) > start
}

// ## A pair

// True if the pair kept its stretch from being ready on `day`. Later readings are left out, since
// a line that's drawn to one would add to the days that were compared.
fn held_on(
  first: [Point],
  second: [Point],
  is_inside: Bool,
  day: DayNumber,
  criteria: Criteria,
) -> Bool {
  claim result == not is_no_hold(as_of(first, day), as_of(second, day), is_inside, day, criteria)

  verdict = neighbors.compare(until(first, day), until(second, day), criteria, day).verdict
  verdict.holds_stretch(is_inside)
}

// No window, gap or blind join limits which days are set against each other.
fn have_parted(first: [Point], second: [Point], since: DayNumber, criteria: Criteria) -> Bool {
  claim result == not keep_together(first, second, since, criteria)

  start = min(last_read_by(first, since), last_read_by(second, since))
  apart = differences.between(first, second, criteria.max_gap_days)
  if apart.is_empty() { return false }
  steady = runs.steady_from(apart, criteria.max_difference)
  steady > 0 and apart[steady - 1].day >= start
}

// For a pier that hadn't been read, this is `day`, so that its neighbor's reading decides.
fn last_read_by(points: [Point], day: DayNumber) -> DayNumber {
  until(points, day).last()?.day else day
}
