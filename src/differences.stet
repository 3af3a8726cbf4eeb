// Sets two piers' records side by side. A *break* is the time between two readings in which nobody
// knows what a pier did, because it's too long or ends in a blind join. Nothing is compared there.
// A record has no movement across a blind join, so the pier would seem to lag behind its neighbor.
part proofs/differences

import time { DayNumber }
import ./runs { continues, is_in_order }
import ./settlement { Point }
import ./units { Days }

// True if a break ends at `points[i]`.
pub spec fn has_break_at(points: [Point], i: Int, max_gap_days: Int) -> Bool {
  0 < i < points.size
    and points[i - 1].day < points[i].day
    and (points[i].is_blind_join or points[i].day - points[i - 1].day > max_gap_days)
}

// True if the record spans `from..=to`, and has no break in that time.
pub spec fn covers(points: [Point], from: Int, to: Int, max_gap_days: Int) -> Bool {
  points.size > 0
    and points[0].day <= from <= to <= points[points.size - 1].day
    and every i in 1..points.size {
      if has_break_at(points, i, max_gap_days) { points[i].day <= from or to <= points[i - 1].day }
    }
}

// True if no marker was lost in `from..=to`. How far the pier moved from one of those days to the
// other is then known, even if there's a long gap between them.
pub spec fn is_measured(points: [Point], from: Int, to: Int) -> Bool {
  every i in 1..points.size {
    if points[i].is_blind_join and points[i - 1].day < points[i].day {
      points[i].day <= from or to < points[i].day
    }
  }
}

pub spec fn is_read_on(points: [Point], day: Int) -> Bool {
  any point in points { point.day == day }
}

pub spec fn resumes_on(points: [Point], day: Int, max_gap_days: Int) -> Bool {
  any i in 1..points.size {
    points[i].day == day and has_break_at(points, i, max_gap_days)
  }
}

// How far a pier had sunk on a day that its record covers. Between two readings it's on the
// straight line from one to the other, and the fraction of a hundredth is left off the movement.
pub spec fn sunk_on(points: [Point], day: Int) -> Int {
  next = points.find_where(point => point.day >= day) else return 0
  if next == 0 or points[next].day == day { return points[next].settlement }
  (before, after) = (points[next - 1], points[next])
  before.settlement
    + (after.settlement - before.settlement) * (day - before.day) / (after.day - before.day)
}

pub spec fn is_compared(first: [Point], second: [Point], day: Int, max_gap_days: Int) -> Bool {
  (is_read_on(first, day) or is_read_on(second, day))
    and covers(first, day, day, max_gap_days)
    and covers(second, day, day, max_gap_days)
}

pub spec fn is_difference(
  point: Point,
  first: [Point],
  second: [Point],
  max_gap_days: Int,
) -> Bool {
  is_compared(first, second, point.day, max_gap_days)
    and point.settlement == sunk_on(first, point.day) - sunk_on(second, point.day)
    and point.is_blind_join
      == (resumes_on(first, point.day, max_gap_days) or resumes_on(second, point.day, max_gap_days))
}

pub spec fn has_rising_days(points: [Point]) -> Bool {
  every j in 0..points.size {
    every i in 0..j { points[i].day < points[j].day }
  }
}

// True if `apart` has the difference for each day that can be compared, in order, and nothing else.
pub spec fn is_side_by_side(
  apart: [Point],
  first: [Point],
  second: [Point],
  max_gap_days: Int,
) -> Bool {
  is_complete = every day: DayNumber {
    if is_compared(first, second, day, max_gap_days) { is_read_on(apart, day) }
  }

  has_rising_days(apart)
    and is_complete
    and every point in apart { is_difference(point, first, second, max_gap_days) }
}

pub spec fn is_uncut(apart: [Point], from: Int, to: Int) -> Bool {
  every i in max(from, 0) + 1..min(to + 1, apart.size) { not apart[i].is_blind_join }
}

// Returns the first pier's settlement less the second's, on each day that either was read on and
// that both are known for. The first point after a break in either record is a blind join.
pub fn between(first: [Point], second: [Point], max_gap_days: Days) -> List<Point> {
  require is_in_order(first), is_in_order(second)
  claim is_side_by_side(result, first, second, max_gap_days)

  days = reading_days(first, second)
  var apart = List<Point>()
  for at, day in days {
    invariant every point in apart { is_difference(point, first, second, max_gap_days) }
    invariant every point in apart { at == days.size or point.day < days[at] }
    invariant has_rising_days(apart)

    one = point_on(first, day, max_gap_days) else continue
    other = point_on(second, day, max_gap_days) else continue
    is_blind_join = one.is_blind_join or other.is_blind_join
    apart.push(Point { day, settlement: one.settlement - other.settlement, is_blind_join })
  }

  apart
}

fn reading_days(first: [Point], second: [Point]) -> List<DayNumber> {
  claim every j in 0..result.size {
    every i in 0..j { result[i] < result[j] }
  }

  claim every day: DayNumber {
    result.has(day) == (is_read_on(first, day) or is_read_on(second, day))
  }

  var days = first.map(point => point.day) + second.map(point => point.day)
  days.sort()
  days.dedup()
  days
}

// Between two readings, a pier is taken to have moved at a steady rate. Outside them, or in a
// break, it's unknown.
fn point_on(points: [Point], day: DayNumber, max_gap_days: Days) -> Point? {
  proved require is_in_order(points)
  claim (result is not none) == covers(points, day, day, max_gap_days)
  claim if result is some(point) {
    point.day == day
      and point.settlement == sunk_on(points, day)
      and point.is_blind_join == resumes_on(points, day, max_gap_days)
  }

  next = points.partition_point(point => point.day < day)
  after = try points.get(next)
  is_broken = next > 0 and is_break(points[next - 1], after, max_gap_days)
  if after.day == day {
    return Point { day, settlement: after.settlement, is_blind_join: is_broken }
  }

  if next == 0 or is_broken { return none }

  before = points[next - 1]
  sank = (after.settlement - before.settlement) * (day - before.day) / (after.day - before.day)
  Point { day, settlement: before.settlement + sank, is_blind_join: false }
}

fn is_break(before: Point, after: Point, max_gap_days: Days) -> Bool {
  after.day - before.day > if after.is_blind_join { 0 } else { max_gap_days }
}

// Returns the day of the record's last blind join on or before `day`, if it has one.
pub fn rejoined_on(points: [Point], day: DayNumber) -> DayNumber? {
  proved require is_in_order(points)
  claim every from: DayNumber {
    is_measured(points, from, day) == not (result is some(joined) and from < joined)
  }

  for at in reverse 1..points.partition_point(point => point.day <= day) {
    if points[at].is_blind_join and points[at - 1].day < points[at].day { return points[at].day }
  }

  none
}

// Returns the position of the first point after the record's last break, or 0 if it has none.
pub fn resumed_at(points: [Point], max_gap_days: Days) -> Int {
  require points.size > 0
  claim 0 <= result < points.size
  claim result == 0 or has_break_at(points, result, max_gap_days)
  claim every i in result + 1..points.size { not has_break_at(points, i, max_gap_days) }

  var at = points.size - 1
  while at > 0 and not is_break(points[at - 1], points[at], max_gap_days) { at -= 1 }
  at
}
