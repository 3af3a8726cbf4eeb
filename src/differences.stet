// Sets two piers' records side by side. A *break* is the time between two readings in which nobody
// knows what a pier did, because it's too long or ends in a blind join. Nothing is compared there.
// A record has no movement across a blind join, so the pier would seem to lag behind its neighbor.
part proofs/differences

import time { DayNumber }
import ./runs { Sample, continues, is_in_order }
import ./settlement { Point }
import ./units { Days }

pub data Difference {
  day: DayNumber,
  amount: Int,          // how much further the first pier had sunk than the second
  follows_break: Bool,  // a break in either record ends on this day
}

pub Difference is Sample {
  fn when(self) -> DayNumber { @day }
  fn value(self) -> Int { @amount }
}

// True if a break ends at `points[i]`.
pub spec fn has_break_at(points: [Point], i: Int, max_gap_days: Int) -> Bool {
  0 < i < points.size
    and points[i - 1].day < points[i].day
    and (points[i].is_blind_join or points[i].day - points[i - 1].day > max_gap_days)
}

// True if the record spans `from..=to`, and has no break in that time.
pub spec fn covers(points: [Point], from: Int, to: Int, max_gap_days: Int) -> Bool {
  points.size > 0
    and points[0].day <= from <= to <= points[points.size - 1].day
    and every i in 1..points.size {
      if has_break_at(points, i, max_gap_days) { points[i].day <= from or to <= points[i - 1].day }
    }
}

// True if no marker was lost in `from..=to`. How far the pier moved from one of those days to the
// other is then known, even if there's a long gap between them.
pub spec fn is_measured(points: [Point], from: Int, to: Int) -> Bool {
  every i in 1..points.size {
    if points[i].is_blind_join and points[i - 1].day < points[i].day {
      points[i].day <= from or to < points[i].day
    }
  }
}

pub spec fn is_read_on(points: [Point], day: Int) -> Bool {
  any point in points { point.day == day }
}

pub spec fn resumes_on(points: [Point], day: Int, max_gap_days: Int) -> Bool {
  any i in 1..points.size {
    points[i].day == day and has_break_at(points, i, max_gap_days)
  }
}

// How far a pier had sunk on a day that its record covers. Between two readings it's on the
// straight line from one to the other, and the fraction of a hundredth is left off the movement.
pub spec fn sunk_on(points: [Point], day: Int) -> Int {
  next = points.find_where(point => point.day >= day) else return 0
  if next == 0 or points[next].day == day { return points[next].settlement }
  (before, after) = (points[next - 1], points[next])
  before.settlement
    + (after.settlement - before.settlement) * (day - before.day) / (after.day - before.day)
}

pub spec fn is_compared(first: [Point], second: [Point], day: Int, max_gap_days: Int) -> Bool {
  (is_read_on(first, day) or is_read_on(second, day))
    and covers(first, day, day, max_gap_days)
    and covers(second, day, day, max_gap_days)
}

pub spec fn is_difference(
  found: Difference,
  first: [Point],
  second: [Point],
  max_gap_days: Int,
) -> Bool {
  is_compared(first, second, found.day, max_gap_days)
    and found.amount == sunk_on(first, found.day) - sunk_on(second, found.day)
    and found.follows_break
      == (resumes_on(first, found.day, max_gap_days) or resumes_on(second, found.day, max_gap_days))
}

pub spec fn has_day(apart: [Difference], day: Int) -> Bool {
  any found in apart { found.day == day }
}

pub spec fn has_rising_days(apart: [Difference]) -> Bool {
  every j in 0..apart.size {
    every i in 0..j { apart[i].day < apart[j].day }
  }
}

// True if `apart` has the difference for each day that can be compared, in order, and nothing else.
pub spec fn is_side_by_side(
  apart: [Difference],
  first: [Point],
  second: [Point],
  max_gap_days: Int,
) -> Bool {
  is_complete = every day: DayNumber {
    if is_compared(first, second, day, max_gap_days) { has_day(apart, day) }
  }

  has_rising_days(apart)
    and is_complete
    and every found in apart { is_difference(found, first, second, max_gap_days) }
}

pub spec fn has_no_break(apart: [Difference], from: Int, to: Int) -> Bool {
  every i in max(from, 0) + 1..min(to + 1, apart.size) { not apart[i].follows_break }
}

// Returns the first pier's settlement less the second's, on each day that either was read on and
// that both are known for.
pub fn between(first: [Point], second: [Point], max_gap_days: Days) -> List<Difference> {
  require is_in_order(first), is_in_order(second)
  claim is_side_by_side(result, first, second, max_gap_days)

  days = reading_days(first, second)
  var apart = List<Difference>()
  for at, day in days {
    invariant every found in apart { is_difference(found, first, second, max_gap_days) }
    invariant every found in apart { at == days.size or found.day < days[at] }
    invariant has_rising_days(apart)

    one = position_on(first, day, max_gap_days) else continue
    other = position_on(second, day, max_gap_days) else continue
    follows_break = one.follows_break or other.follows_break
    apart.push(Difference { day, amount: one.settlement - other.settlement, follows_break })
  }

  apart
}

fn reading_days(first: [Point], second: [Point]) -> List<DayNumber> {
  claim every j in 0..result.size {
    every i in 0..j { result[i] < result[j] }
  }

  claim every day: DayNumber {
    result.has(day) == (is_read_on(first, day) or is_read_on(second, day))
  }

  var days = first.map(point => point.day) + second.map(point => point.day)
  days.sort()
  days.dedup()
  days
}

// Where one pier was on a day, whether or not it was read then.
data Position { settlement: Int, follows_break: Bool }

// Between two readings, a pier is taken to have moved at a steady rate. Outside them, or in a
// break, it's unknown.
fn position_on(points: [Point], day: DayNumber, max_gap_days: Days) -> Position? {
  proved require is_in_order(points)
  claim (result is not none) == covers(points, day, day, max_gap_days)
  claim if result is some(position) {
    position.settlement == sunk_on(points, day)
      and position.follows_break == resumes_on(points, day, max_gap_days)
  }

  next = points.partition_point(point => point.day < day)
  after = try points.get(next)
  is_broken = next > 0 and is_break(points[next - 1], after, max_gap_days)
  if after.day == day {
    return Position { settlement: after.settlement, follows_break: is_broken }
  }

  if next == 0 or is_broken { return none }

  before = points[next - 1]
  sank = (after.settlement - before.settlement) * (day - before.day) / (after.day - before.day)
  Position { settlement: before.settlement + sank, follows_break: false }
}

fn is_break(before: Point, after: Point, max_gap_days: Days) -> Bool {
  after.day - before.day > if after.is_blind_join { 0 } else { max_gap_days }
}

// Returns the day of the record's last blind join on or before `day`, if it has one.
pub fn rejoined_on(points: [Point], day: DayNumber) -> DayNumber? {
  proved require is_in_order(points)
  claim every from: DayNumber {
    is_measured(points, from, day) == not (result is some(joined) and from < joined)
  }

  for at in reverse 1..points.partition_point(point => point.day <= day) {
    if points[at].is_blind_join and points[at - 1].day < points[at].day { return points[at].day }
  }

  none
}

// Returns the index of the first point after the record's last break, or 0 if it has none.
pub fn resumed_at(points: [Point], max_gap_days: Days) -> Int {
  require points.size > 0
  claim 0 <= result < points.size
  claim result == 0 or has_break_at(points, result, max_gap_days)
  claim every i in result + 1..points.size { not has_break_at(points, i, max_gap_days) }

  var at = points.size - 1
  while at > 0 and not is_break(points[at - 1], points[at], max_gap_days) { at -= 1 }
  at
}

// Returns the index of the last difference that follows a break, or 0 if none does.
pub fn unbroken_from(apart: [Difference]) -> Int {
  require apart.size > 0
  claim 0 <= result < apart.size
  claim has_no_break(apart, result, apart.size - 1)
  claim result == 0 or apart[result].follows_break

  apart.find_last_where(found => found.follows_break) else 0
}
