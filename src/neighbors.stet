// Decides whether two neighboring piers are sinking evenly.
import json { Json }
import time { DayNumber }
import ./criteria { Criteria }
import ./runs { is_in_order, is_steady }
import ./settlement { Point }

// It's unknown if they haven't been read side by side for a whole window, or not lately.
pub type Verdict = even | uneven | unknown
pub Verdict is Json

pub data Comparison {
  verdict: Verdict,
  recent: List<Point>,  // how much further the first had sunk than the second, through the window
  earliest_day: Int,    // before which they can't be found even
}

pub fn compare(
  first: [Point],
  second: [Point],
  criteria: Criteria,
  today: DayNumber,
) -> Comparison {
  (first_run, second_run) = (comparable(first, criteria), comparable(second, criteria))
  apart = differences(first_run, second_run)
  var since =
    max(usable_since(first_run, criteria, today), usable_since(second_run, criteria, today))
  if not apart.is_empty() {
    since = max(since, apart[runs.steady_from(apart, criteria.max_difference)].day)
  }

  Comparison {
    verdict: judge(apart, criteria, today),
    recent: runs.window(apart, criteria.window_days),
    earliest_day: max(today, since + criteria.window_days),
  }
}

// Leaves out all that came before a long gap or a blind join. A pier's record has no movement
// across a blind join, so there it would seem to lag behind its neighbor.
fn comparable(points: [Point], criteria: Criteria) -> [Point] {
  if points.is_empty() { return points }
  points[max(runs.unbroken_from(points, criteria.max_gap_days), runs.measured_from(points))..]
}

// A run that's overdue will start again at its next reading, which is today at the soonest.
fn usable_since(run: [Point], criteria: Criteria, today: DayNumber) -> DayNumber {
  last = run.last() else return today
  if today - last.day > criteria.max_gap_days { today } else { run[0].day }
}

// Returns the first pier's settlement less the second's, on each day that both records span and
// that either was read on.
fn differences(first: [Point], second: [Point]) -> List<Point> {
  var days = first.map(point => point.day) + second.map(point => point.day)
  days.sort()
  days.dedup()
  days.filter_map(day => {
    settlement = (try settlement_on(first, day)) - (try settlement_on(second, day))
    Point { day, settlement, is_blind_join: false }
  })
}

// Between two readings, a pier is taken to have moved at a steady rate. Outside them it's unknown.
fn settlement_on(points: [Point], day: DayNumber) -> Int? {
  next = points.partition_point(point => point.day <= day)
  before = try points.get(next - 1)
  if before.day == day { return before.settlement }
  after = try points.get(next)
  sank = after.settlement - before.settlement
  before.settlement + sank * (day - before.day) / (after.day - before.day)
}

spec fn has_held_for_a_window(apart: [Point], criteria: Criteria) -> Bool {
  any start in 0..apart.size {
    apart[apart.size - 1].day - apart[start].day >= criteria.window_days
      and is_steady(apart, start, criteria.max_difference)
  }
}

fn judge(apart: [Point], criteria: Criteria, today: DayNumber) -> Verdict {
  require is_in_order(apart)
  claim (result == :even)
    == (has_held_for_a_window(apart, criteria)
      and today - apart[apart.size - 1].day <= criteria.max_gap_days)
  claim (result == :uneven)
    == (not has_held_for_a_window(apart, criteria)
      and not is_steady(apart, 0, criteria.max_difference))

  last = apart.last() else return :unknown
  steady = runs.steady_from(apart, criteria.max_difference)
  if last.day - apart[steady].day < criteria.window_days {
    return if steady > 0 { :uneven } else { :unknown }
  }

  if today - last.day > criteria.max_gap_days { :unknown } else { :even }
}
