// Decides whether two neighboring piers are sinking evenly.
part proofs/neighbors

import json { Json }
import time { DayNumber }
import ./criteria { Criteria }
import ./differences {
  Difference, covers, has_break_at, has_no_break, has_rising_days, is_measured, is_side_by_side,
}
import ./runs { continues, ends_by, is_in_order, is_steady }
import ./settlement { Point }

// It's unknown if they haven't been read side by side for a whole window, or not lately. But once
// they're uneven, only a whole steady window changes that. Short of being uneven, they need
// reading if one has moved too far since the other was last read.
pub type Verdict = even | uneven | needs_reading | unknown
pub Verdict is Json

// A pair that touches a stretch is either inside it, or across one of its ends.
pub fn Verdict.holds_stretch(self, is_inside: Bool) -> Bool {
  match self {
    :even => false
    :unknown => is_inside
    :uneven | :needs_reading => true
  }
}

// True if the stretch can't be ready before the pair's earliest date.
pub fn Verdict.counts_toward_date(self, is_inside: Bool) -> Bool {
  match self {
    :even | :unknown | :needs_reading => is_inside
    :uneven => true
  }
}

pub data Comparison {
  verdict: Verdict,
  recent: List<Difference>,  // the window behind the verdict
  earliest_day: Int,         // before which they can't be found even, or stop being uneven
}

// ## The rules
// In these, `apart` is the two piers' differences.

// True if `apart[from..=to]` lasts a whole window, with no break, and keeps within the tolerance.
pub spec fn is_steady_window(apart: [Difference], from: Int, to: Int, criteria: Criteria) -> Bool {
  0 <= from <= to < apart.size
    and apart[to].day - apart[from].day >= criteria.window_days
    and has_no_break(apart, from, to)
    and is_within(apart, from, to, criteria.max_difference)
}

pub spec fn is_within(apart: [Difference], from: Int, to: Int, tolerance: Int) -> Bool {
  every i in max(from, 0)..min(to + 1, apart.size) {
    every j in max(from, 0)..min(to + 1, apart.size) {
      apart[i].amount - apart[j].amount <= tolerance
    }
  }
}

// True if one pier was seen to move too far against the other in the window that ends at
// `apart[to]`. That may reach back across a long gap, but not a blind join.
pub spec fn has_diverged(
  apart: [Difference],
  first: [Point],
  second: [Point],
  to: Int,
  criteria: Criteria,
) -> Bool {
  to < apart.size and any from in 0..to {
    apart[to].day - apart[from + 1].day < criteria.window_days
      and is_measured(first, apart[from].day, apart[to].day)
      and is_measured(second, apart[from].day, apart[to].day)
      and not is_within(apart, from, to, criteria.max_difference)
  }
}

pub spec fn has_steadied(apart: [Difference], since: Int, criteria: Criteria) -> Bool {
  any to in since..apart.size {
    any from in 0..to { is_steady_window(apart, from, to, criteria) }
  }
}

pub spec fn is_uneven(
  apart: [Difference],
  first: [Point],
  second: [Point],
  criteria: Criteria,
) -> Bool {
  any to in 0..apart.size {
    has_diverged(apart, first, second, to, criteria) and not has_steadied(apart, to, criteria)
  }
}

// True if a pier's record had begun by `day`, has had no break since, and isn't overdue.
pub spec fn is_kept_up(points: [Point], day: Int, criteria: Criteria, today: Int) -> Bool {
  points.size > 0
    and points[0].day <= day
    and today - points[points.size - 1].day <= criteria.max_gap_days
    and every i in 1..points.size {
      if has_break_at(points, i, criteria.max_gap_days) { points[i].day <= day }
    }
}

pub spec fn is_even(
  apart: [Difference],
  first: [Point],
  second: [Point],
  criteria: Criteria,
  today: Int,
) -> Bool {
  any from in 0..apart.size {
    is_steady_window(apart, from, apart.size - 1, criteria)
      and is_kept_up(first, apart[from].day, criteria, today)
      and is_kept_up(second, apart[from].day, criteria, today)
  }
}

// True if a pier isn't overdue, but its neighbor has moved too far since it was last read. That
// counts from the neighbor's last reading by then, or else from its first.
pub spec fn is_left_behind(
  behind: [Point],
  ahead: [Point],
  criteria: Criteria,
  today: Int,
) -> Bool {
  last = behind.last() else return false
  today - last.day <= criteria.max_gap_days and any next in 0..ahead.size {
    ahead[next].day > last.day and not is_steady(ahead, next - 1, criteria.max_difference)
  }
}

// True if nothing on record rules out a steady window that starts on `day`.
spec fn could_start(
  apart: [Difference],
  first: [Point],
  second: [Point],
  criteria: Criteria,
  today: Int,
  day: Int,
) -> Bool {
  is_steady_since = apart.size == 0 or any from in 0..apart.size {
    apart[from].day <= day
      and has_no_break(apart, from, apart.size - 1)
      and is_within(apart, from, apart.size - 1, criteria.max_difference)
  }

  day >= today
    or (is_steady_since
      and is_kept_up(first, day, criteria, today)
      and is_kept_up(second, day, criteria, today))
}

// ## Applying them

pub fn compare(
  first: [Point],
  second: [Point],
  criteria: Criteria,
  today: DayNumber,
) -> Comparison {
  require is_in_order(first), is_in_order(second)
  spec found = differences.between(first, second, criteria.max_gap_days)
  spec is_one_behind =
    is_left_behind(first, second, criteria, today) or is_left_behind(second, first, criteria, today)
  claim (result.verdict == :uneven) == is_uneven(found, first, second, criteria)
  claim (result.verdict == :needs_reading) == (is_one_behind and result.verdict != :uneven)
  claim (result.verdict == :even)
    == (is_even(found, first, second, criteria, today) and not is_one_behind)

  // The date is put off no longer than it has to be. `nothing_clears_sooner` has the other side.
  claim result.earliest_day >= today
  claim if is_even(found, first, second, criteria, today) and ends_by(first, today) {
    result.earliest_day == today
  }

  claim every day: DayNumber {
    if ends_by(first, today)
        and ends_by(second, today)
        and could_start(found, first, second, criteria, today, day) {
      result.earliest_day <= max(today, day + criteria.window_days)
    }
  }

  apart = differences.between(first, second, criteria.max_gap_days)
  proof steady_run_is_covered(apart, first, second, criteria)
  parted = uneven_window(apart, first, second, criteria)
  even_on = soonest_start(apart, first, second, criteria, today) + criteria.window_days
  verdict: Verdict = if parted is not none {
    :uneven
  } else if needs_reading(first, second, criteria, today) {
    :needs_reading
  } else if apart.last() is some(last) and last.day >= even_on {
    :even
  } else {
    :unknown
  }

  could_clear_today =
    verdict == :uneven and may_have_steadied(apart, first, second, criteria, today)
  Comparison {
    verdict,
    recent: parted else current_window(apart, first, second, criteria),
    earliest_day: if could_clear_today { today } else { max(today, even_on) },
  }
}

fn needs_reading(first: [Point], second: [Point], criteria: Criteria, today: DayNumber) -> Bool {
  proved require is_in_order(first), is_in_order(second)

  has_fallen_behind(first, second, criteria, today)
    or has_fallen_behind(second, first, criteria, today)
}

fn has_fallen_behind(
  behind: [Point],
  ahead: [Point],
  criteria: Criteria,
  today: DayNumber,
) -> Bool {
  proved require is_in_order(ahead)
  claim result == is_left_behind(behind, ahead, criteria, today)

  last = behind.last() else return false
  next = ahead.partition_point(point => point.day <= last.day)
  today - last.day <= criteria.max_gap_days
    and next < ahead.size
    and runs.steady_from(ahead, criteria.max_difference) > max(next - 1, 0)
}

// ## The window behind a verdict

// Returns the last window of differences since either record's last break. It may be empty.
fn current_window(
  apart: [Difference],
  first: [Point],
  second: [Point],
  criteria: Criteria,
) -> [Difference] {
  proved require apart.size == 0 or min(first.size, second.size) > 0

  last = apart.last() else return []
  if last.day < max(resumed_on(first, criteria), resumed_on(second, criteria)) { return [] }
  runs.window(apart[differences.unbroken_from(apart)..], criteria.window_days)
}

// If the piers are uneven, returns the last window that shows it. One that's steady but has a
// break, or is cut short, shows nothing, so an earlier one decides.
fn uneven_window(
  apart: [Difference],
  first: [Point],
  second: [Point],
  criteria: Criteria,
) -> [Difference]? {
  proved require has_rising_days(apart), is_in_order(first), is_in_order(second)
  claim (result is not none) == is_uneven(apart, first, second, criteria)

  for to in reverse 0..apart.size {
    invariant every later in to..apart.size {
      not has_diverged(apart, first, second, later, criteria)
    }

    invariant not has_steadied(apart, to, criteria)

    steady = steady_from(apart[..to + 1], criteria)
    if apart[to].day - apart[steady].day >= criteria.window_days { return none }
    window = apart[window_from(apart, first, second, to, criteria)..to + 1]
    if runs.steady_from(window, criteria.max_difference) > 0 { return window }
  }

  none
}

// Returns where the window that ends at `apart[to]` starts. A blind join cuts it short.
fn window_from(
  apart: [Difference],
  first: [Point],
  second: [Point],
  to: Int,
  criteria: Criteria,
) -> Int {
  proved require has_rising_days(apart),
    is_in_order(first),
    is_in_order(second),
    0 <= to < apart.size
  claim 0 <= result <= to
  claim has_diverged(apart, first, second, to, criteria)
    == not is_within(apart, result, to, criteria.max_difference)

  day = apart[to].day
  measured_since = max(
    differences.rejoined_on(first, day) else apart[0].day,
    differences.rejoined_on(second, day) else apart[0].day,
  )

  var from = to
  while from > 0
      and day - apart[from].day < criteria.window_days
      and apart[from - 1].day >= measured_since {
    from -= 1
  }

  from
}

// ## The earliest day

// Returns the first day on which a window that finds the piers even could start.
fn soonest_start(
  apart: [Difference],
  first: [Point],
  second: [Point],
  criteria: Criteria,
  today: DayNumber,
) -> DayNumber {
  usable = max(usable_since(first, criteria, today), usable_since(second, criteria, today))
  steady = steady_since(apart, criteria) else return usable
  max(usable, steady)
}

fn resumed_on(points: [Point], criteria: Criteria) -> DayNumber {
  proved require points.size > 0

  points[differences.resumed_at(points, criteria.max_gap_days)].day
}

// A record that's overdue will start again at its next reading, which is today at the soonest.
fn usable_since(points: [Point], criteria: Criteria, today: DayNumber) -> DayNumber {
  last = points.last() else return today
  if today - last.day > criteria.max_gap_days { today } else { resumed_on(points, criteria) }
}

fn steady_since(apart: [Difference], criteria: Criteria) -> DayNumber? {
  if apart.is_empty() { none } else { apart[steady_from(apart, criteria)].day }
}

// Returns where the differences last had a break, or last went beyond the tolerance.
fn steady_from(apart: [Difference], criteria: Criteria) -> Int {
  require apart.size > 0
  claim 0 <= result < apart.size
  claim has_no_break(apart, result, apart.size - 1)
  claim is_within(apart, result, apart.size - 1, criteria.max_difference)
  claim result == 0
    or apart[result].follows_break
    or not is_within(apart, result - 1, apart.size - 1, criteria.max_difference)

  unbroken = differences.unbroken_from(apart)
  unbroken + runs.steady_from(apart[unbroken..], criteria.max_difference)
}

// True if one more reading could show that uneven piers have already had a steady window.
fn may_have_steadied(
  apart: [Difference],
  first: [Point],
  second: [Point],
  criteria: Criteria,
  today: DayNumber,
) -> Bool {
  proved require first.size > 0, second.size > 0

  steady = steady_since(apart, criteria) else return false
  could_catch_up(first, second, steady, criteria, today)
    or could_catch_up(second, first, steady, criteria, today)
}

// Some of `ahead`'s readings from before its last break may be later than any of `behind`'s. This
// is true if the next reading of `behind` could show that those made up a steady window.
fn could_catch_up(
  behind: [Point],
  ahead: [Point],
  steady: DayNumber,
  criteria: Criteria,
  today: DayNumber,
) -> Bool {
  proved require behind.size > 0, ahead.size > 0

  before_break =
    ahead.get(differences.resumed_at(ahead, criteria.max_gap_days) - 1) else return false
  since = max(steady, usable_since(behind, criteria, today))
  before_break.day > behind[behind.size - 1].day
    and before_break.day - since >= criteria.window_days
}
