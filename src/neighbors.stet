// Decides whether two neighboring piers are sinking evenly.
import json { Json }
import time { DayNumber }
import ./criteria { Criteria }
import ./differences
import ./runs { is_in_order }
import ./settlement { Point }

// It's unknown if they haven't been read side by side for a whole window, or not lately. But once
// they're uneven, only a whole steady window changes that.
pub type Verdict = even | uneven | unknown
pub Verdict is Json

pub data Comparison {
  verdict: Verdict,
  recent: List<Point>,  // how much further the first had sunk, in the window behind the verdict
  earliest_day: Int,    // before which they can't be found even, or stop being uneven
}

pub fn compare(
  first: [Point],
  second: [Point],
  criteria: Criteria,
  today: DayNumber,
) -> Comparison {
  require is_in_order(first), is_in_order(second)

  apart = differences.between(first, second, criteria.max_gap_days)
  usable = max(usable_since(first, criteria, today), usable_since(second, criteria, today))
  last = apart.last() else {
    earliest_day = max(today, usable + criteria.window_days)
    return Comparison { verdict: :unknown, recent: [], earliest_day }
  }

  steady = apart[steady_from(apart, criteria)].day
  even_on = max(usable, steady) + criteria.window_days
  if uneven_run(apart, criteria) is some(run) {
    may_have_settled = could_catch_up(first, second, steady, criteria, today)
      or could_catch_up(second, first, steady, criteria, today)
    return Comparison {
      verdict: :uneven,
      recent: runs.window(run, criteria.window_days),
      earliest_day: if may_have_settled { today } else { max(today, even_on) },
    }
  }

  is_current = last.day >= max(resumed_on(first, criteria), resumed_on(second, criteria))
  current = if is_current { apart[runs.measured_from(apart)..] } else { apart[..0] }
  Comparison {
    verdict: if last.day >= even_on { :even } else { :unknown },
    recent: runs.window(current, criteria.window_days),
    earliest_day: max(today, even_on),
  }
}

fn resumed_on(points: [Point], criteria: Criteria) -> DayNumber {
  points[differences.resumed_at(points, criteria.max_gap_days)].day
}

// A record that's overdue will start again at its next reading, which is today at the soonest.
fn usable_since(points: [Point], criteria: Criteria, today: DayNumber) -> DayNumber {
  last = points.last() else return today
  if today - last.day > criteria.max_gap_days { today } else { resumed_on(points, criteria) }
}

// Returns where the differences were last cut, or last went beyond the tolerance.
fn steady_from(apart: [Point], criteria: Criteria) -> Int {
  cut = runs.measured_from(apart)
  cut + runs.steady_from(apart[cut..], criteria.max_difference)
}

// If the piers are uneven, returns the run of differences that shows it. A run that's steady but
// shorter than a window shows nothing, so the one before it decides.
fn uneven_run(apart: [Point], criteria: Criteria) -> [Point]? {
  var end = apart.size
  while end > 0 {
    (cut, steady) = (runs.measured_from(apart[..end]), steady_from(apart[..end], criteria))
    if apart[end - 1].day - apart[steady].day >= criteria.window_days { return none }
    if steady > cut { return apart[cut..end] }
    end = cut
  }

  none
}

// Some of `ahead`'s readings from before its last break may be later than any of `behind`'s. This
// is true if the next reading of `behind` could show that those made up a steady window.
fn could_catch_up(
  behind: [Point],
  ahead: [Point],
  steady: DayNumber,
  criteria: Criteria,
  today: DayNumber,
) -> Bool {
  before_break =
    ahead.get(differences.resumed_at(ahead, criteria.max_gap_days) - 1) else return false
  since = max(steady, usable_since(behind, criteria, today))
  before_break.day > behind[behind.size - 1].day
    and before_break.day - since >= criteria.window_days
}
