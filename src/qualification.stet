// Decides whether one pier has been observed for long enough, and has nearly stopped moving.
import json { Json }
import time { DayNumber }
import ./criteria { Criteria }
import ./runs { has_no_blind_join, has_no_gap, is_in_order, is_steady }
import ./settlement { Point }

// Why a pier doesn't qualify.
pub type Hold =
  | no_load_recorded
  | not_read_since_load
  | readings_overdue
  | waiting_since_load
  | waiting_since_gap
  | blind_join
  | still_moving

pub Hold is Json

pub data Assessment {
  holds: List<Hold>,
  observed_since: DayNumber?,  // none if no observation period is running
  earliest_day: Int,           // if it's read often enough from now on, and moves no more
}

pub fn Assessment.qualifies(self) -> Bool { @holds.is_empty() }

// The rule. `loaded_on` is the day of the pier's latest load.
pub spec fn meets(points: [Point], loaded_on: DayNumber?, criteria: Criteria, today: Int) -> Bool {
  load = loaded_on else return false
  last = points.last() else return false
  is_up_to_date = today - last.day <= criteria.max_gap_days
  has_waited = any start in 0..points.size {
    points[start].day >= load
      and last.day - points[start].day >= max(criteria.waiting_days, criteria.window_days)
      and has_no_gap(points, start, criteria.max_gap_days)
  }

  has_stopped = any start in 0..points.size {
    last.day - points[start].day >= criteria.window_days
      and has_no_blind_join(points, start)
      and is_steady(points, start, criteria.max_movement)
  }

  is_up_to_date and has_waited and has_stopped
}

pub fn assess(
  points: [Point],
  loaded_on: DayNumber?,
  criteria: Criteria,
  today: DayNumber,
) -> Assessment {
  require is_in_order(points)
  claim result.qualifies() == meets(points, loaded_on, criteria, today)
  claim result.earliest_day >= today

  // However still its readings are, no pier is passed, or given a date, too soon after a load.
  claim if loaded_on is some(load) and load <= today {
    result.earliest_day >= load + criteria.waiting_days
  }

  claim if result.qualifies() and points.all(point => point.day <= today) {
    result.earliest_day == today
  }

  // The window has to lie within the observation period.
  period = max(criteria.waiting_days, criteria.window_days)
  load = loaded_on else return not_observed(:no_load_recorded, today + period)
  first_loaded = points.find_where(point => point.day >= load)
    else return not_observed(:not_read_since_load, today + period)
  last_day = points[points.size - 1].day
  if today - last_day > criteria.max_gap_days {
    return not_observed(:readings_overdue, today + period)
  }

  var holds = List<Hold>()
  gapless = runs.gapless_from(points, criteria.max_gap_days)
  observed_since = points[max(first_loaded, gapless)].day
  waited_on = observed_since + period
  if last_day < waited_on {
    holds.push(if gapless > first_loaded { :waiting_since_gap } else { :waiting_since_load })
  }

  // A run that goes back to the first point can only be too short if the pier is waiting anyway.
  measured = runs.measured_from(points)
  measured_on = points[measured].day + criteria.window_days
  if measured > 0 and last_day < measured_on { holds.push(:blind_join) }

  steady = runs.steady_from(points, criteria.max_movement)
  steady_on = points[steady].day + criteria.window_days
  if steady > 0 and last_day < steady_on { holds.push(:still_moving) }

  Assessment {
    holds,
    observed_since,
    earliest_day: max(max(today, waited_on), max(measured_on, steady_on)),
  }
}

fn not_observed(hold: Hold, earliest_day: Int) -> Assessment {
  Assessment { holds: [hold], observed_since: none, earliest_day }
}

// No readings from today on, and no new load, can make a pier qualify before its earliest day.
pub proof fn nothing_qualifies_sooner(
  points: [Point],
  loaded_on: DayNumber?,
  criteria: Criteria,
  today: DayNumber,
  later_points: [Point],
  later_loaded_on: DayNumber,
  later: DayNumber,
) {
  require today <= later, is_in_order(later_points), later_points.all(point => point.day <= later)
  require points.size <= later_points.size
  require every i in 0..points.size { later_points[i] == points[i] }
  require every i in points.size..later_points.size { later_points[i].day >= today }
  require loaded_on == later_loaded_on or later_loaded_on >= today
  require if loaded_on is some(load) { load <= later_loaded_on }
  require meets(later_points, later_loaded_on, criteria, later)

  claim later >= assess(points, loaded_on, criteria, today).earliest_day
}
