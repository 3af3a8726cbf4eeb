// The waiting periods and tolerances that an engineer sets.
import json { Json }
import sql { Row }
import ./units { Days, Tolerance }

pub data Criteria {
  waiting_days: Days,         // how long a pier has to be observed under its latest load
  max_gap_days: Days,         // the most days from one reading to the next, or to the report
  window_days: Days,          // the recent period that the two tolerances apply to
  max_movement: Tolerance,    // how far a pier may move in that window
  max_difference: Tolerance,  // how far it may move against a neighbor
}

pub Criteria is Json
pub Criteria is Row
