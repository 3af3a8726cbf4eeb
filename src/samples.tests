// The criteria and the hand-made records that the tests share.
import time { DayNumber }
import ./criteria { Criteria }
import ./settlement { Point }

pub const usual = Criteria {
  waiting_days: 60,
  max_gap_days: 20,
  window_days: 30,
  max_movement: 100,
  max_difference: 50,
}

// Under these, a pier need only be read once a month.
pub const monthly = Criteria { ..usual, max_gap_days: 30 }

// Drawn periods and movements are this small, so that ties are common.
pub type Small = Int where 1 <= it <= 6

// Each row has a day, and how far the pier had sunk by then.
pub fn record(rows: [(DayNumber, Int)]) -> List<Point> {
  rows.map(((day, settlement)) => Point { day, settlement, is_blind_join: false })
}

pub fn with_blind_join(rows: [(DayNumber, Int)], at: Int) -> List<Point> {
  var points = record(rows)
  points[at].is_blind_join = true
  points
}
