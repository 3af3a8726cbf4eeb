import ./samples { Small, record, usual }

fn outcome(points: [Point], loaded_on: DayNumber?, today: DayNumber) -> (List<Hold>, Int) {
  assessment = assess(points, loaded_on, usual, today)
  (assessment.holds, assessment.earliest_day)
}

fn settling() -> List<Point> { record([(0, 0), (15, 400), (30, 600), (45, 680), (60, 700)]) }

test "a pier qualifies on the reading that ends its waiting period, and not before" {
  expect outcome(settling(), 0, 60) == ([], 60)
  expect outcome(record([(0, 0), (20, 0), (40, 0), (59, 0)]), 0, 65) == ([:waiting_since_load], 65)
}

test "a new load restarts the period, from the first reading under it" {
  expect outcome(settling(), 1, 60) == ([:waiting_since_load], 75)
  expect outcome(settling(), 61, 62) == ([:not_read_since_load], 122)
  expect outcome(settling(), none, 60) == ([:no_load_recorded], 120)
  expect outcome([], 0, 60) == ([:not_read_since_load], 120)
}

test "a long gap restarts the period, even if it's still going on" {
  expect outcome(settling(), 0, 80) == ([], 80)
  expect outcome(settling(), 0, 81) == ([:readings_overdue], 141)
  expect outcome(settling() + record([(81, 700)]), 0, 81) == ([:waiting_since_gap], 141)
}

test "a pier that moves too far, up or down, has to be steady for a whole window" {
  moved = record([(0, 0), (15, 0), (30, 0), (45, 0), (60, each(101, -101))])
  expect outcome(moved, 0, 60) == ([:still_moving], 90)
}

test "losing a marker can't make a pier look still" {
  var points = settling()
  points[3].is_blind_join = true
  expect outcome(points, 0, 60) == ([:blind_join], 75)
}

data Visit { days_later: Small, sank: Small, is_blind_join: Bool }
data Plan { waiting_days: Small, max_gap_days: Small, window_days: Small, max_movement: Small }

// That no day before it can work is proved. This tests that the day isn't put too early.
test "a pier that's read daily and stays still qualifies on its earliest day" (
  visits: List<Visit>,
  plan: Plan,
  loaded_on: Small,
  idle_days: Small,
) {
  criteria = Criteria {
    ..usual,
    waiting_days: plan.waiting_days * 3,
    max_gap_days: plan.max_gap_days,
    window_days: plan.window_days,
    max_movement: plan.max_movement,
  }

  var points = List<Point>(), day: DayNumber = 0, settlement = 0
  for visit in visits {
    day += visit.days_later - 1
    settlement += visit.sank - 3
    points.push(Point { day, settlement, is_blind_join: visit.is_blind_join })
  }

  today = DayNumber(max(day + idle_days - 1, loaded_on))
  earliest = DayNumber(assess(points, loaded_on, criteria, today).earliest_day)
  for later in today..=earliest {
    points.push(Point { day: later, settlement, is_blind_join: false })
    expect assess(points, loaded_on, criteria, later).qualifies() == (later == earliest)
  }
}
