import ./samples { Small, record, usual, with_blind_join }

// Returns the verdict, the recent difference and the earliest day, which the piers' order can't
// affect.
fn outcome(first: [Point], second: [Point], today: DayNumber) -> (Verdict, Int?, Int) {
  (found, swapped) = (compare(first, second, usual, today), compare(second, first, usual, today))
  expect found.verdict == swapped.verdict and found.earliest_day == swapped.earliest_day
  (found.verdict, runs.spread(found.recent), found.earliest_day)
}

fn still() -> List<Point> { record([(0, 0), (15, 0), (30, 0), (45, 0), (60, 0)]) }

test "neighbors may differ by the tolerance, and no more" {
  expect outcome(still(), record([(30, 0), (45, 10), (60, 50)]), 60) == (:even, 50, 60)
  expect outcome(still(), record([(30, 0), (45, 10), (60, 51)]), 60) == (:uneven, 51, 75)
}

test "a difference from before the window doesn't count" {
  expect outcome(still(), record([(15, 0), (30, 900), (45, 900), (60, 900)]), 60) == (:even, 0, 60)
}

test "piers that sink at the same rate are even, though they're read on different days" {
  first = record([(0, 0), (20, 2000), (40, 4000), (60, 6000)])
  second = record([(7, 0), (20, 1300), (33, 2600), (51, 4400)])
  expect outcome(first, second, 60) == (:needs_reading, 0, 60)
  expect outcome(first, second + record([(60, 5300)]), 60) == (:even, 0, 60)
}

test "a short record can show that piers are uneven, but not that they're even" {
  expect outcome(still(), record([(50, 0), (60, 0)]), 60) == (:unknown, 0, 80)
  expect outcome(still(), record([(50, 0), (60, 51)]), 60) == (:uneven, 51, 90)
  expect outcome(still(), record([(65, 0)]), 70) == (:unknown, none, 95)
  expect outcome(still(), [], 60) == (:unknown, none, 90)
}

test "when the readings stop, even piers become unknown, and uneven ones stay uneven" {
  expect outcome(still(), still(), 80) == (:even, 0, 80)
  expect outcome(still(), still(), 81) == (:unknown, 0, 111)
  expect outcome(still(), record([(50, 0), (60, 51)]), 81) == (:uneven, 51, 111)
}

test "a lost marker doesn't make a pier lag behind its neighbor" {
  first = record([(0, 0), (15, 500), (30, 1000), (45, 1500), (60, 2000)])
  var second = record([(0, 0), (15, 500), (30, 1000), (45, 1000), (60, 1500)])
  second[3].is_blind_join = true
  expect outcome(first, second, 60) == (:unknown, 0, 75)
}

test "nothing is made up across a long gap" {
  expect outcome(still(), record([(0, 0), (60, 0)]), 60) == (:unknown, 0, 90)
}

test "what was measured on either side of a long gap counts, as far back as the window reaches" {
  expect outcome(still(), record([(0, 0), (60, 50)]), 60) == (:unknown, 0, 90)
  expect outcome(still(), record([(0, 0), (60, 51)]), 60) == (:uneven, 51, 90)
  expect outcome(still(), record([(15, 0), (37, 26), (60, 51)]), 60) == (:uneven, 51, 90)
  expect outcome(still(), record([(0, 0), (30, 26), (60, 51)]), 60) == (:unknown, 0, 90)
}

test "a marker that's lost during the neighbor's long gap isn't taken for a difference" {
  lost = with_blind_join([(0, 0), (15, 500), (30, 500), (45, 1000), (60, 1500)], at: 2)
  expect outcome(lost, record([(0, 0), (60, 2000)]), 60) == (:unknown, 0, 90)
}

test "uneven piers stay uneven through a lost marker or a gap, until a window is steady" {
  lost = with_blind_join([(0, 0), (15, 51), (30, 51), (45, 51), (60, 51)], at: 2)
  expect outcome(still(), lost[..3], 30) == (:uneven, 51, 60)
  expect outcome(still(), lost[..4], 45) == (:uneven, 51, 60)
  expect outcome(still(), lost, 60) == (:even, 0, 60)
  expect outcome(still(), record([(0, 0), (15, 51), (36, 51), (60, 51)]), 60) == (:uneven, 51, 90)
}

test "piers that had steadied aren't made uneven again by a lost marker" {
  lost = with_blind_join([(0, 0), (15, 51), (30, 51), (45, 51), (60, 51)], at: 4)
  expect outcome(still(), lost, 60) == (:unknown, 0, 90)
}

test "one reading can show that piers had steadied before the other's marker was lost" {
  lost = with_blind_join([(0, 0), (15, 51), (30, 51), (45, 51), (48, 51)], at: 4)
  expect outcome(still()[..3], lost, 48) == (:uneven, 51, 48)
  expect outcome(still()[..3] + record([(48, 0)]), lost, 48) == (:unknown, 0, 78)
}

test "a pair needs reading once one has moved too far, either way, since the other was read" {
  expect outcome(still(), still() + record([(70, 50)]), 70) == (:even, 0, 70)
  expect outcome(still(), still() + record([(70, -51)]), 80) == (:needs_reading, 0, 80)
  expect outcome(still(), still() + record([(70, -51)]), 81) == (:unknown, 0, 111)
  expect outcome(still(), still() + record([(65, 51), (70, 0)]), 70) == (:needs_reading, 0, 70)
  expect outcome(still(), record([(45, 0), (60, 51), (70, 900)]), 70) == (:uneven, 51, 90)
}

test "that counts from its last reading by then, or else from its first" {
  expect outcome(still(), record([(30, 0), (50, 0), (70, 51)]), 70) == (:needs_reading, 25, 70)
  expect outcome(still(), record([(30, 0), (50, 1), (70, 51)]), 70) == (:even, 26, 70)
  expect outcome(still(), record([(65, 0), (70, 51)]), 70) == (:needs_reading, none, 95)
  expect outcome([], record([(65, 0), (70, 51)]), 70) == (:unknown, none, 100)
}

data Visit { days_later: Small, sank: Small, luck: Small }

fn visited(visits: [Visit]) -> List<Point> {
  var points = List<Point>(), day: DayNumber = 0, settlement = 0
  for visit in visits {
    day += visit.days_later
    is_blind_join = visit.luck == 6
    if not is_blind_join { settlement += visit.sank - 3 }
    points.push(Point { day, settlement, is_blind_join })
  }

  points
}

fn read_still(edit points: List<Point>, day: DayNumber) {
  points.push(Point { day, settlement: points.last()?.settlement else 0, is_blind_join: false })
}

// That no day before it can work is proved. This tests that the day isn't put too early.
test "neighbors that are read daily and stay still are even on their earliest day" (
  visits: [List<Visit>; 2],
  max_gap_days: Small,
  window_days: Small,
  max_difference: Small,
  idle_days: Small,
) {
  criteria = Criteria { ..usual, max_gap_days, window_days: window_days * 2, max_difference }
  var first = visited(visits[0]), second = visited(visits[1])
  today = DayNumber(max(first.last()?.day else 0, second.last()?.day else 0) + idle_days)
  read_still(edit first, today)
  read_still(edit second, today)

  found = compare(first, second, criteria, today)
  for later in today..=DayNumber(found.earliest_day) {
    waiting = if found.verdict == :uneven { Verdict.uneven } else { :unknown }
    expect compare(first, second, criteria, later).verdict
      == if later == found.earliest_day { :even } else { waiting }
    read_still(edit first, later + 1)
    read_still(edit second, later + 1)
  }
}
