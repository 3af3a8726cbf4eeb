fn joined(rows: [(DayNumber, Int, Int)]) -> List<(Int, Bool)> {
  levels = rows.map(((day, marker_id, height)) => Level { day, marker_id, height })
  join(levels).map(point => (point.settlement, point.is_blind_join))
}

expect joined([]) == []

test "markers that were read on the same day are joined with nothing lost" {
  expect joined([(1, 1, 900), (8, 1, 880), (8, 2, 5000), (15, 2, 4995)])
    == [(0, false), (20, false), (20, false), (25, false)]
}

test "a lost marker is joined to the next with no movement, and the join is flagged" {
  expect joined([(1, 1, 900), (8, 1, 910), (15, 2, 300), (22, 2, 295)])
    == [(0, false), (-10, false), (-10, true), (-5, false)]
}
