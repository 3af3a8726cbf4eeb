import ./samples { record }

test "a gap of exactly the limit doesn't break a run" {
  points = record([(0, 0), (11, 0), (21, 0), (22, 0)])
  expect gapless_from(points, 10) == 1 and gapless_from(points, 11) == 0
}

test "a pier that comes back to where it was has still moved" {
  points = record([(0, 0), (7, 30), (14, -10), (21, 0)])
  expect steady_from(points, 39) == 2 and steady_from(points, 40) == 0
  expect spread(points) == 40
}

test "a window begins on a reading" {
  points = record([(0, 0), (7, 30), (14, 35), (21, 36)])
  expect window(points, 14).size == 3
    and window(points, 8).size == 3
    and window(points, 7).size == 2
  expect window(points, 99).size == 4 and spread(window(record([]), 7)) is none
}
