import ./samples { monthly, record, with_blind_join }

// A pier that was loaded on day 0, was still until day 60, and then had these readings.
fn settled(pier_id: Int, later: [(DayNumber, Int)] = []) -> History {
  History { pier_id, points: record([(0, 0), (30, 0), (60, 0)]) + record(later), loads: [0] }
}

// Piers 1 and 2 were signed off for day 70.
fn lapses_of(row: [History], today: DayNumber, stretch: [Int] = [1, 2]) -> Text {
  terms = Terms { day: 70, criteria: monthly, waiting_days: Map.of_pairs([(1, 60), (2, 60)]) }
  var review = Review(terms, stretch, today)
  for pier in row { review.add(Frozen.of(pier)) }
  review.lapses().map(each => "{each.reason} {each.pier_ids}").join("; ")
}

test "if piers have joined or left, nothing else is checked" {
  expect lapses_of([settled(1), settled(2)], 70, stretch: [2, 1]) == ""
  expect lapses_of([settled(3), settled(1), settled(2)], 999, stretch: [3, 1])
    == "piers_changed [2, 3]"
}

test "every reason is given in order, with each pier once and in order of id" {
  sinking = History { ..settled(1, [(70, 200), (101, 400)]), loads: [0, 71] }
  expect lapses_of([settled(2, [(70, 0), (90, 0), (101, 0)]), sinking], 101)
    == "basis_changed [1, 2]; new_load [1]; not_watched [1]; moved [1]; uneven [1, 2]"
}

test "a load on the day itself changes the basis, and a later one is new" {
  expect lapses_of([History { ..settled(1), loads: [70, 0] }, settled(2)], 80)
    == "basis_changed [1]"
  expect lapses_of([History { ..settled(1), loads: [71, 0] }, settled(2)], 80) == "new_load [1]"
}

test "a pier that was overdue stays unwatched once it's read again" {
  watched = settled(2, [(90, 0)])
  expect lapses_of([settled(1), watched], 90) == ""
  expect lapses_of([settled(1), watched], 91) == "not_watched [1]"
  expect lapses_of([settled(1, [(91, 0)]), watched], 91) == "not_watched [1]"
}

test "movement counts from the last reading by that day, however slow it is" {
  rows: List<(DayNumber, Int)> = [(65, 40), (90, 80), (115, 110), (140, 140)]
  expect lapses_of([settled(1, rows), settled(2, rows)], 140) == ""
  expect lapses_of([settled(1, rows + [(165, 141)]), settled(2, rows)], 165) == "moved [1]"
}

test "a pier beyond an end only counts by how it moves against that end" {
  (first, second) = (settled(1, [(90, 0)]), settled(2, [(90, 0)]))
  unread = History { pier_id: 3, points: [], loads: [80] }
  expect lapses_of([settled(4, [(90, 900)]), unread, first, second], 90) == ""
  expect lapses_of([first, second, settled(3, [(90, -50)])], 90) == ""
  expect lapses_of([first, second, settled(3, [(90, -51)])], 90) == "uneven [2, 3]"
}

test "a reading after that day doesn't change what was compared by then" {
  (first, second) = (settled(1, [(70, 40)]), settled(2, [(80, -40)]))
  expect lapses_of([first, second], 80) == "uneven [1, 2]"
}

test "a pair that needed reading on that day changes the basis, even if it's across an end" {
  expect lapses_of([settled(1, [(70, 60)]), settled(2, [(80, 0)])], 80)
    == "basis_changed [1, 2]; uneven [1, 2]"
  expect lapses_of([settled(1), settled(2), settled(3, [(70, 51)])], 80) == "basis_changed [2, 3]"
}

test "a pair that has come to need reading since that day lapses nothing" {
  expect lapses_of([settled(1, [(71, 51)]), settled(2), settled(3, [(71, 900)])], 80) == ""
}

test "differences add up across a blind join" {
  still = record([(60, 0), (70, 0), (80, 0), (90, 0), (100, 0)])
  rejoined = with_blind_join([(70, 0), (80, 30), (90, 30), (100, 60)], at: 2)
  expect have_parted(still, rejoined, 70, monthly) and not have_parted(still, rejoined, 80, monthly)
}

test "if only one pier had been read, a pair is compared from its last reading" {
  (early, late) = (record([(50, 900), (60, 0), (80, 0), (90, 0)]), record([(80, 0), (90, 51)]))
  expect have_parted(early, late, 70, monthly) and not have_parted(early, late[..1], 70, monthly)
}

test "a pier whose readings were all withdrawn only changes the basis" {
  expect lapses_of([History { ..settled(1), points: [] }, settled(2)], 80) == "basis_changed [1, 2]"
}
