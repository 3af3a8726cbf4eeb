// What follows from the rules on neighbors.
part of neighbors

// ## The harm, in terms of the readings alone

// How much further the first pier had sunk than the second, if both were read on `day`.
spec fn read_apart(first: [Point], second: [Point], day: Int) -> Int? {
  one = try first.find_where(point => point.day == day)
  other = try second.find_where(point => point.day == day)
  first[one].settlement - second[other].settlement
}

// Piers are never called even if their own readings, on any two days of the last window that their
// records share, show that one moved too far against the other.
pub proof fn even_piers_kept_together(
  first: [Point],
  second: [Point],
  criteria: Criteria,
  today: DayNumber,
  one_day: Int,
  other_day: Int,
) {
  require is_in_order(first), is_in_order(second), first.size > 0, second.size > 0
  require min(one_day, other_day)
    >= min(first[first.size - 1].day, second[second.size - 1].day) - criteria.window_days
  require read_apart(first, second, one_day) is some(one)
    and read_apart(first, second, other_day) is some(other)
    and one - other > criteria.max_difference

  claim compare(first, second, criteria, today).verdict != :even

  spec apart = differences.between(first, second, criteria.max_gap_days)
  prove every from in 0..apart.size {
    if is_steady_window(apart, from, apart.size - 1, criteria) {
      not (is_kept_up(first, apart[from].day, criteria, today)
        and is_kept_up(second, apart[from].day, criteria, today))
    }
  } by {
    prove differences.is_difference(apart[apart.size - 1], first, second, criteria.max_gap_days)
    if is_kept_up(first, apart[from].day, criteria, today)
        and is_kept_up(second, apart[from].day, criteria, today) {
      readings_are_compared(apart, first, second, criteria, today, from, one_day)
      readings_are_compared(apart, first, second, criteria, today, from, other_day)
    }
  }
}

proof fn readings_are_compared(
  apart: [Point],
  first: [Point],
  second: [Point],
  criteria: Criteria,
  today: Int,
  from: Int,
  day: Int,
) {
  require is_in_order(first),
    is_in_order(second),
    is_side_by_side(apart, first, second, criteria.max_gap_days)
  require 0 <= from < apart.size, apart[from].day <= day, read_apart(first, second, day) is not none
  require is_kept_up(first, apart[from].day, criteria, today),
    is_kept_up(second, apart[from].day, criteria, today)

  claim any i in from..apart.size { read_apart(first, second, day) == apart[i].settlement }

  prove differences.is_compared(first, second, day, criteria.max_gap_days)
  prove first.find_where(point => point.day >= day) == first.find_where(point => point.day == day)
  prove second.find_where(point => point.day >= day) == second.find_where(point => point.day == day)
  prove is_read_on(apart, day)

  if apart.find_where(point => point.day == day) is some(i) {
    prove differences.is_difference(apart[i], first, second, criteria.max_gap_days)
    prove i >= from
  }
}
