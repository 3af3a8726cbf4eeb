// What follows from the way that differences are worked out.
part of differences

// A pier is where it was read to be, and between two readings it's within a hundredth of the line.
pub proof fn follows_the_readings(points: [Point], i: Int, day: Int) {
  require is_in_order(points), 0 < i < points.size, points[i - 1].day < day <= points[i].day

  spec span = points[i].day - points[i - 1].day
  spec exact = points[i - 1].settlement * (points[i].day - day)
    + points[i].settlement * (day - points[i - 1].day)
  claim -span < sunk_on(points, day) * span - exact < span
}

// No break goes unmarked, even if it overlaps one in the other record.
pub proof fn uncut_is_covered(
  apart: [Point],
  first: [Point],
  second: [Point],
  max_gap_days: Int,
  from: Int,
  to: Int,
) {
  require is_in_order(first),
    is_in_order(second),
    is_side_by_side(apart, first, second, max_gap_days)
  require 0 <= from <= to < apart.size, is_uncut(apart, from, to)

  claim covers(first, apart[from].day, apart[to].day, max_gap_days)
  claim covers(second, apart[from].day, apart[to].day, max_gap_days)

  spec start = apart[from].day
  spec end = apart[to].day
  prove is_difference(apart[from], first, second, max_gap_days)
  prove is_difference(apart[to], first, second, max_gap_days)
  prove every day in start + 1..=end {
    if is_compared(first, second, day, max_gap_days) {
      not resumes_on(first, day, max_gap_days) and not resumes_on(second, day, max_gap_days)
    }
  } by {
    prove is_read_on(apart, day)
    if apart.find_where(point => point.day == day) is some(i) {
      prove from < i <= to
      prove is_difference(apart[i], first, second, max_gap_days)
    }
  }

  no_break_is_hidden(first, second, max_gap_days, start, end)
}

// The last break to end can't end inside one of the other record's, so that day is compared.
proof fn no_break_is_hidden(
  first: [Point],
  second: [Point],
  max_gap_days: Int,
  start: Int,
  end: Int,
) {
  require is_in_order(first), is_in_order(second), start <= end
  require covers(first, end, end, max_gap_days), covers(second, end, end, max_gap_days)
  require first[0].day <= start, second[0].day <= start
  require every day in start + 1..=end {
    if is_compared(first, second, day, max_gap_days) {
      not resumes_on(first, day, max_gap_days) and not resumes_on(second, day, max_gap_days)
    }
  }

  decreases end - start
  claim covers(first, start, end, max_gap_days) and covers(second, start, end, max_gap_days)

  if start < end {
    no_break_is_hidden(first, second, max_gap_days, start + 1, end)
    prove covers(first, start + 1, start + 1, max_gap_days)
    prove covers(second, start + 1, start + 1, max_gap_days)
    prove not resumes_on(first, start + 1, max_gap_days)
    prove not resumes_on(second, start + 1, max_gap_days)
  }
}
