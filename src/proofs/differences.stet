// What follows from the way that differences are worked out.
part of differences

// A pier is where it was read to be, and between two readings it's within a hundredth of the line.
pub proof fn follows_the_readings(points: [Point], i: Int, day: Int) {
  require is_in_order(points), 0 < i < points.size, points[i - 1].day < day <= points[i].day

  spec span = points[i].day - points[i - 1].day
  spec exact = points[i - 1].settlement * (points[i].day - day)
    + points[i].settlement * (day - points[i - 1].day)
  claim -span < sunk_on(points, day) * span - exact < span
}

// No break goes unmarked, even if it overlaps one in the other record.
pub proof fn unbroken_is_covered(
  apart: [Difference],
  first: [Point],
  second: [Point],
  max_gap_days: Int,
  from: Int,
  to: Int,
) {
  require is_in_order(first),
    is_in_order(second),
    is_side_by_side(apart, first, second, max_gap_days)
  require 0 <= from <= to < apart.size, has_no_break(apart, from, to)

  claim covers(first, apart[from].day, apart[to].day, max_gap_days)
  claim covers(second, apart[from].day, apart[to].day, max_gap_days)

  no_break_is_hidden(first, second, max_gap_days, apart[from].day, apart[to].day)
}

// The last break to end can't end inside one of the other record's, so that day is compared.
proof fn no_break_is_hidden(
  first: [Point],
  second: [Point],
  max_gap_days: Int,
  start: Int,
  end: Int,
) {
  require is_in_order(first), is_in_order(second), start <= end
  require covers(first, end, end, max_gap_days), covers(second, end, end, max_gap_days)
  require first[0].day <= start, second[0].day <= start
  require every day in start + 1..=end {
    if is_compared(first, second, day, max_gap_days) {
      not resumes_on(first, day, max_gap_days) and not resumes_on(second, day, max_gap_days)
    }
  }

  decreases end - start
  claim covers(first, start, end, max_gap_days) and covers(second, start, end, max_gap_days)

  if start < end {
    no_break_is_hidden(first, second, max_gap_days, start + 1, end)
  }
}

// ## Further readings

// True if both records reach `day`.
pub spec fn both_reach(first: [Point], second: [Point], day: Int) -> Bool {
  first.size > 0
    and day <= first[first.size - 1].day
    and second.size > 0
    and day <= second[second.size - 1].day
}

// Further readings change no difference. They only add some, for days that a record hadn't reached.
pub proof fn only_grows(
  apart: [Difference],
  first: [Point],
  second: [Point],
  later_apart: [Difference],
  later_first: [Point],
  later_second: [Point],
  max_gap_days: Int,
  today: Int,
) {
  require is_in_order(first), is_in_order(later_first), continues(later_first, first, today)
  require is_in_order(second), is_in_order(later_second), continues(later_second, second, today)
  require is_side_by_side(apart, first, second, max_gap_days)
  require is_side_by_side(later_apart, later_first, later_second, max_gap_days)

  claim apart.size <= later_apart.size and every i in 0..apart.size { later_apart[i] == apart[i] }
  claim every i in apart.size..later_apart.size {
    not both_reach(first, second, later_apart[i].day)
  }

  prove every found in apart {
    has_day(later_apart, found.day) and both_reach(first, second, found.day)
  } by {
    prove is_difference(found, first, second, max_gap_days)

    // The first record doesn't change up to a day that it had reached.
    past_is_kept(first, later_first, max_gap_days, today, found.day)

    // Nor does the second.
    past_is_kept(second, later_second, max_gap_days, today, found.day)
  }

  prove every found in later_apart {
    if both_reach(first, second, found.day) { apart.has(found) }
  } by {
    past_is_kept(first, later_first, max_gap_days, today, found.day)
    past_is_kept(second, later_second, max_gap_days, today, found.day)
  }

  if first.size > 0 and second.size > 0 {
    spec reached = min(first[first.size - 1].day, second[second.size - 1].day)
    starts_alike(apart, later_apart, reached, apart.size)
  }
}

pub proof fn past_is_kept(
  points: [Point],
  later: [Point],
  max_gap_days: Int,
  today: Int,
  day: Int,
) {
  require is_in_order(points), is_in_order(later), continues(later, points, today)
  require points.size > 0, day <= points[points.size - 1].day

  claim covers(later, day, day, max_gap_days) == covers(points, day, day, max_gap_days)
  claim is_read_on(later, day) == is_read_on(points, day)
  claim resumes_on(later, day, max_gap_days) == resumes_on(points, day, max_gap_days)
  claim sunk_on(later, day) == sunk_on(points, day)
}

proof fn starts_alike(apart: [Difference], later: [Difference], reached: Int, count: Int) {
  require 0 <= count <= apart.size, has_rising_days(apart), has_rising_days(later)
  require every found in apart { found.day <= reached and has_day(later, found.day) }
  require every found in later {
    if found.day <= reached { apart.has(found) }
  }

  claim count <= later.size and every i in 0..count { later[i] == apart[i] }

  if count > 0 { starts_alike(apart, later, reached, count - 1) }
}
