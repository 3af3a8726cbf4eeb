// What follows from the rules on neighbors.
part of neighbors

// Neither record has a break in the time for which their differences have been steady.
proof fn steady_run_is_covered(
  apart: [Difference],
  first: [Point],
  second: [Point],
  criteria: Criteria,
) {
  spec gap = criteria.max_gap_days

  require is_in_order(first), is_in_order(second), is_side_by_side(apart, first, second, gap)

  claim if steady_since(apart, criteria) is some(from) and apart.last() is some(last) {
    covers(first, from, last.day, gap) and covers(second, from, last.day, gap)
  }

  if apart.size > 0 {
    spec start = steady_from(apart, criteria)
    differences.unbroken_is_covered(apart, first, second, gap, start, apart.size - 1)
  }
}

// ## The harm, in terms of the readings alone

// How much further the first pier had sunk than the second, if both were read on `day`.
spec fn read_apart(first: [Point], second: [Point], day: Int) -> Int? {
  one = try first.find_where(point => point.day == day)
  other = try second.find_where(point => point.day == day)
  first[one].settlement - second[other].settlement
}

// Piers are never called even if their own readings, on any two days of the last window that their
// records share, show that one moved too far against the other.
pub proof fn even_piers_kept_together(
  first: [Point],
  second: [Point],
  criteria: Criteria,
  today: DayNumber,
  one_day: Int,
  other_day: Int,
) {
  require is_in_order(first), is_in_order(second), first.size > 0, second.size > 0
  require min(one_day, other_day)
    >= min(first[first.size - 1].day, second[second.size - 1].day) - criteria.window_days
  require read_apart(first, second, one_day) is some(one)
    and read_apart(first, second, other_day) is some(other)
    and one - other > criteria.max_difference

  claim compare(first, second, criteria, today).verdict != :even

  spec apart = differences.between(first, second, criteria.max_gap_days)
  prove every from in 0..apart.size {
    if is_steady_window(apart, from, apart.size - 1, criteria) {
      not (is_kept_up(first, apart[from].day, criteria, today)
        and is_kept_up(second, apart[from].day, criteria, today))
    }
  } by {
    if is_kept_up(first, apart[from].day, criteria, today)
        and is_kept_up(second, apart[from].day, criteria, today) {
      readings_are_compared(apart, first, second, criteria, today, from, one_day)
      readings_are_compared(apart, first, second, criteria, today, from, other_day)
    }
  }
}

proof fn readings_are_compared(
  apart: [Difference],
  first: [Point],
  second: [Point],
  criteria: Criteria,
  today: Int,
  from: Int,
  day: Int,
) {
  require is_in_order(first),
    is_in_order(second),
    is_side_by_side(apart, first, second, criteria.max_gap_days)
  require 0 <= from < apart.size, apart[from].day <= day, read_apart(first, second, day) is not none
  require is_kept_up(first, apart[from].day, criteria, today),
    is_kept_up(second, apart[from].day, criteria, today)

  claim any i in from..apart.size { read_apart(first, second, day) == apart[i].amount }

  prove differences.is_compared(first, second, day, criteria.max_gap_days)
}

// If their own readings show that, with neither marker lost in between, the piers are called
// uneven, however seldom they were read. Their last window reaches back to a day that's compared.
pub proof fn parted_piers_are_uneven(
  first: [Point],
  second: [Point],
  criteria: Criteria,
  today: DayNumber,
  earlier: DayNumber,
  later: DayNumber,
) {
  require is_in_order(first), is_in_order(second), first.size > 0, second.size > 0, earlier < later

  spec end = min(first[first.size - 1].day, second[second.size - 1].day)

  require every day in earlier + 1..=end - criteria.window_days {
    not differences.is_compared(first, second, day, criteria.max_gap_days)
  }

  require every point in first + second {
    not (point.is_blind_join and earlier < point.day <= later)
  }

  require read_apart(first, second, earlier) is some(was)
    and read_apart(first, second, later) is some(now)
    and max(now - was, was - now) > criteria.max_difference

  claim compare(first, second, criteria, today).verdict == :uneven

  spec apart = differences.between(first, second, criteria.max_gap_days)
  read_days_are_compared(apart, first, second, criteria.max_gap_days, earlier)
  read_days_are_compared(apart, first, second, criteria.max_gap_days, later)
  spec from = apart.find_where(found => found.day == earlier) else 0
  spec to = apart.find_where(found => found.day == later) else 0
  prove every found in apart { found.day <= end }
  prove apart[from + 1].day > end - criteria.window_days

  // Any window that ends on the later day, or after it, takes in both days.
  prove has_diverged(apart, first, second, to, criteria)
  prove not has_steadied(apart, to, criteria)
}

proof fn read_days_are_compared(
  apart: [Difference],
  first: [Point],
  second: [Point],
  max_gap_days: Int,
  day: Int,
) {
  require is_in_order(first),
    is_in_order(second),
    is_side_by_side(apart, first, second, max_gap_days)
  require read_apart(first, second, day) is not none

  claim any found in apart {
    found.day == day and read_apart(first, second, day) == found.amount
  }
}

// ## Further readings

// No readings from today on, whatever their markers, can make a pair even before its earliest day,
// or stop it being uneven.
pub proof fn nothing_clears_sooner(
  first: [Point],
  second: [Point],
  criteria: Criteria,
  today: DayNumber,
  later_first: [Point],
  later_second: [Point],
  later: DayNumber,
) {
  require is_in_order(first), is_in_order(later_first), continues(later_first, first, today)
  require is_in_order(second), is_in_order(later_second), continues(later_second, second, today)
  require today <= later, ends_by(later_first, later), ends_by(later_second, later)
  require compare(first, second, criteria, today) returns _
  require compare(later_first, later_second, criteria, later) returns _

  spec now = compare(first, second, criteria, today)
  spec then = compare(later_first, later_second, criteria, later)
  claim if then.verdict == :even { later >= now.earliest_day }
  claim if now.verdict == :uneven and then.verdict != :uneven { later >= now.earliest_day }

  spec gap = criteria.max_gap_days
  spec apart = differences.between(first, second, gap)
  spec later_apart = differences.between(later_first, later_second, gap)
  differences.only_grows(apart, first, second, later_apart, later_first, later_second, gap, today)
  prove every found in later_apart { found.day <= later }

  prove every from in 0..later_apart.size {
    if is_steady_window(later_apart, from, later_apart.size - 1, criteria)
        and is_kept_up(later_first, later_apart[from].day, criteria, later)
        and is_kept_up(later_second, later_apart[from].day, criteria, later) {
      later >= now.earliest_day
    }
  } by {
    starts_once_steady(apart, later_apart, criteria, from, later_apart.size - 1)

    // Nor can the window start before either record is usable.
    starts_once_usable(first, later_first, criteria, today, later, later_apart[from].day)
    starts_once_usable(second, later_second, criteria, today, later, later_apart[from].day)
  }

  if now.verdict == :uneven and then.verdict != :uneven {
    needs_a_new_window(
      apart, first, second, later_apart, later_first, later_second, criteria, today,
    )
    prove every to in apart.size..later_apart.size {
      every from in 0..to {
        if is_steady_window(later_apart, from, to, criteria) { later >= now.earliest_day }
      }
    } by {
      // The window starts once the pair is steady, and spans no break in the first record.
      starts_once_steady(apart, later_apart, criteria, from, to)
      differences.unbroken_is_covered(later_apart, later_first, later_second, gap, from, to)
      lies_on_one_side(
        first,
        later_first,
        criteria,
        today,
        later_apart[from].day,
        later_apart[to].day,
      )

      // Nor does it span one in the second.
      lies_on_one_side(
        second,
        later_second,
        criteria,
        today,
        later_apart[from].day,
        later_apart[to].day,
      )
      prove later_apart[from].day >= soonest_start(apart, first, second, criteria, today)
        or may_have_steadied(apart, first, second, criteria, today)
    }
  }
}

spec fn begins_with(later: [Difference], apart: [Difference]) -> Bool {
  apart.size <= later.size and every i in 0..apart.size { later[i] == apart[i] }
}

proof fn starts_once_steady(
  apart: [Difference],
  later: [Difference],
  criteria: Criteria,
  from: Int,
  to: Int,
) {
  require begins_with(later, apart), differences.has_rising_days(later)
  require is_steady_window(later, from, to, criteria), to >= apart.size - 1

  claim if apart.size > 0 { later[from].day >= apart[steady_from(apart, criteria)].day }
}

proof fn starts_once_usable(
  points: [Point],
  later_points: [Point],
  criteria: Criteria,
  today: DayNumber,
  later: Int,
  day: Int,
) {
  require is_in_order(later_points), continues(later_points, points, today), today <= later
  require is_kept_up(later_points, day, criteria, later)

  claim day >= usable_since(points, criteria, today)
}

// A window that the later record covers is wholly after the record's last break, or wholly before.
proof fn lies_on_one_side(
  points: [Point],
  later_points: [Point],
  criteria: Criteria,
  today: DayNumber,
  from: Int,
  to: Int,
) {
  require is_in_order(later_points), continues(later_points, points, today), points.size > 0
  require covers(later_points, from, to, criteria.max_gap_days)

  spec resumed = differences.resumed_at(points, criteria.max_gap_days)
  spec last = points[points.size - 1].day
  claim from >= points[resumed].day or (resumed > 0 and to <= points[resumed - 1].day)
  claim if today - last > criteria.max_gap_days and to > last { from >= today }
}

proof fn needs_a_new_window(
  apart: [Difference],
  first: [Point],
  second: [Point],
  later: [Difference],
  later_first: [Point],
  later_second: [Point],
  criteria: Criteria,
  today: Int,
) {
  require is_in_order(later_first), continues(later_first, first, today)
  require is_in_order(later_second), continues(later_second, second, today)
  require begins_with(later, apart),
    every found in apart { differences.both_reach(first, second, found.day) }
  require is_uneven(apart, first, second, criteria),
    not is_uneven(later, later_first, later_second, criteria)

  claim has_steadied(later, apart.size, criteria)

  prove every to in 0..apart.size {
    every from in 0..to {
      has_no_break(later, from, to) == has_no_break(apart, from, to)
        and is_within(later, from, to, criteria.max_difference)
          == is_within(apart, from, to, criteria.max_difference)
        and is_steady_window(later, from, to, criteria)
          == is_steady_window(apart, from, to, criteria)
    }
  }

  prove every to in 0..apart.size {
    every from in 0..to {
      is_measured(later_first, apart[from].day, apart[to].day)
          == is_measured(first, apart[from].day, apart[to].day)
        and is_measured(later_second, apart[from].day, apart[to].day)
          == is_measured(second, apart[from].day, apart[to].day)
    }
  }
}
