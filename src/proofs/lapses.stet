// What follows from the rules on lapses.
part of lapses

// True if `found` is about the review's row of piers as they were on the day that was signed for,
// by the signed criteria, and the signed piers are those in `first..=last`.
spec fn is_basis(found: Findings, review: Review, first: Int, last: Int) -> Bool {
  (day, criteria) = (review.terms.day, review.terms.criteria)
  found.on.day_number() == day
    and found.criteria == criteria
    and found.records.size == review.row.size
    and every i in 0..review.row.size {
      is_basis_of_pier(found.records[i], review.row[i], review.terms, first <= i <= last)
    }
}

spec fn is_basis_of_pier(record: Record, pier: History, terms: Terms, is_inside: Bool) -> Bool {
  record.points == as_of(pier.points, terms.day)
    and record.loaded_on == latest_load(pier.loads, terms.day)
    and match terms.waiting_days.get(pier.pier_id) {
      none => not is_inside
      some(waiting_days) => is_inside
        and record.criteria == Criteria { ..terms.criteria, waiting_days }
    }
}

// A sign-off only stands if a report on its day, by its criteria, would call its stretch ready.
pub proof fn stands_only_if_ready(review: Review, found: Findings, first: Int, last: Int) {
  require 0 <= first <= last < found.piers.size, is_basis(found, review, first, last)
  require review.lapses().is_empty()

  claim readiness.of_stretch(found, first, last).is_ready

  prove every i in first..=last { found.piers[i].qualifies }

  prove every i in max(first - 1, 0)..min(last + 1, found.pairs.size) {
    found.pairs[i].verdict is :even | :unknown
      and (found.pairs[i].verdict == :even or not (first <= i < last))
  } by {
    prove pair_stands(review.row[i], review.row[i + 1], review.terms)
  }
}

// ## Further entries

// True if `later` is the same history, with none or more readings and loads dated after `today`.
spec fn goes_on(later: History, pier: History, today: Int) -> Bool {
  later.pier_id == pier.pier_id
    and is_in_order(pier.points)
    and is_in_order(later.points)
    and continues(later.points, pier.points, today + 1)
    and every load in pier.loads { later.loads.has(load) }
    and every load in later.loads { load > today or pier.loads.has(load) }
}

// Once a sign-off has lapsed, no later readings or loads, on any marker, make it stand again.
pub proof fn stays_lapsed(now: Review, then: Review) {
  require identical(then.terms, now.terms), then.pier_ids == now.pier_ids
  require now.terms.day <= now.today <= then.today, then.row.size == now.row.size
  require every i in 0..now.row.size { goes_on(then.row[i], now.row[i], now.today) }
  require not now.lapses().is_empty()

  claim not then.lapses().is_empty()

  if row_stands(then.row, now.terms, then.today) {
    prove every i in 0..now.row.size { pier_stands(now.row[i], now.terms, now.today) } by {
      pier_stood(now.row[i], then.row[i], now.terms, now.today, then.today)
    }

    prove every i in 1..now.row.size { pair_stands(now.row[i - 1], now.row[i], now.terms) } by {
      pair_stood(now.row[i - 1], now.row[i], then.row[i - 1], then.row[i], now.terms, now.today)
    }
  }
}

proof fn day_is_kept(pier: History, later: History, today: Int, day: Int) {
  require goes_on(later, pier, today), day <= today

  claim as_of(later.points, day) == as_of(pier.points, day)
  claim latest_load(later.loads, day) == latest_load(pier.loads, day)
}

proof fn pier_stood(pier: History, later: History, terms: Terms, today: Int, later_day: Int) {
  require goes_on(later, pier, today), terms.day <= today <= later_day
  require pier_stands(later, terms, later_day)

  claim pier_stands(pier, terms, today)

  day_is_kept(pier, later, today, terms.day)
}

proof fn pair_stood(
  first: History,
  second: History,
  later_first: History,
  later_second: History,
  terms: Terms,
  today: Int,
) {
  require goes_on(later_first, first, today), goes_on(later_second, second, today)
  require terms.day <= today, pair_stands(later_first, later_second, terms)

  claim pair_stands(first, second, terms)

  // Each day that was compared still is, and has the same difference.
  spec gap = terms.criteria.max_gap_days
  prove every day: DayNumber {
    if is_compared(first.points, second.points, day, gap) {
      is_compared(later_first.points, later_second.points, day, gap)
        and sunk_on(later_first.points, day) == sunk_on(first.points, day)
        and sunk_on(later_second.points, day) == sunk_on(second.points, day)
    }
  } by {
    differences.past_is_kept(first.points, later_first.points, gap, today + 1, day)
    differences.past_is_kept(second.points, later_second.points, gap, today + 1, day)
  }
}
