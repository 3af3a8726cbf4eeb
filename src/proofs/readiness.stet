// What a stretch's report means for its piers' records.
part of readiness

// Each pier of a ready stretch meets the criteria, and isn't uneven against either neighbor.
pub proof fn ready_is_settled(found: Findings, first: Int, last: Int, i: Int) {
  require 0 <= first <= i <= last < found.piers.size, of_stretch(found, first, last).is_ready

  spec record = found.records[i]
  spec gap = found.criteria.max_gap_days
  claim qualification.meets(record.points, record.loaded_on, record.criteria, found.on.day_number())
  claim if i > 0 {
    not neighbors.is_uneven(
      differences.between(found.records[i - 1].points, record.points, gap),
      found.records[i - 1].points,
      record.points,
      found.criteria,
    )
  }

  claim if i + 1 < found.piers.size {
    not neighbors.is_uneven(
      differences.between(record.points, found.records[i + 1].points, gap),
      record.points,
      found.records[i + 1].points,
      found.criteria,
    )
  }
}

// True if any two of `other`'s positions are too far apart, from the end of the day on which
// `unread` was last read. A pier that's overdue is left out, since it holds no stretch but its own.
spec fn has_missed_movement(unread: [Point], other: [Point], criteria: Criteria, on: Date) -> Bool {
  last = unread.last() else return false
  on.day_number() - last.day <= criteria.max_gap_days and any to in 0..other.size {
    any from in 0..to {
      sank = other[to].settlement - other[from].settlement
      last.day <= other[from].day
        and last.day < other[from + 1].day
        and max(sank, -sank) > criteria.max_difference
    }
  }
}

// No stretch is ready just because a pier wasn't read while its neighbor moved.
pub proof fn ready_misses_no_movement(found: Findings, first: Int, last: Int, i: Int) {
  require 0 <= first <= last < found.piers.size, of_stretch(found, first, last).is_ready
  require 0 <= i < found.pairs.size, first - 1 <= i <= last

  spec one = found.records[i].points
  spec other = found.records[i + 1].points
  claim not has_missed_movement(one, other, found.criteria, found.on)
  claim not has_missed_movement(other, one, found.criteria, found.on)

  // Either way round, the pair would be uneven or need reading.
  missed_is_left_behind(one, other, found.criteria, found.on)
  missed_is_left_behind(other, one, found.criteria, found.on)
}

proof fn missed_is_left_behind(unread: [Point], other: [Point], criteria: Criteria, on: Date) {
  require runs.is_in_order(other)

  claim if has_missed_movement(unread, other, criteria, on) {
    neighbors.is_left_behind(unread, other, criteria, on.day_number())
  }
}

// True if all that has happened to a pier, from `today` to `later`, is readings and loads.
spec fn goes_on(then: Record, now: Record, today: Int, later: Int) -> Bool {
  is_reloaded = then.loaded_on is some(load)
    and load >= today
    and not (now.loaded_on is some(was) and was > load)
  then.criteria == now.criteria
    and continues(then.points, now.points, today)
    and ends_by(then.points, later)
    and (then.loaded_on == now.loaded_on or is_reloaded)
}

// No readings, markers or loads from the day of a report on can make a stretch ready before the
// date that the report gave it.
pub proof fn never_ready_sooner(now: Findings, then: Findings, first: Int, last: Int) {
  require 0 <= first <= last < now.piers.size, then.piers.size == now.piers.size
  require then.criteria == now.criteria, now.on <= then.on
  require every i in 0..now.piers.size {
    goes_on(then.records[i], now.records[i], now.on.day_number(), then.on.day_number())
  }

  require of_stretch(then, first, last).is_ready

  claim then.on >= of_stretch(now, first, last).earliest_date

  spec today = now.on.day_number()
  spec later = then.on.day_number()
  prove every i in first..=last { then.on >= now.piers[i].earliest_date } by {
    spec was = now.records[i]
    spec record = then.records[i]
    prove findings.is_about_pier(then.piers[i], record, then.on)
    if record.loaded_on is some(load) {
      qualification.nothing_qualifies_sooner(
        was.points, was.loaded_on, was.criteria, today, record.points, load, later,
      )
    }
  }

  prove every i, pair in now.pairs {
    if counts(pair, i, first, last) { then.on >= pair.earliest_date }
  } by {
    // Both reports' findings are the comparisons of their own records.
    prove findings.is_about_pair(
      pair,
      now.records[i].points,
      now.records[i + 1].points,
      now.criteria,
      now.on,
    )
    prove findings.is_about_pair(
      then.pairs[i],
      then.records[i].points,
      then.records[i + 1].points,
      now.criteria,
      then.on,
    )
    neighbors.nothing_clears_sooner(
      now.records[i].points,
      now.records[i + 1].points,
      now.criteria,
      today,
      then.records[i].points,
      then.records[i + 1].points,
      later,
    )
  }
}
