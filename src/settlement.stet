// Turns a pier's readings into one record of how far it has sunk.
import time { DayNumber }
import ./units { Height, Shift }

// From `day` until its next correction, a reference point was at `actual` and not at `registered`.
pub data Correction { day: DayNumber, registered: Height, actual: Height }

// All of one reference point's. They're in order, since it may have one for each day of many years.
pub type Corrections { by_day: List<Correction> }
  claim every j in 0..@by_day.size {
    every i in 0..j { @by_day[i].day <= @by_day[j].day }
  }

pub fn Corrections.new(unsorted: [Correction]) -> Corrections {
  claim is_permutation(result.by_day, unsorted)

  Corrections { by_day: unsorted.sorted_by(each => each.day) }
}

// Returns how far a reference point was above its registered height on `day`. Only the latest
// correction that had taken effect counts, so they don't add up.
pub fn shift_on(day: DayNumber, corrections: Corrections) -> Shift {
  claim if corrections.by_day.all(each => each.day > day) { result == 0 }
  claim if corrections.by_day.any(each => each.day <= day) {
    any latest in corrections.by_day {
      latest.day <= day
        and corrections.by_day.all(other => other.day <= latest.day or other.day > day)
        and result == latest.actual - latest.registered
    }
  }

  in_effect = corrections.by_day.partition_point(each => each.day <= day)
  correction = corrections.by_day.get(in_effect - 1) else return 0
  Int(correction.actual) - correction.registered
}

// Returns a height that was measured on `day`, given the corrections to its reference point. The
// surveyor took that point to be `allowed_for` above its registered height.
pub fn corrected(
  height: Height,
  allowed_for: Shift,
  day: DayNumber,
  corrections: Corrections,
) -> Int {
  claim if corrections.by_day.all(each => each.day > day) { result == height - allowed_for }
  claim if corrections.by_day.any(each => each.day <= day) {
    any latest in corrections.by_day {
      latest.day <= day
        and corrections.by_day.all(other => other.day <= latest.day or other.day > day)
        and result - latest.actual == height - (latest.registered + allowed_for)
    }
  }

  Int(height) - allowed_for + shift_on(day, corrections)
}

// A height that was worked out from the corrections that stood `then` is as it was typed, until
// they change. After that it has moved just as far as a plain reading of that day has.
pub proof fn allowance_counts_once(
  height: Height,
  day: DayNumber,
  then: Corrections,
  now: Corrections,
) {
  claim corrected(height, shift_on(day, then), day, then) == height
  claim corrected(height, shift_on(day, then), day, now) - height
    == corrected(height, 0, day, now) - corrected(height, 0, day, then)
}

// A marker's corrected height on one day.
pub data Level { day: DayNumber, marker_id: Int, height: Int }

pub data Point {
  day: DayNumber,
  settlement: Int,      // since the first reading, and negative if the pier has risen
  is_blind_join: Bool,  // a new marker's first reading, if the old one wasn't read that day
}

// Returns a point for each level. They're in order of day, and within a day the old marker comes
// first, so no movement is lost if both markers were read on the day of a replacement.
pub fn join(levels: [Level]) -> List<Point> {
  claim result.size == levels.size
  claim every i in 0..levels.size { result[i].day == levels[i].day }
  claim if levels.size > 0 { result[0].settlement == 0 and not result[0].is_blind_join }
  claim every i in 1..levels.size {
    if levels[i].marker_id == levels[i - 1].marker_id {
      result[i].settlement - result[i - 1].settlement == levels[i - 1].height - levels[i].height
        and not result[i].is_blind_join
    } else {
      result[i].settlement == result[i - 1].settlement
        and result[i].is_blind_join == (levels[i].day != levels[i - 1].day)
    }
  }

  var points = List<Point>(), settlement = 0
  for i, level in levels {
    previous = if i == 0 { level } else { levels[i - 1] }
    is_replaced = level.marker_id != previous.marker_id
    if not is_replaced { settlement += previous.height - level.height }
    is_blind_join = is_replaced and level.day != previous.day
    points.push(Point { day: level.day, settlement, is_blind_join })
  }

  points
}

// How high up the pier a marker was fixed makes no difference to the record.
pub proof fn marker_position_is_ignored(a: [Level], b: [Level], marker_id: Int, raised_by: Int) {
  require a.size == b.size
  require every i in 0..a.size {
    b[i].day == a[i].day
      and b[i].marker_id == a[i].marker_id
      and b[i].height == a[i].height + if a[i].marker_id == marker_id { raised_by } else { 0 }
  }

  claim join(a) == join(b)

  equal_steps_agree(join(a), join(b), a.size)
}

// Later readings, on any marker, leave the record so far as it was.
pub proof fn later_levels_only_add(levels: [Level], later: [Level]) {
  require levels.is_prefix_of(later), join(levels) returns _, join(later) returns _

  claim every i in 0..levels.size { join(later)[i] == join(levels)[i] }
}

proof fn equal_steps_agree(a: [Point], b: [Point], count: Int) {
  require 0 <= count <= a.size, a.size == b.size
  require if a.size > 0 { a[0].settlement == b[0].settlement }
  require every i in 1..a.size {
    a[i].settlement - a[i - 1].settlement == b[i].settlement - b[i - 1].settlement
  }

  claim every i in 0..count { a[i].settlement == b[i].settlement }

  if count > 0 { equal_steps_agree(a, b, count - 1) }
}
