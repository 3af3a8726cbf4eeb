// Turns a pier's corrected heights into one record of how far it has sunk.
import time { DayNumber }

// A marker's corrected height on one day.
pub data Level { day: DayNumber, marker_id: Int, height: Int }

pub data Point {
  day: DayNumber,
  settlement: Int,      // since the first reading, and negative if the pier has risen
  is_blind_join: Bool,  // a new marker's first reading, if the old one wasn't read that day
}

// Returns a point for each level. They're in order of day, and within a day the old marker comes
// first, so no movement is lost if both markers were read on the day of a replacement.
pub fn join(levels: [Level]) -> List<Point> {
  claim result.size == levels.size
  claim every i in 0..levels.size { result[i].day == levels[i].day }
  claim if levels.size > 0 { result[0].settlement == 0 and not result[0].is_blind_join }
  claim every i in 1..levels.size {
    if levels[i].marker_id == levels[i - 1].marker_id {
      result[i].settlement - result[i - 1].settlement == levels[i - 1].height - levels[i].height
        and not result[i].is_blind_join
    } else {
      result[i].settlement == result[i - 1].settlement
        and result[i].is_blind_join == (levels[i].day != levels[i - 1].day)
    }
  }

  var points = List<Point>(), settlement = 0
  for i, level in levels {
    previous = if i == 0 { level } else { levels[i - 1] }
    is_replaced = level.marker_id != previous.marker_id
    if not is_replaced { settlement += previous.height - level.height }
    is_blind_join = is_replaced and level.day != previous.day
    points.push(Point { day: level.day, settlement, is_blind_join })
  }

  points
}

// How high up the pier a marker was fixed makes no difference to the record.
pub proof fn marker_position_is_ignored(a: [Level], b: [Level], marker_id: Int, raised_by: Int) {
  require a.size == b.size
  require every i in 0..a.size {
    b[i].day == a[i].day
      and b[i].marker_id == a[i].marker_id
      and b[i].height == a[i].height + if a[i].marker_id == marker_id { raised_by } else { 0 }
  }

  claim join(a) == join(b)

  equal_steps_agree(join(a), join(b), a.size)
}

// Later readings, on any marker, leave the record so far as it was.
pub proof fn later_levels_only_add(levels: [Level], later: [Level]) {
  require levels.is_prefix_of(later), join(levels) returns _, join(later) returns _

  claim every i in 0..levels.size { join(later)[i] == join(levels)[i] }
}

proof fn equal_steps_agree(a: [Point], b: [Point], count: Int) {
  require 0 <= count <= a.size, a.size == b.size
  require if a.size > 0 { a[0].settlement == b[0].settlement }
  require every i in 1..a.size {
    a[i].settlement - a[i - 1].settlement == b[i].settlement - b[i - 1].settlement
  }

  claim every i in 0..count { a[i].settlement == b[i].settlement }

  if count > 0 { equal_steps_agree(a, b, count - 1) }
}
