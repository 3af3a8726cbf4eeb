// Sets two piers' records side by side. A *break* is the time between two readings in which nobody
// knows what a pier did, because it's too long or ends in a blind join. Nothing is compared there.
// A record has no movement across a blind join, so the pier would seem to lag behind its neighbor.
import time { DayNumber }
import ./settlement { Point }
import ./units { Days }

// Returns the first pier's settlement less the second's, on each day that either was read on and
// that both are known for. The first point after a break in either record is a blind join.
pub fn between(first: [Point], second: [Point], max_gap_days: Days) -> List<Point> {
  var days = first.map(point => point.day) + second.map(point => point.day)
  days.sort()
  days.dedup()
  days.filter_map(day => {
    one = try point_on(first, day, max_gap_days)
    other = try point_on(second, day, max_gap_days)
    Point {
      day,
      settlement: one.settlement - other.settlement,
      is_blind_join: one.is_blind_join or other.is_blind_join,
    }
  })
}

// Between two readings, a pier is taken to have moved at a steady rate. Outside them, or in a
// break, it's unknown.
fn point_on(points: [Point], day: DayNumber, max_gap_days: Days) -> Point? {
  next = points.partition_point(point => point.day < day)
  after = try points.get(next)
  is_broken = next > 0 and is_break(points[next - 1], after, max_gap_days)
  if after.day == day {
    return Point { day, settlement: after.settlement, is_blind_join: is_broken }
  }

  if next == 0 or is_broken { return none }

  before = points[next - 1]
  sank = (after.settlement - before.settlement) * (day - before.day) / (after.day - before.day)
  Point { day, settlement: before.settlement + sank, is_blind_join: false }
}

fn is_break(before: Point, after: Point, max_gap_days: Days) -> Bool {
  after.day - before.day > if after.is_blind_join { 0 } else { max_gap_days }
}

// Returns the position of the first point after the record's last break, or 0 if it has none.
pub fn resumed_at(points: [Point], max_gap_days: Days) -> Int {
  require points.size > 0

  var at = points.size - 1
  while at > 0 and not is_break(points[at - 1], points[at], max_gap_days) { at -= 1 }
  at
}
