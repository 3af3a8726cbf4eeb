// Each of the conditions on a pier has to have held for some time, up to its last reading. A *run*
// is the points at the end of a record for which one has held, and these find where each starts.
import time { DayNumber }
import ./settlement { Point }
import ./units { Days, Tolerance }

pub fn is_in_order(points: [Point]) -> Bool {
  claim result == every i in 0..points.size {
    every j in i..points.size { points[i].day <= points[j].day }
  }

  for at in 1..points.size {
    if points[at - 1].day > points[at].day { return false }
  }

  true
}

pub spec fn ends_by(points: [Point], day: Int) -> Bool {
  every point in points { point.day <= day }
}

// True if `later` is the same record, with none or more readings added from `today` on.
pub spec fn continues(later: [Point], points: [Point], today: Int) -> Bool {
  points.size <= later.size and every i in 0..later.size {
    if i < points.size { later[i] == points[i] } else { later[i].day >= today }
  }
}

pub spec fn has_no_gap(points: [Point], from: Int, max_gap_days: Int) -> Bool {
  every i in max(from, 0) + 1..points.size { points[i].day - points[i - 1].day <= max_gap_days }
}

pub spec fn has_no_blind_join(points: [Point], from: Int) -> Bool {
  every i in max(from, 0) + 1..points.size { not points[i].is_blind_join }
}

// Any two points count, so a pier that rises, or sinks and comes back, isn't steady.
pub spec fn is_steady(points: [Point], from: Int, tolerance: Int) -> Bool {
  every i in max(from, 0)..points.size {
    every j in max(from, 0)..points.size {
      points[i].settlement - points[j].settlement <= tolerance
    }
  }
}

pub fn gapless_from(points: [Point], max_gap_days: Days) -> Int {
  require points.size > 0
  claim 0 <= result < points.size
  claim has_no_gap(points, result, max_gap_days)
  claim result == 0 or points[result].day - points[result - 1].day > max_gap_days

  var from = points.size - 1
  while from > 0 and points[from].day - points[from - 1].day <= max_gap_days { from -= 1 }
  from
}

pub fn measured_from(points: [Point]) -> Int {
  require points.size > 0
  claim 0 <= result < points.size
  claim has_no_blind_join(points, result)
  claim result == 0 or points[result].is_blind_join

  points.find_last_where(point => point.is_blind_join) else 0
}

// ## For a pier's points, or a pair's differences

// An amount on a day: how far a pier had sunk, or how much further than its neighbor.
pub trait Sample {
  when(self) -> DayNumber
  value(self) -> Int
}

pub Point is Sample {
  fn when(self) -> DayNumber { @day }
  fn value(self) -> Int { @settlement }
}

// The rules are stated on each type's own fields instead, so that they'd catch a slip in `value`.
pub spec fn stays_within<S: Sample>(samples: [S], from: Int, tolerance: Int) -> Bool {
  every i in max(from, 0)..samples.size {
    every j in max(from, 0)..samples.size { samples[i].value() - samples[j].value() <= tolerance }
  }
}

pub fn steady_from<S: Sample>(samples: [S], tolerance: Tolerance) -> Int {
  require samples.size > 0
  claim 0 <= result < samples.size
  claim stays_within(samples, result, tolerance)
  claim result == 0 or not stays_within(samples, result - 1, tolerance)

  var from = samples.size - 1
  var least = samples[from].value(), most = samples[from].value()
  while from > 0 {
    invariant every i in from..samples.size { least <= samples[i].value() <= most }

    least = min(least, samples[from - 1].value())
    most = max(most, samples[from - 1].value())
    if most - least > tolerance { break }
    from -= 1
  }

  from
}

// Returns the samples of the recent window. It reaches back to the last sample that's at least
// `window_days` before the end, so it's only shorter than that if the whole record is.
pub fn window<S: Sample>(samples: [S], window_days: Days) -> [S] {
  last = samples.last() else return samples
  samples[samples.find_last_where(sample => last.when() - sample.when() >= window_days) else 0..]
}

// Returns the distance between the highest and the lowest of the samples, if there are any.
pub fn spread<S: Sample>(samples: [S]) -> Int? {
  most = try samples.max_by(sample => sample.value())
  least = try samples.min_by(sample => sample.value())
  most.value() - least.value()
}
