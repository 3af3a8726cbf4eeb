// The rules by which a reference point's corrections change the heights that were measured from it.
// references.stet saves and fetches them.
import time { DayNumber }
import ./units { Height, Shift }

// From `day` until its next correction, a reference point was at `actual` and not at `registered`.
pub data Correction { day: DayNumber, registered: Height, actual: Height }

// All of one reference point's corrections. They're in order, since it may have one for each day of
// many years.
pub type Timeline { by_day: List<Correction> }
  claim every j in 0..@by_day.size {
    every i in 0..j { @by_day[i].day <= @by_day[j].day }
  }

pub fn Timeline.new(unsorted: [Correction]) -> Timeline {
  claim is_permutation(result.by_day, unsorted)

  Timeline { by_day: unsorted.sorted_by(each => each.day) }
}

// Returns how far a reference point was above its registered height on `day`. Only the latest
// correction that had taken effect counts, so they don't add up.
pub fn shift_on(day: DayNumber, timeline: Timeline) -> Shift {
  claim if timeline.by_day.all(each => each.day > day) { result == 0 }
  claim if timeline.by_day.any(each => each.day <= day) {
    any latest in timeline.by_day {
      latest.day <= day
        and timeline.by_day.all(other => other.day <= latest.day or other.day > day)
        and result == latest.actual - latest.registered
    }
  }

  in_effect = timeline.by_day.partition_point(each => each.day <= day)
  correction = timeline.by_day.get(in_effect - 1) else return 0
  Int(correction.actual) - correction.registered
}

// Returns a height that was measured on `day`, given the corrections to its reference point. The
// surveyor took that point to be `allowed_for` above its registered height.
pub fn corrected(height: Height, allowed_for: Shift, day: DayNumber, timeline: Timeline) -> Int {
  claim if timeline.by_day.all(each => each.day > day) { result == height - allowed_for }
  claim if timeline.by_day.any(each => each.day <= day) {
    any latest in timeline.by_day {
      latest.day <= day
        and timeline.by_day.all(other => other.day <= latest.day or other.day > day)
        and result - latest.actual == height - (latest.registered + allowed_for)
    }
  }

  Int(height) - allowed_for + shift_on(day, timeline)
}

// A height that was worked out from the corrections that stood `then` is as it was typed, until
// they change. After that it has moved just as far as a plain reading of that day has.
pub proof fn allowance_counts_once(height: Height, day: DayNumber, then: Timeline, now: Timeline) {
  claim corrected(height, shift_on(day, then), day, then) == height
  claim corrected(height, shift_on(day, then), day, now) - height
    == corrected(height, 0, day, now) - corrected(height, 0, day, then)
}
