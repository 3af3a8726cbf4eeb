// Decides whether a stretch is ready for engineering review.
part proofs/readiness

import json { Json }
import time { Date }
import ./criteria { Criteria }
import ./differences
import ./findings { Findings, PairFinding, Record }
import ./neighbors
import ./qualification
import ./runs { continues, ends_by }
import ./settlement { Point }

pub data Readiness {
  is_ready: Bool,
  earliest_date: Date,
  held_by_piers: List<Int>,
  held_by_pairs: List<[Int; 2]>,
}

pub Readiness is Json

// A pair across one of a stretch's ends only counts toward its date if it's uneven, since the pier
// beyond may not have been built yet.
spec fn counts(pair: PairFinding, i: Int, first: Int, last: Int) -> Bool {
  first <= i < last or (pair.verdict == :uneven and (i == first - 1 or i == last))
}

// The stretch has `found.piers[first..=last]`. Each pair that counts has to be even, and none that
// touches it may need reading.
pub fn of_stretch(found: Findings, first: Int, last: Int) -> Readiness {
  require 0 <= first <= last < found.piers.size

  claim result.is_ready
    == (every i in first..=last { found.piers[i].qualifies }
      and every i in first..last { found.pairs[i].verdict == :even }
      and (first == 0 or found.pairs[first - 1].verdict is :even | :unknown)
      and (last == found.pairs.size or found.pairs[last].verdict is :even | :unknown))

  // Its date is the latest of its piers', and of the pairs' that count.
  claim every i in first..=last { result.earliest_date >= found.piers[i].earliest_date }
  claim every i, pair in found.pairs {
    if counts(pair, i, first, last) { result.earliest_date >= pair.earliest_date }
  }

  claim (any i in first..=last { result.earliest_date == found.piers[i].earliest_date })
    or any i, pair in found.pairs {
      counts(pair, i, first, last) and result.earliest_date == pair.earliest_date
    }

  // No pier of a stretch that's ready is in a pair that's uneven or needs reading, on either side.
  claim every i, pair in found.pairs {
    if pair.verdict is :uneven | :needs_reading and (first <= i <= last or first <= i + 1 <= last) {
      not result.is_ready
    }
  }

  piers = found.piers[first..last + 1]
  held_by_piers = piers.filter(pier => not pier.qualifies).map(pier => pier.pier_id)
  var earliest_date = piers.map(pier => pier.earliest_date).max() else panic("a stretch has a pier")

  // The pairs that touch it are its own, and any across its ends.
  first_touching = max(first - 1, 0)
  var held_by_pairs = List<[Int; 2]>()
  for i in first_touching..min(last + 1, found.pairs.size) {
    invariant held_by_pairs.is_empty() == every done in first_touching..i {
      not found.pairs[done].verdict.holds_stretch(first <= done < last)
    }

    pair = found.pairs[i]
    is_inside = first <= i < last
    if pair.verdict.holds_stretch(is_inside) { held_by_pairs.push(pair.pier_ids) }
    if pair.verdict.counts_toward_date(is_inside) {
      earliest_date = max(earliest_date, pair.earliest_date)
    }
  }

  Readiness {
    is_ready: held_by_piers.is_empty() and held_by_pairs.is_empty(),
    earliest_date,
    held_by_piers,
    held_by_pairs,
  }
}
