// Applies the rules on lapses to what's on record.
import error
import format
import json { Json }
import sql { Row }
import time { Date }
import server/db { Tx }
import ./access
import ./criteria { Criteria }
import ./history { History }
import ./lapses { Lapse, Review, Terms }
import ./piers { Pier }
import ./stretches { Stretch }
import ./units { Days }
import ./workload

pub type Status = stands | lapsed | withdrawn

pub data Standing { status: Status, lapses: List<Lapse> }
pub Standing is Json

pub fn Standing.of(take found: List<Lapse>) -> Standing {
  Standing { status: if found.is_empty() { :stands } else { :lapsed }, lapses: found }
}

fn Standing.withdrawn() -> Standing { Standing { status: :withdrawn, lapses: [] } }

// The columns of a sign-off that its status depends on.
data Signed is Row {
  id: Int,
  stretch_id: Int,
  day: Date,
  criteria: Criteria,
  pier_ids: List<Int>,
  pier_waiting_days: List<Days>,
  withdrawn_at: Moment?,
}

fn Signed.terms(self) -> Terms {
  var waiting_days = Map<Int, Days>()
  for i, pier_id in @pier_ids { waiting_days[pier_id] = @pier_waiting_days[i] }
  Terms { day: @day.day_number(), criteria: @criteria, waiting_days }
}

// Fails with 404 if there's no such sign-off, and with 400 if it's dated after `on`.
pub fn of_sign_off(edit tx: Tx, id: Int, on: Date) -> Standing {
  signed = error.found(tx.find<Signed>(access.sign_offs(), id))
  if on < signed.day {
    fail error.with_field(error.bad_request("can't be before the sign-off's day"), "on")
  }

  if signed.withdrawn_at is not none { return Standing.withdrawn() }
  stretch = stretches.find(edit tx, signed.stretch_id)
  Standing.of(lapses_on(edit tx, stretch, signed.terms(), on))
}

// `line` has all of the stretch's piers.
fn start_review(take terms: Terms, stretch: Stretch, line: [Pier], on: Date) -> Review {
  (first, last) = stretch.ends_in(line)
  Review(terms, line[first..last + 1].map(pier => pier.id.value), on.day_number())
}

// Returns why a sign-off of the stretch on these terms doesn't stand on a day.
pub fn lapses_on(edit tx: Tx, stretch: Stretch, take terms: Terms, on: Date) -> List<Lapse> {
  viaduct = piers.along(edit tx, stretch.viaduct_id)
  line = stretch.with_neighbors_in(viaduct)
  var review = start_review(terms, stretch, line, on)
  history.read_along(edit tx, line, on, (_, past) => review.add(past))
  review.lapses()
}

// ## In a report

pub data SignOffFinding is Json { id: Int, day: Date, standing: format.Flat<Standing> }

// One that was withdrawn has no review.
data Pending { id: Int, day: Date, review: Review? }

// The sign-offs that a report shows. They're all reviewed in its one pass along the piers, so no
// reading is fetched again, however the stretches overlap.
pub type Latest { by_stretch: Map<Int, Pending> }

// Finds the last that was entered for each of these stretches, of those dated on or before `on`.
pub fn latest(edit tx: Tx, wanted: [Stretch], line: [Pier], on: Date) -> Latest {
  ids = wanted.map(stretch => stretch.id.value)
  rows = tx.all<Signed>("""
    select distinct on (stretch_id) id, stretch_id, day, withdrawn_at, pier_ids, pier_waiting_days,
      waiting_days, max_gap_days, window_days, max_movement, max_difference
    from {access.sign_offs()} where stretch_id = any({ids}) and day <= {on}
    order by stretch_id, id desc
    """)

  var by_stretch = Map<Int, Pending>()
  for signed in rows {
    workload.give_way()
    stretch = wanted[ids.find(signed.stretch_id) else panic("only these were asked for")]
    review = if signed.withdrawn_at is none {
      start_review(signed.terms(), stretch, line, on)
    } else {
      none
    }

    by_stretch[signed.stretch_id] = Pending { id: signed.id, day: signed.day, review }
  }

  Latest { by_stretch }
}

// Call this with the history of each pier of the line, in order.
pub fn Latest.add(edit self, past: Frozen<History>) {
  for _, edit pending in @by_stretch {
    workload.give_way()
    if edit pending.review is some(review) { review.add(past) }
  }
}

pub fn Latest.of_stretch(self, stretch_id: Int) -> SignOffFinding? {
  pending = try @by_stretch.get(stretch_id)
  standing = pending.review.map(review => Standing.of(review.lapses())) else Standing.withdrawn()
  SignOffFinding { id: pending.id, day: pending.day, standing: format.Flat(standing) }
}
