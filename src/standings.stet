// Applies the rules on lapses to what's on record.
import error
import json { Json }
import sql { Row }
import time { Date }
import server/db { Tx }
import ./access
import ./criteria { Criteria }
import ./history
import ./lapses { Lapse, Review, Terms }
import ./piers { Pier }
import ./stretches { Stretch }
import ./units { Days }

pub type Status = stands | lapsed | withdrawn

pub data Standing { status: Status, lapses: List<Lapse> }
pub Standing is Json

pub fn Standing.of(take found: List<Lapse>) -> Standing {
  Standing { status: if found.is_empty() { :stands } else { :lapsed }, lapses: found }
}

fn Standing.withdrawn() -> Standing { Standing { status: :withdrawn, lapses: [] } }

// The columns of a sign-off that its status depends on.
data Signed is Row {
  id: Int,
  stretch_id: Int,
  day: Date,
  criteria: Criteria,
  pier_ids: List<Int>,
  pier_waiting_days: List<Days>,
  withdrawn_at: Moment?,
}

fn Signed.terms(self) -> Terms {
  var waiting_days = Map<Int, Days>()
  for i, pier_id in @pier_ids { waiting_days[pier_id] = @pier_waiting_days[i] }
  Terms { day: @day.day_number(), criteria: @criteria, waiting_days }
}

// Fails with 404 if there's no such sign-off, and with 400 if it's dated after `on`.
pub fn of_sign_off(edit tx: Tx, id: Int, on: Date) -> Standing {
  signed = error.found(tx.find<Signed>(access.sign_offs(), id))
  if on < signed.day {
    fail error.with_field(error.bad_request("can't be before the sign-off's day"), "on")
  }

  if signed.withdrawn_at is not none { return Standing.withdrawn() }
  stretch = stretches.find(edit tx, signed.stretch_id)
  Standing.of(lapses_on(edit tx, stretch, signed.terms(), on))
}

// `line` has all of the stretch's piers.
fn start_review(take terms: Terms, stretch: Stretch, line: [Pier], on: Date) -> Review {
  (first, last) = stretch.ends_in(line)
  Review(terms, line[first..last + 1].map(pier => pier.id.value), on.day_number())
}

// Returns why a sign-off of the stretch on these terms doesn't stand on a day.
pub fn lapses_on(edit tx: Tx, stretch: Stretch, take terms: Terms, on: Date) -> List<Lapse> {
  viaduct = piers.along(edit tx, stretch.viaduct_id)
  line = stretch.with_neighbors_in(viaduct)
  var review = start_review(terms, stretch, line, on)
  history.read_along(edit tx, line, on, (_, past) => review.add(past))
  review.lapses()
}
