// Applies the rules on lapses to what's on record.
import time { Date }
import server/db { Tx }
import ./history
import ./lapses { Lapse, Review, Terms }
import ./piers { Pier }
import ./stretches { Stretch }

// `line` has all of the stretch's piers.
fn start_review(take terms: Terms, stretch: Stretch, line: [Pier], on: Date) -> Review {
  (first, last) = stretch.ends_in(line)
  Review(terms, line[first..last + 1].map(pier => pier.id.value), on.day_number())
}

// Returns why a sign-off of the stretch on these terms doesn't stand on a day.
pub fn lapses_on(edit tx: Tx, stretch: Stretch, take terms: Terms, on: Date) -> List<Lapse> {
  viaduct = piers.along(edit tx, stretch.viaduct_id)
  line = stretch.with_neighbors_in(viaduct)
  var review = start_review(terms, stretch, line, on)
  history.read_along(edit tx, line, on, (_, past) => review.add(past))
  review.lapses()
}
