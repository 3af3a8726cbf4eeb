// A report on many piers takes seconds, so it has to leave room for the site's other requests.
import error
import tasks
import server/db { Tx }
import server/http
import server/marks
import server/slots

// A route with its own time limit may compute for all of it, and `cpu` only limits how long it goes
// without giving way. That's the most that's allowed, so that no slow step ends a report early. The
// usual memory is too little if hundreds of lapsed sign-offs each name thousands of piers.
pub const report_options = http.Options { time_limit: 2m, cpu: 1m, memory: 1 << 30 }

// This is as many as the library lets long snapshots have, of a server's 16 connections.
const max_long_reports = 4

// Runs `report` on a snapshot of the database. It waits for its turn before it takes a connection.
// A plain snapshot would be ended by 3 s of work between two statements.
pub fn in_turn<R>(report: marks.Snapshot<Tx, R>) -> R {
  var no_stream = ()
  slots.run_when_free("reports", () => max_long_reports, 1m, () => {
    db.long_snapshot(edit no_stream, (tx, _) => report(edit tx))
  }) else fail error.unavailable("too many reports were ahead of this one")
}

// Call this between the steps of a report. It fails once the caller has left, or the time is up.
pub fn give_way() {
  if not tasks.yield_now() { fail error.unavailable("the report was given up") }
}
