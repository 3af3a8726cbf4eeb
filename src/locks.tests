// Holds up a scene's requests, by taking locks in its database.
import sql
import tasks
import server/db { Db }
import server/scenarios { Reply }
import server/test_db

pub fn hold(lock: Sql, span: Duration) {
  var database = test_db.of_scene()
  database.idle_transaction_timeout = none
  with db.Pool = db.new_pool(), Db = database {
    db.transaction_no_retry(tx => {
      _ = tx.execute_and_count(db.unchecked(lock))
      _ = tasks.sleep(span)
    })
  }
}

// Returns the status of a request that `lock` holds up for ten seconds. `meanwhile` is done within
// the first.
pub fn held_up(lock: Sql, request: concurrent fn() -> Reply, meanwhile: concurrent fn()) -> Int {
  started = Clock.now()
  (_, _, status) = tasks.all(
    () => hold(lock, 10s),
    () => {
      _ = tasks.sleep(600ms)
      meanwhile()
      expect Clock.now() - started < 1s
    },
    () => {
      _ = tasks.sleep(300ms)
      reply = request()
      expect Clock.now() - started >= 10s
      reply.status()
    },
  )

  status
}
