// Every route that saves is added by one of these, so that a request which was held up can't be
// saved with a token that was revoked meanwhile. They're otherwise the library's verbs.
//
// The token is checked first, since an admin may revoke their own. It's held last, so that a write
// that's stuck doesn't hold up a revocation.
import error
import json
import serving
import server/db { Tx }
import server/http { Input }
import server/marks
import server/repeats
import server/row_ids
import server/verbs { Outcome, Verbs }
import ./access { Identity, Writer }

pub inline fn change<W: Writer, A: record of Input, O: row_ids.Searchable + Outcome of db.Recorded>(
  edit router: http.Router<Identity>,
  route: verbs.Route<http.Writes, Identity, W, A, O>,
  save: pure fn(W, edit Tx, ..A) -> O fails error.Error | json.Error allowing marks.InTx,
  key: repeats.Use = :optional,
) {
  from save

  router.change<W, Tx, A, O>(route, key: key, f: (caller, tx, ..inputs) => {
    caller.who().check_token(edit tx)
    reply = save(caller, edit tx, ..inputs)
    caller.who().hold_token(edit tx)
    reply
  })
}

// `prepare` runs first, outside the transaction.
pub inline fn change_after<W: Writer, A: record of Input, P: Owned, O: row_ids.Searchable + Outcome of db.Recorded>(
  edit router: http.Router<Identity>,
  route: verbs.Route<http.Writes, Identity, W, A, O>,
  prepare: concurrent nonsaving fn(
    W,
    take http.CallKey,
    ..A,
  ) -> P fails error.Error | json.Error allowing serving.Traceless,
  save: pure fn(W, edit Tx, P) -> O fails error.Error | json.Error allowing marks.InTx,
) {
  from prepare, save

  router.change_after<W, Tx, A, P, O>(route, prepare, (caller, tx, prepared) => {
    caller.who().check_token(edit tx)
    reply = save(caller, edit tx, prepared)
    caller.who().hold_token(edit tx)
    reply
  })
}
