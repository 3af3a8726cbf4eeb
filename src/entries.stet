// What the site's observations have in common. None is ever changed or deleted. One that's wrong is
// withdrawn, and stays on record. Until then it *stands*. A sign-off is withdrawn in the same way.
import error
import json { Json }
import sql { Row }
import server/db { Tx }
import ./units { Remark }

pub data Entry {
  recorded_by: Int,
  recorded_at: Moment,
  withdrawn_by: Int?,
  withdrawn_at: Moment?,
  withdrawn_because: Text?,
}

pub Entry is Json
pub Entry is Row

pub data Withdrawal is Json { reason: Remark }

pub fn withdraw<T: sql.Named>(
  edit tx: Tx,
  rows: sql.Writable<T, sql.Everyone>,
  id: Int,
  account_id: Int,
  withdrawal: Withdrawal,
) {
  entry = error.found(tx.one<Entry>("select * from {rows} where id = {id}"))
  if entry.withdrawn_at is not none {
    fail error.conflict("that was withdrawn already", code: "already_withdrawn")
  }

  tx.must_change("""
    update {rows}
    set withdrawn_by = {account_id}, withdrawn_at = now(), withdrawn_because = {withdrawal.reason}
    where id = {id}
    """)
}
