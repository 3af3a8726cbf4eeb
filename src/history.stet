// Reads what stands on record about some piers, up to and including a day.
import error
import sql { Row }
import time { Date, DayNumber }
import server/db { Tx }
import ./access
import ./corrections
import ./piers { Pier }
import ./references
import ./settlement { Level, Point }
import ./units { Height, Shift }
import ./workload

// A pier's joined record, and the days of its loads.
pub data History { pier_id: Int, points: List<Point>, loads: List<DayNumber> }

// Returns the day of the pier's latest load on or before `day`.
pub fn History.loaded_by(self, day: DayNumber) -> DayNumber? {
  claim result == latest_load(@loads, day)

  @loads.filter(load => load <= day).max()
}

pub spec fn latest_load(loads: [DayNumber], day: Int) -> DayNumber? {
  claim (result is none) == every load in loads { load > day }
  claim if result is some(latest) {
    latest <= day and loads.has(latest) and every load in loads { load <= latest or load > day }
  }

  last = loads.last() else return none
  before = latest_load(loads[..loads.size - 1], day)
  if last > day or (before is some(other) and other > last) { before } else { last }
}

// Piers are read this many at a time, so a long viaduct's readings needn't all fit in memory.
const batch_size = 50

// Calls `visit` with each of these piers in turn, and its history.
pub fn read_along(
  edit tx: Tx,
  line: [Pier],
  until: Date,
  visit: fn(Pier, Frozen<History>) fails error.Error,
) {
  for batch in line.chunks(batch_size) {
    ids = batch.map(pier => pier.id.value)

    // One pier's report has a plain snapshot, which may end if it works between its statements. So
    // the levels come last.
    (loaded, heights) = (loads(edit tx, ids, until), levels(edit tx, ids, until))
    for pier in batch {
      workload.give_way()
      pier_id = pier.id.value
      points = settlement.join(heights.get(pier_id) else [])
      visit(pier, Frozen.of(History { pier_id, points, loads: loaded.get(pier_id) else [] }))
    }
  }
}

data ReadingRow is Row {
  pier_id: Int,
  marker_id: Int,
  reference_id: Int,
  day: Date,
  height: Height,
  allowed_for: Shift,
}

// Returns the corrected heights of each of these piers, in the order that `settlement.join` needs.
// A pier with no readings is left out.
pub fn levels(edit tx: Tx, pier_ids: [Int], until: Date) -> Map<Int, List<Level>> {
  readings = tx.all<ReadingRow>("""
    select pier_id, marker_id, reference_id, day, height, allowed_for from {access.readings()}
    where pier_id = any({pier_ids}) and day <= {until} and withdrawn_at is null
    order by pier_id, day, marker_id
    """)
  reference_ids = Set.of(readings.map(reading => reading.reference_id)).keys()
  timelines = references.timelines(edit tx, reference_ids)

  var by_pier = Map<Int, List<Level>>()
  for reading in readings {
    workload.give_way()
    day = reading.day.day_number()
    timeline = timelines.of(reading.reference_id)
    height = corrections.corrected(reading.height, reading.allowed_for, day, timeline)
    by_pier.get_or_insert(reading.pier_id, [])
      .push(Level { day, marker_id: reading.marker_id, height })
  }

  by_pier
}

data LoadRow is Row { pier_id: Int, day: Date }

// Returns the days of each pier's loads. A pier that has none is left out.
fn loads(edit tx: Tx, pier_ids: [Int], until: Date) -> Map<Int, List<DayNumber>> {
  rows = tx.all<LoadRow>("""
    select distinct pier_id, day from {access.loads()}
    where pier_id = any({pier_ids}) and day <= {until} and withdrawn_at is null
    """)

  var by_pier = Map<Int, List<DayNumber>>()
  for row in rows {
    by_pier.get_or_insert(row.pier_id, []).push(row.day.day_number())
  }

  by_pier
}
