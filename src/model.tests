// A slow, plain model of the reports, written from README.md and NOTES.md. It shares no code with
// the service, and has to stay that way. Its days are numbered as `site.day` takes them.
import json { Json }
import time { Date }
import ./site { today }

// ## What was entered

pub data Rules is Json {
  waiting_days: Int,
  max_gap_days: Int,
  window_days: Int,
  max_movement: Int,
  max_difference: Int,
}

// `moved` is how far the reference point is above its registered height. `stood` is true if the
// correction stood when the readings were entered.
pub data Correction { reference: Int, day: Int, moved: Int, stands: Bool, stood: Bool = false }

pub data Reading {
  marker: Int,
  reference: Int,
  day: Int,
  height: Int,
  stands: Bool,
  already_corrected: Bool = false,
}

pub data Load { day: Int, stands: Bool }
pub data Pier { id: Int, waiting_days: Int?, readings: List<Reading>, loads: List<Load> }

// `waiting_days` has the period of each pier that was signed for, by its id.
pub data SignOff {
  stretch_id: Int,
  day: Int,
  rules: Rules,
  waiting_days: Map<Int, Int>,
  is_withdrawn: Bool = false,
}

// `piers` is in order of chainage, and a stretch is the positions of its ends there.
pub data Diary {
  rules: Rules,
  piers: List<Pier>,
  corrections: List<Correction>,
  stretches: List<(Int, Int)>,
  sign_offs: List<SignOff> = [],
}

// ## What's reported

pub data PierLine is Json {
  pier_id: Int,
  name: Text,
  qualifies: Bool,
  holds: List<Text>,
  earliest_date: Date,
  waiting_days: Int,
  loaded_on: Date?,
  observed_since: Date?,
  last_read_on: Date?,
  settlement: Int?,
  recent_movement: Int?,
}

pub data PairLine is Json {
  pier_ids: [Int; 2],
  names: [Text; 2],
  verdict: Text,
  earliest_date: Date,
  compared_from: Date?,
  compared_to: Date?,
  difference: Int?,
}

pub data StretchLine is Json {
  stretch_id: Int,
  name: Text,
  is_ready: Bool,
  earliest_date: Date,
  held_by_piers: List<Int>,
  held_by_pairs: List<[Int; 2]>,
  sign_off: SignOffLine? = none,
}

pub data LapseLine is Json { reason: Text, pier_ids: List<Int> }
pub data SignOffLine is Json { id: Int, day: Date, status: Text, lapses: List<LapseLine> }

pub data Report { piers: List<PierLine>, pairs: List<PairLine>, stretches: List<StretchLine> }

pub fn Diary.report(self, on: Int) -> Report {
  records = @piers.map(pier => @visits(pier, on))
  piers = List.filled_by(@piers.size, i => pier_line(@piers[i], records[i], @rules, on))
  var pairs = List<PairLine>(), stretches = List<StretchLine>()
  for i in 1..piers.size {
    pair = Pair { first: records[i - 1], second: records[i], rules: @rules }
    pairs.push(pair.line(piers[i - 1], piers[i], on))
  }

  for i, (from, to) in @stretches {
    line = stretch_line(i + 1, piers[min(from, to)..max(from, to) + 1], pairs)
    last = @sign_offs.find_last_where(each => each.stretch_id == i + 1 and each.day <= on)
    stretches.push(StretchLine { ..line, sign_off: last.map(at => @sign_off_line(at + 1, on)) })
  }

  Report { piers, pairs, stretches }
}

// ## A pier's record

// A day on which a pier was read. It's blind if no marker was read on the last such day too.
pub data Visit { day: Int, sunk: Int, is_blind: Bool }

pub fn reference_moved(corrections: [Correction], reference: Int, day: Int) -> Int {
  corrections
      .filter(each => each.stands and each.reference == reference and each.day <= day)
      .max_by(each => each.day)?.moved
    else 0
}

// Returns what a surveyor would have been told of that, when the readings were entered.
pub fn known_to_have_moved(corrections: [Correction], reference: Int, day: Int) -> Int {
  as_then = corrections.map(each => Correction { ..each, stands: each.stood })
  reference_moved(as_then, reference, day)
}

pub fn Diary.height(self, reading: Reading) -> Int {
  Reading { reference, day, height, already_corrected, .. } = reading
  assumed = if already_corrected { known_to_have_moved(@corrections, reference, day) } else { 0 }
  height + reference_moved(@corrections, reference, day) - assumed
}

// A pier has sunk by the total of what each of its markers has.
pub fn Diary.visits(self, pier: Pier, on: Int) -> List<Visit> {
  var visits = List<Visit>(), last_markers = List<Int>()
  var first_heights = Map<Int, Int>(), sunk = Map<Int, Int>()
  standing = pier.readings.filter(each => each.stands and each.day <= on)
  for day in Set.of(standing.map(each => each.day)).keys().sorted() {
    readings = standing.filter(each => each.day == day)
    for reading in readings {
      first_height = first_heights.get_or_insert(reading.marker, @height(reading))
      sunk[reading.marker] = first_height - @height(reading)
    }

    is_blind = not visits.is_empty() and not readings.any(each => last_markers.has(each.marker))
    visits.push(Visit { day, sunk: sunk.values().sum(), is_blind })
    last_markers = readings.map(each => each.marker)
  }

  visits
}

// Adds a visit on `day` that finds no movement, unless there's one already.
fn read_again(visits: [Visit], day: Int) -> List<Visit> {
  if visits.last()?.day == day { return copy visits }
  visits + [Visit { day, sunk: visits.last()?.sunk else 0, is_blind: false }]
}

fn window(visits: [Visit], rules: Rules) -> List<Visit> {
  last = visits.last() else return []
  start = visits.last_where(visit => visit.day <= last.day - rules.window_days) else visits[0]
  visits.filter(visit => visit.day >= start.day)
}

fn spread(visits: [Visit]) -> Int? {
  amounts = visits.map(visit => visit.sunk)
  (try amounts.max()) - (try amounts.min())
}

// ## Piers

// Returns what holds a pier back, and when its observation period began.
fn holds_of(visits: [Visit], load: Int?, rules: Rules, on: Int) -> (List<Text>, Int?) {
  loaded_on = load else return (["no_load_recorded"], none)
  loaded = visits.filter(visit => visit.day >= loaded_on)
  last = loaded.last() else return (["not_read_since_load"], none)
  if on - last.day > rules.max_gap_days { return (["readings_overdue"], none) }

  var since = loaded[0].day, holds = List<Text>()
  for i in 1..loaded.size {
    if loaded[i].day - loaded[i - 1].day > rules.max_gap_days { since = loaded[i].day }
  }

  if last.day - since < rules.waiting_days or last.day - since < rules.window_days {
    holds.push(if since == loaded[0].day { "waiting_since_load" } else { "waiting_since_gap" })
  }

  recent = window(visits, rules)
  if recent[1..].any(visit => visit.is_blind) { holds.push("blind_join") }
  if spread(recent) is some(moved) and moved > rules.max_movement { holds.push("still_moving") }
  (holds, since)
}

fn pier_line(pier: Pier, visits: [Visit], usual: Rules, on: Int) -> PierLine {
  rules = Rules { ..usual, waiting_days: pier.waiting_days else usual.waiting_days }
  load = pier.loads.filter(each => each.stands and each.day <= on).map(each => each.day).max()
  (holds, since) = holds_of(visits, load, rules, on)

  // The earliest date is found by living through the best case.
  var earliest = on, future = read_again(visits, on)
  while not holds_of(future, load else on, rules, earliest).0.is_empty() {
    earliest += 1
    future = read_again(future, earliest)
  }

  PierLine {
    pier_id: pier.id,
    name: "P{pier.id}",
    qualifies: holds.is_empty(),
    holds,
    earliest_date: site.day(earliest),
    waiting_days: rules.waiting_days,
    loaded_on: load.map(day => site.day(day)),
    observed_since: since.map(day => site.day(day)),
    last_read_on: visits.last().map(visit => site.day(visit.day)),
    settlement: visits.last()?.sunk,
    recent_movement: spread(window(visits, rules)),
  }
}

// ## Neighbors

data Pair { first: List<Visit>, second: List<Visit>, rules: Rules }

// True if the record covers all of `from..=to`, with no long gap or blind join in that time.
fn covers(visits: [Visit], from: Int, to: Int, rules: Rules) -> Bool {
  start = visits.find_last_where(visit => visit.day <= from) else return false
  end = visits.find_where(visit => visit.day >= to) else return false
  every i in start + 1..=end {
    not visits[i].is_blind and visits[i].day - visits[i - 1].day <= rules.max_gap_days
  }
}

fn Pair.covers(self, from: Int, to: Int) -> Bool {
  covers(@first, from, to, @rules) and covers(@second, from, to, @rules)
}

// True if neither pier lost a marker in that time, though there may be a long gap.
fn Pair.is_measured(self, from: Int, to: Int) -> Bool {
  not (@first + @second).any(visit => visit.is_blind and from < visit.day <= to)
}

fn sunk_on(visits: [Visit], day: Int) -> Int {
  before = visits.last_where(visit => visit.day <= day) else panic("the record covers the day")
  after = visits.first_where(visit => visit.day > day) else return before.sunk
  before.sunk + (after.sunk - before.sunk) * (day - before.day) / (after.day - before.day)
}

fn Pair.days(self) -> List<Int> {
  Set.of((@first + @second).map(visit => visit.day)).keys().sorted()
}

fn Pair.apart(self) -> List<Visit> {
  @days().filter(day => @covers(day, day)).map(day => {
    Visit { day, sunk: sunk_on(@first, day) - sunk_on(@second, day), is_blind: false }
  })
}

fn is_within(apart: [Visit], from: Int, to: Int, rules: Rules) -> Bool {
  (spread(apart.filter(each => from <= each.day <= to)) else 0) <= rules.max_difference
}

fn Pair.line(self, first: PierLine, second: PierLine, on: Int) -> PairLine {
  apart = @apart()
  days = apart.map(each => each.day)

  // Every day's window is tried, and every span that both records cover.
  var last_steady: Int? = none, last_uneven: Int? = none, uneven_window = List<Visit>()
  for to in days {
    measured = window(apart.filter(each => each.day <= to and @is_measured(each.day, to)), @rules)
    if spread(measured) is some(moved) and moved > @rules.max_difference {
      last_uneven = to
      uneven_window = measured
    }

    for from in days.filter(day => to - day >= @rules.window_days) {
      if @covers(from, to) and is_within(apart, from, to, @rules) { last_steady = to }
    }
  }

  is_uneven = last_uneven is some(day) and not (last_steady is some(steady) and steady >= day)
  latest = days.last().map(day => if @is_unbroken_since(day) { day } else { none }) else none
  is_even = latest is some(day) and last_steady == day and on - day <= @rules.max_gap_days
  shown = match latest {
    _ if is_uneven => uneven_window
    some(to) => window(apart.filter(each => each.day <= to and @covers(each.day, to)), @rules)
    none => []
  }

  verdict = if is_uneven {
    "uneven"
  } else if is_left_behind(@first, @second, @rules, on)
      or is_left_behind(@second, @first, @rules, on) {
    "needs_reading"
  } else if is_even {
    "even"
  } else {
    "unknown"
  }

  PairLine {
    pier_ids: [first.pier_id, second.pier_id],
    names: [first.name, second.name],
    verdict,
    earliest_date: site.day(@earliest(apart, is_uneven, on)),
    compared_from: shown.first().map(each => site.day(each.day)),
    compared_to: shown.last().map(each => site.day(each.day)),
    difference: spread(shown),
  }
}

fn is_left_behind(own: [Visit], other: [Visit], rules: Rules, on: Int) -> Bool {
  day = own.last()?.day else return false
  if on - day > rules.max_gap_days or other.all(visit => visit.day <= day) { return false }
  not is_within(other, last_read(other, day) else other[0].day, on, rules)
}

fn Pair.is_unbroken_since(self, day: Int) -> Bool {
  [@first, @second].all(visits => covers(visits, day, visits[visits.size - 1].day, @rules))
}

// Returns the first day by which there could be a window that nothing in `apart` rules out. To make
// the piers even it has to reach `on`, but any new one would stop them being uneven.
fn Pair.earliest(self, apart: [Visit], is_uneven: Bool, on: Int) -> Int {
  next = Pair { first: read_again(@first, on), second: read_again(@second, on), rules: @rules }
  starts = next.days().filter(from => is_within(apart, from, on, @rules))
  ends = next.days().filter(to => apart.all(each => each.day < to))
  could_have_settled = any from in starts {
    ends.any(to => to - from >= @rules.window_days and next.covers(from, to))
  }

  if is_uneven and could_have_settled { return on }
  start = starts.first_where(from => next.covers(from, on)) else panic("`on` is such a day")
  max(on, start + @rules.window_days)
}

// ## Stretches

fn stretch_line(id: Int, piers: [PierLine], all_pairs: [PairLine]) -> StretchLine {
  pairs = all_pairs.filter(pair => {
    inside = piers.count(pier => pair.pier_ids.has(pier.pier_id))
    inside == 2 or (inside == 1 and pair.verdict == "uneven")
  })

  holding = all_pairs.filter(pair => {
    touches = piers.any(pier => pair.pier_ids.has(pier.pier_id))
    (pairs.has(pair) and pair.verdict != "even") or (touches and pair.verdict == "needs_reading")
  })

  dates = piers.map(pier => pier.earliest_date) + pairs.map(pair => pair.earliest_date)
  StretchLine {
    stretch_id: id,
    name: "S{id}",
    is_ready: piers.all(pier => pier.qualifies) and holding.is_empty(),
    earliest_date: dates.max() else panic("a stretch has a pier"),
    held_by_piers: piers.filter(pier => not pier.qualifies).map(pier => pier.pier_id),
    held_by_pairs: holding.map(pair => pair.pier_ids),
  }
}

// ## Sign-offs

pub fn Diary.piers_of(self, stretch_id: Int) -> [Pier] {
  (from, to) = @stretches[stretch_id - 1]
  @piers[min(from, to)..max(from, to) + 1]
}

// Returns what an engineer would sign, if these were the viaduct's rules.
pub fn Diary.proposed(self, stretch_id: Int, day: Int, rules: Rules) -> SignOff {
  waiting_days =
    Map.of(@piers_of(stretch_id), pier => (pier.id, pier.waiting_days else rules.waiting_days))
  SignOff { stretch_id, day, rules, waiting_days }
}

// Returns the code with which a signing is refused today, if it is.
pub fn Diary.refusal(self, stretch_id: Int, day: Int) -> Text? {
  if not @report(day).stretches[stretch_id - 1].is_ready { return "not_ready" }
  if not @lapses(@proposed(stretch_id, day, @rules), today).is_empty() { return "would_lapse" }
  if not @report(today).stretches[stretch_id - 1].is_ready { return "not_ready_today" }
  none
}

pub fn Diary.sign_off_line(self, id: Int, on: Int) -> SignOffLine {
  signed = @sign_offs[id - 1]
  day = site.day(signed.day)
  if signed.is_withdrawn {
    return SignOffLine { id, day, status: "withdrawn", lapses: [] }
  }

  lapses = @lapses(signed, on)
  SignOffLine { id, day, status: if lapses.is_empty() { "stands" } else { "lapsed" }, lapses }
}

pub fn Diary.lapses(self, signed: SignOff, on: Int) -> List<LapseLine> {
  SignOff { stretch_id, day, rules, waiting_days, .. } = signed
  own = @piers_of(stretch_id)
  ids = own.map(pier => pier.id)
  changed = (ids + waiting_days.keys()).filter(id => ids.has(id) != waiting_days.has(id))
  if not changed.is_empty() {
    return [LapseLine { reason: "piers_changed", pier_ids: changed.sorted() }]
  }

  var as_signed = Diary { ..copy self, rules, sign_offs: [] }
  for edit pier in as_signed.piers { pier.waiting_days = waiting_days.get(pier.id) }
  basis = as_signed.report(day).stretches[stretch_id - 1]

  var named = List<(Str, Int)>()
  for id in basis.held_by_piers { named.push(("basis_changed", id)) }
  for pair in basis.held_by_pairs {
    for id in pair { named.push(("basis_changed", id)) }
  }

  for pier in own {
    if pier.loads.any(load => load.stands and day < load.day <= on) {
      named.push(("new_load", pier.id))
    }

    visits = @visits(pier, on)
    is_overdue = visits.last() is some(last) and on - last.day > rules.max_gap_days
    is_broken = any i in 1..visits.size {
      visits[i].day > day and not covers(visits, visits[i - 1].day, visits[i].day, rules)
    }

    if is_overdue or is_broken { named.push(("not_watched", pier.id)) }
    from = last_read(visits, day) else day
    if (spread(visits.filter(each => each.day >= from)) else 0) > rules.max_movement {
      named.push(("moved", pier.id))
    }
  }

  for i in 1..@piers.size {
    both = @piers[i - 1..i + 1]
    if not both.any(pier => ids.has(pier.id)) { continue }
    pair = Pair { first: @visits(both[0], on), second: @visits(both[1], on), rules }
    from = [pair.first, pair.second].filter_map(visits => last_read(visits, day)).min() else day
    if not is_within(pair.apart(), from, on, rules) {
      for pier in both { named.push(("uneven", pier.id)) }
    }
  }

  ["basis_changed", "new_load", "not_watched", "moved", "uneven"]
    .map(reason => {
      pier_ids = @piers.map(pier => pier.id).filter(id => named.has((reason, id))).sorted()
      LapseLine { reason, pier_ids }
    })
    .filter(lapse => not lapse.pier_ids.is_empty())
}

fn last_read(visits: [Visit], day: Int) -> Int? {
  visits.last_where(visit => visit.day <= day)?.day
}
