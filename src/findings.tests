// Sets the server's reports beside the model's, on drawn histories.
import keys { KeyChecks }
import server/scenarios
import ./diaries { first_day }
import ./lapses { Reason }
import ./model { Diary, PairLine, PierLine, Report, Rules, SignOffLine, StretchLine }
import ./site { Site, today, with_server }
import ./standings { Status }

with scenarios, Keys, KeyChecks = site.test_keys()

data ViaductReply is Json {
  on: Date,
  criteria: Rules,
  stretches: List<StretchLine>,
  uneven_neighbors: List<PairLine>,
  piers: List<PierLine>,
}

data StretchReply is Json {
  on: Date,
  criteria: Rules,
  stretch: StretchLine,
  neighbors: List<PairLine>,
  piers: List<PierLine>,
}

data PierReply is Json { on: Date, criteria: Rules, pier: PierLine }

// Today's report is asked for with no `on`.
fn fetch<T: Json + Owned>(crew: Site, subject: Str, on: Int) -> T {
  query = if on == today { "" } else { "?on={site.day(on)}" }
  json.decode_strict<T>(crew.engineer.get("/{subject}/report{query}").body)
}

// Checks the viaduct's report, and those of one stretch and one pier, which take turns by the day.
fn check_reports(crew: Site, diary: Diary, on: Int) -> ViaductReply {
  Report { piers, pairs, stretches } = diary.report(on)
  (date, criteria) = (site.day(on), diary.rules)
  whole = fetch<ViaductReply>(crew, "viaducts/1", on)
  expect whole.on == date and whole.criteria == criteria
  expect whole.piers == piers
  expect whole.uneven_neighbors == pairs.filter(pair => pair.verdict == "uneven")
  expect whole.stretches == stretches

  turn = on.floor_mod(stretches.size)
  (from, to) = diary.stretches[turn]
  own = piers[min(from, to)..max(from, to) + 1]
  neighbors = pairs.filter(pair => own.any(pier => pair.pier_ids.has(pier.pier_id)))
  expect fetch<StretchReply>(crew, "stretches/{turn + 1}", on)
    == StretchReply { on: date, criteria, stretch: stretches[turn], neighbors, piers: own }

  pier = piers[on.floor_mod(piers.size)]
  expect fetch<PierReply>(crew, "piers/{pier.pier_id}", on)
    == PierReply { on: date, criteria, pier }
  whole
}

fn check_settlement(crew: Site, diary: Diary, pier: model.Pier) {
  reply = crew.engineer.get("/piers/{pier.id}/settlement")
  readings = pier.readings.filter(each => each.stands).sorted_by(each => (each.day, each.marker))
  visits = diary.visits(pier, today)
  expect reply.int_at("points.size") == readings.size
  for i, reading in readings {
    visit = visits.first_where(each => each.day == reading.day) else panic("it was read that day")
    is_blind = visit.is_blind and readings[i - 1].day != reading.day
    expect reply.text_at("points.{i}.day") == "{site.day(reading.day)}"
    expect reply.int_at("points.{i}.corrected_height") == diary.height(reading)
    expect reply.int_at("points.{i}.settlement") == visit.sunk
    expect reply.json_at("points.{i}.is_blind_join") == "{is_blind}"
  }
}

// Whatever the model says, a sign-off that has lapsed doesn't stand on any later day.
fn check_sign_off(crew: Site, diary: Diary, id: Int) {
  var has_lapsed = false
  for on in diary.sign_offs[id - 1].day..=today {
    found = json.decode<SignOffLine>(crew.engineer.get("/sign-offs/{id}?on={site.day(on)}").body)
    expect found == diary.sign_off_line(id, on)
    expect not (has_lapsed and found.status == "stands")
    has_lapsed = found.status == "lapsed"
  }
}

fn check_signing(crew: Site, diary: Diary, stretch_id: Int, day: Int) {
  reply = crew.sign_off(stretch_id, site.day(day))
  if reply.status() == 201 {
    // Whatever the model says, no go-ahead is given that today's report would withhold.
    expect fetch<StretchReply>(crew, "stretches/{stretch_id}", today).stretch.is_ready
    expect crew.engineer.get("/sign-offs/{reply.int_at("id")}").text_at("status") == "stands"
  }

  match diary.refusal(stretch_id, day) {
    some(code) => {
      expect reply.status() == 409 and reply.text_at("code") == code
    }
    none => { expect reply.status() == 201 }
  }
}

fn check_history(seed: u64) {
  with_server(() => {
    diary = diaries.draw(seed)
    crew = diaries.enter(diary)
    for pier in diary.piers { check_settlement(crew, diary, pier) }

    var earlier = List<ViaductReply>()
    for on in first_day - 1..=today {
      report = check_reports(crew, diary, on)

      // Whatever the model says, no stretch is ready before a date that it was once given.
      for i, stretch in report.stretches {
        expect not stretch.is_ready
          or earlier.all(was => was.stretches[i].earliest_date <= report.on)
      }

      earlier.push(report)
    }

    for id in 1..=diary.sign_offs.size { check_sign_off(crew, diary, id) }
    for stretch_id in 1..=diary.stretches.size {
      for day in 95..=today { check_signing(crew, diary, stretch_id, day) }
    }
  })
}

test "every report on a drawn history is the model's" (seed: u64) {
  set_time_limit(10m)
  check_history(seed)
}

const chosen_seeds: [u64] = [1, 2, 3, 18]

test "every report on the chosen histories is the model's" {
  set_time_limit(2m)
  check_history(each(chosen_seeds))
}

// So a change to the drawing can't leave a rule untried.
test "the chosen histories have every hold, every verdict and every state of a stretch" {
  var seen = Set<Text>()
  for seed in chosen_seeds {
    diary = diaries.draw(seed)
    for on in first_day..=today {
      Report { piers, pairs, stretches } = diary.report(on)
      for pier in piers { seen.extend(pier.holds) }
      for pair in pairs { seen.add(pair.verdict) }
      for i, stretch in stretches {
        if stretch.is_ready and diary.stretches[i].0 != diary.stretches[i].1 { seen.add("ready") }
        if i < 3 and stretch.held_by_piers.is_empty() and not stretch.is_ready {
          seen.add("held from outside")
        }
      }
    }
  }

  expect Hold.all.all(hold => seen.has(hold.name))
  expect Verdict.all.all(verdict => seen.has(verdict.name))
  expect seen.has("ready") and seen.has("held from outside")
}

test "the chosen histories have every status of a sign-off, and every reason to lapse or refuse one" {
  var seen = Set<Text>()
  for seed in chosen_seeds {
    diary = diaries.draw(seed)
    for i, signed in diary.sign_offs {
      for on in signed.day..=today {
        line = diary.sign_off_line(i + 1, on)
        seen.add(line.status)
        seen.extend(line.lapses.map(lapse => lapse.reason))
      }
    }

    for stretch_id in 1..=diary.stretches.size {
      for day in [95, 98] {
        seen.add(diary.refusal(stretch_id, day) else "can be signed")
      }
    }
  }

  expect Status.all.all(status => seen.has(status.name)) and seen.has("can be signed")
  expect Reason.all.all(reason => seen.has(reason.name))
  expect ["not_ready", "would_lapse", "not_ready_today"].all(code => seen.has(code))
}

test "the chosen histories have flagged readings whose corrections were kept, added and withdrawn" {
  var seen = Set<(Bool, Bool)>()
  for seed in chosen_seeds {
    diary = diaries.draw(seed)
    for reading in diary.piers.flat_map(pier => copy pier.readings) {
      latest = diary.corrections
        .filter(each => each.reference == reading.reference and each.day <= reading.day)
        .max_by(each => each.day)
        .map(each => (each.stood, each.stands))
      if reading.stands and reading.already_corrected and latest is some(fate) { seen.add(fate) }
    }
  }

  expect seen.size == 4
}
