// Draws a site's history, and enters it into the server. Periods and tolerances are small, so that
// ties are common, and a month has time for piers to qualify and to be held back again.
import json
import random { Rng }
import server/db { Db }
import server/test_db
import ./model { Correction, Diary, Load, Pier, Reading, Rules, SignOff }
import ./site { Site, today }

pub const first_day = 73
const registered = [5_000_000, 4_000_000]

pub fn draw(seed: u64) -> Diary {
  var rng = random.new(seed), corrections = List<Correction>()
  for reference in 1..=registered.size {
    for day in rng.sample(range_days(), 3) {
      moved = rng.between(-9, 9)
      corrections.push(Correction { reference, day, moved, stands: rng.chance(0.7) })
    }
  }

  rules = draw_rules(edit rng)

  // Ids aren't in order of chainage.
  var piers = [1, 2, 3, 4].map(id => draw_pier(edit rng, id, corrections))
  rng.shuffle(edit piers)
  stretches = [(0, 0), (1, 1), (3, 3), (2, 1), (rng.below(4), rng.below(4))]
  var diary = Diary { rules, piers, corrections, stretches: copy stretches[..] }
  for _ in 0..8 { diary.sign_offs.push(draw_sign_off(edit rng, diary)) }
  draw_flags(edit rng, edit diary)
  diary
}

// Some readings were worked out from the corrections of the time, which needn't be today's.
fn draw_flags(edit rng: Rng, edit diary: Diary) {
  for edit each in diary.corrections { each.stood = rng.chance(0.6) }
  for edit pier in diary.piers {
    for edit each in pier.readings {
      if rng.chance(0.5) { continue }
      each.already_corrected = true
      each.height += model.known_to_have_moved(diary.corrections, each.reference, each.day)
    }
  }
}

fn draw_rules(edit rng: Rng) -> Rules {
  Rules {
    waiting_days: rng.between(2, 8),
    max_gap_days: rng.between(2, 6),
    window_days: rng.between(1, 5),
    max_movement: rng.between(0, 8),
    max_difference: rng.between(0, 4),
  }
}

// It was signed under other criteria, and perhaps on entries or piers that have changed since.
fn draw_sign_off(edit rng: Rng, diary: Diary) -> SignOff {
  (stretch_id, rules) = (rng.between(1, diary.stretches.size), draw_rules(edit rng))
  tries = rng.sample(range_days(), 3).map(day => diary.proposed(stretch_id, day, rules))
  var signed =
    copy (tries.first_where(each => diary.lapses(each, each.day).is_empty()) else tries[0])
  if rng.chance(0.1) { signed.waiting_days[rng.between(1, 5)] = rng.between(1, 12) }
  if rng.chance(0.1) { _ = signed.waiting_days.swap_remove(rng.between(1, 4)) }
  signed.is_withdrawn = rng.chance(0.1)
  signed
}

fn range_days() -> List<Int> { List.filled_by(today + 1 - first_day, i => first_day + i) }

fn draw_pier(edit rng: Rng, id: Int, corrections: [Correction]) -> Pier {
  var readings = List<Reading>(), marker = 0, sunk = 0
  (diligence, unrest) = ([0.35, 0.6, 0.9][rng.below(3)], [0.0, 0.1, 0.3][rng.below(3)])
  for day in range_days() {
    if rng.chance(unrest) { sunk += rng.between(-3, 7) }
    if not rng.chance(diligence) { continue }

    // A marker may be replaced, with or without a last reading of the old one.
    was = marker
    if marker < 3 and rng.chance(0.12) { marker += 1 }
    for read in (if rng.chance(0.5) { was } else { marker })..=marker {
      reference = rng.between(1, registered.size)
      height = 5_100_000 + 7000 * read - sunk - model.reference_moved(corrections, reference, day)
      reading = Reading { marker: read, reference, day, height, stands: true }
      is_wrong = rng.chance(0.1)
      if is_wrong {
        readings.push(Reading { ..reading, height: height + 500, stands: false })
      }

      if not is_wrong or rng.chance(0.5) { readings.push(reading) }
    }
  }

  var loads = List<Load>()
  if rng.chance(0.9) {
    loads.push(Load { day: first_day + rng.between(-2, 2), stands: true })
  }

  for day in rng.sample(range_days(), Size(rng.below(3))) {
    loads.push(Load { day, stands: rng.chance(0.5) })
  }

  rng.shuffle(edit readings)
  rng.shuffle(edit loads)
  waiting_days = if rng.chance(0.3) { rng.between(1, 12) } else { none }
  Pier { id, waiting_days, readings, loads }
}

pub fn enter(diary: Diary) -> Site {
  crew = Site()
  expect crew.engineer.patch("/viaducts/1", "\{\"criteria\":{json.encode(diary.rules)}}").status()
    == 200
  expect crew.add_reference("BM2", registered[1]) == 2
  var to_withdraw = List<Int>()
  for each in diary.corrections.filter(each => each.stood or not each.stands) {
    id = enter_correction(crew, each)
    if not each.stood {
      expect crew.withdraw(:correction, id).status() == 204
    } else if not each.stands {
      to_withdraw.push(id)
    }
  }

  for id in 1..=diary.piers.size {
    position = diary.piers.find_where(pier => pier.id == id) else panic("ids count from 1")
    expect crew.add_pier("P{id}", position * 32_700) == id
    enter_pier(crew, diary.piers[position])
  }

  for id in to_withdraw {
    expect crew.withdraw(:correction, id, confirmed: true).status() == 204
  }

  for each in diary.corrections.filter(each => each.stands and not each.stood) {
    _ = enter_correction(crew, each)
  }

  for i, (from, to) in diary.stretches {
    expect crew.add_stretch("S{i + 1}", diary.piers[from].id, diary.piers[to].id).status() == 201
  }

  for i, signed in diary.sign_offs {
    insert_sign_off(signed)
    if signed.is_withdrawn { expect crew.withdraw(:sign_off, i + 1).status() == 204 }
  }

  // A pier of another viaduct is nobody's neighbor, whatever its chainage.
  _ = crew.on_new_viaduct("South").add_pier("Q", 40_000)
  crew
}

fn enter_correction(crew: Site, correction: Correction) -> Int {
  Correction { reference, day, moved, .. } = correction
  crew.correct(reference, site.day(day), registered[reference - 1] + moved, confirmed: true)
    .int_at("id")
}

// A reading that's withdrawn goes in first, and is withdrawn at once, so that its day is left free.
fn enter_pier(crew: Site, pier: Pier) {
  if pier.waiting_days is some(days) {
    expect crew.engineer.patch("/piers/{pier.id}", "\{\"waiting_days\":{days}}").status() == 200
  }

  markers = ["A", "B", "C", "D"].map(name => crew.add_marker(pier.id, name))
  for each in pier.readings.sorted_by(each => each.stands) {
    flag = if each.already_corrected { true } else { none }
    id = crew.read(markers[each.marker], site.day(each.day), each.height, each.reference, flag)
      .int_at("id")
    if not each.stands { expect crew.withdraw(:reading, id).status() == 204 }
  }

  for each in pier.loads {
    id = crew.load(pier.id, site.day(each.day), confirmed: true).int_at("id")
    if not each.stands { expect crew.withdraw(:load, id).status() == 204 }
  }
}

// The route would refuse most of these, since they've lapsed by today.
fn insert_sign_off(signed: SignOff) {
  Rules { waiting_days, max_gap_days, window_days, max_movement, max_difference } = signed.rules
  with db.Pool = db.new_pool(), Db = test_db.of_scene() {
    _ = db.execute(db.unchecked("""
      insert into sign_off
        (stretch_id, day, note, report, recorded_by, pier_ids, pier_waiting_days,
          waiting_days, max_gap_days, window_days, max_movement, max_difference)
      values
        ({signed.stretch_id}, {site.day(signed.day)}, 'drawn', 'null', 2,
          {signed.waiting_days.keys()}::bigint[], {signed.waiting_days.values()}::bigint[],
          {waiting_days}, {max_gap_days}, {window_days}, {max_movement}, {max_difference})
      """))
  }
}
