import keys { KeyChecks }
import tasks
import server/scenarios
import ./site { EntryKind, Site, day, is_refused, still_site, with_server }

with scenarios, Keys, KeyChecks = site.test_keys()

// There's one entry of each kind, and a spare of everything that one refers to.
fn site_with_entries() -> Site {
  crew = Site()
  (pier, spare) = (crew.add_pier("P1", 0), crew.add_pier("P2", 32_700))
  (_, _, _) = (crew.add_marker(pier, "A"), crew.add_marker(pier, "B"), crew.add_marker(spare, "A"))
  _ = crew.add_reference("BM2", 4_000_000)
  expect crew.read(1, day(100), 5_100_000).status() == 201
  expect crew.load(pier, day(100)).status() == 201
  expect crew.correct(1, day(100), 4_999_000).status() == 201
  crew
}

test "the database lets no column of an entry change, even as it's withdrawn" {
  with_server(() => {
    _ = site_with_entries()
    withdrawn: Sql = "withdrawn_by = 1, withdrawn_at = now(), withdrawn_because = 'a slip'"
    shared: List<Sql> = ["id = 9", "day = day - 1", "recorded_by = 1", "recorded_at = 'epoch'"]
    of_reading: List<Sql> = [
      "height = 0",
      "already_corrected = true",
      "allowed_for = 1",
      "reference_id = 2",
      "marker_id = 2",
      "pier_id = 2, marker_id = 3",
    ]
    of_load: List<Sql> = ["pier_id = 2", "stage = 'deck cast'"]
    of_correction: List<Sql> = ["height = 0", "reference_id = 2"]
    for change in shared + of_reading {
      expect is_refused("update reading set {withdrawn}, {change}")
    }

    for change in shared + of_load {
      expect is_refused("update pier_load set {withdrawn}, {change}")
    }

    for change in shared + of_correction {
      expect is_refused("update correction set {withdrawn}, {change}")
    }

    // Every reading from a reference point is corrected against this.
    expect is_refused("update reference_point set height = 0")
  })
}

test "a withdrawn entry can't be brought back or deleted" {
  with_server(() => {
    crew = site_with_entries()
    for kind in [EntryKind.reading, :load, :correction] {
      expect crew.withdraw(kind, 1).status() == 204
    }

    restored: Sql = "withdrawn_by = null, withdrawn_at = null, withdrawn_because = null"
    expect is_refused("update reading set {restored}") and is_refused("delete from reading")
    expect is_refused("update pier_load set {restored}") and is_refused("delete from pier_load")
    expect is_refused("update correction set {restored}") and is_refused("delete from correction")
  })
}

test "a reading, a load or a sign-off is withdrawn once, with a reason and nothing else" {
  with_server(() => {
    crew = still_site(piers: 1, until: 100)
    expect crew.sign_off(1, day(100)).status() == 201
    for (kind, id) in [(EntryKind.reading, 11), (EntryKind.load, 1), (EntryKind.sign_off, 1)] {
      expect crew.withdraw(kind, id, confirmed: true).status() == 400
      expect crew.withdraw(kind, id).status() == 204
      expect crew.withdraw(kind, id).text_at("code") == "already_withdrawn"
    }
  })
}

test "of three withdrawals that arrive at once, just one is saved, with its own reason" {
  with_server(() => {
    crew = site_with_entries()
    statuses = tasks.map_index(3, i => { crew.withdraw(:reading, 1, "reason {i}").status() })

    expect statuses.sorted() == [204, 409, 409]
    expect crew.surveyor.get("/piers/1/readings").text_at("items.0.entry.withdrawn_because")
      == "reason {statuses.find(204) else panic("one was saved")}"
  })
}
