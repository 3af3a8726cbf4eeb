import keys { KeyChecks }
import server/scenarios
import ./site { Site, march_1, with_server }

with scenarios, Keys, KeyChecks = site.test_keys()

fn settlements(crew: Site, pier: Int) -> List<Int> {
  reply = crew.engineer.get("/piers/{pier}/settlement")
  List.filled_by(Size(reply.int_at("points.size")), i => reply.int_at("points.{i}.settlement"))
}

test "readings are joined across a replaced marker, in whatever order they were entered" {
  with_server(() => {
    crew = Site()
    pier = crew.add_pier("P1", 0)
    (first, second) = (crew.add_marker(pier, "A"), crew.add_marker(pier, "B"))
    expect settlements(crew, pier) == []

    _ = crew.read(second, march_1(0), 5_149_995)
    _ = crew.read(second, march_1(-7), 5_150_000)
    _ = crew.read(first, march_1(-7), 5_099_980)
    _ = crew.read(first, march_1(-14), 5_100_000)
    expect settlements(crew, pier) == [0, 20, 20, 25]

    // Without the old marker's last reading, nobody knows what happened that week.
    _ = crew.surveyor.post("/readings/3/withdrawal", `{"reason":"wrong pier"}`)
    expect settlements(crew, pier) == [0, 0, 5]
    expect crew.engineer.get("/piers/{pier}/settlement").json_at("points.1.is_blind_join") == "true"
  })
}

test "a correction applies to its own reference point's readings, from its date" {
  with_server(() => {
    crew = Site()
    pier = crew.add_pier("P1", 0)
    (marker, other_reference) = (crew.add_marker(pier, "A"), crew.add_reference("BM2", 4_000_000))
    for days in [-3, -2, -1] { _ = crew.read(marker, march_1(days), 5_100_000) }
    _ = crew.read(marker, march_1(0), 5_099_990, reference: other_reference)

    // The reference point sank by 0.3 mm, so a pier that seemed still had sunk with it.
    _ = crew.correct(1, march_1(-2), 4_999_970)
    expect settlements(crew, pier) == [0, 30, 30, 10]
    expect crew.engineer.get("/piers/{pier}/settlement").int_at("points.1.corrected_height")
      == 5_099_970
    expect crew.engineer.get("/piers/{pier}/readings").int_at("items.1.height") == 5_100_000

    _ = crew.correct(1, march_1(-1), 4_999_960)
    expect settlements(crew, pier) == [0, 30, 40, 10]
    _ = crew.surveyor.post("/corrections/1/withdrawal", `{"reason":"wrong date"}`)
    expect settlements(crew, pier) == [0, 0, 40, 10]
  })
}
