import keys { KeyChecks }
import server/scenarios
import ./locks { hold }
import ./site { day, still_site, with_server }

with scenarios, Keys, KeyChecks = site.test_keys()

test "every kind of report, and a signing, has two minutes" {
  with_server(() => {
    var crew = still_site(piers: 1, until: 100)
    expect crew.sign_off(1, day(100)).status() == 201
    crew.engineer = crew.engineer.with_header("idempotency-key", "one").with_timeout(3m)
    crew.manager = crew.manager.with_timeout(3m)
    paths = [
      "/viaducts/1/report",
      "/stretches/1/report",
      "/sign-offs/1",
      "/piers/1/report",
      "/piers/1/settlement",
    ]

    (span, expected) = each((118s, (200, 201)), (125s, (504, 503)))
    (_, statuses) = tasks.all(
      () => hold("lock reading", span),
      () => tasks.map_index(paths.size + 1, i => {
        _ = tasks.sleep(300ms)
        path = paths.get(i) else return crew.sign_off(1, day(90)).status()
        crew.manager.get(path).status()
      }),
    )

    expect statuses == paths.map(_ => expected.0) + [expected.1]
  })
}
