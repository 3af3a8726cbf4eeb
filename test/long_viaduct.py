#!/usr/bin/env python3
"""Runs the built server on a viaduct as long as the longest there is: 5,000 piers, each read weekly
for two years. Every marker is replaced and every reference point sinks, but the piers' true
movements are known, so the whole report is too. Set WEEKS to try a longer history."""
import concurrent.futures
import datetime
import time

from support.harness import CROWD, call, hire, locked, run_sql, running_server, timed
from support.viaducts import LongViaduct, OldViaduct

LAST_DAY = datetime.date(2024, 6, 1)


def check_report(viaduct, report):
    assert len(report["piers"]) == viaduct.PIERS
    for pier in report["piers"]:
        found = (pier["holds"], pier["earliest_date"], pier["settlement"])
        sank = 20 * (viaduct.WEEKS - 10)
        if pier["pier_id"] == viaduct.RELOADED:
            assert found == (["waiting_since_load"], viaduct.days_on(110), sank), pier
        elif pier["pier_id"] == viaduct.MISSED:
            assert found == (["waiting_since_gap"], viaduct.days_on(40), sank), pier
        elif pier["pier_id"] in viaduct.SINKING:
            assert found == ([], viaduct.days_on(0), sank + 15 * viaduct.WEEKS), pier
        else:
            assert found == ([], viaduct.days_on(0), sank), pier

    uneven = [(pair["pier_ids"], pair["difference"]) for pair in report["uneven_neighbors"]]
    assert uneven == [([49, 50], 60), ([50, 51], 60), ([2500, 2501], 60), ([2501, 2502], 60)], uneven
    held = {each["name"]: each["earliest_date"] for each in report["stretches"] if not each["is_ready"]}
    waits = {"S1": 7, "S13": 110, "S25": 7, "S26": 7, "S44": 40}
    assert held == {name: viaduct.days_on(days) for name, days in waits.items()}, held


def check_daily_corrections(token, surveyor):
    """A reading allows for the last of ten years' daily corrections."""
    viaduct = OldViaduct(
        token, piers=50, years=10, every=1, sinks=True, criteria=LongViaduct.CRITERIA, last_day=LAST_DAY
    )
    assert [pier["settlement"] for pier in viaduct.report()["piers"]] == [3650] * 50

    pier = viaduct.piers[0]
    [marker] = call(token, f"/piers/{pier}/markers")["items"]
    reading = {"reference_id": viaduct.reference, "day": viaduct.days_on(1), "height": 600000 - 3651}
    call(surveyor, f"/markers/{marker['id']}/readings", {**reading, "already_corrected": True})
    assert call(token, f"/piers/{pier}/report")["pier"]["settlement"] == 3651


def check_many_stretches(viaduct):
    """Each of 500 more stretches takes in the whole viaduct, and by today every pier is overdue."""
    run_sql(f"""
      insert into stretch (viaduct_id, name, from_pier_id, to_pier_id)
        select 1, 'All ' || n, 1, {viaduct.PIERS} from generate_series(1, 500) n;
    """)
    stretches = viaduct.report()["stretches"]
    assert [len(each["held_by_piers"]) for each in stretches[-500:]] == [viaduct.PIERS] * 500


def check_others_are_served(viaduct, manager):
    """However long some reports take, the rest of the site goes on. A lock holds these ones up."""
    for subject in ["viaducts/1", "stretches/1"]:
        path = f"/{subject}/report?on=2000-01-01"
        with concurrent.futures.ThreadPoolExecutor(CROWD + 1) as pool:
            with locked("reading"):
                reports = [pool.submit(call, viaduct.token, path) for _ in range(CROWD)]
                time.sleep(1)
                load = {"day": viaduct.days_on(0), "stage": "deck cast"}
                pool.submit(call, manager, "/piers/1/loads", load).result(timeout=10)
                assert not any(report.done() for report in reports)

            assert all(report.result()["on"] == "2000-01-01" for report in reports)


def main():
    token, surveyor = hire("engineer"), hire("surveyor")
    viaduct = LongViaduct(token, LAST_DAY)

    def report_on(what):
        with timed(what):
            return call(token, f"/{what}/report?on={LAST_DAY}")

    report = report_on("viaducts/1")
    check_report(viaduct, report)
    assert report_on("stretches/25")["stretch"] == report["stretches"][24]
    assert report_on(f"piers/{viaduct.MISSED}")["pier"] == report["piers"][viaduct.MISSED - 1]

    # More people ask for it at once than the server has connections to its database.
    with concurrent.futures.ThreadPoolExecutor(CROWD) as pool:
        assert all(other == report for other in pool.map(report_on, ["viaducts/1"] * CROWD))

    # Eight surveyors enter the next week's readings of neighboring piers at once. Half of them have
    # allowed for the correction, and all find that nothing has moved.
    def read(pier):
        reading = {"reference_id": pier // 6, "day": viaduct.days_on(7), "height": 640500}
        if pier % 2:
            reading.update(height=640200, already_corrected=True)
        call(surveyor, f"/markers/{pier * 2 + 1}/readings", reading)

    with timed("400 readings"), concurrent.futures.ThreadPoolExecutor(8) as pool:
        list(pool.map(read, range(1, 401)))
    piers = viaduct.report()["piers"]
    assert sum(pier["last_read_on"] == viaduct.days_on(7) for pier in piers) == 400
    sank = 20 * (viaduct.WEEKS - 10)
    assert all(pier["settlement"] == sank for pier in piers if pier["pier_id"] not in viaduct.SINKING)

    check_others_are_served(viaduct, hire("site_manager"))
    check_daily_corrections(token, surveyor)
    check_many_stretches(viaduct)


with running_server():
    main()
