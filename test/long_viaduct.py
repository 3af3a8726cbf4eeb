#!/usr/bin/env python3
"""Runs the built server on a viaduct as long as the longest there is: 5,000 piers, each read weekly
for two years. Every marker is replaced and every reference point sinks, but the piers' true
movements are known, so the whole report is too. Set WEEKS to try a longer history."""
import concurrent.futures
import datetime
import os
import time

from support.harness import CROWD, call, hire, locked, run_sql, running_server, timed

PIERS = 5000
WEEKS = int(os.environ.get("WEEKS", 104))
LAST_DAY = datetime.date(2024, 6, 1)

SINKING = [50, 2501]  # These are at the ends of the batches in which the server reads piers.
RELOADED = 1234
MISSED = 4321


def days_on(days):
    return str(LAST_DAY + datetime.timedelta(days=days))


def load_history():
    """Week 0 is the last. Each pier sinks by 0.2 mm a week until week -10. Its reference point
    drops by 3 mm in week -2, and its marker is moved 40 cm up in week -1."""
    run_sql(f"""
      insert into pier (id, viaduct_id, name, chainage_mm)
        select n, 1, 'P' || n, n * 32700 from generate_series(1, {PIERS}) n;
      insert into stretch (viaduct_id, name, from_pier_id, to_pier_id)
        select 1, 'S' || n, n * 100 - 99, n * 100 from generate_series(1, {PIERS // 100}) n order by n;
      insert into reference_point (id, name, height)
        select n, 'BM' || n, 500000 from generate_series(0, {PIERS // 6}) n;
      insert into correction (reference_id, day, height, recorded_by)
        select id, '{days_on(-14)}', height - 300, 1 from reference_point;
      insert into marker (id, pier_id, name)
        select id * 2 + n, id, 'M' || n from pier, generate_series(0, 1) n;
      insert into pier_load (pier_id, day, stage, recorded_by)
        select id, date '{days_on(-7 * WEEKS)}', 'girder erected', 1 from pier
        union all select {RELOADED}, '{days_on(-70)}', 'deck cast', 1;

      -- These markers are read in order, so the slow check of each row can be left out.
      alter table reading disable trigger user;
      insert into reading (pier_id, marker_id, reference_id, day, height, recorded_by)
        select id, id * 2 + n, id / 6, date '{LAST_DAY}' + week * 7,
          600000 - 20 * least(week, -10) + 40000 * n + case when week >= -2 then 300 else 0 end
            - case when id = any(array{SINKING}) then 15 * week else 0 end,
          1
        from generate_series(-{WEEKS}, 0) week, pier, generate_series(0, 1) n
        where (n = 0 and week <= -1 or n = 1 and week >= -1)
          and not (id = {MISSED} and week in (-21, -22))
        order by week;
      alter table reading enable trigger user;
      analyze pier, marker, reading, pier_load, correction, reference_point;
    """)


def copy_sign_off(sign_off, stretches):
    """Signing each would take seconds. The copies leave out the report, which no status depends on."""
    same = """note, recorded_by, pier_ids, pier_waiting_days,
      waiting_days, max_gap_days, window_days, max_movement, max_difference"""
    run_sql(f"""
      insert into sign_off (stretch_id, day, report, {same})
        select stretch, day - stretch % 7, 'null', {same}
        from sign_off, unnest(array{stretches}::int[]) stretch where id = {sign_off};
    """)


def check_report(report):
    assert len(report["piers"]) == PIERS
    for pier in report["piers"]:
        found = (pier["holds"], pier["earliest_date"], pier["settlement"])
        sank = 20 * (WEEKS - 10)
        if pier["pier_id"] == RELOADED:
            assert found == (["waiting_since_load"], days_on(110), sank), pier
        elif pier["pier_id"] == MISSED:
            assert found == (["waiting_since_gap"], days_on(40), sank), pier
        elif pier["pier_id"] in SINKING:
            assert found == ([], days_on(0), sank + 15 * WEEKS), pier
        else:
            assert found == ([], days_on(0), sank), pier

    uneven = [(pair["pier_ids"], pair["difference"]) for pair in report["uneven_neighbors"]]
    assert uneven == [([49, 50], 60), ([50, 51], 60), ([2500, 2501], 60), ([2501, 2502], 60)], uneven
    held = {each["name"]: each["earliest_date"] for each in report["stretches"] if not each["is_ready"]}
    assert held == {
        "S1": days_on(7), "S13": days_on(110), "S25": days_on(7), "S26": days_on(7), "S44": days_on(40)
    }, held


def check_long_history(token, surveyor, criteria):
    """Fifty piers are read daily for ten years, from a reference point that's corrected daily."""
    call(token, "/viaducts", {"name": "Monitored", "criteria": criteria})
    run_sql(f"""
      insert into pier (id, viaduct_id, name, chainage_mm)
        select {PIERS} + n, 2, 'P' || n, n * 32700 from generate_series(1, 50) n;
      insert into marker (id, pier_id, name) select id * 2, id, 'M' from pier where viaduct_id = 2;
      insert into reference_point (id, name, height) values ({PIERS}, 'Sinking', 500000);
      insert into correction (reference_id, day, height, recorded_by)
        select {PIERS}, date '{days_on(-3650)}' + n, 500000 - n, 1 from generate_series(0, 3650) n;
      alter table reading disable trigger user;
      insert into reading (pier_id, marker_id, reference_id, day, height, recorded_by)
        select id, id * 2, {PIERS}, date '{days_on(-3650)}' + n, 600000, 1
        from pier, generate_series(0, 3650) n where viaduct_id = 2;
      alter table reading enable trigger user;
    """)
    piers = call(token, "/viaducts/2/report")["piers"]
    assert [pier["settlement"] for pier in piers] == [3650] * 50

    reading = {"reference_id": PIERS, "day": days_on(1), "height": 600000 - 3651, "already_corrected": True}
    call(surveyor, f"/markers/{(PIERS + 1) * 2}/readings", reading)
    assert call(token, f"/piers/{PIERS + 1}/report")["pier"]["settlement"] == 3651


def check_many_stretches(token):
    """Each of 500 more stretches takes in the whole viaduct, and by today every pier is overdue."""
    run_sql(f"""
      insert into stretch (viaduct_id, name, from_pier_id, to_pier_id)
        select 1, 'All ' || n, 1, {PIERS} from generate_series(1, 500) n;
    """)
    stretches = call(token, "/viaducts/1/report")["stretches"]
    assert [len(each["held_by_piers"]) for each in stretches[-500:]] == [PIERS] * 500


def check_others_are_served(token, manager):
    """However long some reports take, the rest of the site goes on. A lock holds these ones up."""
    for subject in ["viaducts/1", "stretches/1"]:
        with concurrent.futures.ThreadPoolExecutor(CROWD + 1) as pool:
            with locked("reading"):
                reports = [pool.submit(call, token, f"/{subject}/report?on=2000-01-01") for _ in range(CROWD)]
                time.sleep(1)
                load = {"day": days_on(0), "stage": "deck cast"}
                pool.submit(call, manager, "/piers/1/loads", load).result(timeout=10)
                assert not any(report.done() for report in reports)

            assert all(report.result()["on"] == "2000-01-01" for report in reports)


def main():
    token, surveyor = hire("engineer"), hire("surveyor")
    criteria = dict(waiting_days=180, max_gap_days=14, window_days=28, max_movement=100, max_difference=50)
    call(token, "/viaducts", {"name": "Danyang-Kunshan", "criteria": criteria})
    load_history()

    def report_on(what):
        with timed(what):
            return call(token, f"/{what}/report?on={LAST_DAY}")

    report = report_on("viaducts/1")
    check_report(report)
    assert report_on("stretches/25")["stretch"] == report["stretches"][24]
    assert report_on(f"piers/{MISSED}")["pier"] == report["piers"][MISSED - 1]

    # More people ask for it at once than the server has connections to its database.
    with concurrent.futures.ThreadPoolExecutor(CROWD) as pool:
        assert all(other == report for other in pool.map(report_on, ["viaducts/1"] * CROWD))

    # Eight surveyors enter the next week's readings of neighboring piers at once. Half of them have
    # allowed for the correction, and all find that nothing has moved.
    def read(pier):
        reading = {"reference_id": pier // 6, "day": days_on(7), "height": 640500}
        if pier % 2:
            reading.update(height=640200, already_corrected=True)
        call(surveyor, f"/markers/{pier * 2 + 1}/readings", reading)

    with timed("400 readings"), concurrent.futures.ThreadPoolExecutor(8) as pool:
        list(pool.map(read, range(1, 401)))
    piers = call(token, "/viaducts/1/report")["piers"]
    assert sum(pier["last_read_on"] == days_on(7) for pier in piers) == 400
    assert all(pier["settlement"] == 20 * (WEEKS - 10) for pier in piers if pier["pier_id"] not in SINKING)

    check_others_are_served(token, hire("site_manager"))
    check_long_history(token, surveyor, criteria)
    check_many_stretches(token)


if __name__ == "__main__":
    with running_server():
        main()
