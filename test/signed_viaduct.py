#!/usr/bin/env python3
"""Signs off the longest viaduct in stretches of ten and of a hundred, and then all at once.
Its readings go up to yesterday here, since a sign-off has to stand today. Set COPIES to add that
many more signed stretches that each take in the whole viaduct."""
import concurrent.futures
import datetime
import json
import os
import time
import urllib.error

from support.harness import ADMIN_TOKEN, CROWD, call, hire, locked, run_sql, running_server, timed
from support.viaducts import TODAY, LongViaduct, copy_sign_off

COPIES = int(os.environ.get("COPIES", 5))


def sign(viaduct, stretch):
    """Returns the sign-off's id, or why it was refused. Neighboring stretches get different days."""
    try:
        return viaduct.sign(stretch, days_before=stretch % 30)["id"]
    except urllib.error.HTTPError as refusal:
        assert refusal.code == 409, refusal
        return json.load(refusal)["code"]


def sign_all(viaduct, stretches):
    with timed(f"{len(stretches)} signings"), concurrent.futures.ThreadPoolExecutor(8) as pool:
        return list(pool.map(lambda stretch: sign(viaduct, stretch), stretches))


def reported_lapses(viaduct):
    """Returns how many stretches are signed off, and the lapses of those that don't stand."""
    with timed("the viaduct's report"):
        report = viaduct.report()
    signed = [each for each in report["stretches"] if each["sign_off"]]
    lapsed = [each for each in signed if each["sign_off"]["status"] != "stands"]
    return len(signed), {each["name"]: each["sign_off"]["lapses"] for each in lapsed}


def check_signing_leaves_room(viaduct, manager):
    """A lock holds up more signings than the server has connections, and a load is still saved."""
    with concurrent.futures.ThreadPoolExecutor(CROWD + 1) as pool:
        with locked("reading"):
            signings = [pool.submit(sign, viaduct, 2) for _ in range(CROWD)]
            time.sleep(1)
            load = {"day": viaduct.days_on(1), "stage": "deck cast"}
            pool.submit(call, manager, "/piers/1/loads", load).result(timeout=10)
            assert not any(signing.done() for signing in signings)

        assert len({signing.result() for signing in signings}) == CROWD


def check_revoked_signings(viaduct):
    """A lock holds up signings, most of them waiting for their turn, and their token is replaced."""
    account = call(ADMIN_TOKEN, "/accounts", {"name": "a leaver", "role": "engineer"})["id"]
    before = call(viaduct.token, "/stretches/3/sign-offs")
    for table, mode, count in [("reading", "access exclusive", CROWD), ("sign_off", "share", 4)]:
        own = call(ADMIN_TOKEN, f"/accounts/{account}/token", {})["token"]
        body = {"day": viaduct.days_on(0), "note": "fit for track"}
        with concurrent.futures.ThreadPoolExecutor(count + 1) as pool:
            with locked(table, mode):
                signings = [pool.submit(call, own, "/stretches/3/sign-offs", body) for _ in range(count)]
                time.sleep(2)
                pool.submit(call, ADMIN_TOKEN, f"/accounts/{account}/token", {}).result(timeout=10)
                assert not any(signing.done() for signing in signings)

            assert [signing.exception().code for signing in signings] == [401] * count

    assert call(viaduct.token, "/stretches/3/sign-offs") == before


def check_all_can_lapse(viaduct):
    """Every pier turns out to have been loaded a month ago, and again today."""
    run_sql(f"""
      insert into pier_load (pier_id, day, stage, recorded_by)
        select id, date '{viaduct.days_on(1)}' - ago, 'deck cast', 1 from pier, unnest(array[0, 30]) ago;
    """)
    signed, lapsed = reported_lapses(viaduct)
    everyone = list(range(1, viaduct.PIERS + 1))
    assert signed == len(lapsed) == 540 + COPIES
    assert lapsed["All"][-1] == {"reason": "new_load", "pier_ids": everyone}


def main():
    token, surveyor = hire("engineer"), hire("surveyor")
    viaduct = LongViaduct(token, last_day=TODAY - datetime.timedelta(days=1))
    tens = [viaduct.add_stretch(f"T{n}", n * 10 - 9, n * 10) for n in range(1, viaduct.PIERS // 10 + 1)]
    assert reported_lapses(viaduct) == (0, {})

    refused = [n for n, answer in enumerate(sign_all(viaduct, tens), 1) if answer == "not_ready"]
    assert refused == [5, 6, 124, 250, 251, 433], refused
    refused = [n for n, answer in enumerate(sign_all(viaduct, range(1, 51)), 1) if answer == "not_ready"]
    assert refused == [1, 13, 25, 26, 44], refused
    assert reported_lapses(viaduct) == (539, {})

    # Piers 600 to 605 are read from this point, which turns out to have sunk in the last week.
    call(surveyor, "/references/100/corrections", {"day": viaduct.days_on(0), "height": 500000 - 401})
    end = [{"reason": "moved", "pier_ids": [600]}, {"reason": "uneven", "pier_ids": [599, 600]}]
    start = [{"reason": "moved", "pier_ids": [601, 602, 603, 604, 605]}, {"reason": "uneven", "pier_ids": [605, 606]}]
    found = reported_lapses(viaduct)
    assert found == (539, {"S6": end, "S7": start, "T60": end, "T61": start}), found

    loose = dict(waiting_days=30, max_gap_days=30, max_movement=1000, max_difference=1000)
    call(token, "/viaducts/1", {"criteria": loose}, "PATCH")
    [whole] = sign_all(viaduct, [viaduct.add_stretch("All", 1, viaduct.PIERS)])
    with timed("reading its sign-off"):
        signed = call(token, f"/sign-offs/{whole}")
    assert signed["status"] == "stands" and len(signed["report"]["piers"]) == viaduct.PIERS
    copy_sign_off(whole, [viaduct.add_stretch(f"All {n}", 1, viaduct.PIERS) for n in range(COPIES)])
    assert reported_lapses(viaduct) == (540 + COPIES, found[1])

    check_revoked_signings(viaduct)
    check_signing_leaves_room(viaduct, hire("site_manager"))
    check_all_can_lapse(viaduct)


with running_server():
    main()
