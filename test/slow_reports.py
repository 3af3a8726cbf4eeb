#!/usr/bin/env python3
"""Expects the built server's answers to be the same however slowly it gets to them."""
import concurrent.futures
import signal
import time

from support.harness import CROWD, call, hire, locked, run_sql, running_server, timed
from support.viaducts import TODAY, OldViaduct

WAITING = "select count(*) from pg_stat_activity where datname = current_database() and wait_event = 'relation'"


def check_slowness_changes_nothing(token, server):
    """Stopping the server midway makes each kind of long report slow, however fast its code or the
    machine is. Every pier is loaded again meanwhile, which none of them may show."""
    viaduct = OldViaduct(token, piers=60, years=1, every=30, sinks=False)
    stretch = viaduct.add_whole_stretch("S")
    sign_off = viaduct.sign(stretch)["id"]
    paths = [f"/viaducts/{viaduct.id}/report", f"/stretches/{stretch}/report", f"/sign-offs/{sign_off}"]
    before = [call(token, f"{path}?on={TODAY}") for path in paths]

    with concurrent.futures.ThreadPoolExecutor(4) as pool:
        try:
            with locked("reading"):
                reports = [pool.submit(call, token, f"{path}?on={TODAY}") for path in paths]
                signing = pool.submit(viaduct.sign, stretch)
                while int(run_sql(WAITING)) < 4:
                    assert not signing.done()
                    time.sleep(0.1)
                server.send_signal(signal.SIGSTOP)

            run_sql(f"""
              insert into pier_load (pier_id, day, stage, recorded_by)
                select id, '{TODAY}', 'deck cast', 1 from pier where viaduct_id = {viaduct.id};
            """)
            time.sleep(6)
        finally:
            server.send_signal(signal.SIGCONT)

    assert [report.result() for report in reports] == before
    assert signing.result()["report"] == before[1]
    assert call(token, paths[2])["status"] == "lapsed"


def check_longest_record(token):
    """No pier can have many more readings than these. A crowd asks for its report, and then one report
    has to review 500 sign-offs of it."""
    viaduct = OldViaduct(token, piers=2, years=125, every=1, sinks=True)
    with timed("a crowd"), concurrent.futures.ThreadPoolExecutor(CROWD) as pool:
        list(pool.map(lambda _: viaduct.check_first_pier(), range(CROWD)))

    viaduct.add_signed_stretches(500)
    with timed("125 years"):
        viaduct.check_all_stand(500)


def main(server):
    token = hire("engineer")
    check_slowness_changes_nothing(token, server)
    check_longest_record(token)


with running_server() as started:
    main(started)
