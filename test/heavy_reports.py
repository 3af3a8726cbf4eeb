#!/usr/bin/env python3
"""Asks the built server for reports and signings that each take it seconds to work out."""
import concurrent.futures
import threading

from support.harness import hire, running_server, timed
from support.viaducts import OldViaduct


def check_many_sign_offs(token):
    viaduct = OldViaduct(token, piers=100, years=20, every=7, sinks=False)
    viaduct.add_signed_stretches(500)
    with timed("500 signed stretches"):
        viaduct.check_all_stand(500)


def check_long_history(token):
    viaduct = OldViaduct(token, piers=50, years=25, every=1, sinks=True)
    with timed("25 years"):
        viaduct.check_settlements()


def check_busy_server(token):
    viaduct = OldViaduct(token, piers=50, years=10, every=1, sinks=True)
    stretch, done = viaduct.add_whole_stretch("S"), threading.Event()

    def keep_asking():
        while not done.is_set():
            viaduct.check_first_pier()

    with timed("8 reports and 5 signings"), concurrent.futures.ThreadPoolExecutor(16) as pool:
        callers = [pool.submit(keep_asking) for _ in range(16)]
        try:
            for _ in range(8):
                viaduct.check_settlements()
            for _ in range(5):
                assert viaduct.sign(stretch)["status"] == "stands"
        finally:
            done.set()

    for caller in callers:
        caller.result()


def main():
    token = hire("engineer")
    check_many_sign_offs(token)
    check_long_history(token)
    check_busy_server(token)


with running_server():
    main()
