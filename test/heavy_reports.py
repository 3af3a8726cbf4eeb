#!/usr/bin/env python3
"""Asks the built server for reports and signings that each take it seconds to work out."""
import concurrent.futures
import datetime
import threading

from long_viaduct import copy_sign_off
from support.harness import call, hire, run_sql, running_server, timed

TODAY = datetime.datetime.now(datetime.timezone(datetime.timedelta(hours=8))).date()
CRITERIA = dict(waiting_days=60, max_gap_days=30, window_days=30, max_movement=100, max_difference=50)
SIGNING = {"day": str(TODAY), "note": "fit for track"}


class Viaduct:
    """Its piers are read at 600000 up to today. If `sinks`, their reference point is corrected daily."""

    def __init__(self, token, piers, years, every, sinks):
        name = f"{piers} piers for {years} years"
        self.token = token
        self.id = call(token, "/viaducts", {"name": name, "criteria": CRITERIA})["id"]
        self.days = years * 365 // every * every
        self.piers = [int(pier) for pier in run_sql(f"""
          insert into pier (viaduct_id, name, chainage_mm)
            select {self.id}, 'P' || n, n * 32700 from generate_series(1, {piers}) n returning id;
          insert into marker (id, pier_id, name) select id, id, 'A' from pier where viaduct_id = {self.id};
          insert into pier_load (pier_id, day, stage, recorded_by)
            select id, date '{TODAY}' - {self.days}, 'girder erected', 1 from pier where viaduct_id = {self.id};
          insert into reference_point (id, name, height) values ({self.id}, 'BM{self.id}', 500000);
          insert into correction (reference_id, day, height, recorded_by)
            select {self.id}, date '{TODAY}' - {self.days} + n, 500000 - n, 1
            from generate_series(0, {self.days}) n where {sinks};

          -- Each pier has one marker, so the slow check of their order can be left out.
          alter table reading disable trigger user;
          insert into reading (pier_id, marker_id, reference_id, day, height, recorded_by)
            select id, id, {self.id}, date '{TODAY}' - {self.days} + n, 600000, 1
            from pier, generate_series(0, {self.days}, {every}) n where viaduct_id = {self.id};
          alter table reading enable trigger user;
          analyze pier, marker, reading, pier_load, correction, reference_point;
        """).split()]

    def add_stretch(self, name):
        stretch = dict(name=name, from_pier_id=self.piers[0], to_pier_id=self.piers[-1])
        return call(self.token, f"/viaducts/{self.id}/stretches", stretch)["id"]

    def sign(self, stretch):
        return call(self.token, f"/stretches/{stretch}/sign-offs", SIGNING)

    def add_signed_stretches(self, count):
        first, *rest = [self.add_stretch(f"S{n}") for n in range(count)]
        copy_sign_off(self.sign(first)["id"], rest)

    def report(self):
        return call(self.token, f"/viaducts/{self.id}/report")

    def check_settlements(self):
        assert [pier["settlement"] for pier in self.report()["piers"]] == [self.days] * len(self.piers)

    def check_all_stand(self, count):
        assert [each["sign_off"]["status"] for each in self.report()["stretches"]] == ["stands"] * count

    def check_first_pier(self):
        assert call(self.token, f"/piers/{self.piers[0]}/report")["pier"]["settlement"] == self.days


def check_many_sign_offs(token):
    viaduct = Viaduct(token, piers=100, years=20, every=7, sinks=False)
    viaduct.add_signed_stretches(500)
    with timed("500 signed stretches"):
        viaduct.check_all_stand(500)


def check_long_history(token):
    viaduct = Viaduct(token, piers=50, years=25, every=1, sinks=True)
    with timed("25 years"):
        viaduct.check_settlements()


def check_busy_server(token):
    viaduct = Viaduct(token, piers=50, years=10, every=1, sinks=True)
    stretch, done = viaduct.add_stretch("S"), threading.Event()

    def keep_asking():
        while not done.is_set():
            viaduct.check_first_pier()

    with timed("8 reports and 5 signings"), concurrent.futures.ThreadPoolExecutor(16) as pool:
        callers = [pool.submit(keep_asking) for _ in range(16)]
        try:
            for _ in range(8):
                viaduct.check_settlements()
            for _ in range(5):
                assert viaduct.sign(stretch)["status"] == "stands"
        finally:
            done.set()

    for caller in callers:
        caller.result()


def main():
    token = hire("engineer")
    check_many_sign_offs(token)
    check_long_history(token)
    check_busy_server(token)


if __name__ == "__main__":
    with running_server():
        main()
