"""Large viaducts, whose histories are loaded by SQL because the routes would take too long."""
import datetime
import os

from .harness import call, run_sql

TODAY = datetime.datetime.now(datetime.timezone(datetime.timedelta(hours=8))).date()


class Viaduct:
    """`token` is an engineer's, and `last_day` is that of the last readings."""

    def __init__(self, token, name, criteria, last_day):
        self.token = token
        self.last_day = last_day
        self.id = call(token, "/viaducts", {"name": name, "criteria": criteria})["id"]

    def days_on(self, days):
        return str(self.last_day + datetime.timedelta(days=days))

    def add_stretch(self, name, first, last):
        stretch = dict(name=name, from_pier_id=first, to_pier_id=last)
        return call(self.token, f"/viaducts/{self.id}/stretches", stretch)["id"]

    def sign(self, stretch, days_before=0):
        signing = {"day": self.days_on(-days_before), "note": "fit for track"}
        return call(self.token, f"/stretches/{stretch}/sign-offs", signing)

    def report(self):
        return call(self.token, f"/viaducts/{self.id}/report")


class LongViaduct(Viaduct):
    """As long as the longest there is, read weekly, and in stretches of a hundred piers. It has to
    be a script's first, since its piers' and stretches' ids count from 1."""

    CRITERIA = dict(waiting_days=180, max_gap_days=14, window_days=28, max_movement=100, max_difference=50)
    PIERS = 5000
    WEEKS = int(os.environ.get("WEEKS", 104))
    SINKING = [50, 2501]  # These are at the ends of the batches in which the server reads piers.
    RELOADED = 1234
    MISSED = 4321

    def __init__(self, token, last_day):
        super().__init__(token, "Danyang-Kunshan", self.CRITERIA, last_day)
        self.load_history()

    def load_history(self):
        """Week 0 is the last. Each pier sinks by 0.2 mm a week until week -10. Its reference point
        drops by 3 mm in week -2, and its marker is moved 40 cm up in week -1."""
        run_sql(f"""
          insert into pier (id, viaduct_id, name, chainage_mm)
            select n, 1, 'P' || n, n * 32700 from generate_series(1, {self.PIERS}) n;
          insert into stretch (viaduct_id, name, from_pier_id, to_pier_id)
            select 1, 'S' || n, n * 100 - 99, n * 100 from generate_series(1, {self.PIERS // 100}) n order by n;
          insert into reference_point (id, name, height)
            select n, 'BM' || n, 500000 from generate_series(0, {self.PIERS // 6}) n;
          insert into correction (reference_id, day, height, recorded_by)
            select id, '{self.days_on(-14)}', height - 300, 1 from reference_point;
          insert into marker (id, pier_id, name)
            select id * 2 + n, id, 'M' || n from pier, generate_series(0, 1) n;
          insert into pier_load (pier_id, day, stage, recorded_by)
            select id, date '{self.days_on(-7 * self.WEEKS)}', 'girder erected', 1 from pier
            union all select {self.RELOADED}, '{self.days_on(-70)}', 'deck cast', 1;
          select setval('pier_id_seq', max(id)) from pier;
          select setval('marker_id_seq', max(id)) from marker;
          select setval('reference_point_id_seq', max(id)) from reference_point;

          -- These markers are read in order, so the slow check of each row can be left out.
          alter table reading disable trigger user;
          insert into reading (pier_id, marker_id, reference_id, day, height, recorded_by)
            select id, id * 2 + n, id / 6, date '{self.last_day}' + week * 7,
              600000 - 20 * least(week, -10) + 40000 * n + case when week >= -2 then 300 else 0 end
                - case when id = any(array{self.SINKING}) then 15 * week else 0 end,
              1
            from generate_series(-{self.WEEKS}, 0) week, pier, generate_series(0, 1) n
            where (n = 0 and week <= -1 or n = 1 and week >= -1)
              and not (id = {self.MISSED} and week in (-21, -22))
            order by week;
          alter table reading enable trigger user;
          analyze pier, marker, reading, pier_load, correction, reference_point;
        """)


class OldViaduct(Viaduct):
    """Its piers have been read at 600000 for years. If `sinks`, their reference point is corrected
    daily, so that they've all sunk by a hundredth a day."""

    CRITERIA = dict(waiting_days=60, max_gap_days=30, window_days=30, max_movement=100, max_difference=50)

    def __init__(self, token, piers, years, every, sinks, criteria=CRITERIA, last_day=TODAY):
        name = f"{piers} piers for {years} years"
        super().__init__(token, name, criteria, last_day)
        self.days = years * 365 // every * every
        first_day = self.days_on(-self.days)
        self.reference = int(run_sql(f"""
          insert into reference_point (name, height) values ('For {name}', 500000) returning id;
        """))
        self.piers = [int(pier) for pier in run_sql(f"""
          insert into pier (viaduct_id, name, chainage_mm)
            select {self.id}, 'P' || n, n * 32700 from generate_series(1, {piers}) n returning id;
          insert into marker (pier_id, name) select id, 'A' from pier where viaduct_id = {self.id};
          insert into pier_load (pier_id, day, stage, recorded_by)
            select id, '{first_day}', 'girder erected', 1 from pier where viaduct_id = {self.id};
          insert into correction (reference_id, day, height, recorded_by)
            select {self.reference}, date '{first_day}' + n, 500000 - n, 1
            from generate_series(0, {self.days}) n where {sinks};

          -- Each pier has one marker, so the slow check of their order can be left out.
          alter table reading disable trigger user;
          insert into reading (pier_id, marker_id, reference_id, day, height, recorded_by)
            select pier_id, marker.id, {self.reference}, date '{first_day}' + n, 600000, 1
            from pier join marker on pier_id = pier.id, generate_series(0, {self.days}, {every}) n
            where viaduct_id = {self.id};
          alter table reading enable trigger user;
          analyze pier, marker, reading, pier_load, correction, reference_point;
        """).split()]

    def add_whole_stretch(self, name):
        return self.add_stretch(name, self.piers[0], self.piers[-1])

    def add_signed_stretches(self, count):
        first, *rest = [self.add_whole_stretch(f"S{n}") for n in range(count)]
        copy_sign_off(self.sign(first)["id"], rest)

    def check_settlements(self):
        assert [pier["settlement"] for pier in self.report()["piers"]] == [self.days] * len(self.piers)

    def check_all_stand(self, count):
        assert [each["sign_off"]["status"] for each in self.report()["stretches"]] == ["stands"] * count

    def check_first_pier(self):
        assert call(self.token, f"/piers/{self.piers[0]}/report")["pier"]["settlement"] == self.days


def copy_sign_off(sign_off, stretches):
    """Signing each would take seconds. The copies leave out the report, which no status depends on."""
    same = """note, recorded_by, pier_ids, pier_waiting_days,
      waiting_days, max_gap_days, window_days, max_movement, max_difference"""
    run_sql(f"""
      insert into sign_off (stretch_id, day, report, {same})
        select stretch, day - stretch % 7, 'null', {same}
        from sign_off, unnest(array{stretches}::int[]) stretch where id = {sign_off};
    """)
