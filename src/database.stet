// The tables. `stet test` checks every statement in the program against them.
import server/db
import server/db_rules
import server/idempotency_sql

pub type Migrations {}

// At startup the server runs any of these that it hasn't run before. To change a table, add a step
// at the end, and never edit one that has run. For a rule that spans rows, such as a total, add a
// step from server/db_rules (`stet doc SQL-RULES.checked`).
pub Migrations is db.Schema {
  steps = [
    // Another app has another id, so neither starts on the other's database. Only change it if you
    // copy this project to begin a new app.
    db.app_id("9e2afec918d66ccc"),
    idempotency_sql.create_table,
    db.step(
      "create_account",
      """
        create table account (
          id bigserial primary key,
          name text not null,
          role text not null,
          token_hash bytea unique);
        insert into account (name, role) values ('admin', 'admin')
        """,
    ),
    db.step(
      "create_viaduct",
      """
        create table viaduct (
          id bigserial primary key,
          name text not null unique,
          waiting_days bigint not null,
          max_gap_days bigint not null,
          window_days bigint not null,
          max_movement bigint not null,
          max_difference bigint not null)
        """,
    ),
    db.step(
      "create_pier",
      """
        create table pier (
          id bigserial primary key,
          viaduct_id bigint not null references viaduct,
          name text not null,
          chainage_mm bigint not null,
          waiting_days bigint,
          unique (viaduct_id, name),
          unique (viaduct_id, chainage_mm))
        """,
    ),
    db.step(
      "create_reference_point",
      """
        create table reference_point (
          id bigserial primary key,
          name text not null unique,
          height bigint not null);
        create table correction (
          id bigserial primary key,
          reference_id bigint not null references reference_point,
          day date not null,
          height bigint not null,
          recorded_by bigint not null references account,
          recorded_at timestamptz not null default now(),
          withdrawn_by bigint references account,
          withdrawn_at timestamptz,
          withdrawn_because text,
          check (num_nulls(withdrawn_by, withdrawn_at, withdrawn_because) in (0, 3)));
        create index correction_by_day on correction (reference_id, day, id);
        create unique index one_correction_a_day on correction (reference_id, day)
          where withdrawn_at is null
        """,
    ),
    db_rules.on_update("reference_keeps_its_height", "reference_point", "new.height = old.height"),
    db_rules.on_delete("correction_is_kept", "correction", "false"),
    db_rules.on_update(
      "correction_is_only_withdrawn",
      "correction",
      """
        old.withdrawn_at is null
        and (new.id, new.reference_id, new.day, new.height, new.recorded_by, new.recorded_at)
          = (old.id, old.reference_id, old.day, old.height, old.recorded_by, old.recorded_at)
        """,
    ),
    db.step(
      "create_reading",
      """
        create table marker (
          id bigserial primary key,
          pier_id bigint not null references pier,
          name text not null,
          unique (pier_id, id),
          unique (pier_id, name));
        create table reading (
          id bigserial primary key,
          pier_id bigint not null,
          marker_id bigint not null,
          reference_id bigint not null references reference_point,
          day date not null,
          height bigint not null,
          recorded_by bigint not null references account,
          recorded_at timestamptz not null default now(),
          withdrawn_by bigint references account,
          withdrawn_at timestamptz,
          withdrawn_because text,
          foreign key (pier_id, marker_id) references marker (pier_id, id),
          check (num_nulls(withdrawn_by, withdrawn_at, withdrawn_because) in (0, 3)));
        create index reading_by_day on reading (pier_id, day, marker_id, id);
        create unique index one_reading_a_day on reading (marker_id, day)
          where withdrawn_at is null
        """,
    ),
    db_rules.on_delete("reading_is_kept", "reading", "false"),
    db_rules.on_update(
      "reading_is_only_withdrawn",
      "reading",
      """
        old.withdrawn_at is null
        and (new.id, new.pier_id, new.marker_id, new.reference_id, new.day, new.height)
          = (old.id, old.pier_id, old.marker_id, old.reference_id, old.day, old.height)
        and (new.recorded_by, new.recorded_at) = (old.recorded_by, old.recorded_at)
        """,
    ),
    db_rules.on_insert(
      "markers_are_read_in_order",
      "reading",
      """
        not exists (
          select 1 from reading other
          where other.pier_id = new.pier_id and other.withdrawn_at is null
            and (other.marker_id < new.marker_id and other.day > new.day
              or other.marker_id > new.marker_id and other.day < new.day))
        """,
      message: "a marker's last reading can't be later than its replacement's first",
    ),
    db.step(
      "create_pier_load",
      """
        create table pier_load (
          id bigserial primary key,
          pier_id bigint not null references pier,
          day date not null,
          stage text not null,
          recorded_by bigint not null references account,
          recorded_at timestamptz not null default now(),
          withdrawn_by bigint references account,
          withdrawn_at timestamptz,
          withdrawn_because text,
          check (num_nulls(withdrawn_by, withdrawn_at, withdrawn_because) in (0, 3)));
        create index load_by_day on pier_load (pier_id, day, id)
        """,
    ),
    db_rules.on_delete("load_is_kept", "pier_load", "false"),
    db_rules.on_update(
      "load_is_only_withdrawn",
      "pier_load",
      """
        old.withdrawn_at is null
        and (new.id, new.pier_id, new.day, new.stage, new.recorded_by, new.recorded_at)
          = (old.id, old.pier_id, old.day, old.stage, old.recorded_by, old.recorded_at)
        """,
    ),
    db.step(
      "create_stretch",
      """
        alter table pier add unique (viaduct_id, id);
        create table stretch (
          id bigserial primary key,
          viaduct_id bigint not null references viaduct,
          name text not null,
          from_pier_id bigint not null,
          to_pier_id bigint not null,
          unique (viaduct_id, name),
          foreign key (viaduct_id, from_pier_id) references pier (viaduct_id, id),
          foreign key (viaduct_id, to_pier_id) references pier (viaduct_id, id))
        """,
    ),
    // The criteria and the piers' waiting periods are in the report too. They have columns so that
    // a sign-off can be judged without reading that.
    db.step(
      "create_sign_off",
      """
        create table sign_off (
          id bigserial primary key,
          stretch_id bigint not null references stretch,
          day date not null,
          note text not null,
          report text not null,
          waiting_days bigint not null,
          max_gap_days bigint not null,
          window_days bigint not null,
          max_movement bigint not null,
          max_difference bigint not null,
          pier_ids bigint[] not null,
          pier_waiting_days bigint[] not null,
          recorded_by bigint not null references account,
          recorded_at timestamptz not null default now(),
          withdrawn_by bigint references account,
          withdrawn_at timestamptz,
          withdrawn_because text,
          check (cardinality(pier_ids) = cardinality(pier_waiting_days)),
          check (num_nulls(withdrawn_by, withdrawn_at, withdrawn_because) in (0, 3)));
        create index sign_off_by_day on sign_off (stretch_id, day, id)
        """,
    ),
    db_rules.on_delete("sign_off_is_kept", "sign_off", "false"),
    db_rules.on_update(
      "sign_off_is_only_withdrawn",
      "sign_off",
      """
        old.withdrawn_at is null
        and (new.id, new.stretch_id, new.day, new.note, new.report)
          = (old.id, old.stretch_id, old.day, old.note, old.report)
        and (new.waiting_days, new.max_gap_days, new.window_days)
          = (old.waiting_days, old.max_gap_days, old.window_days)
        and (new.max_movement, new.max_difference, new.pier_ids, new.pier_waiting_days)
          = (old.max_movement, old.max_difference, old.pier_ids, old.pier_waiting_days)
        and (new.recorded_by, new.recorded_at) = (old.recorded_by, old.recorded_at)
        """,
    ),
    // `allowed_for` is how far above its registered height the surveyor took the reference point to
    // be. An older build would count that twice, so it must not start.
    db.step(
      "add_already_corrected",
      """
        alter table reading
          add column already_corrected boolean not null default false,
          add column allowed_for bigint not null default 0
        """,
    ).block_rollback(),
    db_rules.on_update(
      "reading_keeps_what_it_allowed_for",
      "reading",
      "(new.already_corrected, new.allowed_for) = (old.already_corrected, old.allowed_for)",
    ),
    db.step(
      "index_already_corrected",
      """
        create index concurrently if not exists already_corrected_by_day
          on reading (reference_id, day) where already_corrected and withdrawn_at is null
        """,
    ),
  ]
}
