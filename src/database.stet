// The tables.
import server/db
import server/db_group
import server/db_rules
import server/idempotency_sql

pub type Migrations {}

// At startup the server runs any of these that it hasn't run before. To change a table, add a step
// at the end, and never edit one that has run.
//
// Only `block_rollback` keeps a build that lacks a step from starting. `ignorable` just lets a
// deploy roll back past the step, and none can get past `refuse_earlier_builds` to those above it.
pub Migrations is db.Schema {
  steps = [
    db.app_id("63fce24533583943"),
    idempotency_sql.create_table,
    db.step(
      "create_account",
      """
        create table account (
          id bigserial primary key,
          name text not null,
          role text not null,
          token_hash bytea unique);
        insert into account (name, role) values ('admin', 'instructor')
        """,
    ),
    db.step(
      "create_run",
      """
        create table run (
          id bigserial primary key,
          analyst_id bigint not null references account,
          started_at timestamptz not null,
          sample text not null,
          analyte text not null,
          titrant text not null,
          capacity_ml numeric(6, 2) not null,
          sample_ml numeric(7, 2) not null,
          titrant_molarity numeric(8, 6) not null,
          analyte_moles integer not null,
          titrant_moles integer not null);
        create index run_by_analyst on run (analyst_id, id)
        """,
    ),
    db_group.create_table,
    db.step(
      "create_reading",
      """
        alter table run add version bigint not null default 1;
        create table reading (
          run_id bigint not null references run,
          number integer not null,
          kind text not null,
          ml numeric(6, 2) not null,
          ph numeric(5, 3),
          colour_changed boolean not null,
          primary key (run_id, number))
        """,
    ),
    db.step(
      "create_sign_off",
      """
        create table sign_off (
          run_id bigint primary key references run,
          instructor_id bigint not null,
          signed_at timestamptz not null,
          results jsonb not null)
        """,
    ),
    db.step(
      "create_amendment",
      """
        create table amendment (
          run_id bigint not null references run,
          number integer not null,
          author_id bigint not null,
          amended_at timestamptz not null,
          reason text not null,
          corrections jsonb not null,
          setup jsonb not null,
          results jsonb not null,
          primary key (run_id, number))
        """,
    ),

    // These keep a signed-off run final even if a fault in saving it gets past run_store's claims.
    db_rules.on_update("sign_off_is_final", "sign_off", "false"),
    db_rules.on_delete("sign_off_is_kept", "sign_off", "false"),
    db_rules.on_update("amendment_is_final", "amendment", "false"),
    db_rules.on_delete("amendment_is_kept", "amendment", "false"),
    db_rules.on_update(
      "signed_run_is_final",
      "run",
      """
        not exists (select 1 from sign_off where run_id = old.id)
        or (new.analyst_id, new.started_at, new.sample, new.analyte, new.titrant, new.capacity_ml,
            new.sample_ml, new.titrant_molarity, new.analyte_moles, new.titrant_moles)
          = (old.analyst_id, old.started_at, old.sample, old.analyte, old.titrant, old.capacity_ml,
            old.sample_ml, old.titrant_molarity, old.analyte_moles, old.titrant_moles)
        """,
    ),
    db_rules.on_insert(
      "signed_run_gains_no_reading",
      "reading",
      "not exists (select 1 from sign_off where run_id = new.run_id)",
    ),
    db_rules.on_update(
      "signed_reading_is_final",
      "reading",
      "not exists (select 1 from sign_off where run_id in (old.run_id, new.run_id))",
    ),
    db_rules.on_delete(
      "signed_reading_is_kept",
      "reading",
      "not exists (select 1 from sign_off where run_id = old.run_id)",
    ),

    // A stored token would still make its holder the admin after ADMIN_TOKEN was changed.
    db.step(
      "admin_has_no_stored_token",
      """
        update account set token_hash = null where id = 1;
        alter table account add constraint admin_has_no_stored_token
          check (id <> 1 or token_hash is null)
        """,
    ).ignorable(),

    // The index becomes unique, so that a foreign key can say whose a run has to be.
    db.step(
      "add_run_of_analyst",
      "create unique index concurrently if not exists run_of_analyst on run (analyst_id, id)",
    ),
    db.step("drop_run_by_analyst", "drop index concurrently if exists run_by_analyst").ignorable(),

    // Nothing that's kept here has to be updated when a run is.
    db.step(
      "create_determination",
      """
        create table determination (
          id bigserial primary key,
          analyst_id bigint not null references account,
          created_at timestamptz not null,
          tolerance_ml numeric(3, 2) not null,
          unique (analyst_id, id));
        create table determination_run (
          determination_id bigint not null,
          number integer not null,
          analyst_id bigint not null,
          run_id bigint not null,
          primary key (determination_id, number),
          unique (determination_id, run_id),
          foreign key (analyst_id, determination_id) references determination (analyst_id, id),
          foreign key (analyst_id, run_id) references run (analyst_id, id))
        """,
    ).ignorable(),

    // A version only goes up, so it gives the order of signing.
    db.step(
      "create_determination_sign_off",
      """
        create table determination_sign_off (
          determination_id bigint not null references determination,
          version bigint not null,
          instructor_id bigint not null,
          signed_at timestamptz not null,
          setup jsonb not null,
          figures jsonb not null,
          runs jsonb not null,
          blank jsonb,
          primary key (determination_id, version))
        """,
    ).ignorable(),
    db_rules.on_update("determination_is_final", "determination", "false").ignorable(),
    db_rules.on_update("determination_run_is_final", "determination_run", "false").ignorable(),
    db_rules.on_delete("determination_run_is_kept", "determination_run", "false").ignorable(),
    db_rules.on_update("determination_sign_off_is_final", "determination_sign_off", "false")
      .ignorable(),
    db_rules.on_delete("determination_sign_off_is_kept", "determination_sign_off", "false")
      .ignorable(),
    db_rules.on_insert(
      "signed_determination_gains_no_run",
      "determination_run",
      "not exists (select 1 from determination_sign_off where determination_id = new.determination_id)",
    ).ignorable(),

    // A build that lacks this would sign a run off at its steepest step, whatever its endpoint_ph.
    // This step doesn't keep such a build from starting, but `refuse_earlier_builds` does.
    db.step("add_run_endpoint_ph", "alter table run add endpoint_ph numeric(5, 3)"),
    db_rules.on_update(
      "signed_endpoint_ph_is_final",
      "run",
      """
        new.endpoint_ph is not distinct from old.endpoint_ph
        or not exists (select 1 from sign_off where run_id = old.id)
        """,
    ).ignorable(),

    // A build from before this step would sign wrong figures for good, so it mustn't start. A
    // change to how a figure is worked out needs a step like this, even if it changes no table.
    db.step("refuse_earlier_builds", "select 1 as refuse_earlier_builds").block_rollback(),
  ]
}
