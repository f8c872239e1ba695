// The tables.
import server/db
import server/db_group
import server/idempotency_sql

pub type Migrations {}

// At startup the server runs any of these that it hasn't run before. To change a table, add a step
// at the end, and never edit one that has run.
pub Migrations is db.Schema {
  steps = [
    db.app_id("63fce24533583943"),
    idempotency_sql.create_table,
    db.step(
      "create_account",
      """
        create table account (
          id bigserial primary key,
          name text not null,
          role text not null,
          token_hash bytea unique);
        insert into account (name, role) values ('admin', 'instructor')
        """,
    ),
    db.step(
      "create_run",
      """
        create table run (
          id bigserial primary key,
          analyst_id bigint not null references account,
          started_at timestamptz not null,
          sample text not null,
          analyte text not null,
          titrant text not null,
          capacity_ml numeric(6, 2) not null,
          sample_ml numeric(7, 2) not null,
          titrant_molarity numeric(8, 6) not null,
          analyte_moles integer not null,
          titrant_moles integer not null);
        create index run_by_analyst on run (analyst_id, id)
        """,
    ),
    db_group.create_table,
    db.step(
      "create_reading",
      """
        alter table run add version bigint not null default 1;
        create table reading (
          run_id bigint not null references run,
          number integer not null,
          kind text not null,
          ml numeric(6, 2) not null,
          ph numeric(5, 3),
          colour_changed boolean not null,
          primary key (run_id, number))
        """,
    ),
    db.step(
      "create_sign_off",
      """
        create table sign_off (
          run_id bigint primary key references run,
          instructor_id bigint not null,
          signed_at timestamptz not null,
          results jsonb not null)
        """,
    ),
    db.step(
      "create_amendment",
      """
        create table amendment (
          run_id bigint not null references run,
          number integer not null,
          author_id bigint not null,
          amended_at timestamptz not null,
          reason text not null,
          corrections jsonb not null,
          setup jsonb not null,
          results jsonb not null,
          primary key (run_id, number))
        """,
    ),
  ]
}
