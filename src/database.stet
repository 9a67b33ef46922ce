// The tables. Every statement in the program is checked against them.
import server/db
import server/db_rules
import server/idempotency_sql

pub type Migrations {}

// At startup the server runs any of these that it hasn't run before. To change a table, add a step
// at the end, and never edit one that has run.
pub Migrations is db.Schema {
  steps = [
    // Another app has another id, so neither starts on the other's database. Only change it if you
    // copy this project to begin a new app.
    db.app_id("3b6673ffd8dac19a"),
    idempotency_sql.create_table,
    db.step(
      "create_account",
      """
        create table account (
          id bigserial primary key,
          name text not null,
          role text not null,
          token_hash bytea unique);
        insert into account (name, role) values ('admin', 'staff')
        """,
    ),
    // From `at` until its next move, the wafer is in `lot`, or out of the factory if that's null.
    // No row says when a stay ends, so two stays can't overlap.
    db.step(
      "create_move",
      """
        create table move (
          wafer text not null,
          step bigint not null check (step >= 1),
          at timestamptz not null,
          lot text,
          primary key (wafer, step));
        create index move_by_lot on move (lot)
        """,
    ),
    db_rules.on_insert(
      "moves_are_in_order",
      "move",
      """
        new.step = 1 or exists (
          select 1 from move previous
          where previous.wafer = new.wafer and previous.step = new.step - 1
            and previous.at <= new.at)
        """,
    ),
    db.step(
      "create_handling",
      """
        create table handling (
          lot text not null,
          at timestamptz not null,
          kind text not null check (kind in ('carrier', 'station')),
          name text not null,
          primary key (lot, at, kind, name));
        create index handling_by_time on handling (at)
        """,
    ),
    db.step(
      "create_inspection",
      """
        create table inspection (
          wafer text not null,
          at timestamptz not null,
          result text not null check (result in ('clean', 'scratched')),
          primary key (wafer, at, result))
        """,
    ),
    db.step(
      "index_handling_by_equipment",
      "create index concurrently if not exists handling_by_equipment on handling (kind, name, lot, at)",
    ),
    // If a whole-lot report made the move, this is the lot that it took. Otherwise it's null.
    db.step("add_move_whole_lot", "alter table move add column whole_lot text"),
    db.step(
      "index_move_by_whole_lot",
      """
        create index concurrently if not exists move_by_whole_lot on move (whole_lot, at)
        where whole_lot is not null
        """,
    ),
  ]
}
