// The tables. Every statement in the program is checked against them.
import server/db
import server/db_group
import server/idempotency_sql
import server/jobs_sql
import server/members_sql

pub type Migrations {}

// At startup the server runs any of these that it hasn't run before. To change a table, add a step
// at the end, and never edit one that has run.
pub Migrations is db.Schema {
  steps = [
    // Another app has another id, so neither starts on the other's database.
    db.app_id("48e48d906f01b0fa"),
    idempotency_sql.create_table,
    db.step(
      "create_member",
      """
        create table member (
          id bigserial primary key,
          name text not null,
          email text not null unique,
          starts_on date not null,
          original_ends_on date not null,
          ends_on date not null,
          check (starts_on <= original_ends_on and original_ends_on <= ends_on))
        """,
    ),
    db_group.create_table,
    db.step(
      "create_bill",
      """
        create table bill (
          member_id bigint not null references member,
          number bigint not null,
          original_on date not null,
          due_on date not null,
          primary key (member_id, number))
        """,
    ),
    jobs_sql.create_calls_table,
    members_sql.create_email_code_table,
    db.step(
      "create_session",
      """
        create table session (
          member_id bigint primary key references member,
          token_hash bytea not null unique,
          expires_at timestamptz not null)
        """,
    ),
    db.step(
      "create_freeze_period",
      """
        create table freeze_period (
          id bigserial primary key,
          member_id bigint not null references member,
          starts_on date not null,
          ends_on date not null,
          check (starts_on <= ends_on));
        create index freeze_by_member on freeze_period (member_id, id)
        """,
    ),
    db.step("index_freeze_starts", "create index freeze_by_start on freeze_period (starts_on, id)"),
    // The last three dates are those of the latest term as it would be without the renewal. An
    // older build knows of just one term, and wouldn't move those dates, so it must not start.
    db.step(
      "create_renewal",
      """
        create table renewal (
          id bigserial primary key,
          member_id bigint not null references member,
          months bigint not null check (months between 1 and 120),
          new_term_on date check (ends_on < new_term_on),
          starts_on date not null,
          original_ends_on date not null,
          ends_on date not null,
          check (starts_on <= original_ends_on and original_ends_on <= ends_on));
        create index renewal_by_member on renewal (member_id, id)
        """,
    ).block_rollback(),
    // A backup has tokens that have ended since it was made.
    db.clear_in_copies("delete from session"),
  ]
}
