// The tables. `stet test` checks every statement in the program against them.
import sql
import server/db
import server/db_rules
import server/idempotency_sql
import server/owned

pub type Migrations {}

// At startup the server runs any of these that it hasn't run before. To change a table, add a step
// at the end, and never edit one that has run.
pub Migrations is db.Schema {
  steps = [
    // Another app has another id, so neither starts on the other's database. Only change it if you
    // copy this project to begin a new app.
    db.app_id("a869b6ac0e7d2550"),
    idempotency_sql.create_table,
    owned.create_memberships_table,
    db.step(
      "create_account",
      """
        create table account (
          id bigserial primary key,
          name text not null,
          role text not null,
          token_hash bytea unique);
        insert into account (name, role) values ('admin', 'staff')
        """,
    ),
    db.step(
      "create_claim",
      """
        create table claim (
          id text primary key,
          shop text not null,
          fire_day date not null,
          fire_time time not null,
          closed_on text[] not null,
          departments text[] not null)
        """,
    ),
    db.step(
      "create_record",
      """
        alter table claim
          add record_count bigint not null default 0,
          add record_bytes bigint not null default 0;
        create table record (
          claim_id text not null references claim,
          id bigint not null,
          identity bytea not null,
          body jsonb not null,
          entered_by bigint not null,
          entered_at timestamptz not null default now(),
          primary key (claim_id, id));
        create unique index entered_once on record (claim_id, identity)
        """,
    ),
    db.step(
      "void_records",
      """
        alter table record
          add voided_by bigint,
          add voided_at timestamptz,
          add void_reason text,
          add constraint void_is_whole check (num_nulls(voided_by, voided_at, void_reason) in (0, 3));
        drop index entered_once;
        create unique index entered_once on record (claim_id, identity) where voided_at is null
        """,
    ),
    db_rules.on_delete("record_is_kept", "record", "false"),
    db_rules.on_update(
      "record_is_only_voided",
      "record",
      """
        old.voided_at is null
        and (new.claim_id, new.id, new.identity, new.body, new.entered_by, new.entered_at)
          = (old.claim_id, old.id, old.identity, old.body, old.entered_by, old.entered_at)
        """,
    ),
    db.step(
      "create_exclusion",
      """
        create table exclusion (
          claim_id text not null references claim,
          id bigint not null,
          record_id bigint,
          department text,
          amount numeric(12, 2) check (amount >= 0),
          reason text not null check (reason <> ''),
          made_by bigint not null,
          made_at timestamptz not null default now(),
          lifted_by bigint,
          lifted_at timestamptz,
          lift_reason text,
          primary key (claim_id, id),
          foreign key (claim_id, record_id) references record (claim_id, id),
          constraint one_target check (
            (record_id is null) <> (department is null) and (department is null) = (amount is null)),
          constraint lift_is_whole check (num_nulls(lifted_by, lifted_at, lift_reason) in (0, 3)));
        create unique index excluded_once on exclusion (claim_id, record_id) where lifted_at is null
        """,
    ),
    db_rules.on_delete("exclusion_is_kept", "exclusion", "false"),
    db_rules.on_update(
      "exclusion_is_only_lifted",
      "exclusion",
      """
        old.lifted_at is null
        and (new.claim_id, new.id, new.record_id, new.department, new.amount, new.reason,
          new.made_by, new.made_at)
          is not distinct from (old.claim_id, old.id, old.record_id, old.department, old.amount,
          old.reason, old.made_by, old.made_at)
        """,
    ),
    // An old identity includes its labels' punctuation and zeros. Those records keep it, since two
    // that stand may now be copies. An older build wouldn't recognize a new one.
    db.step(
      "mark_old_identities",
      "alter table record add has_old_identity boolean not null default true",
    ).block_rollback(),
    db.step(
      "index_old_identities",
      """
        create index concurrently if not exists record_by_digits
        on record (claim_id, {identity_digits}) where has_old_identity
        """,
    ),
    // An older build couldn't read a claim that has a total.
    db.step(
      "index_totals",
      """
        create index concurrently if not exists total_by_days
        on record (claim_id, (body->>'to'), (body->>'from')) where {is_total_on_file}
        """,
    ).block_rollback(),
    // This changes no table, but an older build couldn't read a claim that has a salvage sale.
    db.step("salvage_sales", "select 1 as salvage_sales").block_rollback(),
    // Identities used to tell ı and İ from i, so those are old too. A voided record needs the mark
    // as well, which `record_is_only_voided` would refuse.
    db.step(
      "mark_turkish_identities",
      """
        alter table record disable trigger user;
        update record set has_old_identity = true
        where not has_old_identity
          and concat(body->>'supplier', body->>'number', body->>'reference', body->>'period',
            body->>'lot') ~ '[ıİ\u{307}]';
        alter table record enable trigger user
        """,
    ).block_rollback(),
  ]
}

pub const is_total_on_file: Sql = "body->>'kind' = 'takings_total' and voided_at is null"

// The digits from 1 to 9 in a record's identity, which are the same however it was typed.
pub const identity_digits: Sql = """
  regexp_replace(
    coalesce(
      (body->>'supplier') || (body->>'number'),
      body->>'lot',
      (body->>'department') || (body->>'period'),
      (body->>'department') || (body->>'day') || coalesce(body->>'reference', '')),
    '[^1-9]', '', 'g')
  """
