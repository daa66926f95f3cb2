// The tables.
import server/db
import server/idempotency_sql

pub type Migrations {}

// At startup the server runs any of these that it hasn't run before. To change a table, add a step
// at the end, and never edit one that has run.
pub Migrations is db.Schema {
  steps = [
    // Another app has another id, so neither starts on the other's database. Only change it if you
    // copy this project to begin a new app.
    db.app_id("d00c8fb015e4eec3"),
    idempotency_sql.create_table,
    db.step(
      "create_account",
      """
        create table account (
          id bigserial primary key,
          name text not null,
          role text not null,
          token_hash bytea unique);
        insert into account (name, role) values ('admin', 'lead')
        """,
    ),
    db.step(
      "create_bone_type",
      """
        create table bone_type (
          id bigserial primary key,
          name text collate "C" not null unique,
          is_paired boolean not null,
          count integer not null check (count >= 1))
        """,
    ),
    db.step(
      "create_bone",
      """
        create table bone (
          label text collate "C" primary key,
          type_id bigint not null references bone_type,
          side text not null check (side in ('left', 'right', 'midline', 'unknown')),
          length_mm integer not null check (length_mm >= 1),
          is_broken boolean not null,
          maturity text not null check (maturity in ('juvenile', 'subadult', 'adult', 'unknown')),
          layer integer not null);
        create index bone_by_type on bone (type_id, label)
        """,
    ),
    db.step(
      "create_proportion",
      """
        create table proportion (
          type_id bigint not null references bone_type on delete cascade,
          other_id bigint not null references bone_type on delete cascade,
          min numeric(7, 3) not null,
          max numeric(7, 3) not null,
          primary key (type_id, other_id),
          check (0 < min and min <= max));
        create unique index one_proportion_per_pair
          on proportion (least(type_id, other_id), greatest(type_id, other_id))
        """,
    ),
    db.step(
      "create_skeleton",
      """
        create table skeleton (id bigserial primary key, name text not null unique);
        alter table bone
          add skeleton_id bigint references skeleton,
          add element bigint,
          add check ((skeleton_id is null) = (element is null));
        create index bone_by_skeleton on bone (skeleton_id, label)
        """,
    ),
  ]
}
