// The tables, and the rules that the database keeps about their rows.
import server/db
import server/db_rules
import server/idempotency_sql

pub type Migrations {}

// At startup the server runs any of these that it hasn't run before. To change a table, add a step
// at the end, and never edit one that has run.
pub Migrations is db.Schema {
  steps = [
    // Another app has another id, so neither starts on the other's database. Only change it if you
    // copy this project to begin a new app.
    db.app_id("d00c8fb015e4eec3"),
    idempotency_sql.create_table,
    db.step(
      "create_account",
      """
        create table account (
          id bigserial primary key,
          name text not null,
          role text not null,
          token_hash bytea unique);
        insert into account (name, role) values ('admin', 'lead')
        """,
    ),
    db.step(
      "create_bone_type",
      """
        create table bone_type (
          id bigserial primary key,
          name text collate "C" not null unique,
          is_paired boolean not null,
          count integer not null check (count >= 1))
        """,
    ),
    db.step(
      "create_bone",
      """
        create table bone (
          label text collate "C" primary key,
          type_id bigint not null references bone_type,
          side text not null check (side in ('left', 'right', 'midline', 'unknown')),
          length_mm integer not null check (length_mm >= 1),
          is_broken boolean not null,
          maturity text not null check (maturity in ('juvenile', 'subadult', 'adult', 'unknown')),
          layer integer not null);
        create index bone_by_type on bone (type_id, label)
        """,
    ),
    db.step(
      "create_proportion",
      """
        create table proportion (
          type_id bigint not null references bone_type on delete cascade,
          other_id bigint not null references bone_type on delete cascade,
          min numeric(7, 3) not null,
          max numeric(7, 3) not null,
          primary key (type_id, other_id),
          check (0 < min and min <= max));
        create unique index one_proportion_per_pair
          on proportion (least(type_id, other_id), greatest(type_id, other_id))
        """,
    ),
    db.step(
      "create_skeleton",
      """
        create table skeleton (id bigserial primary key, name text not null unique);
        alter table bone
          add skeleton_id bigint references skeleton,
          add element bigint,
          add check ((skeleton_id is null) = (element is null));
        create index bone_by_skeleton on bone (skeleton_id, label)
        """,
    ),
    // A route checks a skeleton itself, so that it can give reasons. These rules undo the write of
    // one that forgets, or saves something other than what it checked. Older builds keep them too.
    db_rules.always(
      "side_suits_type",
      "bone",
      """
        (select bone_type.is_paired from bone_type where bone_type.id = bone.type_id)
          = (bone.side <> 'midline')
        """,
    ).ignorable(),
    // A later step replaces this rule.
    db_rules.always(
      "skeleton_has_room",
      "skeleton",
      """
        not exists (
          select 1 from bone join bone_type on bone_type.id = bone.type_id
          where bone.skeleton_id = skeleton.id
          group by bone_type.id
          having count(distinct bone.element)
              > bone_type.count * case when bone_type.is_paired then 2 else 1 end
            or count(distinct bone.element) filter (where bone.side = 'left') > bone_type.count
            or count(distinct bone.element) filter (where bone.side = 'right') > bone_type.count)
        """,
    ).ignorable(),
    db_rules.always(
      "joined_pieces_could_be_one_bone",
      "skeleton",
      """
        not exists (
          select 1 from bone where bone.skeleton_id = skeleton.id
          group by bone.element
          having count(*) > 1
            and (not bool_and(bone.is_broken)
              or count(distinct bone.type_id) > 1
              or count(distinct nullif(bone.side, 'unknown')) > 1))
        """,
    ).ignorable(),
    db_rules.always(
      "skeleton_is_one_carcass",
      "skeleton",
      """
        (select count(distinct bone.layer) <= 1
            and count(distinct nullif(bone.maturity, 'unknown')) <= 1
          from bone where bone.skeleton_id = skeleton.id)
        """,
    ).ignorable(),
    // Later steps replace this rule.
    db_rules.always(
      "skeleton_is_in_proportion",
      "skeleton",
      """
        not exists (
          select 1
          from (
              select bone.type_id, max(bone.length_mm) as longest,
                min(bone.length_mm) filter (where not bone.is_broken) as shortest_whole
              from bone where bone.skeleton_id = skeleton.id group by bone.type_id) kind
            join proportion on proportion.type_id = kind.type_id
            join (
              select bone.type_id, max(bone.length_mm) as longest,
                min(bone.length_mm) filter (where not bone.is_broken) as shortest_whole
              from bone where bone.skeleton_id = skeleton.id group by bone.type_id) other
              on other.type_id = proportion.other_id
          where kind.shortest_whole < proportion.min * other.longest
            or kind.longest > proportion.max * other.shortest_whole)
        """,
    ).ignorable(),
    // The first account's only token is ADMIN_TOKEN.
    db.step(
      "admin_has_no_stored_token",
      """
        update account set token_hash = null where id = 1;
        alter table account
          add constraint admin_has_no_stored_token check (id <> 1 or token_hash is null)
        """,
    ).ignorable(),
    // A write to `bone_type` checks each skeleton once. If it were joined straight to `bone`, each
    // would be checked again for every bone of that type. With `not exists`, Postgres hopes to stop
    // early, and may walk the whole quarry in order of type for each skeleton.
    db_rules.always(
      "skeleton_has_room_for_each_type",
      "skeleton",
      """
        0 = (
          select count(*)
          from (
            select bone.type_id, count(distinct bone.element) as in_all,
              count(distinct bone.element) filter (where bone.side = 'left') as on_left,
              count(distinct bone.element) filter (where bone.side = 'right') as on_right
            from bone where bone.skeleton_id = skeleton.id group by bone.type_id) held
          where (
            select held.in_all > bone_type.count * case when bone_type.is_paired then 2 else 1 end
              or greatest(held.on_left, held.on_right) > bone_type.count
            from bone_type where bone_type.id = held.type_id))
        """,
    ).ignorable(),
    db_rules.drop("skeleton_has_room").ignorable(),
    // Only a written bone or proportion can put a pair out of proportion, so just its own pairs are
    // checked.
    db_rules.on_insert("new_bone_is_in_proportion", "bone", bone_is_in_proportion).ignorable(),
    db_rules.on_update("changed_bone_is_in_proportion", "bone", bone_is_in_proportion).ignorable(),
    db_rules.on_insert("new_proportion_is_met", "proportion", proportion_is_met).ignorable(),
    db_rules.on_update("changed_proportion_is_met", "proportion", proportion_is_met).ignorable(),
    db_rules.drop("skeleton_is_in_proportion").ignorable(),
    // These are accounts' ids. No account is ever deleted, so they need no foreign key.
    // An older build would replace a token and leave `token_by` as it was, so it mustn't start.
    db.step(
      "record_who_gave_access",
      """
        alter table account
          add added_by bigint,
          add token_by bigint,
          add constraint only_a_token_has_an_issuer check (token_by is null or token_hash is not null)
        """,
    ).block_rollback(),
    // A closed account has no token to sign in with, and can't be opened again.
    db.step(
      "close_accounts",
      """
        alter table account
          add is_closed boolean not null default false,
          add constraint closed_account_has_no_token check (not is_closed or token_hash is null),
          add constraint admin_is_an_open_lead check (id <> 1 or (role = 'lead' and not is_closed))
        """,
    ),
    db_rules.on_update("closing_is_for_good", "account", "new.is_closed or not old.is_closed"),
    // It has one row. An older build would ignore it, and assign bones that a chain rules out.
    db.step(
      "create_chaining",
      """
        create table chaining (id integer primary key check (id = 1), is_on boolean not null);
        insert into chaining values (1, false)
        """,
    ).block_rollback(),
    // These no longer cascade, so a type can't take its proportions with it.
    db.step(
      "proportions_keep_their_types",
      """
        alter table proportion
          drop constraint proportion_type_id_fkey,
          drop constraint proportion_other_id_fkey,
          add constraint proportion_keeps_its_type foreign key (type_id) references bone_type,
          add constraint proportion_keeps_its_other foreign key (other_id) references bone_type
        """,
    ).ignorable(),
  ]
}

// These are parts of the steps above, so never edit them either.

const bone_is_in_proportion: Literal = """
  new.skeleton_id is null or not exists (
    select 1 from bone other
    where other.skeleton_id = new.skeleton_id
      and ((
          select (not new.is_broken and new.length_mm < proportion.min * other.length_mm)
            or (not other.is_broken and new.length_mm > proportion.max * other.length_mm)
          from proportion
          where proportion.type_id = new.type_id and proportion.other_id = other.type_id)
        or (
          select (not other.is_broken and other.length_mm < proportion.min * new.length_mm)
            or (not new.is_broken and other.length_mm > proportion.max * new.length_mm)
          from proportion
          where proportion.type_id = other.type_id and proportion.other_id = new.type_id)))
  """

// If any two bones are out of proportion, so are the longest of one type and the shortest whole one
// of the other.
const proportion_is_met: Literal = """
  not exists (
    select 1 from bone
    where bone.skeleton_id is not null and bone.type_id in (new.type_id, new.other_id)
    group by bone.skeleton_id
    having min(bone.length_mm) filter (where bone.type_id = new.type_id and not bone.is_broken)
        < new.min * max(bone.length_mm) filter (where bone.type_id = new.other_id)
      or max(bone.length_mm) filter (where bone.type_id = new.type_id)
        > new.max
          * min(bone.length_mm) filter (where bone.type_id = new.other_id and not bone.is_broken))
  """
