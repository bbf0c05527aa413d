// The tables, and the rules that Postgres itself keeps.
import server/db
import server/db_group
import server/db_rules
import server/idempotency_sql

pub type Migrations {}

// At startup the server runs any of these that it hasn't run before. To change a table, add a step
// at the end, and never edit one that has run.
pub Migrations is db.Schema {
  steps = [
    db.app_id("b179443e0ca2ce25"),
    idempotency_sql.create_table,
    db.step(
      "create_account",
      """
        create table account (
          id bigserial primary key,
          name text not null,
          role text not null check (role in ('buyer', 'gallery', 'etcher')),
          token_hash bytea unique);
        insert into account (name, role) values ('The etcher', 'etcher')
        """,
    ),
    db.step(
      "add_account_added_by",
      """
        alter table account add column added_by bigint references account;
        create index account_by_adder on account (added_by, id)
        """,
    ),
    db.step(
      "create_plate",
      """
        create table plate (id bigserial primary key, title text not null);
        create table reworking (
          id bigserial primary key,
          plate_id bigint not null references plate,
          number bigint not null,
          note text not null,
          recorded_at timestamptz not null default now(),
          unique (plate_id, number))
        """,
    ),
    db_group.create_table,
    db.step(
      "create_edition",
      """
        create table edition (
          id bigserial primary key,
          plate_id bigint not null,
          reworking bigint not null,
          name text not null,
          size_limit bigint not null check (size_limit >= 1),
          foreign key (plate_id, reworking) references reworking (plate_id, number),
          unique (plate_id, id, reworking))
        """,
    ),
    db.step(
      "create_sheet",
      """
        create table sheet (
          id bigserial primary key,
          plate_id bigint not null,
          reworking bigint not null,
          edition_id bigint not null,
          number bigint not null check (number >= 1),
          status text not null,
          constraint one_reworking foreign key (plate_id, edition_id, reworking)
            references edition (plate_id, id, reworking));
        create index sheet_by_plate on sheet (plate_id, id);
        create index sheet_by_edition on sheet (edition_id, id);
        create unique index one_live_number on sheet (edition_id, number) where status = 'live'
        """,
    ),
    db_rules.always(
      "live_numbers_fit_limit",
      "edition",
      """
        not exists (
          select 1 from sheet
          where edition_id = edition.id and status = 'live' and number > edition.size_limit)
        """,
    ),
    db.step(
      "add_sheet_gallery",
      """
        alter table sheet
          add column is_damaged boolean not null default false,
          add column gallery_id bigint references account;
        create index sheet_by_gallery on sheet (gallery_id, id)
        """,
    ),
    db.step(
      "add_sheet_buyer",
      """
        alter table sheet
          add column buyer_id bigint references account,
          add column was_sold boolean not null default false,
          add constraint owned_is_sold check (buyer_id is null or (was_sold and gallery_id is null));
        create index sheet_by_buyer on sheet (buyer_id, id)
        """,
    ),
    db_rules.on_update(
      "sales_are_remembered",
      "sheet",
      """
        not old.was_sold
          or (new.was_sold and new.edition_id = old.edition_id and new.number = old.number)
        """,
    ),
    db_rules.on_delete("sheets_are_kept", "sheet", "false"),
    db_rules.on_update(
      "promised_limit_never_rises",
      "edition",
      """
        new.size_limit <= old.size_limit
          or not exists (select 1 from sheet where edition_id = new.id and was_sold)
        """,
    ),
    db.step(
      "add_sheet_replaced_by",
      """
        alter table sheet
          add column replaced_by bigint unique references sheet deferrable initially deferred,
          add constraint sold_ends_by_destruction check (
            not was_sold or status in ('live', 'destroyed')),
          add constraint replaced_is_not_live check (replaced_by is null or status <> 'live')
        """,
    ),
    db.step(
      "add_sheet_merged_into",
      """
        alter table sheet
          add column merged_into bigint references sheet,
          add constraint merged_names_kept check ((status = 'merged') = (merged_into is not null))
        """,
    ),
    db.step(
      "check_sheet_status",
      """
        alter table sheet add constraint status_is_known check (
          status in ('live', 'withdrawn', 'destroyed', 'merged'))
        """,
    ).ignorable(),
    db_rules.on_update(
      "ended_sheets_stay_ended",
      "sheet",
      """
        old.status = 'live'
          or new.status = old.status
          or (old.status = 'withdrawn' and new.status = 'destroyed')
        """,
    ).ignorable(),
    db_rules.on_update(
      "sheets_keep_their_reworking",
      "sheet",
      "new.plate_id = old.plate_id and new.reworking = old.reworking",
    ).ignorable(),
    db_rules.on_update(
      "buyers_keep_their_sheets",
      "sheet",
      "old.buyer_id is null or new.buyer_id is null or new.buyer_id = old.buyer_id",
    ).ignorable(),
    db.step(
      "index_kept_numbers",
      """
        create unique index concurrently if not exists one_kept_number on sheet (edition_id, number)
          where (status = 'live' or (was_sold and replaced_by is null))
        """,
    ).ignorable(),
    db_rules.on_update(
      "kept_numbers_fit_limit",
      "edition",
      """
        not exists (
          select 1 from sheet
          where edition_id = new.id and number > new.size_limit
            and status = 'destroyed' and was_sold and replaced_by is null)
        """,
    ).ignorable(),
    db_rules.on_update(
      "replaced_once",
      "sheet",
      "old.replaced_by is null or new.replaced_by = old.replaced_by",
    ).ignorable(),

    // As one of db_rules, this would slow every change to a sheet, and not only a replacement.
    db.step(
      "check_replacements",
      """
        create function check_replacement() returns trigger language plpgsql as $$
        begin
          if not exists (
            select 1 from sheet
            where id = new.replaced_by and status = 'live'
              and edition_id = old.edition_id and number = old.number
              and buyer_id is not distinct from old.buyer_id)
          then
            raise check_violation using constraint = 'replacement_fits';
          end if;
          return null;
        end $$;
        create constraint trigger replacement_fits after update on sheet
          deferrable initially deferred for each row
          when (old.replaced_by is null and new.replaced_by is not null)
          execute function check_replacement()
        """,
    ).ignorable(),
    db_rules.always(
      "numbers_fit_limit",
      "edition",
      """
        not exists (
          select 1 from sheet
          where edition_id = edition.id and number > edition.size_limit
            and (status = 'live' or (was_sold and replaced_by is null)))
        """,
    ).ignorable(),
    db_rules.drop("live_numbers_fit_limit").ignorable(),
    db_rules.drop("kept_numbers_fit_limit").ignorable(),
    db.step(
      "index_withdrawn_sheets",
      """
        create index concurrently if not exists withdrawn_by_edition on sheet (edition_id)
          where status = 'withdrawn'
        """,
    ).ignorable(),

    // A swap is saved a row at a time, so these two have to wait for the commit. A unique index
    // can't, and a unique constraint can't have a `where`.
    db.step(
      "check_numbers_at_commit",
      """
        drop index one_live_number;
        drop index one_kept_number;
        alter table sheet
          add constraint one_live_number exclude (edition_id with =, number with =)
            where (status = 'live')
            deferrable initially deferred,
          add constraint one_kept_number exclude (edition_id with =, number with =)
            where (status = 'live' or (was_sold and replaced_by is null))
            deferrable initially deferred
        """,
    ).ignorable(),

    // An older build would change sheets and leave no entry, so it mustn't start again. An entry is
    // timed by its statement, since its transaction may have begun long before it had the lock.
    db.step(
      "create_history",
      """
        create table history (
          id bigserial primary key,
          sheet_id bigint not null references sheet,
          at timestamptz not null default statement_timestamp(),
          made_by bigint not null references account,
          action text not null,
          before jsonb,
          after jsonb not null);
        create index history_by_sheet on history (sheet_id, id)
        """,
    ).block_rollback(),
    db_rules.on_update("history_is_final", "history", "false"),
    db_rules.on_delete("history_is_kept", "history", "false"),
    db.step(
      "create_ledger",
      """
        create table ledger (
          gallery_id bigint primary key references account,
          commission bigint not null default 0 check (commission between 0 and 100))
        """,
    ),
    db.step(
      "create_line",
      """
        alter table ledger add column line_count bigint not null default 0;
        create table line (
          id bigserial,
          gallery_id bigint not null references ledger,
          position bigint not null,
          at timestamptz not null default statement_timestamp(),
          kind text not null check (kind in ('sale', 'cancellation', 'payment')),
          due bigint not null,
          sheet_id bigint references sheet,
          price bigint,
          commission bigint,
          primary key (gallery_id, position))
        """,
    ),
    db_rules.on_update("lines_are_final", "line", "false"),
    db_rules.on_delete("lines_are_kept", "line", "false"),
    db.step("add_history_price", "alter table history add column price bigint"),

    // A line's id only orders one sheet's lines. If it had an index to itself, Postgres might read
    // back through every sheet's to find the last.
    db.step(
      "add_line_cancels",
      """
        alter table line
          add column cancels bigint,
          add constraint cancellation_names_sale check (
            (kind = 'cancellation') = (cancels is not null)),
          add constraint reversed_once unique (gallery_id, cancels),
          add foreign key (gallery_id, cancels) references line;
        create index line_by_sheet on line (sheet_id, id)
        """,
    ),

    // These aren't ignorable, since an older build can't list a history that has a restore.
    db_rules.on_update(
      "only_restores_undo_an_ending",
      "sheet",
      """
        old.status = 'live'
          or new.status = old.status
          or (old.status = 'withdrawn' and new.status = 'destroyed')
          or (old.status in ('withdrawn', 'destroyed') and new.status = 'live'
            and (new.edition_id, new.number, new.is_damaged, new.was_sold)
              = (old.edition_id, old.number, old.is_damaged, old.was_sold)
            and new.gallery_id is not distinct from old.gallery_id
            and new.buyer_id is not distinct from old.buyer_id)
        """,
    ),
    db_rules.drop("ended_sheets_stay_ended"),
  ]
}
