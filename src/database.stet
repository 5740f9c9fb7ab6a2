// The tables.
import server/db
import server/db_rules
import server/idempotency_sql

pub type Migrations {}

// At startup the server runs any of these that it hasn't run before. To change a table, add a step
// at the end, and never edit one that has run.
//
// On the large tables, org_id comes last in each index. Postgres's statistics often know nothing of
// a new organization or a converted field, and it would take any index that begins with org_id to
// be as good as the right one.
pub Migrations is db.Schema {
  steps = [
    db.app_id("609f27efd863cf47"),
    idempotency_sql.create_table,
    db.step("create_org", "create table org (id bigserial primary key, name text not null)"),
    db.step(
      "create_member",
      """
        create table member (
          id bigserial primary key,
          org_id bigint not null references org,
          name text not null,
          role text not null,
          token_hash bytea not null unique,
          unique (org_id, id))
        """,
    ),
    db.step(
      "create_field",
      """
        create table record_type (
          id bigserial primary key,
          org_id bigint not null references org,
          name text not null,
          unique (org_id, id),
          unique (org_id, name));
        create table field (
          id bigserial primary key,
          org_id bigint not null,
          type_id bigint not null,
          name text not null,
          kind text not null,
          links_to bigint,
          is_unique boolean not null,
          check ((kind = 'link') = (links_to is not null)),
          unique (org_id, id),
          unique (org_id, type_id, name),
          foreign key (org_id, type_id) references record_type (org_id, id),
          foreign key (org_id, links_to) references record_type (org_id, id))
        """,
    ),
    db.step(
      "create_choice",
      """
        create table choice (
          org_id bigint not null,
          field_id bigint not null,
          label text not null,
          spelling_key text not null,
          primary key (label, field_id, org_id),
          unique (spelling_key, field_id, org_id),
          foreign key (org_id, field_id) references field (org_id, id))
        """,
    ),
    // Each value repeats its field's `kind` and `is_unique`, which foreign keys keep in step, so
    // that constraints can depend on them. The key on `link` includes the organization, so no link
    // can leave it.
    db.step(
      "create_record",
      """
        create table record (
          org_id bigint not null,
          id uuid not null,
          type_id bigint not null,
          name text not null,
          primary key (id, org_id),
          foreign key (org_id, type_id) references record_type (org_id, id));
        create index record_by_name on record (type_id, name, id, org_id);

        alter table field add unique (org_id, id, kind), add unique (org_id, id, is_unique);
        create table field_value (
          org_id bigint not null,
          record_id uuid not null,
          field_id bigint not null,
          kind text not null,
          is_unique boolean not null,
          value text collate "C" not null,
          number numeric generated always as (case when kind = 'number' then value::numeric end) stored,
          choice text generated always as (case when kind = 'choice' then value end) stored,
          link uuid generated always as (case when kind = 'link' then value::uuid end) stored,
          primary key (field_id, record_id, org_id),
          foreign key (org_id, record_id) references record (org_id, id),
          foreign key (org_id, field_id, kind) references field (org_id, id, kind),
          foreign key (org_id, field_id, is_unique) references field (org_id, id, is_unique)
            on update cascade,
          foreign key (org_id, field_id, choice) references choice (org_id, field_id, label),
          constraint link_stays_in_org foreign key (org_id, link) references record (org_id, id));
        create index field_value_by_record on field_value (record_id);
        create index field_value_by_choice on field_value (choice, field_id) where choice is not null;
        create index field_value_by_link on field_value (link) where link is not null;
        create unique index no_duplicates on field_value (value, field_id, org_id) where is_unique
        """,
    ),
    // This holds a text as `conditions.folded` gives it, since Postgres's own case rules vary.
    db.step("add_folded_text", "alter table field_value add folded text"),
    db.step(
      "create_view",
      """
        create table saved_view (
          id bigserial primary key,
          org_id bigint not null,
          type_id bigint not null,
          author_id bigint not null,
          name text not null,
          saved_filter jsonb not null,
          foreign key (org_id, type_id) references record_type (org_id, id),
          foreign key (org_id, author_id) references member (org_id, id) on delete cascade);
        create index saved_view_by_type on saved_view (org_id, type_id, id);
        create index saved_view_by_author on saved_view (org_id, author_id)
        """,
    ),
    db.step(
      "create_rule",
      """
        create table required_rule (
          id bigserial primary key,
          org_id bigint not null,
          type_id bigint not null,
          field_id bigint not null,
          saved_filter jsonb not null,
          foreign key (org_id, type_id) references record_type (org_id, id),
          foreign key (org_id, field_id) references field (org_id, id));
        create index required_rule_by_type on required_rule (org_id, type_id, id)
        """,
    ),
    db.step(
      "create_conversion",
      """
        create table conversion (
          id bigserial primary key,
          org_id bigint not null,
          field_id bigint not null,
          from_kind text not null,
          to_kind text not null,
          old_values bigint not null,
          set_aside bigint not null,
          created_at timestamptz not null default now(),
          unique (org_id, id),
          foreign key (org_id, field_id) references field (org_id, id));
        create index conversion_by_field on conversion (org_id, field_id, id);

        create table review_item (
          id bigserial primary key,
          org_id bigint not null,
          conversion_id bigint not null,
          record_id uuid not null,
          field_id bigint not null,
          words text not null,
          reason text not null,
          foreign key (org_id, conversion_id) references conversion (org_id, id),
          foreign key (org_id, record_id) references record (org_id, id) on delete cascade,
          foreign key (org_id, field_id) references field (org_id, id));
        create index review_item_by_field on review_item (field_id, id);
        create index review_item_by_record on review_item (record_id);

        alter table saved_view add is_frozen boolean not null default false;
        alter table required_rule add is_frozen boolean not null default false
        """,
    ),
    db_rules.on_insert(
      "conversion_loses_nothing",
      "conversion",
      """
        new.old_values =
          (select count(*) from field_value where org_id = new.org_id and field_id = new.field_id)
          + (select count(*) from review_item
            where org_id = new.org_id and field_id = new.field_id and conversion_id = new.id)
        """,
    ),
    db_rules.on_update("review_keeps_its_words", "review_item", "new.words = old.words"),
    db.step(
      "add_review_status",
      """
        alter table review_item add status text not null default 'open';
        create unique index one_open_item on review_item (record_id, field_id, org_id)
          where status = 'open'
        """,
    ),
    // This is one query for each statement. A rule of db_rules would make one for each value, which
    // adds half to the time of a large conversion. The settings stop a plan that was made while the
    // tables were small from scanning them.
    db.step(
      "check_link_types",
      """
        create function check_link_types() returns trigger language plpgsql
        set enable_seqscan = off set jit = off as $$
        begin
          if exists (
            select 1 from (select distinct org_id, field_id, link from written where link is not null) given
            where (select type_id from record where id = given.link and org_id = given.org_id)
              is distinct from (select links_to from field where id = given.field_id))
          then
            raise check_violation using constraint = 'link_has_its_type',
              message = 'link_has_its_type: a link is to a record of another type';
          end if;
          return null;
        end $$;
        create trigger added_links_have_their_type after insert on field_value
          referencing new table as written execute function check_link_types();
        create trigger changed_links_have_their_type after update on field_value
          referencing new table as written execute function check_link_types()
        """,
    ),
    // With these two, a link stays as it was checked.
    db_rules.on_update("record_keeps_its_type", "record", "new.type_id = old.type_id"),
    db.step(
      "links_follow_their_field",
      """
        create function check_field_links() returns trigger language plpgsql
        set enable_seqscan = off set jit = off as $$
        begin
          if exists (
            select 1 from field_value where field_id = new.id and link is not null
              and new.links_to <> (
                select type_id from record where id = field_value.link and org_id = field_value.org_id))
          then
            raise check_violation using constraint = 'links_follow_their_field',
              message = 'links_follow_their_field: a link is to a record of another type';
          end if;
          return null;
        end $$;
        create trigger links_follow_their_field after update of links_to on field
          for each row execute function check_field_links()
        """,
    ),
    // A filter fits if each condition is on a field of its type and suits that field's kind, and
    // each choice or record that it names is one that the field could hold. This reads the JSON of
    // `conditions.Filter`.
    db.step(
      "create_filter_fits",
      """
        create function filter_fits(org bigint, of_type bigint, saved jsonb) returns boolean
        language plpgsql stable set enable_seqscan = off set jit = off as $$
        declare
          condition jsonb;
          tested field;
        begin
          for condition in select jsonb_path_query(saved, 'strict $.conditions[*]') loop
            select * into tested from field where id = (condition->>'field_id')::bigint;
            if (tested.org_id, tested.type_id) is distinct from (org, of_type)
              or (condition->'test' ? 'contains' and tested.kind <> 'text')
              or (condition->'test' ?| array['at_least', 'at_most'] and tested.kind not in ('number', 'date'))
              or exists (
                select 1 from (
                  select jsonb_path_query(condition, '$.test.*[*].holds')
                  union all select jsonb_path_query(condition, '$.test.at_least')
                  union all select jsonb_path_query(condition, '$.test.at_most')) named (value)
                where not case
                  when not value ? tested.kind then false
                  when tested.kind = 'link' then tested.links_to is not distinct from (
                    select type_id from record where id = (value->>'link')::uuid and org_id = org)
                  when tested.kind = 'choice' then exists (
                    select 1 from choice
                    where label = value->>'choice' and field_id = tested.id and org_id = org offset 0)
                  else true end)
            then
              return false;
            end if;
          end loop;
          return true;
        end $$;
        create view any_filter as
          select org_id, type_id, saved_filter, xmin as saved_by from saved_view
          union all select org_id, type_id, saved_filter, xmin from required_rule
        """,
    ),
    // A filter is checked when it's saved, when its field is converted, and when a record that it
    // could name is deleted. So a conversion that misses a view or a rule can't commit.
    db.step(
      "check_filters",
      """
        create function check_filters() returns trigger language plpgsql as $$
        declare
          is_broken boolean;
        begin
          if tg_table_name = 'field' then
            -- A filter that this transaction saved has a check of its own.
            is_broken := exists (
              select 1 from any_filter where org_id = new.org_id and type_id = new.type_id
                and not saved_by = pg_current_xact_id()::xid
                and saved_filter @> jsonb_build_object(
                  'conditions', jsonb_build_array(jsonb_build_object('field_id', new.id)))
                and not filter_fits(org_id, type_id, saved_filter));
          elsif tg_table_name = 'record' then
            is_broken := exists (
              select 1 from any_filter where org_id = old.org_id
                and type_id in (select type_id from field where org_id = old.org_id and links_to = old.type_id)
                and jsonb_path_query_array(saved_filter, '$.conditions[*].test.*[*].holds.link')
                  @> to_jsonb(old.id));
          else
            is_broken := not filter_fits(new.org_id, new.type_id, new.saved_filter);
          end if;
          if is_broken then
            raise check_violation using constraint = 'filters_fit',
              message = 'filters_fit: a view or a rule names what its field cannot hold';
          end if;
          return null;
        end $$;
        create constraint trigger filters_fit after insert or update on saved_view
          initially deferred for each row execute function check_filters();
        create constraint trigger filters_fit after insert or update on required_rule
          initially deferred for each row execute function check_filters();
        create constraint trigger filters_fit after update of kind, links_to on field
          initially deferred for each row execute function check_filters();
        create constraint trigger filters_fit after delete on record
          initially deferred for each row execute function check_filters()
        """,
    ),
    // `conversions.fingerprint` works this out from the old rows, before they're deleted. The new
    // rows have to add up to the same, so each record has to get its own value, or its own words.
    db.step("add_fingerprint", "alter table conversion add fingerprint numeric"),
    db_rules.on_insert(
      "conversion_keeps_each_value",
      "conversion",
      """
        exists (
          select 1
          from (
            select count(*) as n, sum(('x' || md5(record_id || ' holds ' || value))::bit(64)::bigint) as hash
            from field_value where org_id = new.org_id and field_id = new.field_id) held, (
            select count(*) as n, sum(('x' || md5(record_id || ' keeps ' || words))::bit(64)::bigint) as hash
            from review_item
            where org_id = new.org_id and field_id = new.field_id and conversion_id = new.id
              and status = 'open') kept
          where new.old_values = held.n + kept.n
            and new.fingerprint = coalesce(held.hash, 0) + coalesce(kept.hash, 0))
        """,
    ),
    db_rules.drop("conversion_loses_nothing"),
    db_rules.on_update(
      "review_stays_on_its_record",
      "review_item",
      "new.record_id = old.record_id and new.field_id = old.field_id",
    ),
    // Otherwise a route could change a kind without meeting the rule on conversions.
    db_rules.on_update(
      "kind_changes_by_conversion",
      "field",
      """
        new.kind = old.kind or new.kind = (
          select to_kind from conversion where org_id = new.org_id and field_id = new.id
          order by id desc limit 1)
        """,
    ),
    // A cleanup is saved as a conversion that has these too. Its `old_values` and `fingerprint`
    // cover every value, named or not, and the waiting words that become values. `still_waiting` is
    // a sum of hashes, one for each record whose item should stay open.
    db.step(
      "add_cleanups",
      "alter table conversion add named_values bigint, add still_waiting numeric",
    ),
    db_rules.on_insert(
      "cleanup_keeps_other_items_open",
      "conversion",
      """
        new.named_values is null or new.still_waiting = (
          select coalesce(sum(('x' || md5(record_id::text))::bit(64)::bigint), 0) from review_item
          where org_id = new.org_id and field_id = new.field_id and conversion_id <> new.id
            and status = 'open')
        """,
    ),
    // A search of a link looks in this, and a choice now has `folded` too. upgrade.stet fills them
    // in for older rows, which it finds by these indexes. An older build wouldn't keep them true.
    db.step("add_folded_name", "alter table record add folded_name text").block_rollback(),
    db.step(
      "index_records_to_fold",
      """
        create index concurrently if not exists record_to_fold on record (type_id)
          where folded_name is null
        """,
    ),
    db.step(
      "index_choices_to_fold",
      """
        create index concurrently if not exists field_value_to_fold on field_value (field_id)
          where kind = 'choice' and folded is null
        """,
    ),
    // This is `create_filter_fits`, except that `contains` also suits a choice and a link.
    db.step(
      "search_choices_and_links",
      """
        create or replace function filter_fits(org bigint, of_type bigint, saved jsonb) returns boolean
        language plpgsql stable set enable_seqscan = off set jit = off as $$
        declare
          condition jsonb;
          tested field;
        begin
          for condition in select jsonb_path_query(saved, 'strict $.conditions[*]') loop
            select * into tested from field where id = (condition->>'field_id')::bigint;
            if (tested.org_id, tested.type_id) is distinct from (org, of_type)
              or (condition->'test' ? 'contains' and tested.kind not in ('text', 'choice', 'link'))
              or (condition->'test' ?| array['at_least', 'at_most'] and tested.kind not in ('number', 'date'))
              or exists (
                select 1 from (
                  select jsonb_path_query(condition, '$.test.*[*].holds')
                  union all select jsonb_path_query(condition, '$.test.at_least')
                  union all select jsonb_path_query(condition, '$.test.at_most')) named (value)
                where not case
                  when not value ? tested.kind then false
                  when tested.kind = 'link' then tested.links_to is not distinct from (
                    select type_id from record where id = (value->>'link')::uuid and org_id = org)
                  when tested.kind = 'choice' then exists (
                    select 1 from choice
                    where label = value->>'choice' and field_id = tested.id and org_id = org offset 0)
                  else true end)
            then
              return false;
            end if;
          end loop;
          return true;
        end $$
        """,
    ),
    // A choice is looked up by `current_key`, which upgrade.stet fills in for older rows, and which
    // twins share (spelling.stet). `spelling_key` is the key that it had when it was saved, so
    // that's still unique. An older build wouldn't find some of the new choices.
    db.step("add_current_key", "alter table choice add current_key text").block_rollback(),
    db.step(
      "index_current_keys",
      "create index concurrently if not exists choice_by_key on choice (current_key, field_id, org_id)",
    ),
  ]
}
