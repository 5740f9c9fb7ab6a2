// The tables.
import server/db
import server/idempotency_sql

pub type Migrations {}

// At startup the server runs any of these that it hasn't run before. To change a table, add a step
// at the end, and never edit one that has run.
pub Migrations is db.Schema {
  steps = [
    db.app_id("609f27efd863cf47"),
    idempotency_sql.create_table,
    db.step("create_org", "create table org (id bigserial primary key, name text not null)"),
    db.step(
      "create_member",
      """
        create table member (
          id bigserial primary key,
          org_id bigint not null references org,
          name text not null,
          role text not null,
          token_hash bytea not null unique,
          unique (org_id, id))
        """,
    ),
    db.step(
      "create_field",
      """
        create table record_type (
          id bigserial primary key,
          org_id bigint not null references org,
          name text not null,
          unique (org_id, id),
          unique (org_id, name));
        create table field (
          id bigserial primary key,
          org_id bigint not null,
          type_id bigint not null,
          name text not null,
          kind text not null,
          links_to bigint,
          is_unique boolean not null,
          check ((kind = 'link') = (links_to is not null)),
          unique (org_id, id),
          unique (org_id, type_id, name),
          foreign key (org_id, type_id) references record_type (org_id, id),
          foreign key (org_id, links_to) references record_type (org_id, id))
        """,
    ),
    db.step(
      "create_choice",
      """
        create table choice (
          org_id bigint not null,
          field_id bigint not null,
          label text not null,
          spelling_key text not null,
          primary key (org_id, field_id, label),
          unique (org_id, field_id, spelling_key),
          foreign key (org_id, field_id) references field (org_id, id))
        """,
    ),
  ]
}
