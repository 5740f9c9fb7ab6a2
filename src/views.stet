// Members' saved filters.
import error
import json { Json }
import sql { Row }
import server/db { Page, Tx }
import server/http { Created }
import server/owned
import server/row
import server/verbs { Verbs }
import ./access { Identity, Member }
import ./conditions { Filter }
import ./fields { Field }
import ./filters { JsonCondition }
import ./names { Name }
import ./quotas
import ./records { Paging, Summary }
import ./replies { Saved, saved }

pub fn add_routes(edit router: http.Router<Identity>) {
  router.change_then("POST /types/:type_id/views", add_view, show_added)
  router.query("GET /types/:type_id/views", list_views)
  router.query("GET /views/:id", show_view)
  router.query("GET /views/:id/records", list_records)
  router.change_then("PUT /views/:id", replace_view, find_shown)
  router.change("DELETE /views/:id", delete_view)
}

data View {
  id: Int,
  type_id: Int,
  author_id: Int,
  name: Text,
  filter: json.AsText<Filter>,
  is_frozen: Bool,
}

View is Row { filter as "saved_filter" }

// `is_frozen` tells its author that a conversion has replaced a search or a range with a list.
data ShownView {
  id: Int,
  type_id: Int,
  author_id: Int,
  name: Text,
  filter: List<JsonCondition>,
  is_frozen: Bool,
}

ShownView is Json

fn View.shown(self, edit tx: Tx, member: Member, its_fields: [Field]) -> ShownView {
  ShownView {
    id: @id,
    type_id: @type_id,
    author_id: @author_id,
    name: @name,
    filter: filters.show(edit tx, member, its_fields, @filter.value),
    is_frozen: @is_frozen,
  }
}

fn find(edit tx: Tx, member: Member, id: Int) -> View {
  error.found(tx.find<View>(member.views(), id))
}

fn find_shown(member: Member, edit tx: Tx, id: Int) -> ShownView? {
  view = try tx.find<View>(member.views(), id)
  its_fields = fields.of_type(edit tx, member, view.type_id)
  view.shown(edit tx, member, its_fields)
}

fn show_view(member: Member, edit tx: Tx, id: Int) -> ShownView {
  error.found(find_shown(member, edit tx, id))
}

fn show_added(member: Member, edit tx: Tx, id: Int) -> Created<ShownView>? {
  Created(try find_shown(member, edit tx, id))
}

fn list_views(
  member: Member,
  edit tx: Tx,
  type_id: Int,
  paging: owned.Wanted<20>,
) -> Page<ShownView> {
  its_fields = fields.of_type(edit tx, member, type_id)
  found = tx.page<View>(member.views().where("type_id = {type_id}"), "id", paging.page())
  Page { items: found.items.map(view => view.shown(edit tx, member, its_fields)), next: found.next }
}

fn list_records(member: Member, edit tx: Tx, id: Int, paging: Paging) -> Page<Summary> {
  view = find(edit tx, member, id)
  records.page(edit tx, member, view.type_id, view.filter.value, paging)
}

data SentView is Json { name: Name, filter: List<JsonCondition> }

fn add_view(member: Member, edit tx: Tx, type_id: Int, sent: SentView) -> Saved<Int> {
  filter = filters.read(edit tx, member, type_id, sent.filter)
  count = tx.one<Int>("select count(*) from {member.views()} where type_id = {type_id}")
  quotas.check_room(row.required(count), quotas.views_per_type, "views of a type")
  id = tx.execute_one<Int>("""
    insert into {member.own_views()} (type_id, name, saved_filter)
    values ({type_id}, {sent.name}, {json.AsText(filter)}) returning id
    """)
  saved(row.required(id))
}

fn replace_view(member: Member, edit tx: Tx, id: Int, sent: SentView) -> Saved<Int> {
  view = find(edit tx, member, id)
  editable = member.views_to_change(view.author_id)
  filter = filters.read(edit tx, member, view.type_id, sent.filter)
  tx.must_change("""
    update {editable}
    set name = {sent.name}, saved_filter = {json.AsText(filter)}, is_frozen = false
    where id = {id}
    """)
  saved(id)
}

fn delete_view(member: Member, edit tx: Tx, id: Int) {
  view = find(edit tx, member, id)
  tx.must_change("delete from {member.views_to_change(view.author_id)} where id = {id}")
}
