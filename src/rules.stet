// Required-field rules, such as "Serial is required when Place is the warehouse".
import error
import json { Json }
import sql { Row }
import server/db { Page, Tx }
import server/http { Created }
import server/owned
import server/row
import server/verbs { Verbs }
import ./access { Admin, Identity, Member }
import ./conditions { Cell, Condition, Filter }
import ./fields { Field }
import ./filters { JsonCondition }
import ./quotas
import ./records { Paging, Summary }
import ./replies { Saved, saved }
import ./values { LinkNames }

pub fn add_routes(edit router: http.Router<Identity>) {
  router.change_then("POST /types/:type_id/rules", add_rule, show_added)
  router.query("GET /types/:type_id/rules", list_rules)
  router.query("GET /rules/:id/records", list_records_that_break)
  router.change("DELETE /rules/:id", delete_rule)
}

// The field is required of each record that passes `when`.
pub data Rule { id: Int, type_id: Int, field_id: Int, when: json.AsText<Filter>, is_frozen: Bool }
pub Rule is Row { when as "saved_filter" }

pub fn of_type(edit tx: Tx, member: Member, type_id: Int) -> List<Rule> {
  tx.all<Rule>("select * from {member.rules()} where type_id = {type_id} order by id")
}

// The ids of the fields that these rules search. No other link's name matters to them.
pub fn searched_fields(rules: [Rule]) -> Set<Int> {
  all = rules.flat_map(rule => rule.when.value.conditions)
  Set.of(all.filter(each => each.test is :contains(_)).map(each => each.field_id))
}

// The filter that a record passes if it breaks the rule.
fn Rule.broken_if(self) -> Filter {
  is_empty = Condition { field_id: @field_id, test: :one_of([:empty]) }
  Filter { conditions: @when.value.conditions + [is_empty] }
}

// A value that's set aside counts as filled in.
pub spec fn is_broken(rule: Rule, cells: Map<Int, Cell>, link_names: LinkNames) -> Bool {
  (cells.get(rule.field_id) is none | some(:empty))
    and every condition in rule.when.value.conditions {
      condition.test.matches(cells.get(condition.field_id) else :empty, link_names)
    }
}

// The ids of the fields that the rules require of a record with these cells, and that it lacks.
pub fn missing_fields(rules: [Rule], cells: Map<Int, Cell>, link_names: LinkNames) -> Set<Int> {
  claim every field_id: Int {
    result.has(field_id) == any rule in rules {
      rule.field_id == field_id and is_broken(rule, cells, link_names)
    }
  }

  var missing = Set<Int>()
  for rule in rules {
    if rule.broken_if().matches(cells, link_names) { _ = missing.add(rule.field_id) }
  }

  missing
}

data ShownRule is Json {
  id: Int,
  type_id: Int,
  field: Text,
  when: List<JsonCondition>,
  is_frozen: Bool,
}

fn Rule.shown(self, edit tx: Tx, member: Member, its_fields: [Field]) -> ShownRule {
  ShownRule {
    id: @id,
    type_id: @type_id,
    field: fields.with_id(its_fields, @field_id).name,
    when: filters.show(edit tx, member, its_fields, @when.value),
    is_frozen: @is_frozen,
  }
}

data NewRule is Json { field: Text, when: List<JsonCondition> = [] }

fn add_rule(admin: Admin, edit tx: Tx, type_id: Int, new: NewRule) -> Saved<Int> {
  its_fields = fields.of_type(edit tx, admin.member, type_id)
  field = fields.named(its_fields, new.field)
  filter = filters.read(edit tx, admin.member, type_id, new.when)
  count = tx.one<Int>("select count(*) from {admin.rules()} where type_id = {type_id}")
  quotas.check_room(row.required(count), quotas.rules_per_type, "rules for a type")
  id = tx.execute_one<Int>("""
    insert into {admin.rules()} (type_id, field_id, saved_filter)
    values ({type_id}, {field.id}, {json.AsText(filter)}) returning id
    """)
  saved(row.required(id))
}

fn show_added(admin: Admin, edit tx: Tx, id: Int) -> Created<ShownRule>? {
  rule = try tx.find<Rule>(admin.member.rules(), id)
  its_fields = fields.of_type(edit tx, admin.member, rule.type_id)
  Created(rule.shown(edit tx, admin.member, its_fields))
}

fn list_rules(
  member: Member,
  edit tx: Tx,
  type_id: Int,
  paging: owned.Wanted<20>,
) -> Page<ShownRule> {
  its_fields = fields.of_type(edit tx, member, type_id)
  found = tx.page<Rule>(member.rules().where("type_id = {type_id}"), "id", paging.page())
  Page { items: found.items.map(rule => rule.shown(edit tx, member, its_fields)), next: found.next }
}

// A record can break a rule that came after it, or that a conversion extended to its spelling.
fn list_records_that_break(member: Member, edit tx: Tx, id: Int, paging: Paging) -> Page<Summary> {
  rule = error.found(tx.find<Rule>(member.rules(), id))
  records.page(edit tx, member, rule.type_id, rule.broken_if(), paging)
}

fn delete_rule(admin: Admin, edit tx: Tx, id: Int) {
  tx.must_change("delete from {admin.rules()} where id = {id}")
}
