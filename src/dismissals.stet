// Finds the records that would lack a required field if their review items were dismissed. It asks
// what `rules.missing_fields` does, but fast enough for all of a type's records at once.
import sql { Row }
import uuid { Uuid }
import server/db { Tx }
import ./access { Member }
import ./conditions { Cell, Condition }
import ./fields { Field }
import ./review
import ./rules { Rule }
import ./values { Kind, LinkNames }

// The rules may test every field, and a whole type's values don't fit in a request's memory.
const records_per_batch = 500

// Each of these records has an open item in the field.
pub fn would_lack(edit tx: Tx, member: Member, field: Field, record_ids: [Uuid]) -> List<Uuid> {
  if record_ids.is_empty() { return [] }
  its_rules = at_stake(rules.of_type(edit tx, member, field.type_id), field.id)
  tested = Set.of(its_rules.flat_map(rule => fields_in(rule))).keys()
  searched = rules.searched_fields(its_rules).keys()
  prepared = its_rules.map(rule => PreparedRule(rule))
  var lacking = List<Uuid>()
  for batch in record_ids.chunks(records_per_batch) {
    (by_record, link_names) = load_cells(edit tx, member, batch, tested, searched)
    for record, cells in by_record {
      if lacks_more_without(field.id, cells, link_names, prepared) { lacking.push(record) }
    }
  }

  lacking.sorted()
}

fn fields_in(rule: Rule) -> List<Int> {
  rule.when.value.conditions.map(condition => condition.field_id) + [rule.field_id]
}

// The rules that depend on this field, and any others that require the same fields as those, since
// a record may already lack one by another rule.
fn at_stake(all: [Rule], field_id: Int) -> List<Rule> {
  required = all.filter(rule => fields_in(rule).has(field_id)).map(rule => rule.field_id)
  all.filter(rule => required.has(rule.field_id))
}

// A review item has no `kind`.
data CellRow is Row { record_id: Uuid, field_id: Int, kind: Kind?, value: Text, link_name: Text? }

// Each record's cells in these fields, and the names of the links in those that are searched.
// `offset 0` makes Postgres find the rows by their records.
fn load_cells(
  edit tx: Tx,
  member: Member,
  record_ids: [Uuid],
  field_ids: [Int],
  searched: [Int],
) -> (Map<Uuid, Map<Int, Cell>>, LinkNames) {
  rows = tx.all<CellRow>("""
    select cells.* from unnest({record_ids}::uuid[]) wanted (id), lateral (
      select * from (
        select record_id, field_id, kind, value,
          case when link is not null and field_id = any({searched}::bigint[])
            then (select name from {member.records()} where record.id = field_value.link)
          end as link_name
        from {member.field_values()}
        where record_id = wanted.id and field_id = any({field_ids}::bigint[]) offset 0) held
      union all
      select * from (
        select record_id, field_id, null::text, words, null::text from {review.open_items(member)}
        where record_id = wanted.id offset 0) item
      where field_id = any({field_ids}::bigint[])) cells
    """)
  var by_record = Map<Uuid, Map<Int, Cell>>(), link_names = LinkNames()
  for row in rows {
    cell: Cell = match row.kind {
      some(kind) => :holds(values.from_stored(kind, row.value))
      none => :set_aside(row.value)
    }

    if cell is :holds(:link(id)) and row.link_name is some(name) { link_names[id] = name }
    edit cells = by_record.get_or_insert(row.record_id, Map())
    cells[row.field_id] = cell
  }

  (by_record, link_names)
}

// Whether emptying this field leaves the record lacking a field that it doesn't lack now.
fn lacks_more_without(
  field_id: Int,
  cells: Map<Int, Cell>,
  link_names: LinkNames,
  prepared: [PreparedRule],
) -> Bool {
  claim result == any required: Int {
    lacks(required, emptied(cells, field_id), link_names, prepared)
      and not lacks(required, cells, link_names, prepared)
  }

  var folds = Folds {}
  missing = missing_fields(prepared, emptied(cells, field_id), link_names, edit folds)
  not missing.is_empty()
    and not missing_fields(prepared, cells, link_names, edit folds).has_all(missing)
}

fn emptied(take cells: Map<Int, Cell>, field_id: Int) -> Map<Int, Cell> {
  cells[field_id] = :empty
  cells
}

spec fn lacks(
  field_id: Int,
  cells: Map<Int, Cell>,
  link_names: LinkNames,
  prepared: [PreparedRule],
) -> Bool {
  any each in prepared {
    each.rule.field_id == field_id and rules.is_broken(each.rule, cells, link_names)
  }
}

fn missing_fields(
  prepared: [PreparedRule],
  cells: Map<Int, Cell>,
  link_names: LinkNames,
  edit folds: Folds,
) -> Set<Int> {
  claim every field_id: Int {
    result.has(field_id) == lacks(field_id, cells, link_names, prepared)
  }

  var missing = Set<Int>()
  for each in prepared {
    if each.is_broken(cells, link_names, edit folds) { missing.add(each.rule.field_id) }
  }

  missing
}

// `lists` has each condition's list as a set, since one may have thousands of entries.
type PreparedRule { rule: Rule, lists: List<Set<Cell>> }
  claim @lists.size == @rule.when.value.conditions.size
    and every at, condition in @rule.when.value.conditions {
      if condition.test is :one_of(cells) | :none_of(cells) {
        every cell: Cell { @lists[at].has(cell) == cells.has(cell) }
      }
    }

fn PreparedRule.new(take rule: Rule) -> PreparedRule {
  lists = rule.when.value.conditions.map(condition => {
    if condition.test is :one_of(cells) | :none_of(cells) { Set.of(cells) } else { Set<Cell>() }
  })

  PreparedRule { rule, lists }
}

const empty = Cell.empty

fn PreparedRule.is_broken(
  self,
  cells: Map<Int, Cell>,
  link_names: LinkNames,
  edit folds: Folds,
) -> Bool {
  claim result == rules.is_broken(@rule, cells, link_names)

  if cells.get(@rule.field_id) is some(:holds(_) | :set_aside(_)) { return false }
  for at, condition in @rule.when.value.conditions {
    cell = cells.get(condition.field_id) else empty
    passes = match condition.test {
      :one_of(_) => @lists[at].has(cell)
      :none_of(_) => not @lists[at].has(cell)
      :contains(part) =>
        conditions.searched_words(cell, link_names) is some(words) and folds.contains(words, part)
      :at_least(_) | :at_most(_) => condition.test.matches(cell, link_names)
    }

    if not passes { return false }
  }

  true
}

// Folding is slow, and every rule may search the same text.
type Folds { by_text: Map<Text, Text> = Map() }
  claim every text, folded in @by_text {
    conditions.folded(text) returns _ and folded == conditions.folded(text)
  }

fn Folds.contains(edit self, text: Str, part: Str) -> Bool {
  claim conditions.folded(text) returns _ and conditions.folded(part) returns _
  claim result == conditions.folded(text).contains(conditions.folded(part))

  @by_text.get_or_insert_by(text, () => conditions.folded(text)).contains(conditions.folded(part))
}
