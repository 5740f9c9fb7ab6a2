// Fills in what an older build didn't save, and a migration can't work out. This runs at each
// start, and usually finds nothing.
import json
import sql
import server/db
import ./access
import ./conditions
import ./spelling

// Folds the names and labels that were saved before a search could look in them.
pub fn fold_old_words() {
  records = access.records_to_fold()
  fill_in(
    batches: "select distinct type_id from {records}",
    words_in: type_id => "select distinct name from {records} where type_id = {type_id}",
    work_out: conditions.folded,
    save: (type_id, folds) => """
      update {records} set folded_name = (select {folds}::jsonb) ->> name where type_id = {type_id}
      """,
  )

  held = access.choices_to_fold()
  fill_in(
    batches: "select distinct field_id from {held}",
    words_in: field_id => "select distinct value from {held} where field_id = {field_id}",
    work_out: conditions.folded,
    save: (field_id, folds) => """
      update {held} set folded = (select {folds}::jsonb) ->> value where field_id = {field_id}
      """,
  )
}

// Gives each choice the key that its label has now.
pub fn rekey_old_choices() {
  choices = access.choices_to_rekey()
  fill_in(
    batches: "select distinct field_id from {choices}",
    words_in: field_id => "select label from {choices} where field_id = {field_id}",
    work_out: spelling.key,
    save: (field_id, keys) => """
      update {choices} set current_key = (select {keys}::jsonb) ->> label
      where field_id = {field_id}
      """,
  )
}

// Fills in one column. A batch is a type or a pick list, and each is one transaction, so a start
// that's cut short keeps what it did. `save` gets a JSON object from words to what was worked out.
fn fill_in(
  batches: sql.Statement<Int>,
  words_in: fn(Int) -> sql.Statement<Text>,
  work_out: fn(Str) -> Text,
  save: fn(Int, json.AsText<Map<Text, Text>>) -> sql.Statement,
) {
  for id in db.all<Int>(batches) {
    by_words = Map.of(db.all<Text>(words_in(id)), words => (words, work_out(words)))
    update = save(id, json.AsText(by_words))
    db.transaction(tx => tx.execute(update))
  }
}
