// Fills in what an older build didn't save, and a migration can't work out. This runs at each
// start, and usually finds nothing. Each type and each pick list is one transaction, so a start
// that's cut short keeps what it did.
import json
import server/db
import ./access
import ./conditions
import ./spelling

// Folds the names and labels that were saved before a search could look in them.
pub fn fold_old_words() {
  records = access.records_to_fold()
  for type_id in db.all<Int>("select distinct type_id from {records}") {
    folds = folds_of(db.all<Text>("select distinct name from {records} where type_id = {type_id}"))
    db.transaction(tx => tx.execute("""
      update {records} set folded_name = (select {json.AsText(folds)}::jsonb) ->> name
      where type_id = {type_id}
      """))
  }

  held = access.choices_to_fold()
  for field_id in db.all<Int>("select distinct field_id from {held}") {
    folds = folds_of(db.all<Text>("select distinct value from {held} where field_id = {field_id}"))
    db.transaction(tx => tx.execute("""
      update {held} set folded = (select {json.AsText(folds)}::jsonb) ->> value
      where field_id = {field_id}
      """))
  }
}

fn folds_of(all: [Text]) -> Map<Text, Text> {
  Map.of(all, words => (words, conditions.folded(words)))
}

// Gives each choice the key that its label has now.
pub fn rekey_old_choices() {
  choices = access.choices_to_rekey()
  for field_id in db.all<Int>("select distinct field_id from {choices}") {
    labels = db.all<Text>("select label from {choices} where field_id = {field_id}")
    keys = Map.of(labels, label => (label, spelling.key(label)))
    db.transaction(tx => tx.execute("""
      update {choices} set current_key = (select {json.AsText(keys)}::jsonb) ->> label
      where field_id = {field_id}
      """))
  }
}
