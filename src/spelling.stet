// Which spellings are the same name.
//
// That rule has changed once, so a pick list that an older build saved may have *twins*: choices
// that it kept apart, and that are equivalent now. Merging them would change what records hold, so
// they stay, and `closest` says which one a spelling stands for.
import unicode

// Two spellings are equivalent if they have the same key. Grouping can't be undone, so this keeps
// anything that could tell two things apart, such as an accent or the minus in "Level -1".
//
// The keys of choices are stored, so a change here needs a migration that clears `current_key`.
pub fn key(spelling: Str) -> Text { key_where(spelling, counts_marks: true) }

// The key of the builds that didn't count a dot, an accent, a vowel sign or a tone mark as part of
// its letter. Twins differ in this.
fn older_key(spelling: Str) -> Text { key_where(spelling, counts_marks: false) }

fn key_where(spelling: Str, counts_marks: Bool) -> Text {
  chars = unicode.name_key(spelling).char_list()
  var spaced = "", follows_letter = false
  for at, char in chars {
    is_separator = match chars.get(at + 1) {
      some(next) => char is '-' | '_' and (unicode.is_letter(next) or unicode.is_digit(next))
      none => char == '.'
    }

    spaced.push_char(if follows_letter and is_separator { ' ' } else { char })
    follows_letter = unicode.is_letter(char) or (follows_letter and counts_marks and is_mark(char))
  }

  tidy(spaced)
}

fn is_mark(char: Char) -> Bool { unicode.category(char) is :nonspacing_mark | :spacing_mark }

// Which of the labels that are equivalent to a spelling it stands for. Each twin keeps the
// spellings that it always had, and any other goes to the first in byte order.
pub fn closest(spelling: Text, labels: [Text]) -> Text? {
  claim if result is some(label) { labels.has(label) } else { labels.is_empty() }
  claim if labels.has(spelling) { result == some(spelling) }

  if labels.has(spelling) { return spelling }
  if labels is [only] { return only }
  wanted = older_key(spelling)
  labels.first_where(label => older_key(label) == wanted) else labels.min()
}

// Trims the text, and makes each run of whitespace one space.
pub fn tidy(spelling: Str) -> Text { unicode.words(spelling).join(" ") }
