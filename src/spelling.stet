// Which spellings are the same name.
import unicode

// Two spellings are equivalent if they have the same key. Grouping can't be undone, so this keeps
// anything that could tell two things apart, such as an accent or the minus in "Level -1".
//
// The keys of choices are stored, so a change here needs a migration.
pub fn key(spelling: Str) -> Text {
  chars = unicode.name_key(spelling).char_list()
  var spaced = ""
  for at, char in chars {
    follows_letter = chars.get(at - 1) is some(before) and unicode.is_letter(before)
    is_separator = match chars.get(at + 1) {
      some(next) => char is '-' | '_' and (unicode.is_letter(next) or unicode.is_digit(next))
      none => char == '.'
    }

    spaced.push_char(if follows_letter and is_separator { ' ' } else { char })
  }

  tidy(spaced)
}

// Trims the text, and makes each run of whitespace one space.
pub fn tidy(spelling: Str) -> Text { unicode.words(spelling).join(" ") }
