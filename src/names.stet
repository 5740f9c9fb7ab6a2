// The names that people give to things.
import error
import unicode

pub const max_name_bytes = 200

pub type Name = Text where is_name(it), "must be 1 to 200 bytes, and not blank"

fn is_name(text: Str) -> Bool { text.size <= max_name_bytes and not is_blank(text) }

pub fn is_blank(text: Str) -> Bool { unicode.trim(text).is_empty() }

pub fn taken() -> error.Error { error.conflict("That name is taken.", code: "name_taken") }
