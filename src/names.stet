// The names that people give to things.
import error
import unicode

pub const max_name_bytes = 200

pub type Name = Text where is_name(it), "must be 1 to 200 bytes, not blank, and have no NUL"

fn is_name(text: Str) -> Bool { text.size <= max_name_bytes and is_storable(text) }

// A blank text would pass for an empty field, and Postgres can't store a NUL.
pub fn is_storable(text: Str) -> Bool { not unicode.trim(text).is_empty() and not text.has(0) }

pub fn taken() -> error.Error { error.conflict("That name is taken.", code: "name_taken") }
