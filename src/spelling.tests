test "spellings that differ in case, spacing or joining punctuation are equivalent" {
  spelling = each("Room 101", " room  101 ", "ROOM\t101", "Room-101", "room_101", "Room\u{a0}101")
  expect key(spelling) == "room 101"
}

expect key("Acme Inc.") == key("acme inc")
expect key("Café") == key("CAFE\u{301}")
expect key("Straße") == key("STRASSE")

test "spellings that may mean different things stay apart" {
  (one, other) = each(
    ("Level -1", "Level 1"),
    ("1-2", "1 2"),
    ("1.5", "15"),
    ("A-", "A"),
    ("C++", "C"),
    ("résumé", "resume"),
    ("Room 1 01", "Room 101"),
    (".", "-"),
  )

  expect key(one) != key(other)
}

test "tidying a spelling doesn't change its key" (spelling: Text) {
  expect key(tidy(spelling)) == key(spelling)
}

// A conversion panics if this is false, and generated text seldom has an unusual character.
test "tidying doesn't change the key, whatever character stands beside a space or a separator" {
  (before, after) = each(("a ", " b"), ("a-", "b"), ("a.", ""), ("", "\u{301}"))
  for code in u32(0)..0x3100 {
    spelling = "{before}{Char.of(code) else continue}{after}"
    expect key(tidy(spelling)) == key(spelling)
  }
}

test "only a blank spelling has an empty key" (spelling: Text) {
  expect key(spelling).is_empty() == unicode.trim(spelling).is_empty()
}
