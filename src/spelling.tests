test "spellings that differ in case, spacing or joining punctuation are equivalent" {
  spelling = each("Room 101", " room  101 ", "ROOM\t101", "Room-101", "room_101", "Room\u{a0}101")
  expect key(spelling) == "room 101"
}

expect key("Acme Inc.") == key("acme inc")
expect key("Café") == key("CAFE\u{301}")
expect key("Straße") == key("STRASSE")

test "spellings that may mean different things stay apart" {
  (one, other) = each(
    ("Level -1", "Level 1"),
    ("1-2", "1 2"),
    ("1.5", "15"),
    ("A-", "A"),
    ("C++", "C"),
    ("résumé", "resume"),
    ("Room 1 01", "Room 101"),
    (".", "-"),
  )

  expect key(one) != key(other)
}

test "tidying a spelling doesn't change its key" (spelling: Text) {
  expect key(tidy(spelling)) == key(spelling)
}

test "only a blank spelling has an empty key" (spelling: Text) {
  expect key(spelling).is_empty() == unicode.trim(spelling).is_empty()
}
