test "spellings that differ in case, spacing or joining punctuation are equivalent" {
  spelling = each("Room 101", " room  101 ", "ROOM\t101", "Room-101", "room_101", "Room\u{a0}101")
  expect key(spelling) == "room 101"
}

expect key("Acme Inc.") == key("acme inc")
expect key("Café") == key("CAFE\u{301}")
expect key("Straße") == key("STRASSE")

test "spellings that may mean different things stay apart" {
  (one, other) = each(
    ("Level -1", "Level 1"),
    ("1-2", "1 2"),
    ("1.5", "15"),
    ("A-", "A"),
    ("C++", "C"),
    ("résumé", "resume"),
    ("Room 1 01", "Room 101"),
    (".", "-"),
  )

  expect key(one) != key(other)
}

// How many of the three signs make no difference after these words.
fn signs_ignored_after(words: Str) -> Int {
  [(".", ""), ("-1", " 1"), ("_b", " b")].count(((one, other)) => {
    key("{words}{one}") == key("{words}{other}")
  })
}

// Folding a letter's case, or normalizing it, can leave it ending in a mark.
test "a final full stop, a hyphen or an underscore is ignored after every letter" {
  for code in u32(0)..0x20000 {
    letter = Char.of(code) else continue
    if unicode.is_letter(letter) {
      expect (letter, signs_ignored_after("{letter}")) == (letter, 3)
    }
  }
}

test "a letter is still one with any marks on it, and marks don't make anything else a letter" {
  for code in u32(0)..0x20000 {
    mark = Char.of(code) else continue

    // U+0345 is folded to the letter iota.
    if unicode.category(mark) is not :nonspacing_mark | :spacing_mark or code == 0x345 { continue }
    for marks in ["{mark}", "\u{323}{mark}{mark}"] {
      expect (marks, signs_ignored_after("क{marks}")) == (marks, 3)
      expect key("क{marks}") != key("क")
      for other in ["", "1", "a ", "a+"] {
        expect (marks, signs_ignored_after("{other}{marks}")) == (marks, 0)
      }
    }
  }
}

test "tidying a spelling doesn't change its key" (spelling: Text) {
  expect key(tidy(spelling)) == key(spelling)
}

// A conversion panics if this is false, and generated text seldom has an unusual character.
test "tidying doesn't change the key, whatever character stands beside a space or a separator" {
  (before, after) = each(("a ", " b"), ("a-", "b"), ("a.", ""), ("", "\u{301}"))
  for code in u32(0)..0x3100 {
    spelling = "{before}{Char.of(code) else continue}{after}"
    expect key(tidy(spelling)) == key(spelling)
  }
}

test "only a blank spelling has an empty key" (spelling: Text) {
  expect key(spelling).is_empty() == unicode.trim(spelling).is_empty()
}
