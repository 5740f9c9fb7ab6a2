fn with_marks_swapped(text: Str) -> Text {
  text.split(',').map(part => part.replace(".", ",")).join(".")
}

test "numbers are read as people write them" {
  (text, expected): (Text, Number) = each(
    ("1200", 1200),
    (" -1,200.50 ", -1200.5),
    ("1,234,567", 1234567),
    (".5", 0.5),
    ("0", 0),
    ("0.000001", 0.000001),
  )

  expect number(text, :point) == expected
  expect number(with_marks_swapped(text), :comma) == expected
}

test "a number isn't guessed at, rounded or stripped of anything" {
  text = each(
    "n/a",
    "",
    "-",
    ".",
    "5.",
    "--5",
    "007",
    "+1555",
    "12E4",
    "1.5e3",
    "$5",
    "5 kg",
    "1,5",
    "12,34",
    "1234,567",
    "0,500",
    "1.200,50",
    "1 200",
    "0.0000001",
    "4111111111111111",
  )

  expect number(text, :point) is none
  expect number(with_marks_swapped(text), :comma) is none
}

test "each number's own text reads back" (value: Number) {
  text = values.Value.number(value).stored()
  expect number(text, :point) == value
  expect number(with_marks_swapped(text), :comma) == value
}

test "commas between thousands don't change a number" (value: Number) {
  expect number(value.text().with_commas(), :point) == value
}

test "points between thousands don't change a number with a decimal comma" (value: Number) {
  expect number(with_marks_swapped(value.text().with_commas()), :comma) == value
}

fn read(text: Str, order: DateOrder? = none) -> Text {
  dates(text, order).map(date => "{date}").join(" or ")
}

test "dates are read as people write them" {
  text = each("2027-03-14", "2027/3/14", "14.03.2027", "3/14/2027", "14 Mar 2027", "March 14, 2027")
  expect read(text) == "2027-03-14"
}

expect read("3/4/2027") == "2027-04-03 or 2027-03-04"
expect read("4/4/2027") == "2027-04-04"
expect read("3/4/2027", :day_first) == "2027-04-03"
expect read("3/4/2027", :month_first) == "2027-03-04"
expect read("3/14/2027", :day_first) == ""
expect read("Sept 3 2027", :day_first) == "2027-09-03"

test "each day of a year is read as itself, or as one of two, but never just as another day" {
  year = each(1, 999, 2027, 2028, 9999)
  yyyy = year.zero_pad(4)
  for at, name in "Jan Feb Mar Apr May June July Aug Sept October Nov December".words().list() {
    month = at + 1
    for day in 1..=31 {
      expected = if Date.of(year, month, day) is some(date) { "{date}" } else { "" }
      for order in [none, some(DateOrder.day_first), some(DateOrder.month_first)] {
        for text in ["{yyyy}-{month}-{day}", "{day} {name} {yyyy}", "{name} {day}, {yyyy}"] {
          expect read(text, order) == expected
        }
      }

      expect read("{day}/{month}/{yyyy}", :day_first) == expected
      expect read("{month}/{day}/{yyyy}", :month_first) == expected

      is_ambiguous = day <= 12 and day != month
      for text in ["{day}/{month}/{yyyy}", "{month}/{day}/{yyyy}"] {
        if is_ambiguous {
          expect dates(text, none).size == 2
        } else {
          expect read(text) == expected
        }
      }
    }
  }
}

test "text that isn't exactly one day has no date" {
  text = each(
    "soon",
    "3/4/27",
    "2027-02-29",
    "March 2027",
    "2027-03-14 09:00",
    "1 Ju 2027",
    "0000-01-01",
  )
  expect read(text) == ""
}

test "any text is read without a panic" (text: Text) {
  expect number(text, :point) == number(with_marks_swapped(text), :comma)
  expect dates(text, none).size <= 2
}
