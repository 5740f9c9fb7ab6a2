fn id(low: u64) -> Uuid { Uuid { high: 0, low } }

// Groups some texts, each held by one record, and lists what they become.
fn results(
  texts: [Str],
  asked: Instructions,
  existing: LinkNames = Map(),
  choices: List<Text> = [],
) -> List<Text> {
  var counts = Map<Text, Int>()
  for text in texts { counts.increment(text) }
  olds = counts.map((words, records) => OldValue { value: :text(words), words, records })
  grouping = group(olds, asked, Existing { records: existing, choices }, "seed")
  texts.map(text => match grouping.outcomes.get(Value.text(text)) else panic("it has an outcome") {
    :set_aside(reason) => "({reason.name})"
    :becomes(value) if grouping.created.get(value) is some(name) => "new {name}"
    :becomes(value) => value.words(existing)
  })
}

test "a group is named by its commonest spelling, whatever their order" {
  choice = Instructions { kind: :choice }
  expect results(["Room-1", "room 1", " room  1", "Attic"], choice)
    == ["new room 1", "new room 1", "new room 1", "new Attic"]
  expect results(["attic", "Attic"], choice) == ["new Attic", "new Attic"]
  expect results(["Attic", "attic"], choice) == ["new Attic", "new Attic"]
}

test "the administrator can group, rename and set aside spellings" {
  asked = Instructions {
    kind: :choice,
    read_as: Map.of_pairs([("WH", "Warehouse")]),
    set_aside: Set.of(["???"]),
  }

  expect results(["warehouse", "warehouse", "WH", "???"], asked)
    == ["new Warehouse", "new Warehouse", "new Warehouse", "(requested)"]
}

test "a link uses the record of that name, but never picks between two" {
  existing: LinkNames = Map.of_pairs([(id(1), "Attic"), (id(2), "Cellar"), (id(3), "cellar")])
  expect results(["ATTIC", "Cellar", "Van"], Instructions { kind: :link }, existing)
    == ["Attic", "(ambiguous_name)", "new Van"]
}

test "a text that's too long for a name is set aside, and isn't cut" {
  (fits, too_long) = ("x".repeat(200), "x".repeat(201))
  expect results([fits, too_long], Instructions { kind: :choice }) == ["new {fits}", "(too_long)"]
}

expect results(["1,200", "ten", "n/a"], Instructions {
  kind: :number,
  decimal_mark: :point,
  read_as: Map.of_pairs([("ten", "10")]),
}) == ["1200", "10", "(not_a_number)"]

type Whole = Int where 0 <= it <= 2_000_000
type Digit = Int where 0 <= it <= 9

test "however an office writes a number, it never becomes another" (
  whole: Whole,
  digits: [Digit; 6],
  is_negative: Bool,
) {
  sign = if is_negative { "-" } else { "" }
  for places in 0..=6 {
    fraction = digits[..places].map(digit => "{digit}").join("")
    expected = values.from_stored(:number, "{sign}{whole}.{fraction}0").stored()
    for (mark, decimal, thousands) in [
      (DecimalMark.point, ".", ","),
      (DecimalMark.point, ".", ""),
      (DecimalMark.comma, ",", "."),
      (DecimalMark.comma, ",", ""),
    ] {
      var text = sign + whole.with_commas().replace(",", thousands)
      if places > 0 { text += decimal + fraction }
      expect results([text], Instructions { kind: :number, decimal_mark: mark }) == [expected]

      // Just one mark, with three digits after it, and before it up to three that aren't a zero.
      is_doubtful = (places == 3 and 1 <= whole <= 999)
        or (places == 0 and thousands != "" and 1000 <= whole <= 999_999)
      unmarked = results([text], Instructions { kind: :number })
      if is_doubtful {
        expect unmarked == ["(ambiguous_number)"]
      } else if mark is :comma and (text.has(',') or text.has('.')) {
        expect unmarked == ["(not_a_number)"]
      } else {
        expect unmarked == [expected]
      }
    }
  }
}

expect results(["14/3/2027", "3/4/2027", "soon"], Instructions { kind: :date })
  == ["2027-03-14", "(ambiguous_date)", "(not_a_date)"]

test "a pick list never takes a record as its target" {
  existing: LinkNames = Map.of_pairs([(id(1), "Attic")])
  expect results(["Attic"], Instructions { kind: :choice }, existing) == ["new Attic"]
}

test "a spelling goes to an equivalent choice that's kept, which keeps its label" {
  expect results(["ROOM-1", "Attic"], Instructions { kind: :choice }, choices: ["Room 1"])
    == ["Room 1", "new Attic"]
}

test "each of two twins keeps its own spellings, and any other goes to the first in byte order" {
  twins: List<Text> = ["ATÖLYESİ-1", "ATÖLYESİ 1"]
  spellings: [Str] = ["ATÖLYESİ-1", " ATÖLYESİ-1", "ATÖLYESİ  1", "ATÖLYESİ_1", "Attic"]
  expect results(spellings, Instructions { kind: :choice }, choices: twins)
    == ["ATÖLYESİ-1", "ATÖLYESİ-1", "ATÖLYESİ 1", "ATÖLYESİ 1", "new Attic"]
}
