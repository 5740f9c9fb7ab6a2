// Takes one field through conversions between every pair of kinds, and cleanups of each kind, on
// the real server. It checks the spec's promises after each, using only what a client can see.
import json { Json }
import server/scenarios { TestClient }
import ./scene {
  add_rule, names_in, new_field, new_org, new_record, new_type, new_view, with_server,
}

with scenarios

// Only the two spellings of a number become duplicates, so a unique field gets both answers.
const distinct_words: List<Text> = [
  "Room 1", "Attic", "1200", "1,200.0", "-1.5", "14 Mar 2027", "3/4/2027",
]

const repeated_words: List<Text> = ["Room 1", " room-1 ", "2027-03-14"]

table Target | body: Str {
  text       | `{"kind":"text"}`
  number     | `{"kind":"number"}`
  date       | `{"kind":"date"}`
  choice     | `{"kind":"choice"}`
  link       | `{"kind":"link","links_to":2}`
  other_link | `{"kind":"link","links_to":3}`
}

// What a record's detail shows of the field. `value` is as JSON, and `words` is as a person reads
// it.
data Seen { name: Text, value: Text?, words: Text?, is_set_aside: Bool, lacks_serial: Bool }

fn look_at(ann: TestClient, id: Str) -> Seen {
  detail = json.parse(ann.get("/records/{id}").body)
  value = detail.at("values").tree().get("Place").map(tree => copy tree)
  kept = detail.at("set_aside").item(0).at("words").as_text()
  expect value is none or kept is none
  Seen {
    name: detail.at("name").text(),
    value: value.map(tree => tree.json()),
    words: value.map(tree => words_of(tree)) else kept,
    is_set_aside: kept is not none,
    lacks_serial: detail.at("missing").item(0).as_text() is not none,
  }
}

fn words_of(value: json.Tree) -> Text {
  value.at("name").as_text() else (value.root().as_text() else value.json())
}

// Saves views that suit the field's kind, around a value that a record holds.
fn add_views(ann: TestClient, kind: Target, value: Str) -> List<Int> {
  var tests: List<Text> = [
    "\"op\":\"one_of\",\"values\":[{value}]",
    "\"op\":\"none_of\",\"values\":[{value},null]",
  ]

  if kind is :text | :choice | :link | :other_link { tests.push(`"op":"contains","value":"1"`) }
  if kind is :number | :date { tests.push("\"op\":\"at_least\",\"value\":{value}") }
  tests.map(each => new_view(ann, 1, "\{\"field\":\"Place\",{each}}"))
}

fn shown_by(ann: TestClient, view: Int) -> List<Text> {
  names_in(ann.get("/views/{view}/records")).words().map(name => copy name)
}

fn check_values(before: [Seen], after: [Seen], is_unique: Bool) {
  for at, was in before {
    now = after[at]
    expect (now.words is none) == (was.words is none)
    if now.is_set_aside or was.is_set_aside { expect now.is_set_aside and now.words == was.words }
    if is_unique and now.value is not none {
      expect after.count(other => other.value == now.value) == 1
    }

    if was.words is some(old_words) and now.words is some(new_words) {
      expect meaning(old_words) == meaning(new_words)
    }
  }
}

// Each record has what the report said that its words would become.
fn check_report(report_json: Str, before: [Seen], after: [Seen], is_covered: fn(Seen) -> Bool) {
  report = json.parse(report_json)
  var promised = Map<Text, (Text, Bool)>()
  for group in report.at("groups").items() {
    for spelling in group.at("spellings").items() {
      promised[spelling.at("words").text()] = (group.at("becomes").text(), false)
    }
  }

  for kept in report.at("wont_convert").items() {
    promised[kept.at("words").text()] = (kept.at("words").text(), true)
  }

  for at, was in before {
    if not is_covered(was) { continue }
    (new_words, is_set_aside) = promised.get(was.words else panic("a value has words"))
      else panic("the report has each value")
    expect after[at].words == new_words and after[at].is_set_aside == is_set_aside
  }
}

table meaning(words: Str) -> Str {
  "Room 1" or " room-1 " or "room-1" => "room"
  "1200" or "1,200.0"                => "1200"
  "2027-03-14" or "14 Mar 2027"      => "2027-03-14"
  else                               => words
}

// A record may join or leave a view only if the field has another spelling of the same thing.
fn check_view(was_shown: [Text], is_shown: [Text], before: [Seen]) {
  for record in before {
    if was_shown.has(record.name) == is_shown.has(record.name) { continue }
    words = record.words else panic("an empty field is never grouped")
    expect before.any(other => {
      other.words is some(other_words)
        and other_words != words
        and meaning(other_words) == meaning(words)
    })
  }
}

test "no chain of conversions loses a value or breaks a view" {
  set_time_limit(2m)
  chain = [each(Target.all), each(Target.all), Target.text]
  is_unique = each(false, true)
  words = if is_unique { distinct_words } else { distinct_words + repeated_words }
  with_server(() => {
    ann = new_org("ann")
    for name in ["Equipment", "Places", "Rooms"] { _ = new_type(ann, name) }
    _ = new_field(ann, 1, `{"name":"Place","kind":"text"}`)
    _ = new_field(ann, 1, `{"name":"Serial","kind":"text"}`)
    if is_unique {
      expect ann.patch("/fields/1", `{"is_unique":true}`).status() == 204
    }

    var ids = List.filled_by(words.size, at => {
      new_record(ann, 1, "R{at}", "\"Place\":{json.quote(words[at])}")
    })

    ids.push(new_record(ann, 1, "Unplaced"))

    // Rules are evaluated apart from views, so this one has to agree with its twin.
    has_digit = `{"op":"contains","field":"Place","value":"1"}`
    twin = new_view(ann, 1, has_digit)
    add_rule(ann, "Serial", has_digit)

    var kind = Target.text, views: List<Int> = [twin]
    for target in chain {
      if target == kind { continue }
      before = ids.map(id => look_at(ann, id))
      if before.filter_map(record => record.value).first() is some(value) {
        views.append(add_views(ann, kind, value))
      }

      were_shown = views.map(view => shown_by(ann, view))
      previewed = ann.post("/fields/1/conversion-preview", target.body)
      reply = ann.post("/fields/1/conversions", target.body)
      expect reply.json_at("report") == previewed.body
      after = ids.map(id => look_at(ann, id))
      if reply.status() == 201 {
        kind = target
        check_report(previewed.body, before, after, was => was.value is not none)
      } else {
        expect is_unique and reply.text_at("code") == "duplicates" and after == before
      }

      check_values(before, after, is_unique)
      for at, view in views { check_view(were_shown[at], shown_by(ann, view), before) }
      expect after.filter(record => record.lacks_serial).map(record => record.name)
        == shown_by(ann, twin)
    }
  })
}

// ## Cleanups

data Asked {
  read_as: Map<Text, Text> = Map(),
  set_aside: List<Text> = [],
  dismiss: List<Text> = [],
  retry: Bool = false,
  date_order: Text = "day_first",
}

Asked is Json

// Each of these works on what those before it have left.
type Tidying = retry | rotate | set_aside | merge | misread | bring_back | dismiss

fn Tidying.request(self, held: [Text], waiting: [Text]) -> Asked {
  match self {
    :retry => Asked { retry: true }
    :rotate => Asked {
      read_as: Map.of_pairs(
        List.filled_by(held.size, at => (held[at], held[(at + 1) % held.size]))
      ),
    }
    :set_aside => Asked { set_aside: held[..1], retry: true }
    :merge => Asked { read_as: Map.of_pairs([(held[0], held[1])]) }
    :misread => Asked { read_as: Map.of_pairs([(held[0], "Cellar")]) }
    :bring_back => Asked { read_as: Map.of_pairs([(waiting[0], held[0])]) }
    :dismiss => Asked { dismiss: waiting[..1], retry: true }
  }
}

fn distinct_words_of(records: [Seen], is_set_aside: Bool) -> List<Text> {
  Set.of(records.filter(each => each.is_set_aside == is_set_aside).filter_map(each => each.words))
    .keys()
}

test "no chain of cleanups touches what it doesn't name, loses a value or empties a view" {
  set_time_limit(3m)
  kind = each(Target.text, Target.number, Target.date, Target.choice, Target.link)
  is_unique = each(false, true)
  words: List<Text> = [
    "Attic", "Room 1", "1", "2", "3", "-4.5", "1.200", "2027-03-01", "2027-03-02", "14 Mar 2027",
    "3/4/2027",
  ]

  with_server(() => {
    ann = new_org("ann")
    for name in ["Equipment", "Places", "Rooms"] { _ = new_type(ann, name) }
    _ = new_field(ann, 1, "\{\"name\":\"Place\",\"kind\":\"text\",\"is_unique\":{is_unique}}")
    var ids = List.filled_by(words.size, at => {
      _ = new_view(ann, 1, "\{\"field\":\"Place\",\"op\":\"one_of\",\"values\":[\"{words[at]}\"]}")
      new_record(ann, 1, "R{at}", "\"Place\":\"{words[at]}\"")
    })

    ids.push(new_record(ann, 1, "Unplaced"))
    var requested: List<Text> = ["Attic"]
    for body in [`{"kind":"link","links_to":3,"set_aside":["Attic"]}`, kind.body] {
      expect ann.post("/fields/1/conversions", body).status() == 201
    }

    var before = ids.map(id => look_at(ann, id))
    for tidying in Tidying.all {
      asked = tidying.request(distinct_words_of(before, false), distinct_words_of(before, true))
      previewed = ann.post("/fields/1/cleanup-preview", json.encode(asked))
      reply = ann.post("/fields/1/cleanups", json.encode(asked))
      expect reply.json_at("report") == previewed.body
      after = ids.map(id => look_at(ann, id))
      if tidying is :misread and kind is :number | :date {
        expect reply.text_at("code") == "bad_correction" and after == before
        continue
      }

      if is_unique and tidying is :merge | :bring_back {
        expect reply.text_at("code") == "duplicates" and after == before
        continue
      }

      expect reply.status() == 201
      check_report(previewed.body, before, after, was => asked.reads(was, requested))
      for at, was in before {
        if was.is_set_aside and was.words is some(kept) and asked.dismiss.has(kept) {
          expect after[at].words is none
          continue
        }

        if not asked.reads(was, requested) { expect after[at] == was }
        if was.words is not none { expect shown_by(ann, at + 1).has(was.name) }
      }

      requested.extend(asked.set_aside)
      before = after
    }
  })
}

// Whether it names the record's value or item, other than to dismiss it.
fn Asked.reads(self, record: Seen, requested: [Text]) -> Bool {
  words = record.words else return false
  if @read_as.has(words) { return true }
  if @set_aside.has(words) { return not record.is_set_aside }
  record.is_set_aside and @retry and not @dismiss.has(words) and not requested.has(words)
}
