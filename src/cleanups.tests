import json
import server/scenarios { Reply, TestClient }
import ./scene {
  add_choice, add_records, add_rule, convert, link_to, names_in, new_field, new_link_field,
  new_member, new_org, new_record, new_type, new_view, request_conversion, stock, with_server,
}

with scenarios

test "a preview covers just the named words, and lists them once even if they're also waiting" {
  with_server(() => {
    ann = new_org("ann")
    _ = stock(ann, "Price", "text", ["1.125", "1.1250", "5", "6", "n/a"])
    _ = convert(ann, `{"kind":"number"}`)
    _ = new_view(ann, 1, `{"op":"one_of","field":"Price","values":[5]}`)
    _ = new_view(ann, 1, `{"op":"one_of","field":"Price","values":[6]}`)

    report = ann.post("/fields/1/cleanup-preview", `{"read_as":{"1.125":"9","6":"six"}}`)
    expect report.int_at("converted") == 2 and report.int_at("set_aside") == 1
    expect report.json_at("groups")
      == `[{"becomes":"9","is_new":false,"spellings":[{"words":"1.125","records":2}]}]`
    expect report.json_at("wont_convert") == `[{"words":"6","records":1,"reason":"not_a_number"}]`
    expect report.json_at("rewritten") == `[{"kind":"view","id":2,"is_frozen":false}]`
  })
}

// Previews it first, which has to change nothing and give the same report. A refusal has to change
// nothing either.
fn request_cleanup(ann: TestClient, body: Str) -> Reply {
  before = everything(ann)
  previewed = ann.post("/fields/1/cleanup-preview", body)
  expect previewed.status() == 200 and everything(ann) == before
  reply = ann.post("/fields/1/cleanups", body)
  expect reply.json_at("report") == previewed.body
  if reply.status() != 201 { expect everything(ann) == before }
  reply
}

fn everything(ann: TestClient) -> List<Text> {
  of_type = ["records", "views", "rules"].map(list => copy ann.get("/types/1/{list}").body)
  of_type + ["choices", "review", "conversions"].map(list => copy ann.get("/fields/1/{list}").body)
}

// Each record's value as JSON, or "-" if it has none.
fn values_of(ann: TestClient, field: Str) -> Text {
  page = json.parse(ann.get("/types/1/records").body)
  page.at("items")
    .items()
    .map(record => {
      record.at("values").tree().get(field).map(value => value.json()) else "-"
    })
    .join(" ")
}

fn items(ann: TestClient, status: Str) -> List<Text> {
  page = json.parse(ann.get("/fields/1/review?status={status}").body)
  page.at("items")
    .items()
    .map(item => {
      "{item.at("record_name").text()}: {item.at("words").text()} ({item.at("reason").text()})"
    })
    .sorted()
}

test "a cleanup merges and renames choices, and a view follows them" {
  with_server(() => {
    ann = new_org("ann")
    ids = stock(ann, "Place", "choice", [
      "Warehouse", "Warehouse", "Warehouse", "WH", "WH", "Whse", "lab",
    ])
    add_choice(ann, "Attic")
    _ = new_view(ann, 1, `{"op":"one_of","field":"Place","values":["WH"]}`)
    _ = new_view(ann, 1, `{"op":"one_of","field":"Place","values":["Attic"]}`)

    reply = request_cleanup(ann, `{"read_as":{"WH":"warehouse","Whse":"Warehouse","lab":"Lab"}}`)
    expect reply.status() == 201 and reply.int_at("report.converted") == 4
    expect reply.json_at("report.groups")
      == `[{"becomes":"Warehouse","is_new":false,`
        + `"spellings":[{"words":"WH","records":2},{"words":"Whse","records":1}]},`
        + `{"becomes":"Lab","is_new":true,"spellings":[{"words":"lab","records":1}]}]`
    expect ann.get("/fields/1/choices").json_at("items")
      == `[{"label":"Attic"},{"label":"Lab"},{"label":"Warehouse"}]`
    expect reply.json_at("report.rewritten") == `[{"kind":"view","id":1,"is_frozen":false}]`
    expect ann.get("/views/1").json_at("filter.0.values") == `["Warehouse"]`
    expect names_in(ann.get("/views/1/records")) == "A B C D E F"
    expect ann.patch("/records/{ids[0]}", `{"values":{"Place":"WH"}}`).status() == 400
  })
}

test "a unique field's values can be swapped, but not merged" {
  with_server(() => {
    ann = new_org("ann")
    ids = stock(ann, "Tag", "choice", ["A", "B"])
    expect ann.patch("/fields/1", `{"is_unique":true}`).status() == 204
    _ = new_view(ann, 1, `{"op":"one_of","field":"Tag","values":["A"]}`)

    refused = request_cleanup(ann, `{"read_as":{"A":"B"}}`)
    expect refused.status() == 409 and refused.text_at("code") == "duplicates"
    expect refused.json_at("report.duplicates.0.record_ids") == json.encode(ids.sorted())

    expect request_cleanup(ann, `{"read_as":{"A":"B","B":"A"}}`).status() == 201
    expect values_of(ann, "Tag") == `"B" "A"`
    expect ann.get("/views/1").json_at("filter.0.values") == `["B"]`
    expect names_in(ann.get("/views/1/records")) == "A"
  })
}

test "retry reads waiting words again, but not old values or those that were requested" {
  with_server(() => {
    ann = new_org("ann")
    _ = stock(ann, "Price", "text", ["300", "1.1250", "$300", "$300", "1.125", "n/a", "7"])
    _ = convert(ann, `{"kind":"number","set_aside":["7"]}`)
    _ = new_view(ann, 1, `{"op":"one_of","field":"Price","values":[{"set_aside":"$300"}]}`)
    range = `{"op":"at_least","field":"Price","value":1000}`
    _ = new_view(ann, 1, range)

    reply = request_cleanup(ann, `{"retry":true,"decimal_mark":"comma","read_as":{"$300":"300"}}`)
    expect values_of(ann, "Price") == "300 1.125 300 300 1125 - -"
    expect items(ann, "replaced")
      == ["C: $300 (not_a_number)", "D: $300 (not_a_number)", "E: 1.125 (ambiguous_number)"]
    expect items(ann, "open") == ["F: n/a (not_a_number)", "G: 7 (requested)"]
    expect reply.json_at("report.wont_convert")
      == `[{"words":"n/a","records":1,"reason":"not_a_number"}]`
    expect reply.int_at("report.converted") == 3 and reply.int_at("report.set_aside") == 1
    expect reply.int_at("report.dismissed") == 0
    expect ann.get("/views/1").json_at("filter.0.values") == "[300]"
    expect names_in(ann.get("/views/1/records")) == "A C D"
    expect ann.get("/views/2").json_at("filter.0") == range
    expect ann.get("/views/2").json_at("is_frozen") == "false"
    expect names_in(ann.get("/views/2/records")) == "E"

    listed = ann.get("/fields/1/conversions")
    expect listed.int_at("items.1.id") == reply.int_at("id")
    expect listed.int_at("items.1.old_values") == 4 and listed.int_at("items.1.set_aside") == 1
  })
}

test "words that still can't be read keep their item, which gets the new reason" {
  with_server(() => {
    ann = new_org("ann")
    ids = stock(ann, "Due", "text", ["3/4/2027", "3/4/26"])
    _ = convert(ann, `{"kind":"number"}`)
    _ = convert(ann, `{"kind":"date"}`)
    item = ann.get("/records/{ids[1]}").int_at("set_aside.0.id")

    expect_bad_correction(ann, `{"read_as":{"3/4/26":"3/4/2026"}}`, "3/4/26", "ambiguous_date")
    expect request_cleanup(ann, `{"retry":true}`).status() == 201
    expect items(ann, "open") == ["A: 3/4/2027 (ambiguous_date)", "B: 3/4/26 (not_a_date)"]
    expect ann.get("/records/{ids[1]}").int_at("set_aside.0.id") == item

    expect request_cleanup(ann, `{"retry":true,"date_order":"month_first"}`).status() == 201
    expect values_of(ann, "Due") == `"2027-03-04" -`
    expect items(ann, "open") == ["B: 3/4/26 (not_a_date)"]

    _ = convert(ann, `{"kind":"text"}`)
    expect request_cleanup(ann, `{"retry":true}`).status() == 201
    expect values_of(ann, "Due") == `"2027-03-04" "3/4/26"` and items(ann, "open") == []
    listed = ann.get("/fields/1/conversions")
    expect List.filled_by(listed.int_at("items.size"), at => {
      "{listed.text_at("items.{at}.from_kind")} {listed.text_at("items.{at}.to_kind")}"
    }) == ["text number", "number date", "date date", "date date", "date text", "text text"]
  })
}

test "links are moved by their records' names, and those records stay" {
  with_server(() => {
    ann = new_org("ann")
    (equipment, places) = (new_type(ann, "Equipment"), new_type(ann, "Places"))
    _ = new_link_field(ann, equipment, "Place", places)
    _ = new_field(ann, equipment, `{"name":"Serial","kind":"text"}`)
    ids = add_records(ann, ["Warehouse", "WH", "Annx", "Old", "TBD", "Lab", "Lab"])
    place_ids = ids.map(id => ann.get("/records/{id}").text_at("values.Place.id"))

    expect ann.patch("/records/{ids[0]}", `{"values":{"Serial":"S1"}}`).status() == 200
    in_warehouse =
      "\{\"op\":\"one_of\",\"field\":\"Place\",\"values\":[\{\"id\":\"{place_ids[0]}\"}]}"
    add_rule(ann, "Serial", in_warehouse)

    expect_bad_correction(
      ann,
      `{"read_as":{"WH":"Warehouse","Old":"lab"}}`,
      "Old",
      "ambiguous_name",
    )
    reply = request_cleanup(
      ann,
      `{"read_as":{"WH":"Warehouse","Annx":"Annex"},"set_aside":["Old","TBD"]}`,
    )
    expect reply.status() == 201
    expect reply.int_at("report.converted") == 2 and reply.int_at("report.set_aside") == 2
    moved = ann.get("/records/{ids[1]}")
    expect moved.text_at("values.Place.id") == place_ids[0]
      and moved.json_at("missing") == `["Serial"]`
    expect ann.get("/records/{ids[2]}").text_at("values.Place.name") == "Annex"
    expect names_in(ann.get("/types/2/records")) == "Annex Annx Lab Lab Old TBD WH Warehouse"
    expect items(ann, "open") == ["D: Old (requested)", "E: TBD (requested)"]
    for at in [5, 6] {
      expect ann.get("/records/{ids[at]}").text_at("values.Place.id") == place_ids[at]
    }

    expect ann.delete("/records/{place_ids[1]}").status() == 204
  })
}

test "a frozen rule follows a value that's set aside and brought back, and stays frozen" {
  with_server(() => {
    ann = new_org("ann")
    _ = stock(ann, "Place", "text", ["Rm 1", "Attic"])
    _ = new_field(ann, 1, `{"name":"Serial","kind":"text"}`)
    add_rule(ann, "Serial", `{"op":"contains","field":"Place","value":"rm"}`)

    // The search would lose its record, so this freezes it.
    _ = convert(ann, `{"kind":"choice","read_as":{"Rm 1":"Room 1"}}`)

    for (request, listed) in [
      (`{"set_aside":["Room 1"]}`, `[{"set_aside":"Room 1"}]`),
      (`{"read_as":{"Room 1":"Office"}}`, `["Office"]`),
    ] {
      expect request_cleanup(ann, request).status() == 201
      rules = ann.get("/types/1/rules")
      expect rules.json_at("items.0.when.0.values") == listed
      expect rules.json_at("items.0.is_frozen") == "true"
      expect names_in(ann.get("/rules/1/records")) == "A"
    }
  })
}

// ## Corrections

// Expects the cleanup to be refused for just this correction, which one record has.
fn expect_bad_correction(ann: TestClient, body: Str, words: Str, reason: Str) {
  refused = request_cleanup(ann, body)
  expect refused.status() == 409 and refused.text_at("code") == "bad_correction"
  expect refused.json_at("report.refusals") == `["bad_correction"]`
  expect refused.json_at("report.wont_convert")
    == "[\{\"words\":\"{words}\",\"records\":1,\"reason\":\"{reason}\"}]"
}

test "a correction that can't be read refuses a cleanup" {
  with_server(() => {
    ann = new_org("ann")
    _ = stock(ann, "Price", "number", [])
    _ = new_record(ann, 1, "A", `"Price":1125`)
    expect_bad_correction(ann, `{"read_as":{"1125":"1.125"}}`, "1125", "ambiguous_number")
    expect values_of(ann, "Price") == "1125" and items(ann, "open") == []

    with_mark = `{"read_as":{"1125":"1.125"},"decimal_mark":"point"}`
    expect request_cleanup(ann, with_mark).status() == 201
    expect values_of(ann, "Price") == "1.125"
  })
}

test "it refuses a conversion too, and a cleanup that would leave its words waiting" {
  with_server(() => {
    ann = new_org("ann")
    _ = stock(ann, "Price", "text", ["1125", "n/a"])
    corrected = `"kind":"number","read_as":{"1125":"1.125"}`
    refused = request_conversion(ann, "\{{corrected}}")
    expect refused.status() == 409 and refused.text_at("code") == "bad_correction"
    expect ann.get("/types/1/fields").text_at("items.0.kind") == "text"
    for path in ["/fields/1/conversion-preview", "/fields/1/conversions"] {
      in_both = ann.post(path, "\{{corrected},\"set_aside\":[\"1125\"]}")
      expect in_both.status() == 400 and in_both.text_at("field") == "set_aside"
    }

    _ = convert(ann, "\{{corrected},\"decimal_mark\":\"point\"}")
    expect values_of(ann, "Price") == "1.125 -"
    expect_bad_correction(ann, `{"read_as":{"n/a":"none"}}`, "n/a", "not_a_number")
    expect request_cleanup(ann, `{"retry":true}`).status() == 201
    expect items(ann, "open") == ["B: n/a (not_a_number)"]
  })
}

test "a correction that names two records refuses a cleanup, until one is renamed" {
  with_server(() => {
    ann = new_org("ann")
    (equipment, places) = (new_type(ann, "Equipment"), new_type(ann, "Places"))
    _ = new_link_field(ann, equipment, "Place", places)
    place_ids = ["Room 1", "room-1"].map(name => new_record(ann, places, name))
    ids = place_ids.map(place => new_record(ann, equipment, "Drill", link_to("Place", place)))
    expect_bad_correction(ann, `{"read_as":{"room-1":"Room 1"}}`, "room-1", "ambiguous_name")
    expect ids.map(id => ann.get("/records/{id}").text_at("values.Place.id")) == place_ids

    expect ann.patch("/records/{place_ids[1]}", `{"name":"Old"}`).status() == 200
    expect request_cleanup(ann, `{"read_as":{"Old":"Room 1"}}`).status() == 201
    for id in ids {
      expect ann.get("/records/{id}").text_at("values.Place.id") == place_ids[0]
    }
  })
}

// ## Mending views and rules

test "a cleanup mends a view and a rule whose item was settled by hand" {
  with_server(() => {
    ann = new_org("ann")
    ids = stock(ann, "Price", "text", ["1,200", "5"])
    _ = new_field(ann, 1, `{"name":"Serial","kind":"text"}`)
    is_dear = `{"op":"one_of","field":"Price","values":["1,200"]}`
    _ = new_view(ann, 1, is_dear)
    add_rule(ann, "Serial", is_dear)
    _ = convert(ann, `{"kind":"number"}`)
    bo = new_member(ann, "bo")
    expect bo.patch("/records/{ids[0]}", `{"values":{"Price":1200}}`).status() == 200
    expect ann.get("/views/1").json_at("filter.0.values") == `[{"set_aside":"1,200"}]`

    retried = request_cleanup(ann, `{"retry":true,"decimal_mark":"point"}`)
    expect retried.status() == 201 and retried.json_at("report.rewritten") == "[]"
    for part in ["dismiss", "set_aside"] {
      expect ann.post("/fields/1/cleanups", "\{\"{part}\":[\"1,200\"]}").status() == 400
    }

    reply = request_cleanup(ann, `{"read_as":{"1,200":"1200"}}`)
    expect reply.status() == 201
    expect reply.int_at("report.converted") == 0 and reply.int_at("report.set_aside") == 0
    expect reply.json_at("report.groups.0.spellings") == `[{"words":"1,200","records":0}]`
    expect reply.json_at("report.rewritten")
      == `[{"kind":"rule","id":1,"is_frozen":false},{"kind":"view","id":1,"is_frozen":false}]`
    expect ann.get("/views/1").json_at("filter.0.values") == "[1200]"
    expect names_in(ann.get("/views/1/records")) == "A"
    expect items(ann, "replaced") == ["A: 1,200 (ambiguous_number)"]
    added = bo.post("/types/1/records", `{"name":"C","values":{"Price":1200}}`)
    expect added.status() == 400 and added.text_at("field") == "Serial"
  })
}

test "an entry that no item ever had can be mended, whatever its list and its field's kind" {
  op = each("one_of", "none_of")
  (kind, words): (Text, Text) = each(
    (`"kind":"text"`, "Attic"),
    (`"kind":"number"`, "5"),
    (`"kind":"date"`, "2027-03-01"),
    (`"kind":"choice"`, "Attic"),
    (`"kind":"link","links_to":1`, "Attic"),
  )

  with_server(() => {
    ann = new_org("ann")
    _ = new_field(ann, new_type(ann, "Equipment"), "\{\"name\":\"Place\",{kind}}")
    _ = new_field(ann, 1, `{"name":"Notes","kind":"text"}`)
    on_notes = `{"op":"one_of","field":"Notes","values":[{"set_aside":"?"},{"set_aside":"n/a"}]}`
    on_place = "\{\"op\":\"{op}\",\"field\":\"Place\",\"values\":[\{\"set_aside\":\"?\"}]}"
    _ = new_view(ann, 1, "{on_place},{on_notes}")

    expect ann.post("/fields/1/cleanups", "\{\"read_as\":\{\"n/a\":\"{words}\"}}").status() == 400
    expect request_cleanup(ann, "\{\"read_as\":\{\"?\":\"{words}\"}}").status() == 201
    view = ann.get("/views/1")
    expect view.text_at("filter.0.op") == op and view.int_at("filter.0.values.size") == 1
    expect view.json_at("filter.0.values.0").contains(words)
    expect view.json_at("filter.1") == on_notes
  })
}

// ## Dismissing

test "words can't be dismissed while a record needs them to fill a required field" {
  with_server(() => {
    ann = new_org("ann")
    ids = stock(ann, "Price", "text", ["n/a", "n/a"])
    _ = convert(ann, `{"kind":"number"}`)
    _ = new_field(ann, 1, `{"name":"Status","kind":"text"}`)
    retired = `{"values":{"Status":"Retired"}}`
    expect ann.patch("/records/{ids[0]}", `{"values":{"Status":"Active"}}`).status() == 200
    expect ann.patch("/records/{ids[1]}", retired).status() == 200
    add_rule(ann, "Price", `{"op":"one_of","field":"Status","values":["Active"]}`)

    refused = request_cleanup(ann, `{"dismiss":["n/a"]}`)
    expect refused.status() == 409 and refused.text_at("code") == "required"
    expect refused.json_at("report.would_lack") == json.encode(ids[..1])
    both: List<Text> = ["A: n/a (not_a_number)", "B: n/a (not_a_number)"]
    expect items(ann, "open") == both

    expect ann.patch("/records/{ids[0]}", retired).status() == 200
    reply = request_cleanup(ann, `{"dismiss":["n/a"]}`)
    expect reply.status() == 201 and reply.int_at("report.dismissed") == 2
    expect values_of(ann, "Price") == "- -" and items(ann, "dismissed") == both
  })
}

const is_unpriced: Text = `{"op":"one_of","field":"Price","values":[null]}`

test "dismissing is refused for any field that a record would newly lack, as it is for one item" {
  (its_rules, is_refused): (List<(Text, Text)>, Bool) = each(
    ([("Serial", is_unpriced)], true),
    ([("Serial", `{"op":"none_of","field":"Price","values":[{"set_aside":"n/a"}]}`)], true),
    ([("Serial", is_unpriced), ("Serial", "")], false),
    ([("Price", ""), ("Serial", "")], true),
    ([("Notes", is_unpriced), ("Due", is_unpriced)], false),
    ([("Price", `{"op":"one_of","field":"Price","values":[{"set_aside":"n/a"}]}`)], false),
    ([("Price", `{"op":"one_of","field":"Due","values":[{"set_aside":"soon"}]}`)], true),
    ([("Price", `{"op":"contains","field":"Notes","value":"DENT"}`)], true),
    ([("Price", `{"op":"contains","field":"Notes","value":"rust"}`)], false),
  )

  with_server(() => {
    ann = new_org("ann")
    ids = stock(ann, "Price", "text", ["n/a"])
    for name in ["Due", "Notes", "Serial"] {
      _ = new_field(ann, 1, "\{\"name\":\"{name}\",\"kind\":\"text\"}")
    }

    _ = ann.patch("/records/{ids[0]}", `{"values":{"Due":"soon","Notes":"Dented"}}`)
    _ = convert(ann, `{"kind":"number"}`)
    expect ann.post("/fields/2/conversions", `{"kind":"date"}`).status() == 201
    for (field, when) in its_rules { add_rule(ann, field, when) }

    reply = request_cleanup(ann, `{"dismiss":["n/a"],"retry":true}`)
    expect reply.json_at("report.wont_convert") == "[]"
    if is_refused {
      expect reply.json_at("report.would_lack") == json.encode(ids)
      expect ann.post("/review/1/dismiss", "").text_at("code") == reply.text_at("code")
    } else {
      expect reply.status() == 201 and ann.get("/fields/2/review").int_at("items.size") == 1
    }
  })
}

test "a cleanup takes an administrator, and words that each match something in just one part" {
  with_server(() => {
    (ann, rival) = (new_org("ann"), new_org("rival"))
    bo = new_member(ann, "bo")
    _ = stock(ann, "Price", "text", ["5", "n/a"])
    converted = request_conversion(ann, `{"kind":"number"}`)
    expect not converted.contains("dismissed") and not converted.contains("would_lack")
    for path in ["/fields/1/cleanup-preview", "/fields/1/cleanups"] {
      for request in [
        `{"dismiss":["5"]}`,
        `{"set_aside":["n/a"]}`,
        `{"read_as":{"N/A":"0"}}`,
        `{"read_as":{"n/a":"0"},"dismiss":["n/a"]}`,
        `{"read_as":{"5":"0"},"set_aside":["5"]}`,
        `{"read_as":{"5":" "}}`,
        `{"dismiss":["n/a\u0000"]}`,
      ] {
        expect (request, ann.post(path, request).status()) == (request, 400)
      }

      expect bo.post(path, `{}`).status() == 403 and rival.post(path, `{}`).status() == 404
    }

    reply = request_cleanup(ann, `{}`)
    expect reply.status() == 201
    for total in ["converted", "set_aside", "dismissed"] {
      expect reply.int_at("report.{total}") == 0
    }

    expect values_of(ann, "Price") == "5 -" and items(ann, "open") == ["B: n/a (not_a_number)"]
  })
}

// ## Beside conversions

test "a conversion and a cleanup give their refusals in the same order" {
  with_server(() => {
    ann = new_org("ann")
    ids = stock(ann, "Price", "text", ["1", "1.0", "n/a", "tbd"])
    expect ann.patch("/fields/1", `{"is_unique":true}`).status() == 204
    refused = request_conversion(ann, `{"kind":"number","read_as":{"n/a":"none"}}`)
    expect refused.status() == 409
    expect refused.json_at("report.refusals") == `["bad_correction","duplicates"]`

    _ = convert(ann, `{"kind":"number","set_aside":["1.0"]}`)
    add_rule(ann, "Price")
    reply = request_cleanup(ann, `{"read_as":{"n/a":"none","1.0":"1"},"dismiss":["tbd"]}`)
    expect reply.status() == 409
    expect reply.json_at("report.refusals") == `["bad_correction","duplicates","required"]`
    expect reply.json_at("report.would_lack") == json.encode(ids[3..])
  })
}

test "each has its own message for unknown words, and they share one for words in two parts" {
  with_server(() => {
    ann = new_org("ann")
    _ = stock(ann, "Place", "text", ["a"])
    (unknown, twice) = (`"set_aside":["b"]`, `"read_as":{"a":"c"},"set_aside":["a"]`)
    for (route, parts, message) in [
      ("conversions", "\"kind\":\"choice\",{unknown}", "names a value that the field doesn't have"),
      ("cleanups", "{unknown}", "has words that match nothing that it can name"),
      ("conversions", "\"kind\":\"choice\",{twice}", "has words that are in another part too"),
      ("cleanups", "{twice}", "has words that are in another part too"),
    ] {
      reply = ann.post("/fields/1/{route}", "\{{parts}}")
      expect reply.status() == 400 and reply.text_at("error") == "set_aside: {message}"
    }
  })
}

test "only a cleanup mends an entry, which may be of any length, and it gives up to 200 bytes" {
  with_server(() => {
    ann = new_org("ann")
    _ = stock(ann, "Notes", "text", [])
    (long, fits) = ("x".repeat(300), "y".repeat(200))
    entry = "\{\"set_aside\":\"{long}\"}"
    _ = new_view(ann, 1, "\{\"op\":\"one_of\",\"field\":\"Notes\",\"values\":[{entry}]}")

    mend = "\"read_as\":\{\"{long}\":\"{fits}\"}"
    expect request_conversion(ann, "\{\"kind\":\"choice\",{mend}}").status() == 400
    too_long = "\{\"read_as\":\{\"{long}\":\"{fits}y\"}}"
    expect ann.post("/fields/1/cleanups", too_long).status() == 400
    expect request_cleanup(ann, "\{{mend}}").status() == 201
    expect ann.get("/views/1").json_at("filter")
      == "[\{\"op\":\"one_of\",\"field\":\"Notes\",\"values\":[\"{fits}\"]}]"
  })
}
