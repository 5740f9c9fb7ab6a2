// An organization that has one of everything, for the tests that make up their own requests.
import server/access_test { Customer }
import ./scene {
  link_to, new_field, new_link_field, new_member, new_org, new_record, new_type, new_view,
}

pub fn set_up_customer(name: Str) -> Customer {
  admin = new_org(name)

  // The access test replaces the token of the first member that it finds, so that's a spare.
  _ = new_member(admin, "{name} spare")
  member = new_member(admin, "{name} member")
  (equipment, places) = (new_type(admin, "{name} equipment"), new_type(admin, "{name} places"))
  _ = new_link_field(admin, equipment, "Place", places)
  state = new_field(admin, equipment, `{"name":"State","kind":"text"}`)
  attic = new_record(member, places, "{name} attic")
  drill = new_record(member, equipment, "{name} drill", link_to("Place", attic))
  _ = new_field(admin, equipment, `{"name":"Price","kind":"number","is_unique":true}`)
  _ = member.patch("/records/{drill}", "\{\"values\":\{\"State\":\"{name} worn\",\"Price\":5}}")
  _ = new_record(member, equipment, "{name} saw", "\"State\":\"{name} lost\"")
  in_attic = "\{\"op\":\"one_of\",\"field\":\"Place\",\"values\":[\{\"id\":\"{attic}\"}]}"

  // The access test only reaches PUT /views/:id by copying the first of these, which still works
  // once it has renamed or converted a field. If it misses a route, it passes with just a note.
  for filter in ["", in_attic] {
    view = new_view(member, equipment, filter)
    replaced = member.put("/views/{view}", "\{\"name\":\"{name} view\",\"filter\":[{filter}]}")
    expect replaced.status() == 200
  }

  _ = member.post("/types/{equipment}/search", "\{\"filter\":[{in_attic}]}")
  _ = admin.post("/types/{equipment}/rules", `{"field":"Place"}`)

  to_choice = "\{\"kind\":\"choice\",\"set_aside\":[\"{name} lost\"]}"
  _ = admin.post("/fields/{state}/conversion-preview", `{"kind":"date"}`)
  _ = admin.post("/fields/{state}/conversions", to_choice)
  _ = admin.post("/fields/{state}/choices", "\{\"label\":\"{name} new\"}")

  // The access test sends these again, so none may use up the words that it or another names.
  (worn, new, lost) = ("\"{name} worn\"", "\"{name} new\"", "\"{name} lost\"")
  unchanged = "\{\"read_as\":\{{worn}:{worn},{new}:{new}},\"retry\":true}"
  for (route, body, status) in [
    ("cleanup-preview", "\{\"set_aside\":[{worn},{new}],\"dismiss\":[{lost}]}", 200),
    ("cleanup-preview", unchanged, 200),
    ("cleanups", unchanged, 201),
  ] {
    expect admin.post("/fields/{state}/{route}", body).status() == status
  }

  for list in ["review", "choices", "conversions"] { _ = member.get("/fields/{state}/{list}") }
  _ = admin.post("/fields/{state}/conversion-preview", "\{\"kind\":\"link\",\"links_to\":{places}}")

  Customer {
    people: [admin, member],
    never_changes: [
      ([member], "select id, role, token_hash::text from member"),
      ([member], "select * from record_type"),
      ([member], "select * from field"),
      ([member], "select * from choice"),
      ([member], "select * from required_rule"),
      ([member], "select * from conversion"),
    ],
  }
}
