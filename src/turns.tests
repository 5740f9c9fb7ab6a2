import tasks
import server/scenarios
import ./scene {
  after, holding_lock, named, new_member, new_org, stock_prices, to_number, with_server,
}

with scenarios

test "an organization can read while its writes are held up" {
  with_server(() => {
    ann = new_org("ann")
    (_, statuses, seen) = tasks.all(
      () => holding_lock("lock table record_type in share mode", 2s),
      () => after(
        100ms,
        () => tasks.map_index(20, at => ann.post("/types", named("{at}")).status()),
      ),
      () => after(1s, () => ann.with_timeout(500ms).get("/types")),
    )

    expect seen.end is :status(200) and statuses.all(status => status == 201)
  })
}

test "a slow client doesn't keep its organization's turn, and a large body is still refused" {
  with_server(() => {
    ann = new_org("ann")
    slow = ann.with_slow_body(10s)
    (statuses, added) = tasks.all(
      () => tasks.map_index(5, at => slow.post("/types", named("{at}")).status()),
      () => after(1s, () => ann.with_timeout(500ms).post("/types", named("Places"))),
    )

    expect added.end is :status(201) and statuses.all(status => status == 201)
    expect ann.post("/types", named("x".repeat(max_body))).status() == 413
  })
}

test "writes that wait for one organization's conversion don't hold up another" {
  with_server(() => {
    (ann, rival) = (new_org("ann"), new_org("rival"))
    drill = stock_prices(ann)
    (_, converted, edits, seen) = tasks.all(
      () => holding_lock("lock table conversion in share mode", 2500ms),
      () => after(100ms, () => ann.post("/fields/1/conversions", to_number).status()),
      () => after(500ms, () => {
        tasks.map_index(20, _ => ann.patch("/records/{drill}", `{"name":"Drill"}`).status())
      }),
      () => after(1s, () => rival.with_timeout(500ms).get("/types")),
    )

    expect seen.end is :status(200)
    expect converted == 201 and edits.all(status => status == 200)
  })
}

test "whichever of its requests are slow, and whoever sends them, an organization leaves room" {
  (method, path, body, status): (Text, Text, Text, Int) = each(
    ("GET", "/views/1/records", "", 200),
    ("POST", "/types/1/search", `{"filter":[]}`, 200),
    ("POST", "/fields/1/conversion-preview", to_number, 200),
    ("POST", "/fields/1/cleanup-preview", `{}`, 200),
    ("POST", "/types/1/records", `{"name":"Vise"}`, 201),
  )

  with_server(() => {
    (ann, rival) = (new_org("ann"), new_org("rival").with_timeout(500ms))
    _ = stock_prices(ann)
    admins = List.filled_by(20, at => new_member(ann, "admin {at}", "admin"))
    (_, statuses, (seen, added)) = tasks.all(
      () => holding_lock("lock table field", 2500ms),
      () => after(100ms, () => tasks.map(admins, admin => admin.call(method, path, body).status())),
      () => after(1s, () => (rival.get("/types"), rival.post("/types", `{"name":"Places"}`))),
    )

    expect seen.end is :status(200) and added.end is :status(201)
    expect statuses.all(each_status => each_status == status)
  })
}
