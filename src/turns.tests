import tasks
import server/scenarios
import ./scene { after, holding_lock, named, new_org, with_server }

with scenarios

test "an organization can read while its writes are held up" {
  with_server(() => {
    ann = new_org("ann")
    (_, statuses, seen) = tasks.all(
      () => holding_lock("lock table record_type in share mode", 2s),
      () => after(
        100ms,
        () => tasks.map_index(20, at => ann.post("/types", named("{at}")).status()),
      ),
      () => after(1s, () => ann.with_timeout(500ms).get("/types")),
    )

    expect seen.end is :status(200) and statuses.all(status => status == 201)
  })
}

test "a slow client doesn't keep its organization's turn, and a large body is still refused" {
  with_server(() => {
    ann = new_org("ann")
    slow = ann.with_slow_body(10s)
    (statuses, added) = tasks.all(
      () => tasks.map_index(5, at => slow.post("/types", named("{at}")).status()),
      () => after(1s, () => ann.with_timeout(500ms).post("/types", named("Places"))),
    )

    expect added.end is :status(201) and statuses.all(status => status == 201)
    expect ann.post("/types", named("x".repeat(max_body))).status() == 413
  })
}
