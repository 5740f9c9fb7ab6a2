import tasks
import server/scenarios { anonymous }
import ./scene { new_member, new_org, operator, with_server, with_token }

with scenarios

test "only the operator adds an organization" {
  with_server(() => {
    expect operator().post("/orgs", `{"name":"Acme"}`).status() == 201
    expect operator().post("/orgs", `{"name":"  "}`).status() == 400
    expect anonymous().post("/orgs", `{"name":"Acme"}`).status() == 401
    expect with_token("guesser", "a guess").post("/orgs", `{"name":"Acme"}`).status() == 401
  })
}

test "only an administrator manages members, and only in their own organization" {
  with_server(() => {
    ann = new_org("ann")
    bo = new_member(ann, "bo")
    rival = new_org("rival")
    expect bo.get("/members").int_at("items.size") == 2
    expect bo.post("/members", `{"name":"cy","role":"admin"}`).status() == 403
    expect ann.post("/orgs/2/admins", `{"name":"spy"}`).status() == 403
    expect operator().get("/members").status() == 403
    expect rival.post("/members/2/token", "").status() == 404
    expect rival.delete("/members/2").status() == 404
  })
}

test "a token stops working when it's replaced, or its member is removed" {
  with_server(() => {
    ann = new_org("ann")
    bo = new_member(ann, "bo")
    bo_again = with_token("bo", ann.post("/members/2/token", "").text_at("token"))
    expect bo.get("/members").status() == 401 and bo_again.get("/members").status() == 200
    expect ann.delete("/members/2").status() == 204
    expect bo_again.get("/members").status() == 401
  })
}

test "an organization keeps an administrator, even if two remove each other at once" {
  with_server(() => {
    ann = new_org("ann")
    expect ann.delete("/members/1").text_at("code") == "own_membership"

    admins = [ann, new_member(ann, "bo", "admin")]
    statuses = tasks.map_index(2, i => admins[i].delete("/members/{2 - i}").status())
    expect statuses.count(status => status == 204) == 1
    expect admins.count(admin => admin.get("/members").status() == 200) == 1
  })
}

test "a request that's still arriving when its token is replaced can't add an administrator" {
  with_server(() => {
    ann = new_org("ann")
    thief = new_member(ann, "bo", "admin").with_slow_body(2s)
    (added, replaced) = tasks.all(
      () => thief.post("/members", `{"name":"Back door","role":"admin"}`).status(),
      () => {
        _ = tasks.sleep(1s)
        ann.post("/members/2/token", "").status()
      },
    )

    expect (replaced, added) == (201, 401)
    expect ann.get("/members").int_at("items.size") == 2
  })
}
