import server/scenarios { anonymous }
import ./scene { operator, with_server, with_token }

with scenarios

test "only the operator adds an organization" {
  with_server(() => {
    expect operator().post("/orgs", `{"name":"Acme"}`).status() == 201
    expect operator().post("/orgs", `{"name":"  "}`).status() == 400
    expect anonymous().post("/orgs", `{"name":"Acme"}`).status() == 401
    expect with_token("guesser", "a guess").post("/orgs", `{"name":"Acme"}`).status() == 401
  })
}
