import server/scenarios
import ./regatta { Regatta, holder_of, official, operator, with_server }

test "a token works in its own series until it's revoked" with scenarios {
  with_server(() => {
    (spring, fall) = (Regatta("Spring"), Regatta("Fall"))
    issued = spring.organizer.post("{spring.path}/tokens", official("Second", "jury"))
    juror = holder_of(issued)
    expect juror.get(spring.path).status() == 200
    expect juror.get(fall.path).status() == 404

    expect spring.organizer.delete("{spring.path}/tokens/{issued.text_at("id")}").status() == 204
    expect juror.get(spring.path).status() == 401
  })
}

test "tokens are listed in pages, without their secrets" with scenarios {
  with_server(() => {
    spring = Regatta("Spring")
    first = spring.organizer.get("{spring.path}/tokens?limit=3")
    expect first.int_at("items.size") == 3 and not first.body.contains("token")
    rest = spring.organizer.get("{spring.path}/tokens?from={first.text_at("next")}")
    expect rest.int_at("items.size") == 1 and rest.json_at("next") == "null"
  })
}

test "only an organizer issues tokens, and only for a series that exists" with scenarios {
  with_server(() => {
    spring = Regatta("Spring")
    expect spring.committee.post("{spring.path}/tokens", official("Me", "jury")).status() == 403
    expect operator().post("/series/none/organizers", `{"name":"Olga"}`).status() == 404
  })
}
