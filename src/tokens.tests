import json
import server/scenarios
import ./regatta { Regatta, after_two_races, holder_of, official, operator, with_server }

test "a token works in its own series until it's revoked" with scenarios {
  with_server(() => {
    (spring, fall) = (Regatta("Spring"), Regatta("Fall"))
    issued = spring.organizer.post("{spring.path}/tokens", official("Second", "jury"))
    juror = holder_of(issued)
    expect juror.get(spring.path).status() == 200
    expect juror.get(fall.path).status() == 404

    expect spring.organizer.delete("{spring.path}/tokens/{issued.text_at("id")}").status() == 204
    expect juror.get(spring.path).status() == 401
  })
}

test "the only organizer may revoke their own token, and those that they issued still work"
    with scenarios {
  with_server(() => {
    spring = after_two_races()
    tokens = "{spring.path}/tokens"
    listed = json.parse(spring.organizer.get(tokens).body).at("items").items()
    own = listed.first_where(token => token.at("role").text() == "organizer")
      else panic("the organizer has a token")
    expect spring.organizer.delete("{tokens}/{own.at("id").text()}").status() == 204
    expect spring.organizer.get(spring.path).status() == 401

    expect spring.enter_race(3, "C B A").status() == 201
    expect spring.totals() == "A 5.0, B 6.0, C 7.0"
  })
}

test "tokens are listed in pages, without their secrets" with scenarios {
  with_server(() => {
    spring = Regatta("Spring")
    first = spring.organizer.get("{spring.path}/tokens?limit=3")
    expect first.int_at("items.size") == 3 and not first.body.contains("token")
    rest = spring.organizer.get("{spring.path}/tokens?from={first.text_at("next")}")
    expect rest.int_at("items.size") == 1 and rest.json_at("next") == "null"
  })
}

test "only an organizer issues tokens, and only for a series that exists" with scenarios {
  with_server(() => {
    spring = Regatta("Spring")
    expect spring.committee.post("{spring.path}/tokens", official("Me", "jury")).status() == 403
    expect operator().post("/series/none/organizers", `{"name":"Olga"}`).status() == 404
  })
}
