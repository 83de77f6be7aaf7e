import server/scenarios
import ./regatta { Regatta, sailor, with_server }

test "a boat is entered under one spelling, and can be renamed" with scenarios {
  with_server(() => {
    spring = Regatta("Spring")
    boats = "{spring.path}/boats"
    expect spring.organizer.put("{boats}/GBR-42", `{"name":"Gull"}`).status() == 201
    expect spring.organizer.put("{boats}/GBR-42", `{"name":"Tern"}`).status() == 200
    expect spring.organizer.put("{boats}/gbr-42", `{"name":"Skua"}`).status() == 404
    expect spring.competitor.get(boats).json_at("items.3") == `{"sail":"GBR-42","name":"Tern"}`
  })
}

test "a competitor's token is for one entered boat, and nobody else's is for a boat"
    with scenarios {
  with_server(() => {
    Regatta { path, organizer, .. } = Regatta("Spring")
    tokens = "{path}/tokens"
    expect organizer.post(tokens, `{"name":"Bo","role":"competitor","boat":"B"}`).status() == 201
    expect organizer.post(tokens, `{"name":"Bo","role":"competitor","boat":"Z"}`).status() == 409
    expect organizer.post(tokens, `{"name":"Bo","role":"competitor"}`).status() == 400
    expect organizer.post(tokens, `{"name":"Bo","role":"jury","boat":"B"}`).status() == 400
  })
}

test "an entry can be removed while nothing names it" with scenarios {
  with_server(() => {
    spring = Regatta("Spring")
    Regatta { path, organizer, .. } = spring
    _ = spring.enter_race(1, "B")
    expect organizer.delete("{path}/boats/A").text_at("error") == "boat_in_use"
    expect organizer.delete("{path}/boats/B").text_at("error") == "boat_in_use"
    expect organizer.delete("{path}/boats/C").status() == 204
    expect organizer.delete("{path}/boats/C").status() == 404
  })
}

test "only its own series' organizer removes a boat" with scenarios {
  with_server(() => {
    (spring, fall) = (Regatta("Spring"), Regatta("Fall"))
    boat = "{spring.path}/boats/C"
    for member in [spring.committee, spring.jury, spring.competitor] {
      expect member.delete(boat).status() == 403
    }

    expect fall.organizer.delete(boat).status() == 404
    expect fall.organizer.delete("{fall.path}/boats/C").status() == 204
    expect spring.competitor.get("{spring.path}/boats").int_at("items.size") == 3
  })
}

test "a boat that isn't entered is named in the refusal, but not in the log" with scenarios {
  with_server(() => {
    spring = Regatta("Spring")
    _ = spring.enter_race(1, "A B")
    _ = spring.protest(1, "B")
    since = scenarios.checkpoint()
    for refusal in [
      spring.enter_race(2, "A GBR-42 B"),
      spring.protest(1, "GBR-42"),
      spring.draft(1, `{"type":"redress","boat":"GBR-42"}`),
      spring.organizer.post("{spring.path}/tokens", sailor("Spring", "GBR-42")),
    ] {
      expect refusal.status() == 409
      expect refusal.body
        == `{"error":"unknown_boat","message":"Boat GBR-42 isn't entered in this series."}`
    }

    expect not since.was_logged("GBR-42")
  })
}
