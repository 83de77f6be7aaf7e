import tasks
import server/scenarios
import ./regatta { Regatta, redress, refusal, sailor, with_server }

test "a boat is entered under one spelling, and can be renamed" with scenarios {
  with_server(() => {
    spring = Regatta("Spring")
    boats = "{spring.path}/boats"
    expect spring.organizer.put("{boats}/GBR-42", `{"name":"Gull"}`).status() == 201
    expect spring.organizer.put("{boats}/GBR-42", `{"name":"Tern"}`).status() == 200
    expect spring.organizer.put("{boats}/gbr-42", `{"name":"Skua"}`).status() == 404
    expect spring.competitor.get(boats).json_at("items.3")
      == `{"sail":"GBR-42","name":"Tern","ratings":[]}`
  })
}

test "a competitor's token is for one entered boat, and nobody else's is for a boat"
    with scenarios {
  with_server(() => {
    Regatta { path, organizer, .. } = Regatta("Spring")
    tokens = "{path}/tokens"
    expect organizer.post(tokens, `{"name":"Bo","role":"competitor","boat":"B"}`).status() == 201
    expect refusal(organizer.post(tokens, `{"name":"Bo","role":"competitor","boat":"Z"}`))
      == "409 unknown_boat"
    expect organizer.post(tokens, `{"name":"Bo","role":"competitor"}`).status() == 400
    expect organizer.post(tokens, `{"name":"Bo","role":"jury","boat":"B"}`).status() == 400
  })
}

test "an entry can be removed while nothing names it" with scenarios {
  with_server(() => {
    spring = Regatta("Spring")
    Regatta { path, organizer, .. } = spring
    _ = spring.enter_race(1, "B")
    expect refusal(organizer.delete("{path}/boats/A")) == "409 boat_in_use"
    expect refusal(organizer.delete("{path}/boats/B")) == "409 boat_in_use"
    expect organizer.delete("{path}/boats/C").status() == 204
    expect organizer.delete("{path}/boats/C").status() == 404
  })
}

test "only its own series' organizer removes a boat" with scenarios {
  with_server(() => {
    (spring, fall) = (Regatta("Spring"), Regatta("Fall"))
    boat = "{spring.path}/boats/C"
    for member in [spring.committee, spring.jury, spring.competitor] {
      expect member.delete(boat).status() == 403
    }

    expect fall.organizer.delete(boat).status() == 404
    expect fall.organizer.delete("{fall.path}/boats/C").status() == 204
    expect spring.competitor.get("{spring.path}/boats").int_at("items.size") == 3
  })
}

test "a boat that isn't entered is named in the refusal, but not in the log" with scenarios {
  with_server(() => {
    spring = Regatta("Spring")
    _ = spring.enter_race(1, "A B")
    _ = spring.protest(1, "B")
    since = scenarios.checkpoint()
    for refused in [
      spring.enter_race(2, "A GBR-42 B"),
      spring.protest(1, "GBR-42"),
      spring.draft(1, [redress("GBR-42")]),
      spring.organizer.post("{spring.path}/tokens", sailor("Spring", "GBR-42")),
    ] {
      expect refusal(refused) == "409 unknown_boat"
      expect refused.body
        == `{"error":"unknown_boat","message":"Boat GBR-42 isn't entered in this series."}`
    }

    expect not since.was_logged("GBR-42")
  })
}

fn Regatta.ratings_of_c(self) -> Text {
  @competitor.get("{@path}/boats").json_at("items.2.ratings")
}

test "ratings are listed in race order, outlast a renaming, and go with their boat" with scenarios {
  with_server(() => {
    spring = Regatta("Spring")
    boat = "{spring.path}/boats/C"
    expect spring.rate("C", 10, `{"yardstick":1100}`).status() == 201
    expect spring.rate("C", 2, `{"yardstick":900}`).status() == 201
    corrected = spring.rate("C", 2, `{"factor":1.012}`)
    expect corrected.status() == 200 and corrected.body == `{"race":2,"rating":{"factor":1.012}}`

    expect spring.organizer.put(boat, `{"name":"Tern"}`).body == `{"sail":"C","name":"Tern"}`
    expect spring.ratings_of_c()
      == `[{"race":2,"rating":{"factor":1.012}},{"race":10,"rating":{"yardstick":1100}}]`

    expect spring.organizer.delete(boat).status() == 204
    expect spring.rate("C", 1, `{"factor":1}`).status() == 404
    _ = spring.organizer.put(boat, `{"name":"Tern"}`)
    expect spring.ratings_of_c() == "[]"
  })
}

test "a rating is one factor or one yardstick in range, from its own organizer" with scenarios {
  with_server(() => {
    (spring, fall) = (Regatta("Spring"), Regatta("Fall"))
    for rating in [
      `{}`,
      `{"factor":0.099}`,
      `{"factor":10}`,
      `{"factor":1.0005}`,
      `{"yardstick":99}`,
      `{"yardstick":10000}`,
      `{"yardstick":1100.5}`,
      `{"factor":1,"yardstick":1000}`,
    ] {
      expect spring.rate("C", 1, rating).status() == 400
    }

    for race in [0, 101] {
      expect spring.rate("C", race, `{"factor":1}`).status() == 404
    }

    expect [spring.committee, spring.jury, spring.competitor, fall.organizer].map(
      organizer => Regatta { ..spring, organizer }.rate("C", 1, `{"factor":1}`).status()
    ) == [403, 403, 403, 404]
    expect spring.ratings_of_c() == "[]"

    for rating in [
      `{"factor":0.1}`,
      `{"factor":9.999}`,
      `{"yardstick":100}`,
      `{"yardstick":9999}`,
    ] {
      expect spring.rate("C", 100, rating).status() is 200 | 201
    }
  })
}

test "ratings and a renaming that come at once are all saved" with scenarios {
  with_server(() => {
    spring = Regatta("Spring")
    _ = simulate(only: [], () => tasks.map_index(3, task => {
      if task == 0 {
        return spring.organizer.put("{spring.path}/boats/C", `{"name":"Tern"}`)
      }

      spring.rate("C", task, `{"yardstick":900}`)
    }))

    boats = spring.competitor.get("{spring.path}/boats")
    expect boats.text_at("items.2.name") == "Tern" and boats.int_at("items.2.ratings.size") == 2
  })
}
