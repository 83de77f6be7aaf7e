// One mixed fleet's series, from its ratings to its rulings. Each stage goes on from the last.
import tasks
import server/scenarios
import ./regatta {
  Regatta, after_two_races, allowance, penalty, redress, refusal, timed, totals_in, with_server,
}

with scenarios

const race_1_as_sailed =
  "B 1 1.0 3900 0 3545, A 2 2.5 3600 0 3600, D 2 2.5 2880 0 3600, C 4 4.0 3790 0 3601"

fn after_race_1() -> Regatta {
  spring = Regatta("Spring")
  _ = spring.organizer.put("{spring.path}/boats/D", `{"name":"Dunlin"}`)
  for (sail, rating) in [
    ("A", `{"factor":1}`),
    ("B", `{"yardstick":1100}`),
    ("C", `{"factor":0.95}`),
    ("D", `{"yardstick":800}`),
  ] {
    expect spring.rate(sail, 1, rating).status() == 201
  }

  expect spring.time_race(1, "14:00:00", [
    timed("A", "15:00:00"),
    timed("B", "15:05:00"),
    timed("C", "15:03:10"),
    timed("D", "14:48:00"),
  ]).status() == 201
  spring
}

fn after_race_3() -> Regatta {
  spring = after_race_1()
  expect spring.time_race(2, "16:00:00", [
    timed("A", "16:45:00", laps: 3),
    timed("B", "16:34:00", laps: 2),
    `{"boat":"C","status":"dnf"}`,
    `{"boat":"D","start":"2027-05-01T16:05:00Z","time":"2027-05-01T17:40:00+01:00","laps":3}`,
  ]).status() == 201
  _ = spring.enter_race(3, "A C D B")
  _ = spring.protest(3, "B")
  expect spring.rule(1, [redress("B")]).status() == 200
  spring
}

fn Regatta.history(self) -> scenarios.Reply { @competitor.get("{@path}/history") }

test "timed races are scored by corrected time, beside one that's entered by places" {
  with_server(() => {
    expect after_race_1().totals() == "B 1.0, A 2.5, D 2.5, C 4.0"
    spring = after_race_3()
    expect spring.results(1) == race_1_as_sailed
    expect spring.results(2)
      == "D 1 1.0 2100 0 2625, A 2 2.0 2700 0 2700, B 3 3.0 2040 0 2782, C 5.0"
    expect spring.results(3) == "A 1 1.0, C 2 2.0, D 3 3.0, B 4 2.0"
    expect spring.totals() == "A 5.5, B 6.0, D 6.5, C 11.0"
  })
}

test "a corrected rating rescores its races and their averages, in a new edition" {
  with_server(() => {
    spring = after_race_3()
    editions = [1, 2, 3, 4].map(edition => "{spring.path}/history/{edition}")
    earlier = editions.map(path => spring.competitor.get(path).body)

    expect spring.rate("B", 1, `{"yardstick":1050}`).status() == 200
    expect spring.results(1).ends_with("B 4 4.0 3900 0 3714")
    expect spring.results(2).contains("B 3 3.0 2040 0 2914")
    expect spring.results(3).ends_with("B 4 3.5")
    expect spring.totals() == "A 4.5, D 5.5, C 10.0, B 10.5"
    expect spring.history().json_at("items.4.cause") == `{"boat":"B"}`
    expect editions.map(path => spring.competitor.get(path).body) == earlier
  })
}

test "a later rating leaves the earlier races alone" {
  with_server(() => {
    spring = after_race_3()
    _ = spring.rate("B", 1, `{"yardstick":1050}`)
    _ = spring.rate("B", 1, `{"yardstick":1100}`)
    _ = spring.rate("B", 2, `{"yardstick":1200}`)
    expect spring.results(1) == race_1_as_sailed
    expect spring.results(2).starts_with("B 1 1.0 2040 0 2550")
    expect spring.results(3).ends_with("B 4 1.0")
    expect spring.totals() == "B 3.0, A 6.5, D 7.5, C 11.0"

    before = spring.history().body
    expect spring.rate("B", 4, `{"factor":2}`).status() == 201
    expect spring.history().body == before
  })
}

test "a time needs a rating for its race, and a status doesn't" {
  with_server(() => {
    spring = after_race_3()
    _ = spring.organizer.put("{spring.path}/boats/E", `{"name":"Eider"}`)
    _ = spring.rate("E", 5, `{"factor":1}`)
    finishes = [timed("A", "15:00:00"), timed("E", "15:01:00")]
    refused = spring.time_race(4, "14:00:00", finishes)
    expect refusal(refused) == "409 no_rating"
    expect refused.body == `{"error":"no_rating","message":"Boat E has no rating for this race."}`

    expect spring.time_race(5, "14:00:00", finishes).status() == 201
    expect spring.time_race(4, "14:00:00", [finishes[0], `{"boat":"E","status":"dns"}`]).status()
      == 201
  })
}

const t_for_b = penalty("B", "T", nondiscardable: true)
const allowance_for_c = allowance("C", 2)

// Protest 2 is about race 1.
fn before_time_ruling() -> Regatta {
  spring = after_race_3()
  _ = spring.rate("B", 2, `{"yardstick":1200}`)
  expect spring.set_penalty("T", `{"seconds":60}`).status() == 201
  _ = spring.protest(1, "B")
  spring
}

test "time decisions move other boats once they're published, and their marks hold" {
  with_server(() => {
    spring = before_time_ruling()
    draft = spring.draft(2, [t_for_b, allowance_for_c])
    preview = spring.preview(2)
    expect totals_in(preview) == "B 6.0, A 7.0, C 8.0, D 8.0"
    expect [0, 1, 2, 3].map(at => preview.int_at("standings.{at}.rank")) == [1, 2, 3, 4]
    expect spring.totals() == "B 3.0, A 6.5, D 7.5, C 11.0"
    expect spring.results(1) == race_1_as_sailed

    _ = spring.publish(2, draft)
    expect spring.results(1)
      == "C 1 1.0 3790 -2 3599, A 2 3.0 3600 0 3600, B 2 3.0 3900 60 3600, D 2 3.0 2880 0 3600"
    expect spring.totals() == totals_in(preview)
    _ = spring.organizer.patch(spring.path, `{"discards":[{"races":3,"count":1}]}`)
    expect spring.totals() == "C 3.0, A 4.0, B 4.0, D 5.0"

    expect spring.set_penalty("T", `{"seconds":1}`).status() == 200
    expect spring.totals() == "B 2.0, A 4.0, C 4.0, D 5.0"
  })
}

test "a time decision keeps its race timed and its penalty in seconds" {
  with_server(() => {
    spring = before_time_ruling()
    decision = each(t_for_b, allowance_for_c)
    _ = spring.rule(2, [decision])
    _ = spring.protest(3, "B")
    before = spring.history().body
    draft = spring.draft(3, [decision])
    for (refused, code) in [
      (spring.enter_race(1, "A B C D"), "not_timed"),
      (spring.preview(3), "not_timed"),
      (spring.publish(3, draft), "not_timed"),
      (spring.set_penalty("T", `{"points":2}`), "penalty_kind"),
    ] {
      expect refusal(refused) == "409 {code}"
    }

    expect spring.history().body == before
    expect spring.enter_race(2, "A B C D").status() == 200

    _ = spring.reopen(2)
    expect refusal(spring.enter_race(1, "A B C D")) == "409 not_timed"
    _ = spring.rule(2, [])
    expect spring.enter_race(1, "A B C D").status() == 200
  })
}

test "a sheet with only statuses takes a time decision just if it has a start" {
  with_server(() => {
    spring = after_two_races()
    finishes: List<Text> = [`{"boat":"A","status":"dnf"}`]
    expect spring.enter_finishes(3, finishes).status() == 201
    _ = spring.protest(3, "B")
    draft = spring.draft(1, [penalty("A", "T")])
    expect refusal(spring.publish(1, draft)) == "409 not_timed"

    expect spring.time_race(3, "14:00:00", finishes).status() == 200
    expect spring.publish(1, draft).status() == 200
    expect spring.totals() == "A 6.0, B 8.0, C 10.0"
    expect refusal(spring.enter_finishes(3, finishes)) == "409 not_timed"
  })
}

test "of a time decision and places that come at once, only one is saved" {
  with_server(() => {
    spring = before_time_ruling()
    draft = spring.draft(2, [t_for_b])
    statuses = simulate(only: [], () => tasks.map_index(2, task => {
      if task == 0 {
        spring.publish(2, draft).status()
      } else {
        spring.enter_race(1, "A B C D").status()
      }
    }))

    expect statuses.sorted() == [200, 409]
  })
}

test "a time decision is from 1 to 86,400 whole seconds" {
  with_server(() => {
    spring = before_time_ruling()
    for (seconds, status) in [
      ("-1", 400),
      ("0", 400),
      ("1", 200),
      ("1.5", 400),
      ("86400", 200),
      ("86401", 400),
    ] {
      expect spring.set_penalty("T", "\{\"seconds\":{seconds}}").status() == status
      expect spring.draft(2, [allowance_for_c.replace("2", seconds)]).status() == status
    }
  })
}
