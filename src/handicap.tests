// One mixed fleet's series, from its ratings to its rulings. Each stage goes on from the last.
import server/scenarios
import ./regatta { Regatta, timed, with_server }

with scenarios

fn after_race_1() -> Regatta {
  spring = Regatta("Spring")
  _ = spring.organizer.put("{spring.path}/boats/D", `{"name":"Dunlin"}`)
  for (sail, rating) in [
    ("A", `{"factor":1}`),
    ("B", `{"yardstick":1100}`),
    ("C", `{"factor":0.95}`),
    ("D", `{"yardstick":800}`),
  ] {
    expect spring.rate(sail, 1, rating).status() == 201
  }

  expect spring.time_race(1, "14:00:00", [
    timed("A", "15:00:00"),
    timed("B", "15:05:00"),
    timed("C", "15:03:10"),
    timed("D", "14:48:00"),
  ]).status() == 201
  spring
}

fn after_race_3() -> Regatta {
  spring = after_race_1()
  expect spring.time_race(2, "16:00:00", [
    timed("A", "16:45:00", laps: 3),
    timed("B", "16:34:00", laps: 2),
    `{"boat":"C","status":"dnf"}`,
    `{"boat":"D","start":"2027-05-01T16:05:00Z","time":"2027-05-01T17:40:00+01:00","laps":3}`,
  ]).status() == 201
  _ = spring.enter_race(3, "A C D B")
  _ = spring.protest(3, "B")
  expect spring.rule(1, `{"type":"redress","boat":"B"}`).status() == 200
  spring
}

fn Regatta.history(self) -> scenarios.Reply { @competitor.get("{@path}/history") }

test "timed races are scored by corrected time, beside one that's entered by places" {
  with_server(() => {
    expect after_race_1().totals() == "B 1.0, A 2.5, D 2.5, C 4.0"
    expect after_race_3().totals() == "A 5.5, B 6.0, D 6.5, C 11.0"
  })
}

test "a corrected rating rescores its races and their averages, in a new edition" {
  with_server(() => {
    spring = after_race_3()
    editions = [1, 2, 3, 4].map(edition => "{spring.path}/history/{edition}")
    earlier = editions.map(path => spring.competitor.get(path).body)

    expect spring.rate("B", 1, `{"yardstick":1050}`).status() == 200
    expect spring.totals() == "A 4.5, D 5.5, C 10.0, B 10.5"
    expect spring.history().json_at("items.4.cause") == `{"boat":"B"}`
    expect editions.map(path => spring.competitor.get(path).body) == earlier
  })
}

test "a later rating leaves the earlier races alone" {
  with_server(() => {
    spring = after_race_3()
    _ = spring.rate("B", 1, `{"yardstick":1050}`)
    _ = spring.rate("B", 1, `{"yardstick":1100}`)
    _ = spring.rate("B", 2, `{"yardstick":1200}`)
    expect spring.totals() == "B 3.0, A 6.5, D 7.5, C 11.0"

    before = spring.history().body
    expect spring.rate("B", 4, `{"factor":2}`).status() == 201
    expect spring.history().body == before
  })
}

test "a time needs a rating for its race, and a status doesn't" {
  with_server(() => {
    spring = after_race_3()
    _ = spring.organizer.put("{spring.path}/boats/E", `{"name":"Eider"}`)
    _ = spring.rate("E", 5, `{"factor":1}`)
    finishes = [timed("A", "15:00:00"), timed("E", "15:01:00")]
    refusal = spring.time_race(4, "14:00:00", finishes)
    expect refusal.status() == 409
    expect refusal.body == `{"error":"no_rating","message":"Boat E has no rating for this race."}`

    expect spring.time_race(5, "14:00:00", finishes).status() == 201
    expect spring.time_race(4, "14:00:00", [finishes[0], `{"boat":"E","status":"dns"}`]).status()
      == 201
  })
}
