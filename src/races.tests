import tasks
import server/scenarios
import ./regatta { Regatta, a_minute_apart, after_two_races, refusal, timed, with_server }

test "a race is entered and corrected" with scenarios {
  with_server(() => {
    spring = Regatta("Spring")
    race = "{spring.path}/races/1"
    expect spring.enter_race(1, "A B C").status() == 201
    expect spring.enter_race(1, "B A", dnc: "C").status() == 200
    expect spring.competitor.get(race).text_at("finishes.0.boat") == "B"
    expect spring.competitor.get("{spring.path}/races").int_at("items.size") == 1
  })
}

test "a sheet that makes no sense is refused" with scenarios {
  with_server(() => {
    spring = Regatta("Spring")
    for finishes in [
      "",
      `{"boat":"A"}`,
      `{"boat":"A","place":1,"status":"dnf"}`,
      `{"boat":"A","status":"dsq"}`,
      `{"boat":"A","place":1},{"boat":"B","place":3}`,
      `{"boat":"A","place":1},{"boat":"A","status":"dnf"}`,
    ] {
      expect spring.enter_finishes(1, [finishes]).status() == 400
    }

    expect refusal(spring.enter_race(1, "A Z")) == "409 unknown_boat"
    expect spring.enter_race(each(0, 101), "A").status() == 404
    expect spring.committee.get("{spring.path}/races").int_at("items.size") == 0
  })
}

fn with_rated_boats() -> Regatta {
  spring = Regatta("Spring")
  for sail in ["A", "B"] { _ = spring.rate(sail, 1, `{"factor":1}`) }
  spring
}

test "a timed sheet reads back as it was entered, and a correction may change its kind"
    with scenarios {
  with_server(() => {
    spring = with_rated_boats()
    race = "{spring.path}/races/1"
    times = `"time":"2027-05-01T14:50:00+01:00","start":"2027-05-01T13:00:00.000Z","laps":2}`
    finishes: List<Text> = [`{"boat":"B",` + times, `{"boat":"C","status":"dnf"}`]
    _ = spring.enter_race(1, "C B")
    expect spring.time_race(1, "14:00:00", finishes).status() == 200
    expect spring.totals() == "B 1.0, A 4.0, C 4.0"

    sheet = spring.competitor.get(race)
    expect sheet.text_at("start") == "2027-05-01T14:00:00Z"
    expect sheet.json_at("finishes.0") == `{"boat":"B","status":"finished",` + times
    expect sheet.json_at("finishes.1") == finishes[1]

    expect not spring.enter_race(1, "A B C").body.contains("start")
    expect spring.totals() == "A 1.0, B 2.0, C 3.0"
  })
}

test "a timed sheet that makes no sense is refused" with scenarios {
  with_server(() => {
    spring = with_rated_boats()
    for finishes in [
      timed("A", "14:00:00"),
      timed("A", "13:59:59"),
      timed("A", "15:00:00.5"),
      timed("A", "15:00:00", laps: 0),
      timed("A", "15:00:00", laps: 100),
      "{timed("A", "15:00:00", laps: 2)},{timed("B", "15:00:00")}",
      "{timed("A", "15:00:00")},{timed("A", "15:00:01")}",
      timed("A", "15:00:00") + `,{"boat":"B","place":1}`,
      `{"boat":"A","place":1}`,
      `{"boat":"A","time":"2027-05-31T14:00:01Z"}`,
      `{"boat":"A","time":"2027-05-01T15:00:00Z","start":"2027-05-01T16:00:00+01:00"}`,
      `{"boat":"A","time":"9999-12-31T23:59:59Z","start":"0000-01-01T00:00:00Z"}`,
      `{"boat":"A","time":"2027-05-01T15:00:00Z","place":1}`,
      `{"boat":"A","time":"2027-05-01T15:00:00Z","status":"ret"}`,
      `{"boat":"A","status":"dnf","laps":1}`,
      `{"boat":"A","status":"dnf","start":"2027-05-01T14:05:00Z"}`,
    ] {
      expect spring.time_race(1, "14:00:00", [finishes]).status() == 400
    }

    expect spring.enter_finishes(1, [timed("A", "15:00:00")]).status() == 400
    expect spring.time_race(1, "14:00:00.5", [timed("A", "15:00:00")]).status() == 400
    expect refusal(spring.time_race(1, "14:00:00", [timed("Z", "15:00:00")])) == "409 unknown_boat"
    expect spring.committee.get("{spring.path}/races").int_at("items.size") == 0

    longest = `{"boat":"A","time":"2027-05-31T14:00:00Z","laps":1}`
    expect spring.time_race(1, "14:00:00", [timed("B", "14:00:01", 99), longest]).status() == 201
    expect spring.totals() == "B 1.0, A 2.0, C 4.0"
  })
}

test "a second sheet doesn't erase the first one's times" with scenarios {
  with_server(() => {
    spring = after_two_races()
    finishes = a_minute_apart("B A C")
    first = spring.time_race(3, "14:00:00", finishes[..2])
    history = spring.read("history").body
    refused = spring.time_race(3, "14:00:00", finishes[2..])
    expect spring.read("races/3").body == first.body and spring.read("history").body == history
    expect refusal(refused) == "409 boat_left_out" and refused.contains("Boat B ")

    expect spring.time_race(3, "14:00:00", finishes).status() == 200
    expect spring.totals() == "A 4.0, B 5.0, C 9.0"
  })
}

test "a place is taken away by listing the boat with a status, and it may then be left out"
    with scenarios {
  with_server(() => {
    spring = after_two_races()
    refused = spring.enter_race(1, "A B")
    expect spring.totals() == "A 2.0, B 4.0, C 6.0"
    expect refusal(refused) == "409 boat_left_out" and refused.contains("Boat C ")

    expect spring.enter_race(1, "A B", dnc: "C").status() == 200
    expect spring.totals() == "A 2.0, B 4.0, C 7.0"
    expect spring.enter_race(1, "A B").status() == 200
    expect spring.read("races/1").int_at("finishes.size") == 2
  })
}

test "of two parts of a sheet that come at once, the one that's acknowledged is kept"
    with scenarios {
  with_server(() => {
    spring = after_two_races()
    parts = [a_minute_apart("A B"), a_minute_apart("C")]
    replies = simulate(only: [], () => tasks.map_index(2, task => {
      spring.time_race(3, "14:00:00", parts[task])
    }))

    expect replies.map(reply => reply.status()).sorted() == [201, 409]
    expect replies.any(reply => reply.body == spring.read("races/3").body)
  })
}
