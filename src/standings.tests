import server/scenarios
import ./regatta { Regatta, with_server }

test "the standings follow each race and correction" with scenarios {
  with_server(() => {
    spring = Regatta("Spring")
    expect spring.totals() == ""
    _ = spring.enter_race(1, "A B C")
    _ = spring.enter_race(2, "B A")
    expect spring.totals() == "B 3.0, A 3.0, C 7.0"

    _ = spring.enter_race(1, "C A B")
    expect spring.totals() == "B 4.0, A 4.0, C 5.0"
  })
}

test "the organizer's discards apply once enough races are scored" with scenarios {
  with_server(() => {
    spring = Regatta("Spring")
    expect spring.organizer.patch(spring.path, `{"discards":[{"races":3,"count":3}]}`).status()
      == 400
    expect spring.organizer.patch(spring.path, `{"discards":[{"races":3,"count":1}]}`).status()
      == 200
    _ = spring.enter_race(1, "B C")
    _ = spring.enter_race(5, "A B C")
    expect spring.totals() == "B 3.0, A 5.0, C 5.0"

    _ = spring.enter_race(3, "A B C")
    expect spring.totals() == "A 2.0, B 3.0, C 5.0"
    expect spring.competitor.get("{spring.path}/standings").json_at("standings.0.scores.0")
      == `{"race":1,"status":"dnc","points":4.0,"discarded":true}`
  })
}
