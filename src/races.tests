import server/scenarios
import ./regatta { Regatta, with_server }

test "a race is entered, corrected, abandoned and restored" with scenarios {
  with_server(() => {
    spring = Regatta("Spring")
    race = "{spring.path}/races/1"
    expect spring.enter_race(1, "A B C").status() == 201
    expect spring.enter_race(1, "B A").status() == 200
    expect spring.competitor.get(race).text_at("finishes.0.boat") == "B"
    expect spring.competitor.get("{spring.path}/races").int_at("items.size") == 1

    expect spring.committee.post("{race}/abandon", "").json_at("abandoned") == "true"
    expect spring.enter_race(1, "B A").json_at("abandoned") == "false"
  })
}

test "a sheet that makes no sense is refused" with scenarios {
  with_server(() => {
    spring = Regatta("Spring")
    for finishes in [
      "",
      `{"boat":"A"}`,
      `{"boat":"A","place":1,"status":"dnf"}`,
      `{"boat":"A","status":"dsq"}`,
      `{"boat":"A","place":1},{"boat":"B","place":3}`,
      `{"boat":"A","place":1},{"boat":"A","status":"dnf"}`,
    ] {
      sheet = "\{\"finishes\":[{finishes}]}"
      expect spring.committee.put("{spring.path}/races/1", sheet).status() == 400
    }

    expect spring.enter_race(1, "A Z").text_at("error") == "unknown_boat"
    expect spring.enter_race(each(0, 101), "A").status() == 404
    expect spring.committee.get("{spring.path}/races").int_at("items.size") == 0
  })
}
