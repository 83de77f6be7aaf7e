import server/scenarios
import ./regatta { Regatta, disqualification, timed, with_server }

test "results list every boat by place, and then those without one by sail number" with scenarios {
  with_server(() => {
    spring = Regatta("Spring")
    _ = spring.rate("B", 1, `{"yardstick":1100}`)
    _ = spring.rate("C", 1, `{"factor":1.012}`)
    _ = spring.time_race(7, "14:00:00", [timed("B", "14:11:00", 2), timed("C", "14:16:40", 1)])
    _ = spring.protest(7, "B")
    _ = spring.rule(1, [disqualification("B")])

    reply = spring.competitor.get("{spring.path}/races/7/results")
    expect reply.int_at("race") == 7 and reply.int_at("results.size") == 3
    expect reply.json_at("results.0")
      == `{"boat":"C","name":"Spring C","status":"finished","place":1,"points":1.0,`
        + `"rating":{"factor":1.012},"laps":1,"elapsed":1000,"adjustment":0,"corrected":2024}`
    expect reply.json_at("results.1")
      == `{"boat":"A","name":"Spring A","status":"dnc","points":4.0}`
    expect reply.json_at("results.2")
      == `{"boat":"B","name":"Spring B","status":"finished","points":4.0,`
        + `"rating":{"yardstick":1100},"laps":2,"elapsed":660,"adjustment":0,"corrected":600}`
  })
}

test "a race has results once it's entered" with scenarios {
  with_server(() => {
    (spring, fall) = (Regatta("Spring"), Regatta("Fall"))
    path = "{spring.path}/races/1/results"
    expect spring.competitor.get(path).status() == 404

    _ = spring.enter_race(1, "C A")
    expect spring.results(1) == "C 1 1.0, A 2 2.0, B 4.0"
    clients = [spring.organizer, spring.committee, spring.jury, fall.organizer]
    expect clients.map(client => client.get(path).status()) == [200, 200, 200, 404]
  })
}
