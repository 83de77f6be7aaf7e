// The writes that are refused because they would undo a result or a ruling without warning. This
// is one series, and each stage goes on from the last.
import server/scenarios { Reply }
import ./regatta { Regatta, refusal, with_server }

with scenarios

fn Regatta.read(self, route: Str) -> Reply { @jury.get("{@path}/{route}") }

// A won race 1 and was disqualified, and the race was abandoned.
fn after_abandonment() -> Regatta {
  spring = Regatta("Spring")
  Regatta { path, organizer, .. } = spring
  _ = organizer.put("{path}/boats/D", `{"name":"Dunlin"}`)
  for sail in ["A", "B", "C", "D"] { _ = spring.rate(sail, 1, `{"factor":1}`) }
  _ = spring.enter_race(1, "A B C D")
  _ = spring.protest(1, "B")
  expect spring.rule(1, `{"type":"disqualification","boat":"A"}`).status() == 200
  expect spring.abandon(1).status() == 200
  spring
}

test "no sheet brings an abandoned race back, so a resail gets a new number" {
  with_server(() => {
    spring = after_abandonment()
    (race, history) = (spring.read("races/1").body, spring.read("history").body)
    refused = spring.enter_race(1, each("A C B D", "A B C D"))
    expect spring.totals() == ""
    expect refusal(refused) == "409 race_abandoned"
    expect refused.contains("Restore") and refused.contains("new number")
    expect spring.read("races/1").body == race and spring.read("history").body == history

    expect spring.enter_race(2, "A C B D").status() == 201
    expect spring.totals() == "A 1.0, C 2.0, B 3.0, D 4.0"
  })
}
