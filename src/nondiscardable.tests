// A penalty marked nondiscardable always counts. The scorer's claims say so of the races that it's
// given, and these tests say so of the whole service.
import server/scenarios
import ./regatta { Regatta, with_server }

with scenarios

const exclude_b = `{"type":"disqualification","boat":"B","nondiscardable":true}`

// B has won both races, and protests 1 and 2 are about races 1 and 2.
fn with_protests() -> Regatta {
  spring = Regatta("Spring")
  for race in 1..=2 {
    _ = spring.enter_race(race, "B A C")
    expect spring.protest(race, "B").status() == 201
  }

  spring
}

fn Regatta.abandon(self, race: Int) -> scenarios.Reply {
  @committee.post("{@path}/races/{race}/abandon", "")
}

test "a race with a nondiscardable penalty isn't abandoned until the jury lifts the mark" {
  with_server(() => {
    spring = with_protests()
    _ = spring.rule(1, exclude_b)
    refusal = spring.abandon(1)
    expect spring.totals() == "A 3.0, B 5.0, C 5.0"
    expect refusal.status() == 409 and refusal.text_at("error") == "must_count"
    expect spring.abandon(2).status() == 200

    _ = spring.reopen(1)
    unmarked = spring.draft(1, `{"type":"disqualification","boat":"B"}`)
    expect spring.abandon(1).text_at("error") == "must_count"
    _ = spring.publish(1, unmarked)
    expect spring.abandon(1).status() == 200
  })
}

test "a nondiscardable penalty isn't published while its race is abandoned" {
  with_server(() => {
    spring = with_protests()
    draft = spring.draft(1, exclude_b)
    expect spring.abandon(1).status() == 200  // A refusal would give the draft away.
    refusal = spring.publish(1, draft)
    expect refusal.status() == 409 and refusal.text_at("error") == "race_abandoned"

    _ = spring.enter_race(1, "B A C")
    expect spring.publish(1, draft).status() == 200
    expect spring.totals() == "A 3.0, B 5.0, C 5.0"
  })
}
