// A penalty marked nondiscardable always counts. The scorer's claims say so of the races that it's
// given, and these tests say so of the whole service.
import json
import tasks
import server/scenarios
import ./regatta { Regatta, disqualification, penalty, refusal, with_server }
import ./scoring/ranking { Standing }

with scenarios

const exclude_b = disqualification("B", nondiscardable: true)

// B has won both races, and protests 1 and 2 are about races 1 and 2.
fn with_protests() -> Regatta {
  spring = Regatta("Spring")
  for race in 1..=2 {
    _ = spring.enter_race(race, "B A C")
    expect spring.protest(race, "B").status() == 201
  }

  spring
}

test "a race with a nondiscardable penalty isn't abandoned until the jury lifts the mark" {
  with_server(() => {
    spring = with_protests()
    _ = spring.rule(1, [exclude_b])
    refused = spring.abandon(1)
    expect spring.totals() == "A 3.0, B 5.0, C 5.0"
    expect refusal(refused) == "409 must_count"
    expect spring.abandon(2).status() == 200

    _ = spring.reopen(1)
    unmarked = spring.draft(1, [disqualification("B")])
    expect refusal(spring.abandon(1)) == "409 must_count"
    _ = spring.publish(1, unmarked)
    expect spring.abandon(1).status() == 200
  })
}

test "a nondiscardable penalty isn't published while its race is abandoned" {
  with_server(() => {
    spring = with_protests()
    draft = spring.draft(1, [exclude_b])
    expect spring.abandon(1).status() == 200  // A refusal would give the draft away.
    refused = spring.publish(1, draft)
    expect refusal(refused) == "409 race_abandoned"

    _ = spring.restore(1)
    expect spring.publish(1, draft).status() == 200
    expect spring.totals() == "A 3.0, B 5.0, C 5.0"
  })
}

// Every mark that a competitor can read in a ruling in force is on a score that counts.
fn Regatta.expect_marks_to_count(self) {
  standings = json.decode<List<Standing>>(@competitor.get("{@path}/standings").json_at("standings"))
  for protest in json.parse(@competitor.get("{@path}/protests").body).at("items").items() {
    rulings = protest.at("rulings").items()
    in_force = rulings.last() else continue
    for decision in in_force.at("decisions").items() {
      if not decision.at("nondiscardable").bool() { continue }
      (boat, race) = (decision.at("boat").text(), protest.at("race").int())
      expect standings.any(row => {
        row.boat == boat and row.scores.any(score => score.race == race and not score.discarded)
      })
    }
  }
}

type Number = Int where 1 <= it <= 2  // of a race, and of the protest about it
data Call { is_penalty: Bool, is_marked: Bool }

// D never sails, so only a ruling can keep it in the series.
type Step =
  | rule(Number, Call)
  | reopen(Number)
  | abandon(Number)
  | restore(Number)
  | sail(Number)
  | remove_d
  | enter_d

fn Regatta.follow(self, step: Step) -> scenarios.Reply {
  match step {
    :rule(protest, call) if call.is_penalty => @rule(protest, [penalty("D", "SCP", call.is_marked)])
    :rule(protest, call) => @rule(protest, [disqualification("D", call.is_marked)])
    :reopen(protest) => @reopen(protest)
    :abandon(race) => @abandon(race)
    :restore(race) => @restore(race)
    :sail(race) => @enter_race(race, "C A B")
    :remove_d => @organizer.delete("{@path}/boats/D")
    :enter_d => @organizer.put("{@path}/boats/D", `{"name":"Dunlin"}`)
  }
}

// Steps may be refused. The model says which ones have to be accepted.
test "whatever the officials do, a nondiscardable penalty that's in force counts" (
  steps: [Step; 40],
) {
  set_time_limit(120s)
  with_server(() => {
    spring = with_protests()
    _ = spring.set_penalty("SCP", `{"points":2}`)
    _ = spring.organizer.patch(spring.path, `{"discards":[{"races":2,"count":1}]}`)
    for step in steps {
      if step is :rule(_, _) { _ = spring.follow(:enter_d) }
      expect spring.follow(step).status() < 500
      spring.expect_marks_to_count()
    }
  })
}

test "of a nondiscardable penalty and an abandonment that come at once, only one is saved" {
  with_server(() => {
    spring = with_protests()
    draft = spring.draft(1, [exclude_b])
    statuses = simulate(only: [], () => tasks.map_index(2, task => {
      if task == 0 { spring.publish(1, draft).status() } else { spring.abandon(1).status() }
    }))

    spring.expect_marks_to_count()
    expect statuses.sorted() == [200, 409]
  })
}
