// A penalty marked nondiscardable always counts. The scorer's claims say so of the races that it's
// given, and this says so of the whole service. abandonment.tests has the refusals that it rests
// on.
import json
import server/scenarios
import ./regatta { Regatta, disqualification, penalty, with_server }
import ./scoring/ranking { Standing }

with scenarios

// B has won both races, and protests 1 and 2 are about races 1 and 2.
fn with_protests() -> Regatta {
  spring = Regatta("Spring")
  for race in 1..=2 {
    _ = spring.enter_race(race, "B A C")
    expect spring.protest(race, "B").status() == 201
  }

  spring
}

// Every mark that a competitor can read in a ruling in force is on a score that counts.
pub fn expect_marks_to_count(series: Regatta) {
  standings = json.decode<List<Standing>>(
    series.competitor.get("{series.path}/standings").json_at("standings")
  )
  for protest in json.parse(series.competitor.get("{series.path}/protests").body)
      .at("items")
      .items() {
    rulings = protest.at("rulings").items()
    in_force = rulings.last() else continue
    for decision in in_force.at("decisions").items() {
      if not decision.at("nondiscardable").bool() { continue }
      (boat, race) = (decision.at("boat").text(), protest.at("race").int())
      expect standings.any(row => {
        row.boat == boat and row.scores.any(score => score.race == race and not score.discarded)
      })
    }
  }
}

type Number = Int where 1 <= it <= 2  // of a race, and of the protest about it
data Call { is_penalty: Bool, is_marked: Bool }

// D never sails, so only a ruling can keep it in the series.
type Step =
  | rule(Number, Call)
  | reopen(Number)
  | abandon(Number)
  | restore(Number)
  | sail(Number)
  | remove_d
  | enter_d

fn Regatta.follow(self, step: Step) -> scenarios.Reply {
  match step {
    :rule(protest, call) if call.is_penalty => @rule(protest, [penalty("D", "SCP", call.is_marked)])
    :rule(protest, call) => @rule(protest, [disqualification("D", call.is_marked)])
    :reopen(protest) => @reopen(protest)
    :abandon(race) => @abandon(race)
    :restore(race) => @restore(race)
    :sail(race) => @enter_race(race, "C A B")
    :remove_d => @organizer.delete("{@path}/boats/D")
    :enter_d => @organizer.put("{@path}/boats/D", `{"name":"Dunlin"}`)
  }
}

// Steps may be refused. The model says which ones have to be accepted.
test "whatever the officials do, a nondiscardable penalty that's in force counts" (
  steps: [Step; 40],
) {
  set_time_limit(120s)
  with_server(() => {
    spring = with_protests()
    _ = spring.set_penalty("SCP", `{"points":2}`)
    _ = spring.organizer.patch(spring.path, `{"discards":[{"races":2,"count":1}]}`)
    for step in steps {
      if step is :rule(_, _) { _ = spring.follow(:enter_d) }
      expect spring.follow(step).status() < 500
      expect_marks_to_count(spring)
    }
  })
}
