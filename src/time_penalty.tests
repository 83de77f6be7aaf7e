// A time penalty costs its boat something, whatever else the jury decides.
import json
import server/scenarios
import ./regatta { Regatta, allowance, penalty, redress, refusal, timed, with_server }

type Protest = Int where 1 <= it <= 4  // The odd ones are about race 2, and the others race 3.
type Boat = a | b
type Kind = time_penalty | marked | redress | allowance

data Call { boat: Boat, kind: Kind }
type Calls = [Call; 2]

fn race_of(protest: Protest) -> Int { 3 - protest % 2 }
fn Call.sail(self) -> Text { @boat.name.upper_ascii() }

fn Call.decision(self) -> Text {
  match @kind {
    :time_penalty => penalty(@sail(), "T")
    :marked => penalty(@sail(), "T", nondiscardable: true)
    :redress => redress(@sail())
    :allowance => allowance(@sail(), 1)
  }
}

fn Regatta.points(self, race: Int, sail: Str) -> F64 {
  results = json.parse(@competitor.get("{@path}/races/{race}/results").body).at("results").items()
  row = results.first_where(row => row.at("boat").text() == sail) else panic("it's entered")
  row.at("points").float()
}

// C is last in every race, though by less than the penalty, and no ruling names it.
test "a boat with a time penalty in force scores worse than one that it only just beat" (
  rulings: [(Protest, Calls); 12],
) with scenarios {
  set_time_limit(120s)
  with_server(() => {
    spring = Regatta("Spring")
    _ = spring.set_penalty("T", `{"seconds":600}`)
    for sail in ["A", "B", "C"] { _ = spring.rate(sail, 1, `{"factor":1}`) }
    _ = spring.enter_race(1, "A B C")
    finishes = [timed("A", "15:00:00"), timed("B", "15:01:00"), timed("C", "15:02:00")]
    for race in [2, 3] { _ = spring.time_race(race, "14:00:00", finishes) }
    for protest in 1..=4 { _ = spring.protest(race_of(protest), "B") }

    var in_force = Map<Protest, Calls>()
    for (protest, calls) in rulings {
      _ = spring.reopen(protest)
      reply = spring.rule(protest, calls.map(call => call.decision()))
      if reply.status() != 200 {
        expect refusal(reply) == "409 redress_and_time"
        continue
      }

      in_force[protest] = calls
      for ruled, ruling in in_force {
        race = race_of(ruled)
        for call in ruling.filter(call => call.kind is :time_penalty | :marked) {
          expect spring.points(race, call.sail()) > spring.points(race, "C")
        }
      }
    }
  })
}
