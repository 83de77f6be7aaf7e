// A boat isn't given both redress and a penalty in seconds in one race, though older data may have
// one with both.
import json
import tasks
import server/scenarios
import ./regatta {
  Regatta, a_minute_apart, after_two_races, allowance, disqualification, holder_of, operator,
  penalty, redress, refusal, with_server, with_server_on,
}

with scenarios

// Race 1 ended C, A, B. Protests 1 to 4 are about race 2, in which the first gave C redress.
fn after_redress() -> Regatta {
  spring = after_two_races()
  _ = spring.set_penalty("P", `{"points":2}`)
  _ = spring.enter_race(1, "C A B")
  for _ in 1..=4 { _ = spring.protest(2, "B") }
  expect spring.rule(1, [redress("C")]).status() == 200
  expect spring.totals() == "C 2.0, A 3.0, B 5.0"
  spring
}

// The draft is saved, but can't be previewed or published.
fn Regatta.expect_clash(self, protest: Int, decisions: [Text], boat: Str) {
  reads = ["standings", "history", "protests"]
  before = reads.map(route => @read(route).body)
  draft = @draft(protest, decisions)
  expect draft.status() == 200
  for refused in [@preview(protest), @publish(protest, draft)] {
    expect refusal(refused) == "409 redress_and_time"
    for words in ["Boat {boat} ", "points", "allowance"] { expect refused.contains(words) }
  }

  expect reads.map(route => @read(route).body) == before
  expect @read("protests/{protest}/draft").body == draft.body
}

test "a boat that has redress gets no penalty in seconds, but may get one in points" {
  with_server(() => {
    spring = after_redress()
    spring.expect_clash(2, [penalty("C", "T", nondiscardable: true)], "C")
    expect spring.rule(2, [penalty("C", "P", nondiscardable: true)]).status() == 200
    expect spring.totals() == "A 3.0, C 4.0, B 5.0"
  })
}

test "a boat that has a penalty in seconds gets redress only in place of it" {
  with_server(() => {
    spring = after_redress()
    _ = spring.rule(2, [penalty("C", "P", nondiscardable: true)])
    expect spring.rule(3, [penalty("A", "T", nondiscardable: false)]).status() == 200
    expect spring.totals() == "B 4.0, C 4.0, A 5.0"
    spring.expect_clash(4, [redress("A")], "A")
    spring.expect_clash(4, [penalty("B", "T"), redress("B")], "B")

    _ = spring.reopen(3)
    spring.expect_clash(4, [redress("A")], "A")
    expect spring.rule(3, [redress("A")]).status() == 200
    expect spring.totals() == "C 4.0, A 4.0, B 5.0"
  })
}

test "redress and a penalty in seconds clash even without a time, or in an abandoned race" {
  with_server(() => {
    spring = after_redress()
    finishes = a_minute_apart("A B") + [`{"boat":"C","status":"dnf"}`]
    expect spring.time_race(2, "14:00:00", finishes).status() == 200
    spring.expect_clash(2, [redress("A"), penalty("C", "T")], "C")
    expect spring.abandon(2).status() == 200
    spring.expect_clash(2, [penalty("C", "T")], "C")
  })
}

test "a race's lack of times is refused before a clash, and on publishing so is its abandonment" {
  with_server(() => {
    spring = after_two_races()
    for race in [2, 1] { _ = spring.protest(race, "B") }
    _ = spring.abandon(2)
    both = [redress("B"), penalty("B", "T", nondiscardable: true)]

    draft = spring.draft(1, both)
    expect refusal(spring.preview(1)) == "409 redress_and_time"
    expect refusal(spring.publish(1, draft)) == "409 race_abandoned"

    untimed = spring.draft(2, both)
    expect refusal(spring.preview(2)) == "409 not_timed"
    expect refusal(spring.publish(2, untimed)) == "409 not_timed"
  })
}

test "an allowance, another race's redress and another draft hold up no ruling" {
  with_server(() => {
    spring = after_redress()
    expect spring.rule(2, [allowance("C", 30)]).status() == 200
    expect spring.rule(spring.protest(1, "B").int_at("number"), [redress("A")]).status() == 200
    expect spring.draft(4, [redress("A")]).status() == 200
    expect spring.rule(3, [penalty("A", "T")]).status() == 200
  })
}

test "of redress and a penalty in seconds that are published at once, only one is saved" {
  with_server(() => {
    spring = after_redress()
    drafts = [spring.draft(2, [redress("A")]), spring.draft(3, [penalty("A", "T")])]
    statuses = simulate(only: [], () => tasks.map_index(2, task => {
      spring.publish(2 + task, drafts[task]).status()
    }))

    expect statuses.sorted() == [200, 409]
  })
}

type Protest = Int where 1 <= it <= 4  // The odd ones are about race 2, and the others race 3.
type Boat = a | b
type Kind = time_penalty | marked | redress | allowance

data Call { boat: Boat, kind: Kind }
type Calls = [Call; 2]

fn race_of(protest: Protest) -> Int { 3 - protest % 2 }
fn Call.sail(self) -> Text { @boat.name.upper_ascii() }

fn Call.decision(self) -> Text {
  match @kind {
    :time_penalty => penalty(@sail(), "T")
    :marked => penalty(@sail(), "T", nondiscardable: true)
    :redress => redress(@sail())
    :allowance => allowance(@sail(), 1)
  }
}

fn Regatta.points(self, race: Int, sail: Str) -> F64 {
  results = json.parse(@competitor.get("{@path}/races/{race}/results").body).at("results").items()
  row = results.first_where(row => row.at("boat").text() == sail) else panic("it's entered")
  row.at("points").float()
}

// A time penalty costs its boat something, whatever else the jury decides. C is last in every race,
// though by less than the penalty, and no ruling names it.
test "a boat with a time penalty in force scores worse than one that it only just beat" (
  rulings: [(Protest, Calls); 12],
) {
  set_time_limit(120s)
  with_server(() => {
    spring = after_two_races()
    _ = spring.time_race(3, "14:00:00", a_minute_apart("A B C"))
    for protest in 1..=4 { _ = spring.protest(race_of(protest), "B") }

    var in_force = Map<Protest, Calls>()
    for (protest, calls) in rulings {
      _ = spring.reopen(protest)
      reply = spring.rule(protest, calls.map(call => call.decision()))
      if reply.status() != 200 {
        expect refusal(reply) == "409 redress_and_time"
        continue
      }

      in_force[protest] = calls
      for ruled, ruling in in_force {
        race = race_of(ruled)
        for call in ruling.filter(call => call.kind is :time_penalty | :marked) {
          expect spring.points(race, call.sail()) > spring.points(race, "C")
        }
      }
    }
  })
}

// The build of c2eeb14, which let a boat have both, saved this. It's the series of
// `after_two_races`. In race 2, protest 1 gave A redress, and protest 2 a nondiscardable T.
const saved: [(Str, [u8])] = embed "../test/older_data/"

fn older_series() -> Regatta {
  path = "/series/{operator().get("/series").text_at("items.0.id")}"
  organizer = holder_of(operator().post("{path}/organizers", `{"name":"Spring organizer"}`))
  Regatta.staffed("Spring", path, organizer)
}

fn Regatta.rule_anew(self, decision: Str) -> scenarios.Reply {
  @rule(@protest_as_jury(2).int_at("number"), [decision])
}

test "a boat that already has both scores as before, and holds up no ruling on another" {
  with_server_on(saved, () => {
    spring = older_series()
    expect spring.totals() == "A 2.0, B 3.0, C 5.0"
    expect spring.rule_anew(disqualification("C")).status() == 200
    expect spring.totals() == "A 2.0, B 3.0, C 7.0"
  })
}

test "a boat that already has both is given neither again, but its penalty can become points" {
  with_server_on(saved, () => {
    spring = older_series()
    for again in [redress("A"), penalty("A", "T")] {
      expect refusal(spring.rule_anew(again)) == "409 redress_and_time"
    }

    expect spring.rule_anew(allowance("A", 1)).status() == 200

    _ = spring.set_penalty("P", `{"points":2}`)
    _ = spring.reopen(2)
    expect spring.rule(2, [penalty("A", "P")]).status() == 200
    expect spring.totals() == "A 4.0, B 4.0, C 6.0"
  })
}

test "a boat that already has both scores its average again when its disqualification is lifted" {
  with_server_on(saved, () => {
    spring = older_series()
    ruled = spring.rule_anew(disqualification("A")).int_at("number")
    expect spring.totals() == "B 3.0, A 5.0, C 5.0"

    _ = spring.reopen(ruled)
    expect spring.rule(ruled, []).status() == 200
    expect spring.totals() == "A 2.0, B 3.0, C 5.0"
  })
}
