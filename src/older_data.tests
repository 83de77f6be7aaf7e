// A series that was saved by the build of c2eeb14, which let a boat have both redress and a time
// penalty. A, B and C, each with factor 1, finished race 1 in that order, and timed race 2 too, a
// minute apart. In race 2, protest 1 gave A redress, and protest 2 a nondiscardable T of 600
// seconds.
import server/scenarios
import ./regatta {
  Regatta, allowance, disqualification, holder_of, operator, penalty, redress, refusal,
  with_server_on,
}

with scenarios

const saved: [(Str, [u8])] = embed "../test/older_data/"

fn older_series() -> Regatta {
  path = "/series/{operator().get("/series").text_at("items.0.id")}"
  organizer = holder_of(operator().post("{path}/organizers", `{"name":"Spring organizer"}`))
  Regatta.staffed("Spring", path, organizer)
}

fn Regatta.rule_anew(self, decision: Str) -> scenarios.Reply {
  @rule(@protest_as_jury(2).int_at("number"), [decision])
}

test "a boat that already has both scores as before, and holds up no ruling on another" {
  with_server_on(saved, () => {
    spring = older_series()
    expect spring.totals() == "A 2.0, B 3.0, C 5.0"
    expect spring.rule_anew(disqualification("C")).status() == 200
    expect spring.totals() == "A 2.0, B 3.0, C 7.0"
  })
}

test "a boat that already has both is given neither again, but its penalty can become points" {
  with_server_on(saved, () => {
    spring = older_series()
    for again in [redress("A"), penalty("A", "T")] {
      expect refusal(spring.rule_anew(again)) == "409 redress_and_time"
    }

    expect spring.rule_anew(allowance("A", 1)).status() == 200

    _ = spring.set_penalty("P", `{"points":2}`)
    _ = spring.reopen(2)
    expect spring.rule(2, [penalty("A", "P")]).status() == 200
    expect spring.totals() == "A 4.0, B 4.0, C 6.0"
  })
}

test "a boat that already has both scores its average again when its disqualification is lifted" {
  with_server_on(saved, () => {
    spring = older_series()
    ruled = spring.rule_anew(disqualification("A")).int_at("number")
    expect spring.totals() == "B 3.0, A 5.0, C 5.0"

    _ = spring.reopen(ruled)
    expect spring.rule(ruled, []).status() == 200
    expect spring.totals() == "A 2.0, B 3.0, C 5.0"
  })
}
