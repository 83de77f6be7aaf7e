// Withdrawing a protest, and what can't be done to one that has been withdrawn.
import tasks
import server/scenarios { Reply, TestClient, kill, start, wait }
import ./regatta { Regatta, disqualification, official, refusal, sailor, with_server }

with scenarios

const disqualify_a = disqualification("A")

fn Regatta.shown(self, protest: Int) -> Reply { @competitor.get("{@path}/protests/{protest}") }

fn Regatta.helm_of(self, boat: Str) -> TestClient { @new_token(sailor("Spring", boat)) }

fn after_race_1() -> Regatta {
  spring = Regatta("Spring")
  _ = spring.enter_race(1, "A B C")
  spring
}

// The reply accepts a withdrawal, which is still there after a crash.
fn Regatta.expect_withdrawn(self, reply: Reply) {
  expect reply.status() == 200 and reply.text_at("status") == "withdrawn"
  kill()
  start([])
  expect @shown(reply.int_at("number")).body == reply.body
}

test "any of its boat's tokens withdraws a protest, and everyone sees that" {
  with_server(() => {
    spring = after_race_1()
    filed = spring.protest_as(spring.helm_of("B"), 1, "A")
    wait(1m)
    withdrawn = spring.withdraw(1, spring.new_token(sailor("Crew", "B")))
    expect withdrawn.text_at("withdrawn_at") > withdrawn.text_at("filed_at")
    expect withdrawn.int_at("rulings.size") == 0
    for field in ["number", "race", "by", "against", "description", "filed_at", "reopenings"] {
      expect withdrawn.json_at(field) == filed.json_at(field)
    }

    c = spring.helm_of("C")
    expect c.get("{spring.path}/protests/1").body == withdrawn.body
    expect c.get("{spring.path}/protests").json_at("items.0") == withdrawn.body
    expect spring.totals() == "A 1.0, B 2.0, C 3.0"
    expect c.get("{spring.path}/history").int_at("items.size") == 1
    spring.expect_withdrawn(withdrawn)
  })
}

test "a withdrawal is final, though the boat may protest again" {
  with_server(() => {
    spring = after_race_1()
    _ = spring.protest(1, "B")
    expect spring.withdraw(1, spring.competitor).status() == 200
    expect refusal(spring.withdraw(1, spring.competitor)) == "409 withdrawn"
    expect refusal(spring.draft(1, [disqualify_a])) == "409 withdrawn"
    expect refusal(spring.reopen(1)) == "409 withdrawn"

    expect spring.protest(1, "B").int_at("number") == 2
    expect spring.shown(2).text_at("status") == "open"
    expect spring.rule(2, [disqualify_a]).status() == 200
  })
}

test "nobody else withdraws a boat's protest" {
  with_server(() => {
    (spring, fall) = (after_race_1(), Regatta("Fall"))
    Regatta { organizer, committee, jury, competitor: a, .. } = spring
    b = spring.helm_of("B")
    _ = spring.protest_as(b, 1, "A")
    for other in [a, spring.helm_of("C"), jury, committee, organizer] {
      expect spring.withdraw(1, other).status() == 403
    }

    expect spring.withdraw(1, fall.competitor).status() == 404
    expect spring.withdraw(9, b).status() == 404
    expect spring.shown(1).text_at("status") == "open"
    expect not spring.shown(1).contains("withdrawn_at")
  })
}

test "it's too late to withdraw once there's a ruling, even if the hearing is reopened" {
  with_server(() => {
    spring = after_race_1()
    b = spring.helm_of("B")
    _ = spring.protest_as(b, 1, "A")
    expect spring.rule(1, [disqualify_a]).status() == 200
    expect spring.totals() == "B 1.0, C 2.0, A 4.0"
    expect refusal(spring.withdraw(1, b)) == "409 already_heard"
    expect spring.reopen(1).status() == 200
    expect refusal(spring.withdraw(1, b)) == "409 already_heard"
    expect spring.totals() == "B 1.0, C 2.0, A 4.0"

    kill()
    start([])
    expect spring.shown(1).text_at("status") == "reopened"
  })
}

test "any juror withdraws the jury's protest, and nobody else does" {
  with_server(() => {
    spring = after_race_1()
    expect spring.protest_as_jury(1, "C").int_at("number") == 1
    for other in [spring.helm_of("C"), spring.committee, spring.organizer] {
      expect spring.withdraw(1, other).status() == 403
    }

    spring.expect_withdrawn(spring.withdraw(1, spring.new_token(official("Second", "jury"))))
  })
}

test "a withdrawn protest still stops the removal of a boat that it names" {
  with_server(() => {
    spring = after_race_1()
    boat = "{spring.path}/boats/D"
    expect spring.organizer.put(boat, `{"name":"Dunlin"}`).status() == 201
    expect spring.protest(1, "D").int_at("number") == 1
    spring.expect_withdrawn(spring.withdraw(1, spring.competitor))
    expect refusal(spring.organizer.delete(boat)) == "409 boat_in_use"
  })
}

test "a request for redress is withdrawn even after the deadline, and in an abandoned race" {
  with_server(() => {
    spring = after_race_1()
    expect spring.protest_as(spring.competitor, 1).int_at("number") == 1
    wait(2h)
    expect refusal(spring.protest(1, "B")) == "409 too_late"
    expect spring.abandon(1).status() == 200
    spring.expect_withdrawn(spring.withdraw(1, spring.competitor))
  })
}

// A refusal would tell the boat that there's a draft.
test "a boat withdraws a protest that has a draft, which the jury keeps but can't publish" {
  with_server(() => {
    spring = after_race_1()
    _ = spring.protest(1, "B")
    draft = spring.draft(1, [disqualify_a])
    expect spring.withdraw(1, spring.competitor).status() == 200

    expect refusal(spring.publish(1, draft)) == "409 withdrawn"
    expect refusal(spring.draft(1, [])) == "409 withdrawn"
    expect spring.shown(1).int_at("rulings.size") == 0
    expect spring.totals() == "A 1.0, B 2.0, C 3.0"

    protest = "{spring.path}/protests/1"
    expect spring.jury.get("{protest}/draft").body == draft.body
    expect spring.preview(1).status() == 200
    expect spring.jury.delete("{protest}/draft").status() == 204
  })
}

test "the jury can't withdraw its own protest while it has a draft" {
  with_server(() => {
    spring = after_race_1()
    other_juror = spring.new_token(official("Second", "jury"))
    for _ in 1..=3 { _ = spring.protest_as_jury(1, "A") }
    _ = spring.draft(1, [disqualify_a])
    _ = spring.rule(2, [])
    for juror in [spring.jury, other_juror] {
      for protest in [1, 2] {
        expect refusal(spring.withdraw(protest, juror)) == "409 already_heard"
      }
    }

    expect spring.shown(1).text_at("status") == "open"
    expect spring.withdraw(3, other_juror).status() == 200
    expect spring.jury.delete("{spring.path}/protests/1/draft").status() == 204
    expect spring.withdraw(1, other_juror).status() == 200
  })
}

test "of two withdrawals and a ruling that are sent at once, just one goes through" {
  with_server(() => {
    spring = after_race_1()
    crew = spring.new_token(sailor("Crew", "A"))
    _ = spring.protest(1, "B")
    draft = spring.draft(1, [disqualify_a])
    first = each(0..3)
    replies = simulate(only: [], () => tasks.map_index(3, task => match (task + first) % 3 {
      0 => spring.publish(1, draft)
      1 => spring.withdraw(1, spring.competitor)
      else => spring.withdraw(1, crew)
    }))

    refusals = replies.filter(reply => reply.status() != 200).map(refusal)
    shown = spring.shown(1)
    if shown.text_at("status") == "withdrawn" {
      expect refusals == ["409 withdrawn", "409 withdrawn"]
      expect shown.int_at("rulings.size") == 0 and spring.totals() == "A 1.0, B 2.0, C 3.0"
    } else {
      expect refusals == ["409 already_heard", "409 already_heard"]
      expect shown.int_at("rulings.size") == 1 and spring.totals() == "B 1.0, C 2.0, A 4.0"
    }
  })
}
