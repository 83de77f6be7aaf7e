// Withdrawing a protest, and what can't be done to one that has been withdrawn.
import tasks
import server/scenarios { Reply, TestClient, kill, start, wait }
import ./regatta { Regatta, disqualification, official, refusal, sailor, with_server }

with scenarios

const disqualify_a = disqualification("A")

fn Regatta.shown(self, protest: Int) -> Reply { @competitor.get("{@path}/protests/{protest}") }

test "whoever filed a protest may withdraw it until it's heard, and that's final" {
  with_server(() => {
    (spring, fall) = (Regatta("Spring"), Regatta("Fall"))
    Regatta { path, organizer, committee, jury, competitor: a } = spring
    (b, b_crew) = (spring.new_token(sailor("Spring", "B")), spring.new_token(sailor("Crew", "B")))
    c = spring.new_token(sailor("Spring", "C"))
    other_juror = spring.new_token(official("Second", "jury"))
    _ = spring.enter_race(1, "A B C")

    // Any of the boat's tokens withdraws it, and everyone sees that.
    filed = spring.protest_as(b, 1, "A")
    wait(1m)
    first = spring.withdraw(1, b_crew)
    expect first.status() == 200 and first.text_at("status") == "withdrawn"
    expect first.text_at("withdrawn_at") > first.text_at("filed_at")
    expect first.int_at("rulings.size") == 0
    for field in ["number", "race", "by", "against", "description", "filed_at", "reopenings"] {
      expect first.json_at(field) == filed.json_at(field)
    }

    expect c.get("{path}/protests/1").body == first.body
    expect c.get("{path}/protests").json_at("items.0") == first.body
    expect spring.totals() == "A 1.0, B 2.0, C 3.0"
    expect c.get("{path}/history").int_at("items.size") == 1

    // It's final.
    expect refusal(spring.withdraw(1, b)) == "409 withdrawn"
    expect refusal(spring.draft(1, [disqualify_a])) == "409 withdrawn"
    expect refusal(spring.reopen(1)) == "409 withdrawn"
    expect spring.withdraw(9, b).status() == 404

    // The boat may protest again, and nobody else withdraws that.
    expect spring.protest_as(b, 1, "A").int_at("number") == 2
    for other in [a, c, jury, committee, organizer] {
      expect spring.withdraw(2, other).status() == 403
    }

    expect spring.withdraw(2, fall.competitor).status() == 404
    expect spring.shown(2).text_at("status") == "open"
    expect not spring.shown(2).contains("withdrawn_at")

    // It's too late once there's a ruling, even if the hearing is reopened.
    expect spring.rule(2, [disqualify_a]).status() == 200
    expect spring.totals() == "B 1.0, C 2.0, A 4.0"
    expect refusal(spring.withdraw(2, b)) == "409 already_heard"
    expect spring.reopen(2).status() == 200
    expect refusal(spring.withdraw(2, b)) == "409 already_heard"
    expect spring.totals() == "B 1.0, C 2.0, A 4.0"

    // Any juror withdraws the jury's protest.
    expect spring.protest_as_jury(1, "C").int_at("number") == 3
    for other in [c, committee, organizer] { expect spring.withdraw(3, other).status() == 403 }
    third = spring.withdraw(3, other_juror)
    expect third.status() == 200

    // A withdrawn protest still names its boats.
    expect organizer.put("{path}/boats/D", `{"name":"Dunlin"}`).status() == 201
    expect spring.protest_as(b, 1, "D").int_at("number") == 4
    fourth = spring.withdraw(4, b)
    expect fourth.status() == 200
    expect refusal(organizer.delete("{path}/boats/D")) == "409 boat_in_use"

    // Neither the deadline nor an abandonment matters, here to a request for redress.
    expect spring.protest_as(c, 1).int_at("number") == 5
    wait(2h)
    expect refusal(spring.protest_as(c, 1, "A")) == "409 too_late"
    expect spring.abandon(1).status() == 200
    fifth = spring.withdraw(5, c)
    expect fifth.status() == 200

    kill()
    start([])
    for reply in [first, third, fourth, fifth] {
      restored = spring.shown(reply.int_at("number"))
      expect restored.text_at("status") == "withdrawn"
      expect restored.text_at("withdrawn_at") == reply.text_at("withdrawn_at")
    }

    expect spring.shown(2).text_at("status") == "reopened"
  })
}

// A refusal would tell the boat that there's a draft.
test "a boat withdraws a protest that has a draft, which the jury keeps but can't publish" {
  with_server(() => {
    spring = Regatta("Spring")
    _ = spring.enter_race(1, "A B C")
    _ = spring.protest(1, "B")
    draft = spring.draft(1, [disqualify_a])
    expect spring.withdraw(1, spring.competitor).status() == 200

    expect refusal(spring.publish(1, draft)) == "409 withdrawn"
    expect refusal(spring.draft(1, [])) == "409 withdrawn"
    expect spring.shown(1).int_at("rulings.size") == 0
    expect spring.totals() == "A 1.0, B 2.0, C 3.0"

    protest = "{spring.path}/protests/1"
    expect spring.jury.get("{protest}/draft").body == draft.body
    expect spring.preview(1).status() == 200
    expect spring.jury.delete("{protest}/draft").status() == 204
  })
}

test "the jury can't withdraw its own protest while it has a draft" {
  with_server(() => {
    spring = Regatta("Spring")
    other_juror = spring.new_token(official("Second", "jury"))
    _ = spring.enter_race(1, "A B C")
    for _ in 1..=3 { _ = spring.protest_as_jury(1, "A") }
    _ = spring.draft(1, [disqualify_a])
    _ = spring.rule(2, [])
    for juror in [spring.jury, other_juror] {
      for protest in [1, 2] {
        expect refusal(spring.withdraw(protest, juror)) == "409 already_heard"
      }
    }

    expect spring.shown(1).text_at("status") == "open"
    expect spring.withdraw(3, other_juror).status() == 200
    expect spring.jury.delete("{spring.path}/protests/1/draft").status() == 204
    expect spring.withdraw(1, other_juror).status() == 200
  })
}

test "of two withdrawals and a ruling that are sent at once, just one goes through" {
  with_server(() => {
    spring = Regatta("Spring")
    crew = spring.new_token(sailor("Crew", "A"))
    _ = spring.enter_race(1, "A B C")
    _ = spring.protest(1, "B")
    draft = spring.draft(1, [disqualify_a])
    first = each(0..3)
    replies = simulate(only: [], () => tasks.map_index(3, task => match (task + first) % 3 {
      0 => spring.publish(1, draft)
      1 => spring.withdraw(1, spring.competitor)
      else => spring.withdraw(1, crew)
    }))

    refusals = replies.filter(reply => reply.status() != 200).map(refusal)
    shown = spring.shown(1)
    if shown.text_at("status") == "withdrawn" {
      expect refusals == ["409 withdrawn", "409 withdrawn"]
      expect shown.int_at("rulings.size") == 0 and spring.totals() == "A 1.0, B 2.0, C 3.0"
    } else {
      expect refusals == ["409 already_heard", "409 already_heard"]
      expect shown.int_at("rulings.size") == 1 and spring.totals() == "B 1.0, C 2.0, A 4.0"
    }
  })
}
