import tasks
import server/scenarios
import ./regatta { Regatta, disqualification, penalty, redress, refusal, totals_in, with_server }

const disqualify_b = disqualification("B")

// B has beaten A and C in race 1, and A has protested B.
fn with_protest() -> Regatta {
  spring = Regatta("Spring")
  _ = spring.enter_race(1, "B A C")
  expect spring.protest(1, "B").status() == 201
  spring
}

test "the jury previews a draft, while the standings stay as they were" with scenarios {
  with_server(() => {
    spring = with_protest()
    expect spring.draft(1, [disqualify_b]).status() == 200
    expect totals_in(spring.preview(1)) == "A 1.0, C 2.0, B 4.0"
    expect spring.totals() == "B 1.0, A 2.0, C 3.0"

    draft = "{spring.path}/protests/1/draft"
    for outsider in [spring.competitor, spring.committee, spring.organizer] {
      expect outsider.get(draft).status() == 403
      expect outsider.get("{spring.path}/protests/1/preview").status() == 403
    }

    expect spring.jury.get(draft).text_at("decisions.0.boat") == "B"
    expect spring.jury.delete(draft).status() == 204
    expect spring.jury.get(draft).status() == 404
  })
}

test "a draft is for a protest, and names boats and penalties that exist" with scenarios {
  with_server(() => {
    spring = with_protest()
    expect spring.draft(2, [disqualify_b]).status() == 404
    expect refusal(spring.draft(1, [redress("Z")])) == "409 unknown_boat"
    expect refusal(spring.draft(1, [penalty("B", "SCP")])) == "409 unknown_penalty"
  })
}

test "publishing gives the standings that were previewed, and shows the ruling to all"
    with scenarios {
  with_server(() => {
    spring = with_protest()
    draft = spring.draft(1, [disqualify_b])
    previewed = spring.preview(1).json_at("standings")
    expect spring.publish(1, draft).text_at("status") == "decided"
    expect spring.competitor.get("{spring.path}/standings").json_at("standings") == previewed
    expect spring.competitor.get("{spring.path}/protests/1").text_at("rulings.0.decisions.0.boat")
      == "B"
    expect spring.jury.get("{spring.path}/protests/1/draft").status() == 404
  })
}

test "correcting a race updates the average that was given as redress" with scenarios {
  with_server(() => {
    spring = with_protest()
    _ = spring.enter_race(2, "A B C")
    _ = spring.rule(1, [redress("A")])
    expect spring.totals() == "A 2.0, B 3.0, C 6.0"
    _ = spring.enter_race(2, "C B A")
    expect spring.totals() == "B 3.0, C 4.0, A 6.0"
    _ = spring.enter_race(3, "B A C")
    expect spring.totals() == "B 4.0, C 7.0, A 7.5"
  })
}

test "a ruling stands while its hearing is reopened, until the next one replaces it"
    with scenarios {
  with_server(() => {
    spring = with_protest()
    expect refusal(spring.reopen(1)) == "409 not_decided"
    _ = spring.rule(1, [disqualify_b])
    dismissal = spring.draft(1, [])
    expect totals_in(spring.preview(1)) == "B 1.0, A 2.0, C 3.0"
    expect refusal(spring.publish(1, dismissal)) == "409 already_decided"

    expect spring.reopen(1).text_at("status") == "reopened"
    expect spring.totals() == "A 1.0, C 2.0, B 4.0"
    expect spring.publish(1, dismissal).int_at("rulings.size") == 2
    expect spring.totals() == "B 1.0, A 2.0, C 3.0"
  })
}

test "a protest that has used up its hearings is left decided" with scenarios {
  with_server(() => {
    spring = with_protest()
    for _ in 1..max_hearings {
      _ = spring.rule(1, [])
      expect spring.reopen(1).status() == 200
    }

    expect spring.rule(1, [disqualify_b]).int_at("rulings.size") == max_hearings
    expect refusal(spring.reopen(1)) == "409 quota"
    expect spring.totals() == "A 1.0, C 2.0, B 4.0"
  })
}

test "a draft isn't published if it has been edited, or its boat has been removed" with scenarios {
  with_server(() => {
    spring = with_protest()
    boat = "{spring.path}/boats/D"
    _ = spring.organizer.put(boat, `{"name":"Dunlin"}`)
    (first, second) = (spring.draft(1, []), spring.draft(1, [redress("D")]))
    expect refusal(spring.publish(1, first)) == "409 stale_revision"

    expect spring.organizer.delete(boat).status() == 204
    expect refusal(spring.publish(1, second)) == "409 unknown_boat"
    _ = spring.organizer.put(boat, `{"name":"Dunlin"}`)
    expect spring.publish(1, second).status() == 200
    expect refusal(spring.organizer.delete(boat)) == "409 boat_in_use"
  })
}

test "when two jurors publish at once, a penalty is only given once" with scenarios {
  with_server(() => {
    spring = with_protest()
    _ = spring.set_penalty("SCP", `{"points":1.5}`)
    draft = spring.draft(1, [penalty("B", "SCP")])
    statuses = simulate(only: [], () => tasks.map_index(2, _ => spring.publish(1, draft).status()))
    expect statuses.sorted() == [200, 404]
    expect spring.totals() == "A 2.0, B 2.5, C 3.0"
  })
}
