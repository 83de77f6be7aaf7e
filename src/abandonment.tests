// Abandoning a race, and restoring it.
import tasks
import time
import server/scenarios { wait }
import ./nondiscardable { expect_marks_to_count }
import ./regatta {
  Regatta, after_two_races, allowance, disqualification, refusal, totals_in, with_server,
}

with scenarios

test "an abandoned race leaves the standings and has no results, until it's restored" {
  with_server(() => {
    spring = after_two_races()
    _ = spring.enter_race(1, "C A B")
    expect spring.abandon(2).json_at("abandoned") == "true"
    expect spring.totals() == "C 1.0, A 2.0, B 3.0"
    expect refusal(spring.competitor.get("{spring.path}/races/2/results")) == "409 race_abandoned"

    expect spring.restore(2).json_at("abandoned") == "false"
    expect spring.totals() == "A 3.0, C 4.0, B 5.0"
  })
}

test "a timed sheet is kept as it was entered, and can be corrected once it's restored" {
  with_server(() => {
    spring = after_two_races()
    entered = spring.time_race(2, "14:00:00", [
      `{"boat":"A","status":"dnc"}`,
      `{"boat":"B","time":"2027-05-01T14:50:00+01:00","start":"2027-05-01T13:00:00.000Z","laps":2}`,
      `{"boat":"C","status":"dnf"}`,
    ])
    _ = spring.abandon(2)
    for kept in [spring.read("races/2"), spring.restore(2)] {
      for field in ["start", "finishes"] { expect kept.json_at(field) == entered.json_at(field) }
    }

    expect spring.totals() == "B 3.0, A 5.0, C 7.0"
    expect not spring.enter_race(2, "A B C").body.contains("start")
    expect spring.totals() == "A 2.0, B 4.0, C 6.0"
  })
}

test "abandoning a race twice changes nothing, and a sheet for it is checked for sense first" {
  with_server(() => {
    spring = after_two_races()
    (first, second) = (spring.abandon(1), spring.abandon(1))
    expect first.status() == 200 and second.status() == 200 and first.body == second.body
    expect spring.read("history").int_at("items.size") == 3

    expect refusal(spring.enter_race(1, "A A")) == "400 repeated_boat"
    expect refusal(spring.enter_race(1, "A Z")) == "409 race_abandoned"
    expect refusal(spring.enter_race(2, "A Z")) == "409 unknown_boat"  // It leaves out B and C too.
  })
}

// A won race 1 and was disqualified, and the race was abandoned.
fn after_abandonment() -> Regatta {
  spring = Regatta("Spring")
  Regatta { path, organizer, .. } = spring
  _ = organizer.put("{path}/boats/D", `{"name":"Dunlin"}`)
  for sail in ["A", "B", "C", "D"] { _ = spring.rate(sail, 1, `{"factor":1}`) }
  _ = spring.enter_race(1, "A B C D")
  _ = spring.protest(1, "B")
  expect spring.rule(1, [disqualification("A")]).status() == 200
  expect spring.abandon(1).status() == 200
  spring
}

test "no sheet brings an abandoned race back, so a resail gets a new number" {
  with_server(() => {
    spring = after_abandonment()
    (race, history) = (spring.read("races/1").body, spring.read("history").body)
    refused = spring.enter_race(1, each("A C B D", "A B C D"))
    expect spring.totals() == ""
    expect refusal(refused) == "409 race_abandoned"
    expect refused.contains("restore") and refused.contains("new number")
    expect spring.read("races/1").body == race and spring.read("history").body == history

    expect spring.enter_race(2, "A C B D").status() == 201
    expect spring.totals() == "A 1.0, C 2.0, B 3.0, D 4.0"
  })
}

fn after_resail() -> Regatta {
  spring = after_abandonment()
  _ = spring.enter_race(2, "A C B D")
  spring
}

test "the committee restores an abandoned race, with its sheet, its rulings and a new deadline" {
  with_server(() => {
    spring = after_resail()
    abandoned = spring.read("races/1")
    for committee in [spring.organizer, spring.jury, spring.competitor] {
      expect Regatta { ..spring, committee }.restore(1).status() == 403
    }

    expect spring.restore(9).status() == 404
    expect refusal(spring.restore(2)) == "409 not_abandoned"
    expect spring.totals() == "A 1.0, C 2.0, B 3.0, D 4.0"

    wait(2h)
    restored = spring.restore(1)
    expect restored.status() == 200 and restored.body == spring.read("races/1").body
    expect restored.json_at("abandoned") == "false"
    expect restored.json_at("finishes") == abandoned.json_at("finishes")
    expect spring.totals() == "B 4.0, C 4.0, A 6.0, D 7.0"

    edition = spring.read("history/5")
    expect edition.json_at("cause") == `{"race":1}`
    expect edition.json_at("standings") == spring.read("standings").json_at("standings")
    expect [0, 1, 2, 3].map(at => edition.int_at("standings.{at}.rank")) == [1, 2, 3, 4]
    expect time.parse(restored.text_at("protest_deadline"))
      == time.parse(edition.text_at("published_at")).map(now => now + 90m)
  })
}

test "a race stays abandoned if a correction comes at the same time" {
  with_server(() => {
    spring = after_resail()
    first = each(0..2)
    _ = simulate(only: [], () => tasks.map_index(2, task => {
      if task == first { spring.abandon(2) } else { spring.enter_race(2, "A B C D") }
    }))

    expect spring.totals() == ""
  })
}

test "a race that's restored gets a new deadline" {
  with_server(() => {
    spring = Regatta("Spring")
    _ = spring.enter_race(1, "A B C")
    _ = spring.abandon(1)
    wait(24h)
    _ = spring.restore(1)
    expect spring.protest(1, "B").status() == 201
  })
}

test "a restored race's deadline follows the minutes that are set by then" {
  with_server(() => {
    spring = after_two_races()
    _ = spring.abandon(1)
    _ = spring.organizer.patch(spring.path, `{"protest_minutes":30}`)
    wait(1h)
    deadline = spring.restore(1).text_at("protest_deadline")
    restored_at = spring.read("history/4").text_at("published_at")
    expect time.parse(deadline) == time.parse(restored_at).map(now => now + 30m)
  })
}

test "abandoning a race doesn't let it come back without the times that a ruling needs" {
  with_server(() => {
    spring = after_two_races()
    _ = spring.protest(2, "B")
    _ = spring.rule(1, [allowance("C", 2)])
    expect spring.abandon(2).status() == 200
    expect refusal(spring.enter_race(2, "A B C")) == "409 race_abandoned"
    expect spring.restore(2).status() == 200
    expect refusal(spring.enter_race(2, "A B C")) == "409 not_timed"
  })
}

const exclude_a = disqualification("A", nondiscardable: true)

// A has won both races, and protests 1 and 2 are about races 1 and 2.
fn with_protests() -> Regatta {
  spring = Regatta("Spring")
  for race in 1..=2 {
    _ = spring.enter_race(race, "A B C")
    expect spring.protest(race, "B").status() == 201
  }

  spring
}

test "a race with a nondiscardable penalty isn't abandoned until the jury lifts the mark" {
  with_server(() => {
    spring = with_protests()
    _ = spring.rule(1, [exclude_a])
    refused = spring.abandon(1)
    expect spring.totals() == "B 3.0, A 5.0, C 5.0"
    expect refusal(refused) == "409 must_count"
    expect spring.abandon(2).status() == 200

    _ = spring.reopen(1)
    unmarked = spring.draft(1, [disqualification("A")])
    expect refusal(spring.abandon(1)) == "409 must_count"
    _ = spring.publish(1, unmarked)
    expect spring.abandon(1).status() == 200
  })
}

test "a nondiscardable penalty isn't published while its race is abandoned" {
  with_server(() => {
    spring = with_protests()
    draft = spring.draft(1, [exclude_a])
    expect spring.abandon(1).status() == 200  // A refusal would give the draft away.
    refused = spring.publish(1, draft)
    expect refusal(refused) == "409 race_abandoned"

    _ = spring.restore(1)
    expect spring.publish(1, draft).status() == 200
    expect spring.totals() == "B 3.0, A 5.0, C 5.0"
  })
}

test "a nondiscardable penalty is previewed while its race is abandoned" {
  with_server(() => {
    spring = after_two_races()
    _ = spring.protest(2, "B")
    _ = spring.abandon(2)
    draft = spring.draft(1, [exclude_a])
    preview = spring.preview(1)
    expect preview.status() == 200 and totals_in(preview) == "A 1.0, B 2.0, C 3.0"
    expect refusal(spring.publish(1, draft)) == "409 race_abandoned"

    _ = spring.restore(2)
    expect spring.publish(1, draft).status() == 200
    expect spring.totals() == "B 3.0, A 5.0, C 5.0"
  })
}

test "of a nondiscardable penalty and an abandonment that come at once, only one is saved" {
  with_server(() => {
    spring = with_protests()
    draft = spring.draft(1, [exclude_a])
    statuses = simulate(only: [], () => tasks.map_index(2, task => {
      if task == 0 { spring.publish(1, draft).status() } else { spring.abandon(1).status() }
    }))

    expect_marks_to_count(spring)
    expect statuses.sorted() == [200, 409]
  })
}
