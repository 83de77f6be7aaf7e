// The writes that are refused because they would undo a result or a ruling without warning. This
// is one series, and each stage goes on from the last.
import tasks
import time
import server/scenarios { Reply, wait }
import ./regatta {
  Regatta, allowance, disqualification, penalty, redress, refusal, timed, with_server,
}

with scenarios

// A won race 1 and was disqualified, and the race was abandoned.
fn after_abandonment() -> Regatta {
  spring = Regatta("Spring")
  Regatta { path, organizer, .. } = spring
  _ = organizer.put("{path}/boats/D", `{"name":"Dunlin"}`)
  for sail in ["A", "B", "C", "D"] { _ = spring.rate(sail, 1, `{"factor":1}`) }
  _ = spring.enter_race(1, "A B C D")
  _ = spring.protest(1, "B")
  expect spring.rule(1, [disqualification("A")]).status() == 200
  expect spring.abandon(1).status() == 200
  spring
}

test "no sheet brings an abandoned race back, so a resail gets a new number" {
  with_server(() => {
    spring = after_abandonment()
    (race, history) = (spring.read("races/1").body, spring.read("history").body)
    refused = spring.enter_race(1, each("A C B D", "A B C D"))
    expect spring.totals() == ""
    expect refusal(refused) == "409 race_abandoned"
    expect refused.contains("restore") and refused.contains("new number")
    expect spring.read("races/1").body == race and spring.read("history").body == history

    expect spring.enter_race(2, "A C B D").status() == 201
    expect spring.totals() == "A 1.0, C 2.0, B 3.0, D 4.0"
  })
}

fn after_resail() -> Regatta {
  spring = after_abandonment()
  _ = spring.enter_race(2, "A C B D")
  spring
}

test "the committee restores an abandoned race, with its sheet, its rulings and a new deadline" {
  with_server(() => {
    spring = after_resail()
    abandoned = spring.read("races/1")
    for committee in [spring.organizer, spring.jury, spring.competitor] {
      expect Regatta { ..spring, committee }.restore(1).status() == 403
    }

    expect spring.restore(9).status() == 404
    expect refusal(spring.restore(2)) == "409 not_abandoned"
    expect spring.totals() == "A 1.0, C 2.0, B 3.0, D 4.0"

    wait(2h)
    restored = spring.restore(1)
    expect restored.status() == 200 and restored.body == spring.read("races/1").body
    expect restored.json_at("abandoned") == "false"
    expect restored.json_at("finishes") == abandoned.json_at("finishes")
    expect spring.totals() == "B 4.0, C 4.0, A 6.0, D 7.0"

    edition = spring.read("history/5")
    expect edition.json_at("cause") == `{"race":1}`
    expect edition.json_at("standings") == spring.read("standings").json_at("standings")
    expect [0, 1, 2, 3].map(at => edition.int_at("standings.{at}.rank")) == [1, 2, 3, 4]
    expect time.parse(restored.text_at("protest_deadline"))
      == time.parse(edition.text_at("published_at")).map(now => now + 90m)
  })
}

test "a race stays abandoned if a correction comes at the same time" {
  with_server(() => {
    spring = after_resail()
    first = each(0..2)
    _ = simulate(only: [], () => tasks.map_index(2, task => {
      if task == first { spring.abandon(2) } else { spring.enter_race(2, "A B C D") }
    }))

    expect spring.totals() == ""
  })
}

fn after_restoring() -> Regatta {
  spring = after_resail()
  _ = spring.restore(1)
  spring
}

fn race_3() -> List<Text> {
  [timed("A", "15:00:00"), timed("B", "15:01:00"), timed("C", "15:02:00"), timed("D", "15:03:00")]
}

test "a second sheet doesn't erase the first one's times" {
  with_server(() => {
    spring = after_restoring()
    first = spring.time_race(3, "14:00:00", race_3()[..2])
    history = spring.read("history").body
    refused = spring.time_race(3, "14:00:00", race_3()[2..])
    expect spring.read("races/3").body == first.body and spring.read("history").body == history
    expect refusal(refused) == "409 boat_left_out" and refused.contains("Boat A ")

    expect spring.time_race(3, "14:00:00", race_3()).status() == 200
    expect spring.totals() == "B 6.0, A 7.0, C 7.0, D 11.0"
  })
}

test "a place is taken away by listing the boat with a status, and it may then be left out" {
  with_server(() => {
    spring = after_restoring()
    _ = spring.time_race(3, "14:00:00", race_3())
    refused = spring.enter_race(2, "A C B")
    expect spring.totals() == "B 6.0, A 7.0, C 7.0, D 11.0"
    expect refusal(refused) == "409 boat_left_out" and refused.contains("Boat D ")

    expect spring.enter_race(2, "A C B", dnc: "D").status() == 200
    expect spring.totals() == "B 6.0, A 7.0, C 7.0, D 12.0"
    expect spring.enter_race(2, "A C B").status() == 200
    expect spring.read("races/2").int_at("finishes.size") == 3
  })
}

test "of two halves of a sheet that come at once, the one that's acknowledged is kept" {
  with_server(() => {
    spring = after_restoring()
    replies = simulate(only: [], () => tasks.map_index(2, half => {
      spring.time_race(3, "14:00:00", race_3()[2 * half..2 * half + 2])
    }))

    expect replies.map(reply => reply.status()).sorted() == [201, 409]
    expect replies.any(reply => reply.body == spring.read("races/3").body)
  })
}

// Protests 2 to 5 are about race 3, in which C has redress.
fn after_redress() -> Regatta {
  spring = after_restoring()
  _ = spring.set_penalty("T", `{"seconds":600}`)
  _ = spring.set_penalty("P", `{"points":2}`)
  _ = spring.time_race(3, "14:00:00", race_3())
  _ = spring.enter_race(2, "A C B", dnc: "D")
  for _ in 2..=5 { _ = spring.protest(3, "B") }
  expect spring.rule(2, [redress("C")]).status() == 200
  expect spring.totals() == "B 6.0, C 6.0, A 7.0, D 12.0"
  spring
}

// The draft is saved, but can't be previewed or published.
fn Regatta.expect_clash(self, protest: Int, decisions: [Text], boat: Str) {
  reads = ["standings", "history", "protests"]
  before = reads.map(route => @read(route).body)
  draft = @draft(protest, decisions)
  expect draft.status() == 200
  for refused in [@preview(protest), @publish(protest, draft)] {
    expect refusal(refused) == "409 redress_and_time"
    for words in ["Boat {boat} ", "points", "allowance"] { expect refused.contains(words) }
  }

  expect reads.map(route => @read(route).body) == before
  expect @read("protests/{protest}/draft").body == draft.body
}

test "a boat that has redress gets no penalty in seconds, but may get one in points" {
  with_server(() => {
    spring = after_redress()
    spring.expect_clash(3, [penalty("C", "T", nondiscardable: true)], "C")
    expect spring.rule(3, [penalty("C", "P", nondiscardable: true)]).status() == 200
    expect spring.totals() == "B 6.0, A 7.0, C 8.0, D 12.0"
  })
}

test "a boat that has a penalty in seconds gets redress only in place of it" {
  with_server(() => {
    spring = after_redress()
    _ = spring.rule(3, [penalty("C", "P", nondiscardable: true)])
    expect spring.rule(4, [penalty("A", "T")]).status() == 200
    expect spring.totals() == "B 5.0, C 8.0, A 10.0, D 11.0"
    spring.expect_clash(5, [redress("A")], "A")
    spring.expect_clash(5, [penalty("B", "T"), redress("B")], "B")

    _ = spring.reopen(4)
    spring.expect_clash(5, [redress("A")], "A")
    expect spring.rule(4, [redress("A")]).status() == 200
    expect spring.totals() == "B 6.0, C 8.0, A 9.0, D 12.0"
  })
}

test "redress and a penalty in seconds clash even without a time, or in an abandoned race" {
  with_server(() => {
    spring = after_redress()
    _ = spring.time_race(
      3,
      "14:00:00",
      race_3()[..2] + [`{"boat":"C","status":"dnf"}`, timed("D", "15:03:00")],
    )
    spring.expect_clash(3, [redress("A"), penalty("C", "T")], "C")
    expect spring.abandon(3).status() == 200
    spring.expect_clash(3, [penalty("C", "T")], "C")
  })
}

test "an allowance, another race's redress and another draft hold up no ruling" {
  with_server(() => {
    spring = after_redress()
    expect spring.rule(3, [allowance("C", 30)]).status() == 200
    _ = spring.reopen(1)
    expect spring.rule(1, [redress("A")]).status() == 200
    expect spring.draft(5, [redress("A")]).status() == 200
    expect spring.rule(4, [penalty("A", "T")]).status() == 200
  })
}

test "of redress and a penalty in seconds that are published at once, only one is saved" {
  with_server(() => {
    spring = after_redress()
    drafts = [spring.draft(3, [redress("A")]), spring.draft(4, [penalty("A", "T")])]
    statuses = simulate(only: [], () => tasks.map_index(2, task => {
      spring.publish(3 + task, drafts[task]).status()
    }))

    expect statuses.sorted() == [200, 409]
  })
}
