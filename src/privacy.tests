// Each scene runs twice, with the jury's secret work and without it. Everyone else then tries every
// route, and has to get the same bytes in both.
import server/scenarios { anonymous }
import server/two_worlds
import ./regatta {
  Regatta, allowance, disqualification, operator, penalty, redress, refusal, timed, with_server,
}

test "nobody but the jury can tell that there's a draft" with scenarios {
  set_time_limit(5m)
  two_worlds.run(with_server, worlds => {
    spring = Regatta("Spring")
    _ = spring.enter_race(1, "B A C")
    expect spring.protest(1, "B").status() == 201
    Regatta { path, organizer, committee, jury, competitor } = spring
    _ = organizer.put("{path}/boats/D", `{"name":"Named only by the draft"}`)
    _ = worlds.secretly(
      owner: jury,
      outsiders: [competitor, committee, organizer, operator(), anonymous()],
      () => spring.draft(1, [disqualification("B"), redress("D")]),
    )

    _ = spring.enter_race(2, "A B C")
    _ = spring.protest(2, "C")
    _ = organizer.delete("{path}/boats/D")
    worlds.also_get(["{path}/protests/1/draft", "{path}/protests/1/preview"])
  })
}

const penalize_b = penalty("B", "SCP", nondiscardable: true)
const disqualify_c = disqualification("C")
const redress_d = redress("D")

// The number of the protest that's in each situation.
const decided = 1
const reopened = 2
const replaced = 3
const discarded = 4
const thought_better_of = 5
const published_later = 6
const abandoned_later = 7  // This one is about race 2.

// The organizer's generated ratings, with the reads that follow them, are more than one run of
// the scenes below can hold. So they send their own, and the first test has the generated ones.
const sent_by_hand: [Str] = ["PUT /series/:series/boats/:sail/ratings/:race"]

fn with_hearings() -> Regatta {
  spring = Regatta("Spring")
  _ = spring.organizer.put("{spring.path}/boats/D", `{"name":"Named only by drafts"}`)
  _ = spring.set_penalty("SCP", `{"points":1.5}`)
  _ = spring.enter_race(1, "B A C")
  for _ in 1..=published_later { expect spring.protest(1, "B").status() == 201 }
  _ = spring.enter_race(2, "B A C")
  expect spring.protest(2, "B").int_at("number") == abandoned_later
  for protest in [decided, reopened] { expect spring.rule(protest, [penalize_b]).status() == 200 }
  expect spring.reopen(reopened).status() == 200
  for protest in [replaced, discarded] {
    expect spring.draft(protest, [penalize_b]).status() == 200
  }

  spring
}

fn Regatta.deliberate(self) -> scenarios.Reply {
  for protest in [decided, reopened, replaced, thought_better_of, published_later] {
    stale = @draft(protest, [disqualify_c])
    expect @draft(protest, [disqualify_c, redress_d]).status() == 200
    expect @preview(protest).status() == 200
    expect refusal(@publish(protest, stale)) == "409 stale_revision"
  }

  for protest in [discarded, thought_better_of] {
    expect @jury.delete("{@path}/protests/{protest}/draft").status() == 204
  }

  expect @draft(abandoned_later, [penalize_b]).status() == 200
  too_soon = @draft(decided, [redress_d])
  expect refusal(@publish(decided, too_soon)) == "409 already_decided"
  too_soon
}

test "nobody but the jury can tell that drafts were replaced, previewed, refused or discarded"
    with scenarios {
  set_time_limit(5m)
  two_worlds.run(with_server, except: sent_by_hand, worlds => {
    spring = with_hearings()
    Regatta { path, organizer, committee, jury, competitor } = spring
    outsiders = [competitor, committee, organizer, operator(), anonymous()]
    _ = worlds.secretly(owner: jury, outsiders, () => spring.deliberate())

    for outsider in outsiders {
      for sail in ["A", "B", "C", "D", "Z"] {
        _ = outsider.put("{path}/boats/{sail}/ratings/1", `{"yardstick":1100}`)
      }
    }

    // Each of these saves something that everyone sees, which could carry a draft out with it.
    expect spring.rule(published_later, [redress("A")]).status() == 200
    expect spring.enter_race(1, "C B A").status() == 200
    expect spring.abandon(2).status() == 200
    expect spring.restore(2).status() == 200
    expect spring.abandon(2).status() == 200
    expect spring.protest(1, "C").status() == 201
    expect spring.set_penalty("SCP", `{"points":0.5}`).status() == 200
    expect organizer.delete("{path}/boats/D").status() == 204
    for protest in 1..=abandoned_later {
      _ = competitor.get("{path}/protests/{protest}/draft")
      _ = competitor.get("{path}/protests/{protest}/preview")
    }
  })
}

// Either draft would put A ahead of B, and once published would keep its race timed.
test "nobody but the jury can tell that time decisions were drafted" with scenarios {
  set_time_limit(5m)
  two_worlds.run(with_server, except: sent_by_hand, worlds => {
    spring = Regatta("Spring")
    Regatta { path, organizer, committee, jury, competitor } = spring
    _ = spring.set_penalty("T", `{"seconds":60}`)
    for sail in ["A", "B"] { _ = spring.rate(sail, 1, `{"factor":1}`) }
    for race in [1, 2] {
      _ = spring.time_race(race, "14:00:00", [timed("A", "15:00:01"), timed("B", "15:00:00")])
      expect spring.protest(race, "B").int_at("number") == race
    }

    outsiders = [competitor, committee, organizer]
    _ = worlds.secretly(owner: jury, outsiders, () => {
      expect spring.draft(1, [penalty("B", "T")]).status() == 200
      spring.draft(2, [allowance("A", 2), allowance("C", 2)])
    })

    expect spring.set_penalty("T", `{"seconds":90}`).status() == 200
    expect refusal(spring.set_penalty("T", `{"points":2}`)) == "409 penalty_kind"
    for outsider in outsiders { _ = outsider.delete("{path}/boats/C") }
    expect spring.rate("A", 1, `{"factor":1.001}`).status() == 200
    expect spring.enter_race(2, "B A").status() == 200
    expect spring.results(1) == "B 1 1.0 3600 0 3600, A 2 2.0 3601 0 3605"
  })
}

test "nobody but the jury can tell, by withdrawing a protest, that it has a draft" with scenarios {
  set_time_limit(5m)
  two_worlds.run(with_server, except: sent_by_hand, worlds => {
    spring = Regatta("Spring")
    Regatta { path, organizer, committee, jury, competitor } = spring
    _ = spring.enter_race(1, "B A")
    by_boat = spring.protest(1, "B").int_at("number")
    by_jury = spring.protest_as_jury(1, "B").int_at("number")

    outsiders = [competitor, committee, organizer]
    _ = worlds.secretly(owner: jury, outsiders, () => {
      expect spring.draft(by_boat, [disqualify_c]).status() == 200
      draft = spring.draft(by_jury, [disqualify_c])
      expect refusal(spring.withdraw(by_jury, jury)) == "409 already_heard"
      draft
    })

    for outsider in outsiders { expect spring.withdraw(by_jury, outsider).status() == 403 }
    expect spring.withdraw(by_boat, competitor).status() == 200
    expect refusal(spring.withdraw(by_boat, competitor)) == "409 withdrawn"
    for outsider in outsiders { _ = outsider.delete("{path}/boats/C") }
    worlds.also_get(["{path}/protests/{by_boat}/draft", "{path}/protests/{by_boat}/preview"])
  })
}
