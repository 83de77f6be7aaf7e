// Each quota is reached by real requests. The numbers are those in NOTES.md, and not the program's
// constants. Protests by a boat and hearings are tested beside their routes.
import server/scenarios { Reply, move_clock, wait }
import ./regatta {
  Regatta, disqualification, holder_of, official, operator, refusal, sailor, with_server,
}

with scenarios

test "a series has 500 boats, and a full one can still rename or replace one" {
  with_server(() => {
    (spring, fall) = (Regatta("Spring"), Regatta("Fall"))
    (boats, entry) = ("{spring.path}/boats", `{"name":"Tern"}`)
    for sail in 4..=500 {
      expect spring.organizer.put("{boats}/{sail}", entry).status() == 201
    }

    expect refusal(spring.organizer.put("{boats}/501", entry)) == "409 quota"
    expect fall.organizer.put("{fall.path}/boats/501", entry).status() == 201

    expect spring.organizer.put("{boats}/A", entry).status() == 200
    expect spring.organizer.delete("{boats}/C").status() == 204
    expect spring.organizer.put("{boats}/501", entry).status() == 201
  })
}

test "a series has 200 penalties, and a full one can still change their values" {
  with_server(() => {
    (spring, fall) = (Regatta("Spring"), Regatta("Fall"))
    value = `{"points":1}`
    for code in 1..=200 { expect spring.set_penalty("{code}", value).status() == 201 }

    expect refusal(spring.set_penalty("201", value)) == "409 quota"
    expect fall.set_penalty("201", value).status() == 201
    expect spring.set_penalty("1", `{"percent":20}`).status() == 200
  })
}

test "a series has 5,000 tokens, and a full one can still be given a new organizer" {
  set_time_limit(5m)
  with_server(() => {
    (spring, fall) = (Regatta("Spring"), Regatta("Fall"))
    (tokens, juror) = ("{spring.path}/tokens", official("Spare", "jury"))
    for _ in 5..5_000 { expect spring.organizer.post(tokens, juror).status() == 201 }
    last = spring.organizer.post(tokens, juror).text_at("id")
    expect refusal(spring.organizer.post(tokens, juror)) == "409 quota"
    expect fall.organizer.post("{fall.path}/tokens", juror).status() == 201

    expect spring.organizer.delete("{tokens}/{last}").status() == 204
    expect spring.organizer.post(tokens, juror).status() == 201

    // Otherwise whoever had filled it could keep everyone else from taking the series back.
    appointed = operator().post("{spring.path}/organizers", `{"name":"Olga"}`)
    expect appointed.status() == 201
    expect refusal(holder_of(appointed).post(tokens, juror)) == "409 quota"
  })
}

test "the jury files 2,000 protests and reopens 2,000 hearings" {
  set_time_limit(5m)
  with_server(() => {
    (spring, fall) = (Regatta("Spring"), Regatta("Fall"))
    _ = spring.enter_race(1, "B A C")
    for _ in 1..=2_000 { expect spring.protest_as_jury(1).status() == 201 }
    expect refusal(spring.protest_as_jury(1)) == "409 quota"
    expect spring.protest(1, "B").int_at("number") == 2_001

    for protest in 1..=50 {
      expect spring.rule(protest, []).status() == 200
      for _ in 1..=40 {
        expect spring.reopen(protest).status() == 200
        expect spring.rule(protest, []).status() == 200
      }
    }

    expect refusal(spring.reopen(1)) == "409 quota"
    expect spring.competitor.get("{spring.path}/protests/1").text_at("status") == "decided"

    _ = fall.enter_race(1, "B A C")
    expect fall.rule(fall.protest_as_jury(1).int_at("number"), []).status() == 200
    expect fall.reopen(1).status() == 200
  })
}

test "dismissing other boats' protests doesn't stop the jury from ruling on mine" {
  set_time_limit(5m)
  with_server(() => {
    spring = Regatta("Spring")
    Regatta { path, organizer, .. } = spring
    _ = spring.enter_race(1, "B A C")
    for sail in 1..=10 {
      _ = organizer.put("{path}/boats/{sail}", `{"name":"Tern"}`)
      competitor = holder_of(organizer.post("{path}/tokens", sailor("Spring", "{sail}")))
      for _ in 1..=200 {
        protest = spring.protest_as(competitor, 1, "A").int_at("number")
        expect spring.rule(protest, []).status() == 200
      }
    }

    expect spring.rule(spring.protest(1, "B").int_at("number"), decisions(1)).status() == 200
    expect spring.totals().starts_with("A 1.0, C 2.0")
  })
}

type Flood = protests_by_jury | reopenings | corrections

// Makes that kind of request until one is refused, and decides each hearing that's opened.
fn Regatta.use_up(self, flood: Flood) {
  for sent in 0..=20_000 {
    reply = match flood {
      :protests_by_jury => @protest_as_jury(1)
      :reopenings => if sent % 40 == 0 { @protest_as_jury(1) } else { @reopen(sent / 40 + 1) }
      :corrections => @enter_race(1, if sent % 2 == 0 { "A B C" } else { "B A C" })
    }

    if reply.status() >= 400 {
      expect refusal(reply) == "409 quota"
      return
    }

    if flood is not :corrections { expect @rule(reply.int_at("number"), []).status() == 200 }
  }

  panic("there's no quota")
}

test "whichever quota is used up, hearings can be decided, and races corrected within a day" {
  set_time_limit(5m)
  flood = each(Flood.all)
  with_server(() => {
    spring = Regatta("Spring")
    _ = spring.enter_race(1, "B A C")
    spring.use_up(flood)
    expect spring.rule(spring.protest(1, "B").int_at("number"), decisions(1)).status() == 200
    expect spring.totals().starts_with("A 1.0, C 2.0")

    wait(24h)
    expect spring.enter_race(1, "C B A").status() == 200
    expect spring.totals() == "C 1.0, A 2.0, B 4.0"
  })
}

fn decisions(count: Size) -> List<Text> { List.filled(count, disqualification("B")) }

test "a series has 100,000 decisions in force, and a full one can still replace a ruling" {
  set_time_limit(5m)
  with_server(() => {
    (spring, fall) = (Regatta("Spring"), Regatta("Fall"))
    _ = spring.enter_race(1, "B A C")
    for _ in 1..=202 { _ = spring.protest_as_jury(1) }
    for protest in 1..=200 { expect spring.rule(protest, decisions(500)).status() == 200 }
    expect refusal(spring.rule(201, decisions(1))) == "409 quota"
    expect spring.competitor.get("{spring.path}/protests/201").text_at("status") == "open"
    expect spring.jury.get("{spring.path}/protests/201/draft").status() == 200
    expect spring.preview(201).status() == 200
    expect spring.rule(202, []).status() == 200

    for count in [500, 498] {
      _ = spring.reopen(1)
      expect spring.rule(1, decisions(count)).status() == 200
    }

    expect refusal(spring.rule(201, decisions(3))) == "409 quota"
    expect spring.rule(201, decisions(2)).status() == 200

    _ = fall.enter_race(1, "B A C")
    expect fall.rule(fall.protest_as_jury(1).int_at("number"), decisions(1)).status() == 200
  })
}

test "after 10,000 editions in a day, only the jury changes the standings until the next" {
  set_time_limit(5m)
  with_server(() => {
    (spring, fall) = (Regatta("Spring"), Regatta("Fall"))
    Regatta { path, competitor, .. } = spring
    for _ in 0..5_000 {
      for order in ["A B C", "B A C"] { expect spring.enter_race(1, order).status() is 200 | 201 }
    }

    expect refusal(spring.enter_race(1, "C B A")) == "409 quota"
    expect competitor.get("{path}/races/1").text_at("finishes.0.boat") == "B"
    expect competitor.get("{path}/history/10000").json_at("standings")
      == competitor.get("{path}/standings").json_at("standings")
    expect competitor.get("{path}/history/10001").status() == 404
    expect spring.enter_race(1, "B A C").status() == 200
    expect fall.enter_race(1, "A").status() == 201

    _ = spring.protest(1, "B")
    expect spring.rule(1, decisions(1)).status() == 200
    expect competitor.get("{path}/history/10001").json_at("cause") == `{"protest":1}`

    wait(23h)
    expect refusal(spring.enter_race(1, "C B A")) == "409 quota"

    // If the clock turns out to have been a month fast, nobody waits for that month to pass.
    move_clock(-720h)
    expect spring.enter_race(1, "B A", dnc: "C").status() == 200
    move_clock(720h)

    wait(1h)
    expect spring.enter_race(1, "C B A").status() == 200
    expect spring.totals() == "C 1.0, A 2.0, B 4.0"
  })
}
