import tasks
import server/scenarios { kill, start }
import ./regatta { Regatta, disqualification, penalty, totals_in, with_server }

fn Regatta.editions(self) -> List<Text> {
  count = @competitor.get("{@path}/history").int_at("items.size")
  List.filled_by(Size(count), at => {
    edition = @competitor.get("{@path}/history/{at + 1}")
    "{edition.json_at("cause")} {totals_in(edition)}"
  })
}

test "each change to the standings is kept, with its cause" with scenarios {
  with_server(() => {
    spring = Regatta("Spring")
    Regatta { path, organizer, committee, .. } = spring
    _ = spring.set_penalty("SCP", `{"points":0.5}`)
    _ = spring.enter_race(1, "B A")
    _ = spring.protest(1, "B")
    _ = spring.rule(1, [penalty("B", "SCP")])
    _ = spring.set_penalty("SCP", `{"points":2}`)
    _ = organizer.delete("{path}/boats/C")
    _ = spring.enter_race(2, "A B")
    _ = organizer.patch(path, `{"discards":[{"races":2,"count":1}]}`)
    _ = spring.abandon(1)
    _ = organizer.put("{path}/boats/D", `{"name":"Dunlin"}`)

    expect spring.editions() == [
      `{"race":1} B 1.0, A 2.0, C 4.0`,
      `{"protest":1} B 1.5, A 2.0, C 4.0`,
      `{"penalty":"SCP"} A 2.0, B 3.0, C 4.0`,
      `{"boat":"C"} A 2.0, B 3.0`,
      `{"race":2} A 3.0, B 5.0`,
      `"discards" A 1.0, B 2.0`,
      `{"race":1} A 1.0, B 2.0`,
      `{"boat":"D"} A 1.0, B 2.0, D 4.0`,
    ]
  })
}

test "what leaves the standings as they were adds no edition" with scenarios {
  with_server(() => {
    spring = Regatta("Spring")
    for _ in 0..2 { _ = spring.enter_race(1, "A B C") }
    _ = spring.protest(1, "B")
    _ = spring.rule(1, [])
    _ = spring.reopen(1)
    _ = spring.draft(1, [disqualification("B")])
    _ = spring.organizer.patch(spring.path, `{"name":"Summer"}`)
    expect spring.editions().size == 1
    expect spring.competitor.get("{spring.path}/history/2").status() == 404
  })
}

// The faults are a crash, a power loss, a full disk or a failed sync, at each write in turn.
test "whatever fails while a ruling and a correction are saved, the history matches the standings"
    with scenarios {
  set_time_limit(5m)
  with_server(() => {
    spring = Regatta("Spring")
    _ = spring.enter_race(1, "B A C")
    _ = spring.protest(1, "B")
    draft = spring.draft(1, [disqualification("B")])
    replies = simulate(() => tasks.map_index(2, task => {
      if task == 0 { spring.publish(1, draft) } else { spring.enter_race(1, "B C A") }
    }))

    kill()
    start([])
    is_published = spring.competitor.get("{spring.path}/protests/1").text_at("status") == "decided"
    is_corrected = spring.competitor.get("{spring.path}/races/1").text_at("finishes.1.boat") == "C"
    if replies[0].end is :status(200) { expect is_published }
    if replies[1].end is :status(200) { expect is_corrected }
    expect spring.jury.get("{spring.path}/protests/1/draft").status()
      == if is_published { 404 } else { 200 }

    expected = match (is_published, is_corrected) {
      (false, false) => "B 1.0, A 2.0, C 3.0"
      (false, true) => "B 1.0, C 2.0, A 3.0"
      (true, false) => "A 1.0, C 2.0, B 4.0"
      (true, true) => "C 1.0, A 2.0, B 4.0"
    }

    editions = spring.editions()
    expect spring.totals() == expected
    expect editions.size == 1 + [is_published, is_corrected].count(is_saved => is_saved)
    expect editions[editions.size - 1].ends_with(expected)
  })
}
