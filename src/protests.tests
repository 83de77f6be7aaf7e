import tasks
import server/scenarios { wait }
import ./regatta { Regatta, holder_of, refusal, sailor, with_server }

test "a competitor protests in their own boat's name" with scenarios {
  with_server(() => {
    spring = Regatta("Spring")
    expect refusal(spring.protest(1, "B")) == "409 unknown_race"
    _ = spring.enter_race(1, "A C")
    expect refusal(spring.protest(1, "A")) == "400 own_boat"
    expect refusal(spring.protest(1, "Z")) == "409 unknown_boat"

    protests = "{spring.path}/protests"
    expect spring.competitor.post(protests, `{"race":1,"by":"C","description":"x"}`).status() == 400
    expect spring.protest(1, "B").int_at("number") == 1
    expect spring.jury.get("{protests}/1").text_at("by") == "A"
    expect spring.committee.get(protests).text_at("items.0.against") == "B"
    expect refusal(spring.organizer.delete("{spring.path}/boats/B")) == "409 boat_in_use"
  })
}

test "after the deadline, which a correction doesn't move, only the jury can file" with scenarios {
  with_server(() => {
    spring = Regatta("Spring")
    _ = spring.organizer.patch(spring.path, `{"protest_minutes":30}`)
    deadline = spring.enter_race(1, "A B C").text_at("protest_deadline")
    wait(29m)
    expect spring.protest(1, "B").status() == 201

    _ = spring.organizer.patch(spring.path, `{"protest_minutes":600}`)
    expect spring.enter_race(1, "B A C").text_at("protest_deadline") == deadline
    wait(2m)
    expect refusal(spring.protest(1, "B")) == "409 too_late"
    expect spring.protest_as_jury(1, "B").status() == 201
  })
}

test "a boat that has used up its protests doesn't stop anyone else's" with scenarios {
  with_server(() => {
    spring = Regatta("Spring")
    _ = spring.enter_race(1, "A B C")
    for _ in 0..max_protests_by_boat { expect spring.protest(1, "B").status() == 201 }
    expect refusal(spring.protest(1, "B")) == "409 quota"
    expect spring.withdraw(1, spring.competitor).status() == 200
    expect refusal(spring.protest(1, "B")) == "409 quota"

    rival = holder_of(spring.organizer.post("{spring.path}/tokens", sailor("Spring", "B")))
    expect spring.protest_as(rival, 1).status() == 201
  })
}

test "protests that are filed at once each get a number, and a retry gets the same one"
    with scenarios {
  with_server(() => {
    spring = Regatta("Spring")
    _ = spring.enter_race(1, "A B C")
    numbers = simulate(only: [], () => tasks.map_index(4, task => {
      filer = spring.competitor.with_header("idempotency-key", "key-{task % 3}")
      spring.protest_as(filer, 1).int_at("number")
    }))

    expect numbers[3] == numbers[0] and numbers[..3].sorted() == [1, 2, 3]
  })
}
