// Abandoning a race, and restoring it.
import time
import server/scenarios { wait }
import ./regatta { after_two_races, disqualification, refusal, totals_in, with_server }

with scenarios

test "abandoning a race twice changes nothing, and a sheet for it is checked for sense first" {
  with_server(() => {
    spring = after_two_races()
    (first, second) = (spring.abandon(1), spring.abandon(1))
    expect first.status() == 200 and second.status() == 200 and first.body == second.body
    expect spring.read("history").int_at("items.size") == 3

    expect refusal(spring.enter_race(1, "A A")) == "400 repeated_boat"
    expect refusal(spring.enter_race(1, "A Z")) == "409 race_abandoned"
    expect refusal(spring.enter_race(2, "A Z")) == "409 unknown_boat"  // It leaves out B and C too.
  })
}

test "a restored race's deadline follows the minutes that are set by then" {
  with_server(() => {
    spring = after_two_races()
    _ = spring.abandon(1)
    _ = spring.organizer.patch(spring.path, `{"protest_minutes":30}`)
    wait(1h)
    deadline = spring.restore(1).text_at("protest_deadline")
    restored_at = spring.read("history/4").text_at("published_at")
    expect time.parse(deadline) == time.parse(restored_at).map(now => now + 30m)
  })
}

test "a nondiscardable penalty in an abandoned race is previewed, and published once it's restored" {
  with_server(() => {
    spring = after_two_races()
    _ = spring.protest(2, "B")
    _ = spring.abandon(2)
    draft = spring.draft(1, [disqualification("A", nondiscardable: true)])
    preview = spring.preview(1)
    expect preview.status() == 200 and totals_in(preview) == "A 1.0, B 2.0, C 3.0"
    expect refusal(spring.publish(1, draft)) == "409 race_abandoned"

    _ = spring.restore(2)
    expect spring.publish(1, draft).status() == 200
    expect spring.totals() == "B 3.0, A 5.0, C 5.0"
  })
}
