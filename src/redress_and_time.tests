// A boat isn't given both redress and a penalty in seconds in one race.
import server/scenarios
import ./regatta { after_two_races, penalty, redress, refusal, with_server }

with scenarios

test "a race's lack of times is refused before a clash, and on publishing so is its abandonment" {
  with_server(() => {
    spring = after_two_races()
    for race in [2, 1] { _ = spring.protest(race, "B") }
    _ = spring.abandon(2)
    both = [redress("B"), penalty("B", "T", nondiscardable: true)]

    draft = spring.draft(1, both)
    expect refusal(spring.preview(1)) == "409 redress_and_time"
    expect refusal(spring.publish(1, draft)) == "409 race_abandoned"

    untimed = spring.draft(2, both)
    expect refusal(spring.preview(2)) == "409 not_timed"
    expect refusal(spring.publish(2, untimed)) == "409 not_timed"
  })
}
