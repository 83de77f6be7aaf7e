import server/scenarios
import ./regatta { Regatta, refusal, with_server }

test "an organizer sets a penalty in points or as a percentage" with scenarios {
  with_server(() => {
    spring = Regatta("Spring")
    expect spring.set_penalty("SCP", `{"percent":20}`).status() == 201
    expect spring.set_penalty("SCP", `{"points":1.5}`).status() == 200
    for value in [`{"points":0}`, `{"points":-1}`, `{"points":0.25}`, `{"percent":101}`] {
      expect spring.set_penalty("SCP", value).status() == 400
    }

    expect refusal(spring.set_penalty("SCP", `{"seconds":60}`)) == "409 penalty_kind"
    expect spring.competitor.get("{spring.path}/penalties").json_at("items")
      == `[{"code":"SCP","value":{"points":1.5}}]`
  })
}
