import server/scenarios
import ./regatta { Regatta, refusal, with_server }

test "an organizer sets a penalty in points or as a percentage" with scenarios {
  with_server(() => {
    Regatta { path, organizer, competitor, .. } = Regatta("Spring")
    scp = "{path}/penalties/SCP"
    expect organizer.put(scp, `{"value":{"percent":20}}`).status() == 201
    expect organizer.put(scp, `{"value":{"points":1.5}}`).status() == 200
    for value in [`{"points":0}`, `{"points":-1}`, `{"points":0.25}`, `{"percent":101}`] {
      expect organizer.put(scp, "\{\"value\":{value}}").status() == 400
    }

    expect refusal(organizer.put(scp, `{"value":{"seconds":60}}`)) == "409 penalty_kind"
    expect competitor.get("{path}/penalties").json_at("items")
      == `[{"code":"SCP","value":{"points":1.5}}]`
  })
}
