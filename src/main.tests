// Tests that find every route by themselves, including any that's added later.
import json
import server/access_test { Customer }
import server/scenarios
import ./regatta { Regatta, holder_of, official, operator, with_server }

fn set_up_series(name: Str) -> Customer {
  series = Regatta(name)
  Regatta { path, organizer, committee, jury, competitor } = series
  _ = committee.put(
    "{path}/races/1",
    `{"finishes":[{"boat":"A","place":1},{"boat":"B","status":"dnf"}]}`,
  )
  _ = competitor.post(
    "{path}/protests",
    json.object().put("race", 1).put("against", "B").put("description", name).finish(),
  )
  _ = organizer.put("{path}/penalties/{name.upper_ascii()}", `{"value":{"points":2}}`)
  _ = organizer.post("{path}/boats", `{"sail":"D","name":"A mistake"}`)
  _ = organizer.delete("{path}/boats/D")
  spare = organizer.post("{path}/tokens", official("{name} spare", "organizer"))
  revocation = organizer.new_request("DELETE", "{path}/tokens/{spare.text_at("id")}", "")
  Customer {
    people: [organizer, committee, jury, competitor],
    staff: [operator()],
    staff_only: ["/series", "/series/:series/organizers"],
    refused: [
      (organizer, "POST PUT /series/:series/races/* /series/:series/protests/*"),
      (committee, "POST PUT PATCH DELETE /series/:series/* except /series/:series/races/*"),
      (jury, "POST PUT PATCH DELETE /series/:series/* except /series/:series/protests/*"),
      (competitor, "POST PUT PATCH DELETE /series/:series/* except /series/:series/protests"),
    ] + [committee, jury, competitor].map(client => (client, "/series/:series/tokens")),
    leavers: [(holder_of(spare), revocation)],
  }
}

test "each route keeps series and roles apart" with scenarios {
  set_time_limit(5m)
  access_test.run(with_server, set_up_series)
}
