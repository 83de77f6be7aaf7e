// Tests that find every route by themselves, including any that's added later.
import json
import server/access_test { Customer }
import server/request_search
import server/scenarios { TestClient }
import ./regatta { Regatta, holder_of, official, operator, penalty, timed, with_server }

fn findings(name: Str) -> Text {
  "\{\"reasons\":\"{name}\",\"decisions\":[{penalty("B", name.upper_ascii())}]}"
}

// The routes that each role has to be refused.
fn refusals(series: Regatta) -> List<(TestClient, Text)> {
  Regatta { organizer, committee, jury, competitor, .. } = series
  writes = "POST PUT PATCH DELETE /series/:series/*"
  var refused: List<(TestClient, Text)> = [
    (organizer, "POST PUT /series/:series/races/*"),
    (organizer, "POST PUT DELETE /series/:series/protests/*"),
    (committee, "{writes} except /series/:series/races/*"),
    (jury, "{writes} except /series/:series/protests/*"),
    (
      competitor,
      "{writes} except /series/:series/protests /series/:series/protests/:number/withdraw",
    ),
  ]
  for client in [committee, jury, competitor] { refused.push((client, "/series/:series/tokens")) }
  for client in [organizer, committee, competitor] {
    refused.push((client, "/series/:series/protests/:number/draft"))
    refused.push((client, "/series/:series/protests/:number/preview"))
  }

  refused
}

fn set_up_series(name: Str) -> Customer {
  series = Regatta(name)
  Regatta { path, organizer, committee, jury, competitor } = series
  _ = committee.put(
    "{path}/races/1",
    `{"finishes":[{"boat":"A","place":1},{"boat":"B","status":"dnf"}]}`,
  )
  _ = series.abandon(1)
  expect series.restore(1).status() == 200
  _ = competitor.post(
    "{path}/protests",
    json.object().put("race", 1).put("against", "B").put("description", name).finish(),
  )
  _ = series.set_penalty(name.upper_ascii(), `{"points":2}`)
  for _ in 0..2 {
    _ = series.publish(1, jury.put("{path}/protests/1/draft", findings(name)))
    _ = series.reopen(1)
  }

  _ = jury.put("{path}/protests/1/draft", findings(name))
  _ = jury.delete("{path}/protests/1/draft")
  _ = jury.put("{path}/protests/1/draft", findings(name))
  _ = jury.get("{path}/protests/1/draft")
  _ = series.preview(1)
  for _ in 0..2 { _ = series.protest(1, "B") }
  expect series.withdraw(2, competitor).status() == 200

  // The search can repeat this on a new protest, while protest 1's draft holds up any other.
  heard = series.protest(1, "B").int_at("number")
  _ = series.publish(heard, jury.put("{path}/protests/{heard}/draft", findings(name)))
  _ = series.set_penalty("PCT", `{"percent":20}`)
  _ = series.set_penalty("SEC", `{"seconds":60}`)
  for sail in ["A", "B", "C"] { _ = series.rate(sail, 1, `{"yardstick":1100}`) }
  own_start = `{"boat":"A","start":"2027-05-01T14:05:00Z","time":"2027-05-01T15:00:00Z","laps":2}`
  expect series.time_race(2, "14:00:00", [own_start]).status() == 201
  _ = organizer.put("{path}/boats/D", `{"name":"A mistake"}`)
  _ = organizer.delete("{path}/boats/D")
  spare = organizer.post("{path}/tokens", official("{name} spare", "organizer"))
  revocation = organizer.new_request("DELETE", "{path}/tokens/{spare.text_at("id")}", "")
  Customer {
    people: [organizer, committee, jury, competitor],
    staff: [operator()],
    staff_only: ["/series", "/series/:series/organizers"],
    refused: refusals(series),
    leavers: [(holder_of(spare), revocation)],
  }
}

// To fill in a `boat`, the access test copies one from an earlier reply, and later repeats that
// request to get it again. Two replies can't be had twice: the list of tokens, which is in the
// order of their random ids, and a ruling, which ends its hearing. So the routes that name boats
// get a run without those, and every route is in at least one run.
test "each route keeps series and roles apart" with scenarios {
  set_time_limit(5m)
  left_out = each(
    [
      "PUT /series/:series/races/:number",
      "PUT /series/:series/protests/:number/draft",
      "PUT /series/:series/boats/:sail/ratings/:race",
      "POST /series/:series/protests/:number/withdraw",
      "POST /series/:series/races/:number/restore",
    ],
    [
      "GET /series/:series/tokens",
      "POST /series/:series/protests/:number/publish",
      "POST /series/:series/protests/:number/reopen",
    ],
  )

  access_test.run(with_server, set_up_series, left_out.map(routes => :untested(routes)))
}

test "only the series' own committee enters finishes, and only its own jury drafts" with scenarios {
  with_server(() => {
    (spring, fall) = (Regatta("Spring"), Regatta("Fall"))
    _ = spring.enter_race(1, "B")
    _ = spring.protest(1, "B")
    _ = spring.rate("B", 1, `{"factor":1}`)
    insiders = [spring.organizer, spring.committee, spring.jury, spring.competitor]
    outsiders = [fall.organizer, fall.committee, fall.jury, fall.competitor, operator()]
    clients = insiders[..] + outsiders

    expect clients.map(
      client => Regatta { ..spring, committee: client }.enter_race(1, "B").status()
    ) == [403, 200, 403, 403, 404, 404, 404, 404, 404]
    finishes = [timed("B", "15:00:00", laps: 2)]
    expect clients.map(
      client => Regatta { ..spring, committee: client }.time_race(1, "14:00:00", finishes).status()
    ) == [403, 200, 403, 403, 404, 404, 404, 404, 404]
    expect clients.map(client => Regatta { ..spring, jury: client }.draft(1, []).status())
      == [403, 403, 200, 403, 404, 404, 404, 404, 404]
  })
}

// Each series' path, with a new organizer who can read it.
fn auditors() -> List<(Text, TestClient)> {
  json.parse(operator().get("/series?limit=200").body).at("items").items().map(series => {
    path = "/series/{series.at("id").text()}"
    (path, holder_of(operator().post("{path}/organizers", `{"name":"Auditor"}`)))
  })
}

// Before the first edition, the standings are empty.
fn latest_edition(path: Str, auditor: TestClient) -> Text {
  history = auditor.get("{path}/history?limit=200")
  expect history.json_at("next") == "null"
  count = history.int_at("items.size")
  if count == 0 { "[]" } else { auditor.get("{path}/history/{count}").json_at("standings") }
}

fn with_audited_server(scene: fn()) {
  with_server(() => {
    scene()
    for (path, auditor) in auditors() {
      expect latest_edition(path, auditor) == auditor.get("{path}/standings").json_at("standings")
    }
  })
}

// This sends thousands of generated requests, and fails if one breaks a rule in state_rules.stet,
// causes a panic or gets a 500, or if a run ends with a history that's behind the standings.
test "no sequence of requests breaks a rule" (seed: request_search.Seed) with scenarios {
  set_time_limit(5m)
  request_search.run(with_audited_server, seed, set_up_series)
}

// The search would pass if it only ever got refusals. The set-up gives each series four editions
// for races and three rulings, so any more are the search's own. Half of the seeds publish nothing.
test "the search gets as far as scoring races and publishing rulings" with scenarios {
  set_time_limit(5m)
  var rescored = 0, published = 0
  for seed in 0..4 {
    request_search.run(
      scene => with_server(() => {
        scene()
        for (path, auditor) in auditors() {
          rescored += max(auditor.get("{path}/history?limit=200").body.count(`"race"`) - 4, 0)
          published += max(
            auditor.get("{path}/protests?limit=200").body.count("published_at") - 3,
            0,
          )
        }
      }),
      request_search.Seed(seed),
      set_up_series,
    )
  }

  expect rescored > 0 and published > 0
}
