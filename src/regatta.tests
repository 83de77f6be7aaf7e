// What the scenes share: a server, and a series with someone in each role.
import json
import server/scenarios { Reply, TestClient, as_user }
import ./main
import ./scoring/ranking { Standing }

const operator_token = "an-operators-token-for-tests"

pub fn with_server(scene: fn()) { with_server_on([], scene) }

// Each of these is the name of a file in the data folder, and its contents.
pub fn with_server_on(saved: [(Str, [u8])], scene: fn()) {
  paths = saved.map(((name, _)) => "data/{name}")
  scenarios.run(
    main.main,
    settings: ["OPERATOR_TOKENS=operator:{operator_token}"],
    files: List.filled_by(saved.size, at => (paths[at][..], saved[at].1)),
    scene,
  )
}

pub fn operator() -> TestClient {
  as_user("operator").with_header("authorization", "Bearer {operator_token}")
}

// The client who was issued a token in this reply.
pub fn holder_of(issued: Reply) -> TestClient {
  as_user(issued.text_at("name")).with_header("authorization", "Bearer {issued.text_at("token")}")
}

// As in "409 quota".
pub fn refusal(reply: Reply) -> Text { "{reply.status()} {reply.text_at("error")}" }

// A series with the boats A, B and C. The competitor sails A.
pub data Regatta {
  path: Text,
  organizer: TestClient,
  committee: TestClient,
  jury: TestClient,
  competitor: TestClient,
}

pub fn Regatta.new(name: Str) -> Regatta {
  path = "/series/{operator().post("/series", "\{\"name\":\"{name}\"}").text_at("id")}"
  organizer = holder_of(operator().post("{path}/organizers", "\{\"name\":\"{name} organizer\"}"))
  for sail in ["A", "B", "C"] {
    entry = json.object().put("name", "{name} {sail}").finish()
    expect organizer.put("{path}/boats/{sail}", entry).status() == 201
  }

  Regatta.staffed(name, path, organizer)
}

// The organizer issues a token for each of the other roles.
pub fn Regatta.staffed(name: Str, path: Str, take organizer: TestClient) -> Regatta {
  Regatta {
    path,
    organizer,
    committee: holder_of(organizer.post("{path}/tokens", official(name, "committee"))),
    jury: holder_of(organizer.post("{path}/tokens", official(name, "jury"))),
    competitor: holder_of(organizer.post("{path}/tokens", sailor(name, "A"))),
  }
}

// A, B and C, each with factor 1, have finished race 1 in that order, and timed race 2 too, a
// minute apart. The penalty T is 600 seconds.
pub fn after_two_races() -> Regatta {
  spring = Regatta("Spring")
  for sail in ["A", "B", "C"] { _ = spring.rate(sail, 1, `{"factor":1}`) }
  _ = spring.set_penalty("T", `{"seconds":600}`)
  _ = spring.enter_race(1, "A B C")
  expect spring.time_race(2, "14:00:00", a_minute_apart("A B C")).status() == 201
  spring
}

// What the jury gets from a route of the series, such as "races/1".
pub fn Regatta.read(self, route: Str) -> Reply { @jury.get("{@path}/{route}") }

pub fn Regatta.new_token(self, holder: Str) -> TestClient {
  holder_of(@organizer.post("{@path}/tokens", holder))
}

pub fn Regatta.rate(self, sail: Str, race: Int, rating: Str) -> Reply {
  @organizer.put("{@path}/boats/{sail}/ratings/{race}", rating)
}

// `value` is JSON, such as `{"points":2}`.
pub fn Regatta.set_penalty(self, code: Str, value: Str) -> Reply {
  @organizer.put("{@path}/penalties/{code}", "\{\"value\":{value}}")
}

// `order` is the boats as they finished, such as "B A C", and `dnc` is those listed as absent.
pub fn Regatta.enter_race(self, number: Int, order: Str, dnc: Str = "") -> Reply {
  var finishes = List<Text>()
  for index, sail in order.words().list() {
    finishes.push(json.object().put("boat", sail).put("place", index + 1).finish())
  }

  for sail in dnc.words() {
    finishes.push(json.object().put("boat", sail).put("status", "dnc").finish())
  }

  @enter_finishes(number, finishes)
}

// Sends a sheet that has no start. Each finish is JSON.
pub fn Regatta.enter_finishes(self, number: Int, finishes: [Text]) -> Reply {
  @committee.put("{@path}/races/{number}", "\{\"finishes\":[{finishes.join(",")}]}")
}

// `start` is a time of day, and each finish is JSON.
pub fn Regatta.time_race(self, number: Int, start: Str, finishes: [Text]) -> Reply {
  sheet = "\{\"start\":\"{on_race_day(start)}\",\"finishes\":[{finishes.join(",")}]}"
  @committee.put("{@path}/races/{number}", sheet)
}

// A finish for `time_race`, at a time of day such as "15:00:00".
pub fn timed(boat: Str, time: Str, laps: Int? = none) -> Text {
  finish = json.object().put("boat", boat).put("time", on_race_day(time))
  if laps is some(count) { finish.put("laps", count).finish() } else { finish.finish() }
}

// Finishes for `time_race`, in this order from 15:00.
pub fn a_minute_apart(order: Str) -> List<Text> {
  sails = order.words().list()
  List.filled_by(sails.size, at => timed(sails[at], "15:{at.zero_pad(2)}:00"))
}

fn on_race_day(time: Str) -> Text { "2027-05-01T{time}Z" }

pub fn Regatta.abandon(self, race: Int) -> Reply {
  @committee.post("{@path}/races/{race}/abandon", "")
}

pub fn Regatta.restore(self, race: Int) -> Reply {
  @committee.post("{@path}/races/{race}/restore", "")
}

// With no boat to be `against`, it's a request for redress.
pub fn Regatta.protest_as(self, filer: TestClient, race: Int, against: Str? = none) -> Reply {
  var body = json.object().put("race", race)
  if against is some(boat) { body = body.put("against", boat) }
  filer.post("{@path}/protests", body.put("description", "Rule 10").finish())
}

pub fn Regatta.protest(self, race: Int, against: Str) -> Reply {
  @protest_as(@competitor, race, against)
}

pub fn Regatta.protest_as_jury(self, race: Int, against: Str? = none) -> Reply {
  @protest_as(@jury, race, against)
}

pub fn Regatta.withdraw(self, protest: Int, client: TestClient) -> Reply {
  client.post("{@path}/protests/{protest}/withdraw", "")
}

// These four are the JSON of a decision. `nondiscardable` is left out unless it's given.
pub fn penalty(boat: Str, code: Str, nondiscardable: Bool? = none) -> Text {
  decision = json.object().put("type", "penalty").put("boat", boat).put("code", code)
  decision.put("nondiscardable", nondiscardable else return decision.finish()).finish()
}

pub fn disqualification(boat: Str, nondiscardable: Bool? = none) -> Text {
  decision = json.object().put("type", "disqualification").put("boat", boat)
  decision.put("nondiscardable", nondiscardable else return decision.finish()).finish()
}

pub fn redress(boat: Str) -> Text {
  json.object().put("type", "redress").put("boat", boat).finish()
}

pub fn allowance(boat: Str, seconds: Int) -> Text {
  json.object().put("type", "allowance").put("boat", boat).put("seconds", seconds).finish()
}

// Returns none unless the reply has a draft.
pub fn revision_in(reply: Reply) -> Text? {
  if reply.status() == 200 { reply.text_at("revision") } else { none }
}

// Replaces any draft that there is.
pub fn Regatta.draft(self, protest: Int, decisions: [Text]) -> Reply {
  path = "{@path}/protests/{protest}/draft"
  replaced = revision_in(@jury.get(path)).map(revision => ",\"revision\":\"{revision}\"") else ""
  listed = decisions.join(",")
  @jury.put(path, "\{\"reasons\":\"As the witness said\",\"decisions\":[{listed}]{replaced}}")
}

pub fn Regatta.preview(self, protest: Int) -> Reply { @read("protests/{protest}/preview") }

pub fn Regatta.publish(self, protest: Int, draft: Reply) -> Reply {
  approval = json.object().put("revision", draft.text_at("revision")).finish()
  @jury.post("{@path}/protests/{protest}/publish", approval)
}

pub fn Regatta.rule(self, protest: Int, decisions: [Text]) -> Reply {
  @publish(protest, @draft(protest, decisions))
}

pub fn Regatta.reopen(self, protest: Int) -> Reply {
  @jury.post("{@path}/protests/{protest}/reopen", `{"reason":"New evidence"}`)
}

// The standings that a competitor sees, as in "A 1.0, B 2.0".
pub fn Regatta.totals(self) -> Text { totals_in(@competitor.get("{@path}/standings")) }

pub fn totals_in(reply: Reply) -> Text {
  json.decode<List<Standing>>(reply.json_at("standings"))
    .map(row => "{row.boat} {row.total}")
    .join(", ")
}

// The results that a competitor sees. After each boat come whichever it has of its place, points,
// elapsed time, adjustment and corrected time.
pub fn Regatta.results(self, race: Int) -> Text {
  reply = json.parse(@competitor.get("{@path}/races/{race}/results").body)
  lines = reply.at("results").items().map(row => {
    place = row.at("place").opt_int().map(place => " {place}") else ""
    times = ["elapsed", "adjustment", "corrected"].filter_map(field => row.at(field).opt_int())
    "{row.at("boat").text()}{place} {row.at("points").json()}{times.map(time => " {time}").join("")}"
  })

  lines.join(", ")
}

pub fn official(name: Str, role: Str) -> Text {
  json.object().put("name", "{name} {role}").put("role", role).finish()
}

pub fn sailor(name: Str, boat: Str) -> Text {
  json.object()
    .put("name", "{name} helm of {boat}")
    .put("role", "competitor")
    .put("boat", boat)
    .finish()
}
