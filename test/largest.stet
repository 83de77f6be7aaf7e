// Runs the largest series through the built server, and kills it to see that all of it was saved.
// PROGRAM is the server, and URL is where it will listen.
import exec
import json
import settings
import tasks
import web

const operator_token = "an-operators-token-for-tests"
const penalty = "LONGEST-PENALTY-CODE"
const boats = 500
const races = 100
const protests_by_jury = 2_000
const readers = 16

// The timed series takes over a minute, so slow/largest_timed.stet runs that one.
pub type Kind = by_places | timed

fn start() -> exec.Child {
  program = settings.program("PROGRAM") else panic("PROGRAM isn't set")
  options = exec.Start {
    output: :pipe,
    error: :inherit,
    env: [
      exec.Variable { name: "OPERATOR_TOKENS", value: "operator:{operator_token}" },
      exec.Variable { name: "STET_MEMORY", value: "1G" },
    ],
    overrides: exec.any_environment(),
  }

  :started(server) = exec.start(program, options) else panic("the server didn't start")
  if Exec.stream(server, :output)?.next() is none { panic("the server didn't start") }
  server
}

fn signed_in(token: Str) -> web.Client {
  url = settings.url("URL") else panic("URL isn't set")
  web.Client { site: web.site(url), auth: web.bearer_from_secret(copy token, url) }
}

// This fails unless the status is 2xx.
fn send(client: web.Client, method: Str, path: Url, body: Str) -> json.Doc {
  json.parse(
    client.request(path, web.Request { method, body: :bytes("application/json", body) }).body
  )
}

fn sail(boat: Int) -> Text { "LONGEST-SAIL-NO-{(boat % boats).zero_pad(4)}" }

fn sheet(race: Int) -> Text {
  finishes = List.filled_by(
    boats,
    at => json.object().put("boat", sail(at + race)).put("place", at + 1).finish(),
  )
  "\{\"finishes\":[{finishes.join(",")}]}"
}

fn timed_sheet(race: Int) -> Text {
  start = "2027-05-01T14:00:00.000+01:00"
  finishes = List.filled_by(boats, at => {
    time = "2027-05-31T13:{(at / 60).zero_pad(2)}:{(at % 60).zero_pad(2)}.000+01:00"
    finish = json.object().put("boat", sail(at + race)).put("status", "finished")
    finish.put("start", start).put("time", time).put("laps", at % 99 + 1).finish()
  })

  "\{\"start\":\"{start}\",\"finishes\":[{finishes.join(",")}]}"
}

fn rate(organizer: web.Client, id: Str, boat: Int, race: Int) {
  rating = json.object().put("yardstick", 100 + 19 * boat + race).finish()
  _ = send(organizer, "PUT", "/series/{id}/boats/{sail(boat)}/ratings/{race}", rating)
}

// A race's rulings all give redress to the same boats, so that none has a time penalty too.
fn findings(protest: Int, race: Int, kind: Kind) -> Text {
  decisions = List.filled_by(boats, boat => {
    decision = json.object().put("boat", sail(boat))
    if (boat + 2 * race) % 100 is 1..=9 { return decision.put("type", "redress").finish() }
    match (boat + protest) % 100 {
      0 => decision.put("type", "disqualification").put("nondiscardable", true).finish()
      10..=29 if kind is :timed => decision.put("type", "allowance").put("seconds", 86_400).finish()
      else =>
        decision.put("type", "penalty").put("code", penalty).put("nondiscardable", false).finish()
    }
  })

  "\{\"reasons\":\"{"⛵".repeat(4_000)}\",\"decisions\":[{decisions.join(",")}]}"
}

// Files a protest and rules on every boat. Returns false if the ruling is refused.
fn rule(jury: web.Client, id: Str, protest: Int, race: Int, kind: Kind) -> Bool {
  filing = json.object().put("race", race).put("description", "A squall").finish()
  _ = send(jury, "POST", "/series/{id}/protests", filing)
  draft = send(jury, "PUT", "/series/{id}/protests/{protest}/draft", findings(protest, race, kind))
  approval = json.object().put("revision", draft.at("revision").text()).finish()
  request = web.Request { method: "POST", body: :bytes("application/json", approval) }
  match jury.send("/series/{id}/protests/{protest}/publish", request).status() {
    some(200) => true
    some(409) => false
    else => panic("a ruling was neither published nor refused")
  }
}

// Files a protest and withdraws it. Returns the protest's number.
fn withdraw(jury: web.Client, id: Str) -> Int {
  filing = json.object().put("race", races).put("description", "⛵".repeat(4_000)).finish()
  protest = send(jury, "POST", "/series/{id}/protests", filing).at("number").int()
  _ = send(jury, "POST", "/series/{id}/protests/{protest}/withdraw", "")
  protest
}

// The first two steps each add an edition. The correction sends the same sheet, and so adds none.
fn restore_and_correct(committee: web.Client, id: Str, race: Int, finishes: Str) {
  _ = send(committee, "POST", "/series/{id}/races/{race}/abandon", "")
  _ = send(committee, "POST", "/series/{id}/races/{race}/restore", "")
  _ = send(committee, "PUT", "/series/{id}/races/{race}", finishes)
}

fn read_at_once(client: web.Client, path: Url) -> List<u8> {
  alone = client.get(path).body
  together = tasks.map_index(readers, _ => client.get(path).body)
  if together.any(body => body != alone) { panic("readers got different replies") }
  alone
}

pub fn run_series(kind: Kind) {
  var server = start()
  operator = signed_in(operator_token)
  id = send(operator, "POST", "/series", `{"name":"Worlds"}`).at("id").text()
  organizer = signed_in(
    send(operator, "POST", "/series/{id}/organizers", `{"name":"Olga"}`).at("token").text()
  )
  [committee, jury] = ["committee", "jury"].map(role => {
    holder = json.object().put("name", role).put("role", role).finish()
    signed_in(send(organizer, "POST", "/series/{id}/tokens", holder).at("token").text())
  }) else panic("there are two roles")

  _ = send(organizer, "PATCH", "/series/{id}", `{"discards":[{"races":100,"count":99}]}`)
  value = if kind is :timed { `{"value":{"seconds":86400}}` } else { `{"value":{"points":0.1}}` }
  _ = send(organizer, "PUT", "/series/{id}/penalties/{penalty}", value)
  for boat in 0..boats {
    _ = send(organizer, "PUT", "/series/{id}/boats/{sail(boat)}", `{"name":"Tern"}`)
    if kind is :timed {
      for race in 1..=races { rate(organizer, id, boat, race) }
    }
  }

  // Every boat gets two decisions in every race, and then as many more as the server takes.
  var rulings = 0
  for race in 1..=races {
    finishes = if kind is :timed { timed_sheet(race) } else { sheet(race) }
    _ = send(committee, "PUT", "/series/{id}/races/{race}", finishes)
    if race == races { restore_and_correct(committee, id, race, finishes) }
    for _ in 0..2 {
      rulings += 1
      if not rule(jury, id, rulings, race, kind) { panic("ruling {rulings} was refused") }
    }
  }

  while rulings < protests_by_jury and rule(jury, id, rulings + 1, rulings % races + 1, kind) {
    rulings += 1
  }

  // This moves the boat in its last race, and so adds an edition.
  if kind is :timed {
    _ = send(organizer, "PUT", "/series/{id}/boats/{sail(50)}/ratings/{races}", `{"factor":9.999}`)
  }

  _ = jury.get("/series/{id}/boats")
  _ = jury.get("/series/{id}/races")
  _ = jury.get("/series/{id}/protests?limit=200")

  // A draft reads back with its revision, so sending that replaces it.
  draft = send(jury, "PUT", "/series/{id}/protests/1/draft", findings(2, 1, kind))
  _ = send(jury, "PUT", "/series/{id}/protests/1/draft", draft.root().json())
  _ = jury.get("/series/{id}/protests/1/preview")
  standings = read_at_once(jury, "/series/{id}/standings")
  results = read_at_once(jury, "/series/{id}/races/{races}/results")
  withdrawn = withdraw(jury, id)

  _ = exec.stop(server, :kill, 0s)
  server = start()
  if jury.get("/series/{id}/standings").body != standings { panic("the standings have changed") }
  if jury.get("/series/{id}/races/{races}/results").body != results {
    panic("the results have changed")
  }

  if json.parse(jury.get("/series/{id}/protests/{withdrawn}").body).at("status").text()
      != "withdrawn" {
    panic("the withdrawal was lost")
  }

  editions = races + 2 + rulings + if kind is :timed { 1 } else { 0 }
  edition = json.parse(jury.get("/series/{id}/history/{editions}").body)
  if edition.at("standings").json() != json.parse(standings).at("standings").json() {
    panic("the last edition isn't the standings")
  }

  if exec.stop(server, :term, 10s) is not :exited(0) { panic("the server didn't stop cleanly") }
}

fn main() { run_series(:by_places) }
