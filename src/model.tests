// A slow, plain scorer for four boats and four races, written from the words of SPEC.md and
// README.md. It calls nothing of the program's, and counts in tenths of a point.
import json
import server/scenarios
import ./regatta { Regatta, with_server }
import ./scoring/decisions { Decision }
import ./scoring/finishes { Finishes }
import ./scoring/scorebook { DiscardStep, Scorebook }
import ./scoring/terms { Points }

const sails: [Str] = ["A", "B", "C", "D"]
const no_place = 50

type Index = Int where 0 <= it <= 3  // of a boat or a race
type Slot = Int where 0 <= it <= 5   // of a protest, which is about the race `slot % 4`
type Tenths = Int where 1 <= it <= 30

// Boats that take equally long are in a dead heat.
type Sailing = took(Index) | retired | absent
type Kind = fixed_penalty | percent_penalty | disqualify | redress
data Call { boat: Index, kind: Kind, is_marked: Bool }
type Calls = List<Call> where it.size <= 4

type Step =
  | sail(Index, [Sailing; 4])
  | abandon(Index)
  | draft(Slot, Calls)
  | rule(Slot, Calls)
  | set_discards(Index)
  | set_penalty(Tenths)

type Steps = List<Step> where it.size <= 25

data Model {
  races: List<[Sailing; 4]?> = List.filled(4, none),
  rulings: Map<Int, Calls> = Map(),
  discards: Int = 0,
  penalty: Int = 10,
}

fn Model.calls(self, race: Int, boat: Int) -> List<Call> {
  var calls = List<Call>()
  for slot, ruling in @rulings {
    if slot % 4 == race { calls.append(ruling.filter(call => call.boat == boat)) }
  }

  calls
}

fn Model.has(self, race: Int, boat: Int, kind: Kind) -> Bool {
  @calls(race, boat).any(call => call.kind == kind)
}

fn Model.scored_races(self) -> List<Int> { [0, 1, 2, 3].filter(race => @races[race] is not none) }

fn Model.time(self, race: Int, boat: Int) -> Int? {
  :took(time) = (try @races[race])[boat] else return none
  if @has(race, boat, :disqualify) { none } else { time }
}

// The mean of the places in which the boat's time appears on the sorted list.
fn Model.placing(self, race: Int, boat: Int) -> Int {
  own = @time(race, boat) else return no_place
  var shared_places = List<Int>()
  for at, time in [0, 1, 2, 3].filter_map(other => @time(race, other)).sorted() {
    if time == own { shared_places.push(10 * (at + 1)) }
  }

  shared_places.sum() / shared_places.size
}

fn Model.is_redressed(self, race: Int, boat: Int) -> Bool {
  @has(race, boat, :redress) and not @has(race, boat, :disqualify)
}

fn Model.points(self, race: Int, boat: Int) -> Int {
  var points = @placing(race, boat)
  others = @scored_races().filter(other => not @is_redressed(other, boat))
  if @is_redressed(race, boat) and others.size > 0 {
    hundredths = 10 * others.sum(other => @points(other, boat)) / others.size
    points = (hundredths + 5) / 10
  }

  for call in @calls(race, boat) {
    if call.kind is :fixed_penalty { points += @penalty }
    if call.kind is :percent_penalty { points += 13 }  // 25% of 5 points, rounded
  }

  min(points, no_place)
}

fn Model.discarded(self, boat: Int) -> List<Int> {
  races = @scored_races()
  free = races.filter(
    race => not @calls(race, boat).any(call => call.is_marked and call.kind is not :redress)
  )
  allowed = if races.size > @discards { @discards } else { 0 }
  copy free.sorted_by(race => (-@points(race, boat), race)).first_items(Size(allowed))
}

fn Model.counted(self, boat: Int) -> List<Int> {
  discarded = @discarded(boat)
  @scored_races().filter(race => not discarded.has(race)).map(race => @points(race, boat)).sorted()
}

fn Model.beats(self, boat: Int, rival: Int) -> Bool {
  (mine, theirs) = (@counted(boat), @counted(rival))
  if mine.sum() != theirs.sum() { return mine.sum() < theirs.sum() }
  for at, points in mine {
    if points != theirs[at] { return points < theirs[at] }
  }

  for race in reverse @scored_races() {
    if @points(race, boat) != @points(race, rival) {
      return @points(race, boat) < @points(race, rival)
    }
  }

  false
}

fn decimal(tenths: Int) -> Text { "{tenths / 10}.{tenths % 10}" }

// A line for each boat, with its rank, its total, and each race's points and whether it's
// discarded.
fn Model.lines(self) -> List<Text> {
  if @scored_races().is_empty() { return [] }
  [0, 1, 2, 3]
    .map(boat => {
      rank = 1 + [0, 1, 2, 3].count(rival => @beats(rival, boat))
      scores = @scored_races().map(race => {
        "{race + 1}:{decimal(@points(race, boat))}:{@discarded(boat).has(race)}"
      })

      "{rank} {sails[boat]} {decimal(@counted(boat).sum())} {scores.join(" ")}"
    })
    .sorted()
}

fn lines_in(reply: scenarios.Reply) -> List<Text> {
  List.filled_by(Size(reply.int_at("standings.size")), at => {
    row = "standings.{at}"
    scores = List.filled_by(Size(reply.int_at("{row}.scores.size")), race => {
      ["race", "points", "discarded"]
        .map(field => reply.json_at("{row}.scores.{race}.{field}"))
        .join(":")
    })

    "{reply.int_at("{row}.rank")} {reply.text_at("{row}.boat")} {reply.json_at("{row}.total")} {scores.join(" ")}"
  })
}

fn sheet_json(sailings: [Sailing; 4]) -> Text {
  var finishes = List<Text>()
  for boat, sailing in sailings {
    finish = json.object().put("boat", sails[boat])
    finishes.push(match sailing {
      :took(time) => finish.put(
        "place",
        1 + sailings.count(other => other is :took(less) and less < time),
      ).finish()
      :retired => finish.put("status", "ret").finish()
      :absent => if boat == 0 { finish.put("status", "dnc").finish() } else { continue }
    })
  }

  "\{\"finishes\":[{finishes.join(",")}]}"
}

fn call_json(call: Call) -> Text {
  decision = json.object().put("boat", sails[call.boat])
  if call.kind is :redress { return decision.put("type", "redress").finish() }
  marked = decision.put("nondiscardable", call.is_marked)
  if call.kind is :disqualify { return marked.put("type", "disqualification").finish() }
  marked
    .put("type", "penalty")
    .put("code", if call.kind is :fixed_penalty { "FIX" } else { "PCT" })
    .finish()
}

// Takes the step both on the server and in the model.
fn Model.follow(edit self, step: Step, series: Regatta) {
  Regatta { path, organizer, committee, .. } = series
  reply = match step {
    :sail(race, sailings) => {
      @races[race] = sailings
      committee.put("{path}/races/{race + 1}", sheet_json(sailings))
    }
    :abandon(race) => {
      @races[race] = none
      committee.post("{path}/races/{race + 1}/abandon", "")
    }
    :draft(slot, calls) => series.draft(slot + 1, calls.map(call_json).join(","))
    :rule(slot, calls) => {
      if @rulings.has(slot) { expect series.reopen(slot + 1).status() == 200 }
      @rulings[slot] = calls
      draft = series.draft(slot + 1, calls.map(call_json).join(","))
      expect lines_in(series.jury.get("{path}/protests/{slot + 1}/preview")) == @lines()
      series.publish(slot + 1, draft)
    }
    :set_discards(count) => {
      @discards = count
      organizer.patch(path, "\{\"discards\":[\{\"races\":{count + 1},\"count\":{count}}]}")
    }
    :set_penalty(tenths) => {
      @penalty = tenths
      organizer.put("{path}/penalties/FIX", "\{\"value\":\{\"points\":{decimal(tenths)}}}")
    }
  }

  expect reply.status() is 200 | 201
}

// Each run begins with every race sailed and several rulings, so that they often overlap.
test "the standings, previews and history agree with the model" (
  first: [[Sailing; 4]; 4],
  first_rulings: [[Call; 3]; 5],
  discards: Index,
  steps: Steps,
) with scenarios {
  set_time_limit(120s)
  with_server(() => {
    series = Regatta("Spring")
    Regatta { path, organizer, competitor, .. } = series
    _ = organizer.put("{path}/boats/D", `{"name":"Dunlin"}`)
    _ = organizer.put("{path}/penalties/PCT", `{"value":{"percent":25}}`)
    var model = Model {}, opening: List<Step> = [:set_penalty(10), :set_discards(discards)]
    for race, sailings in first { opening.push(:sail(race, sailings)) }
    racing_steps = opening.size
    for slot, calls in first_rulings { opening.push(:rule(slot, copy calls[..])) }

    var editions: List<List<Text>> = [[]]
    for at, step in opening + steps {
      if at == racing_steps {
        for slot in 0..=5 { _ = series.protest(slot % 4 + 1, "B") }
      }

      model.follow(step, series)
      expected = model.lines()
      expect lines_in(competitor.get("{path}/standings")) == expected
      if editions.last() != expected { editions.push(expected) }
    }

    // The server also has an edition for a change that these lines don't show, such as a status.
    var saved: List<List<Text>> = [[]]
    for edition in 1..=competitor.get("{path}/history").int_at("items.size") {
      saved.push(lines_in(competitor.get("{path}/history/{edition}")))
    }

    saved.dedup()
    expect saved == editions
  })
}

// This needs no server, so it tries far more cases.
test "a scorebook agrees with the model" (
  races: [[Sailing; 4]; 4],
  rulings: [[Call; 2]; 6],
  discards: Index,
  penalty: Tenths,
) {
  var model = Model { discards, penalty }
  var book = Scorebook {
    boats: ["A", "B", "C", "D"],
    races: [],
    discards: [DiscardStep { races: 4, count: discards }],
  }

  book.penalties["FIX"] = :points(Points.units(penalty))
  book.penalties["PCT"] = :percent(25)
  for race, sailings in races {
    model.races[race] = sailings
    book.races.push((race + 1, json.parse(sheet_json(sailings)).at("finishes").decode<Finishes>()))
  }

  for slot, calls in rulings {
    model.rulings[slot] = copy calls[..]
    for call in calls {
      book.decisions.push((slot % 4 + 1, json.decode<Decision>(call_json(call))))
    }
  }

  lines = book.standings().map(row => {
    scores = row.scores.map(score => "{score.race}:{score.points}:{score.discarded}")
    "{row.rank} {row.boat} {row.total} {scores.join(" ")}"
  })

  expect lines == model.lines()
}
