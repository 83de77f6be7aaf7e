// A slow, plain scorer for up to six boats and four races, written from the words of SPEC.md and
// README.md. It calls nothing of the program's, and counts in tenths of a point.
import json
import server/scenarios
import ./regatta { Regatta, penalty, refusal, with_server }
import ./scoring/decisions { Decision }
import ./scoring/finishes as sheets
import ./scoring/ratings { Rating, RatingFrom }
import ./scoring/scorebook { DiscardStep, Scorebook }
import ./scoring/terms { Points, Sail }

const sails: [Str] = ["A", "B", "C", "D", "E", "F"]

type Index = Int where 0 <= it <= 3  // of a race, or a time
type Boat = Int where 0 <= it <= 5
type Slot = Int where 0 <= it <= 5  // of a protest, which is about the race `slot % 4`
type Tenths = Int where 1 <= it <= 30
type Percent = Int where 1 <= it <= 100
type Seconds = Int where 1 <= it <= 3
type Laps = Int where 1 <= it <= 3

// Boats take 10 to 13 seconds, so these often give a half, or a dead heat. A factor is
// `over/under`.
table Handicap | body: Str            | over: Int | under: Int {
  scratch      | `{"factor":1}`       | 1         | 1
  slow         | `{"factor":0.95}`    | 95        | 100
  fast         | `{"factor":1.05}`    | 105       | 100
  dinghy       | `{"yardstick":1100}` | 1_000     | 1_100
  skiff        | `{"yardstick":800}`  | 1_000     | 800
}

// Boats that take equally long are in a dead heat.
type Sailing = took(Index) | retired | absent
type Sheet = [Sailing; 6]

// What a timed sheet has besides. A boat that starts late has its own start, 5 seconds after the
// rest.
data Clock { laps: [Laps; 6]?, starts_late: [Bool; 6] }

// A short allowance is 1 second, and a long one is 12, which can be more than the boat's whole
// time.
type Kind =
  | fixed_penalty
  | percent_penalty
  | disqualify
  | redress
  | time_penalty
  | short_allowance
  | long_allowance

data Call { boat: Boat, kind: Kind, is_marked: Bool }
type Calls = List<Call> where it.size <= 4

// Once more than `after` races are scored, a boat discards `count` of them.
data Discard { after: Index, count: Index } where count <= after
type Discards = List<Discard> where it.size <= 4

type Step =
  | enter(Boat)
  | remove(Boat)
  | rate(Boat, Index, Handicap)
  | sail(Index, Sheet)
  | time(Index, Sheet, Clock)
  | abandon(Index)
  | restore(Index)
  | draft(Slot, Calls)
  | rule(Slot, Calls)
  | withdraw(Slot)
  | set_discards(Discards)
  | set_penalty(Tenths)
  | set_percent(Percent)
  | set_seconds(Seconds)

type Steps = List<Step> where it.size <= 30

data Model {
  fleet: List<Boat> = [0, 1, 2],
  races: List<Sheet?> = List.filled(4, none),
  clocks: List<Clock?> = List.filled(4, none),
  ratings: Map<(Int, Int), Handicap> = Map(),  // by boat, and the race that it's from
  abandoned: Set<Int> = Set(),
  rulings: Map<Int, Calls> = Map(),
  decided: Set<Int> = Set(),
  withdrawn: Set<Int> = Set(),
  ever_ruled_on: Set<Int> = Set(),
  discards: Discards = [],
  penalty: Int = 10,
  percent: Int = 25,
  seconds: Int = 2,
}

fn Call.is_allowance(self) -> Bool { @kind is :short_allowance | :long_allowance }
fn Call.needs_times(self) -> Bool { @kind is :time_penalty or @is_allowance() }

fn Call.is_nondiscardable(self) -> Bool {
  @is_marked and @kind is not :redress and not @is_allowance()
}

fn Model.no_place(self) -> Int { 10 * (@fleet.size + 1) }

// A has a token, and B is protested.
fn Model.is_named(self, boat: Boat) -> Bool {
  boat <= 1
    or @ever_ruled_on.has(boat)
    or @races.any(race => race is some(sheet) and sheet[boat] is not :absent)
}

// These two fit what was generated to the boats that are entered.
fn Model.fleet_sheet(self, take sheet: Sheet) -> Sheet {
  for boat in 0..=5 {
    if not @fleet.has(boat) { sheet[boat] = :absent }
  }

  sheet
}

fn Model.fleet_calls(self, calls: [Call]) -> Calls {
  calls.map(call => Call { ..call, boat: @fleet[call.boat % @fleet.size] })
}

fn Model.calls(self, race: Int, boat: Int) -> List<Call> {
  var calls = List<Call>()
  for slot, ruling in @rulings {
    if slot % 4 == race { calls.append(ruling.filter(call => call.boat == boat)) }
  }

  calls
}

fn Model.has(self, race: Int, boat: Int, kind: Kind) -> Bool {
  @calls(race, boat).any(call => call.kind == kind)
}

// The boats to which this ruling gives redress or a time penalty, and that would then have both.
fn Model.clashes(self, slot: Slot, calls: Calls) -> List<Boat> {
  var after = copy self
  after.rulings[slot] = calls
  calls
    .filter(call => call.kind is :redress | :time_penalty)
    .map(call => call.boat)
    .filter(
      boat => after.has(slot % 4, boat, :redress) and after.has(slot % 4, boat, :time_penalty)
    )
}

fn Model.scored_races(self) -> List<Int> {
  [0, 1, 2, 3].filter(race => @races[race] is not none and not @abandoned.has(race))
}

fn Model.rating(self, race: Int, boat: Int) -> Handicap? {
  for from in reverse 0..=race {
    if @ratings.get((boat, from)) is some(rating) { return rating }
  }

  none
}

fn Model.elapsed(self, race: Int, boat: Int) -> Int? {
  :took(time) = (try @races[race])[boat] else return none
  10 + time
}

fn Model.adjustment(self, race: Int, boat: Int) -> Int {
  @calls(race, boat).sum(call => match call.kind {
    :time_penalty => @seconds
    :short_allowance => -1
    :long_allowance => -12
    else => 0
  })
}

fn Model.corrected(self, race: Int, boat: Int) -> Int? {
  clock = try @clocks[race]
  seconds = max((try @elapsed(race, boat)) + @adjustment(race, boat), 1)
  rating = @rating(race, boat) else panic("a time needs a rating")
  var over = seconds * rating.over, under = rating.under
  if clock.laps is some(laps) {
    finishers = @fleet.filter(other => @elapsed(race, other) is not none)
    over *= finishers.map(other => laps[other]).max() else panic("this boat finished")
    under *= laps[boat]
  }

  over / under + if 2 * (over % under) >= under { 1 } else { 0 }
}

fn Model.time(self, race: Int, boat: Int) -> Int? {
  if @has(race, boat, :disqualify) { return none }
  if @clocks[race] is none { @elapsed(race, boat) } else { @corrected(race, boat) }
}

fn Model.place(self, race: Int, boat: Int) -> Int? {
  own = try @time(race, boat)
  1 + try @fleet.filter_map(other => @time(race, other)).sorted().find(own)
}

// The mean of the places in which the boat's time appears on the sorted list.
fn Model.placing(self, race: Int, boat: Int) -> Int {
  own = @time(race, boat) else return @no_place()
  var shared_places = List<Int>()
  for at, time in @fleet.filter_map(other => @time(race, other)).sorted() {
    if time == own { shared_places.push(10 * (at + 1)) }
  }

  shared_places.sum() / shared_places.size
}

fn Model.is_redressed(self, race: Int, boat: Int) -> Bool {
  @has(race, boat, :redress) and not @has(race, boat, :disqualify)
}

fn Model.points(self, race: Int, boat: Int) -> Int {
  var points = @placing(race, boat)
  others = @scored_races().filter(other => not @is_redressed(other, boat))
  if @is_redressed(race, boat) and others.size > 0 {
    hundredths = 10 * others.sum(other => @points(other, boat)) / others.size
    points = (hundredths + 5) / 10
  }

  for call in @calls(race, boat) {
    if call.kind is :fixed_penalty { points += @penalty }
    if call.kind is :percent_penalty { points += (@percent * @no_place() + 50) / 100 }
  }

  min(points, @no_place())
}

fn Model.discarded(self, boat: Int) -> List<Int> {
  races = @scored_races()
  free = races.filter(race => not @calls(race, boat).any(call => call.is_nondiscardable()))
  allowed = @discards.filter(step => races.size > step.after).map(step => step.count).max() else 0
  copy free.sorted_by(race => (-@points(race, boat), race)).first_items(Size(allowed))
}

fn Model.counted(self, boat: Int) -> List<Int> {
  discarded = @discarded(boat)
  @scored_races().filter(race => not discarded.has(race)).map(race => @points(race, boat)).sorted()
}

fn Model.beats(self, boat: Int, rival: Int) -> Bool {
  (mine, theirs) = (@counted(boat), @counted(rival))
  if mine.sum() != theirs.sum() { return mine.sum() < theirs.sum() }
  for at, points in mine {
    if points != theirs[at] { return points < theirs[at] }
  }

  for race in reverse @scored_races() {
    if @points(race, boat) != @points(race, rival) {
      return @points(race, boat) < @points(race, rival)
    }
  }

  false
}

fn decimal(tenths: Int) -> Text { "{tenths / 10}.{tenths % 10}" }

// A line for each boat, with its rank, its total, and each race's points and whether it's
// discarded.
fn Model.lines(self) -> List<Text> {
  if @scored_races().is_empty() { return [] }
  @fleet
    .map(boat => {
      rank = 1 + @fleet.count(rival => @beats(rival, boat))
      scores = @scored_races().map(race => {
        "{race + 1}:{decimal(@points(race, boat))}:{@discarded(boat).has(race)}"
      })

      "{rank} {sails[boat]} {decimal(@counted(boat).sum())} {scores.join(" ")}"
    })
    .sorted()
}

// In the form of `Regatta.results`.
fn Model.results(self, race: Int) -> Text {
  rows = @fleet.sorted_by(boat => (@place(race, boat) else 99, boat)).map(boat => {
    place = @place(race, boat).map(place => " {place}") else ""
    row = "{sails[boat]}{place} {decimal(@points(race, boat))}"
    corrected = @corrected(race, boat) else return row
    elapsed = @elapsed(race, boat) else panic("it has a time")
    "{row} {elapsed} {@adjustment(race, boat)} {corrected}"
  })

  rows.join(", ")
}

fn lines_in(reply: scenarios.Reply) -> List<Text> {
  List.filled_by(Size(reply.int_at("standings.size")), at => {
    row = "standings.{at}"
    scores = List.filled_by(Size(reply.int_at("{row}.scores.size")), race => {
      ["race", "points", "discarded"]
        .map(field => reply.json_at("{row}.scores.{race}.{field}"))
        .join(":")
    })

    "{reply.int_at("{row}.rank")} {reply.text_at("{row}.boat")} {reply.json_at("{row}.total")} {scores.join(" ")}"
  })
}

fn after_the_gun(seconds: Int) -> Text { "2027-05-01T14:00:{seconds.zero_pad(2)}Z" }

fn timed_json(boat: Int, time: Index, clock: Clock) -> Text {
  start = if clock.starts_late[boat] { 5 } else { 0 }
  var finish = json.object().put("boat", sails[boat]).put("time", after_the_gun(start + 10 + time))
  if start > 0 { finish = finish.put("start", after_the_gun(start)) }
  if clock.laps is some(laps) { finish = finish.put("laps", laps[boat]) }
  finish.finish()
}

// A sheet can't be empty, so A is on every one.
fn is_listed(sailings: Sheet, boat: Int) -> Bool { boat == 0 or sailings[boat] is not :absent }

fn sheet_json(sailings: Sheet, timing: Clock?) -> Text {
  var finishes = List<Text>()
  for boat, sailing in sailings {
    if not is_listed(sailings, boat) { continue }
    finish = json.object().put("boat", sails[boat])
    finishes.push(match sailing {
      :took(time) if timing is some(clock) => timed_json(boat, time, clock)
      :took(time) => finish.put(
        "place",
        1 + sailings.count(other => other is :took(less) and less < time),
      ).finish()
      :retired => finish.put("status", "ret").finish()
      :absent => finish.put("status", "dnc").finish()
    })
  }

  start = if timing is none { "" } else { "\"start\":\"{after_the_gun(0)}\"," }
  "\{{start}\"finishes\":[{finishes.join(",")}]}"
}

fn call_json(call: Call) -> Text {
  boat = sails[call.boat]
  match call.kind {
    :fixed_penalty => regatta.penalty(boat, "FIX", call.is_marked)
    :percent_penalty => regatta.penalty(boat, "PCT", call.is_marked)
    :time_penalty => regatta.penalty(boat, "SEC", call.is_marked)
    :disqualify => regatta.disqualification(boat, call.is_marked)
    :redress => regatta.redress(boat)
    :short_allowance => regatta.allowance(boat, 1)
    :long_allowance => regatta.allowance(boat, 12)
  }
}

fn discards_json(discards: [Discard]) -> Text {
  steps = discards.map(
    step => json.object().put("races", step.after + 1).put("count", step.count).finish()
  )
  "\{\"discards\":[{steps.join(",")}]}"
}

fn expect_accepted(reply: scenarios.Reply) { expect reply.status() is 200 | 201 }

fn Model.sail(edit self, race: Index, sailings: Sheet, clock: Clock?, series: Regatta) {
  var sheet = @fleet_sheet(sailings)
  reply = series.committee.put("{series.path}/races/{race + 1}", sheet_json(sheet, clock))
  if @abandoned.has(race) {
    expect refusal(reply) == "409 race_abandoned"
    return
  }

  if clock is none and @fleet.any(boat => @calls(race, boat).any(call => call.needs_times())) {
    expect refusal(reply) == "409 not_timed"
    return
  }

  is_unrated = @fleet.any(boat => sheet[boat] is :took(_) and @rating(race, boat) is none)
  if clock is not none and is_unrated {
    expect refusal(reply) == "409 no_rating"
    return
  }

  // The committee then lists those boats with a status, and tries again.
  left_out = @fleet.filter(boat => @elapsed(race, boat) is not none and not is_listed(sheet, boat))
  if not left_out.is_empty() {
    expect refusal(reply) == "409 boat_left_out"
    expect left_out.any(boat => reply.contains("Boat {sails[boat]} "))
    for boat in left_out { sheet[boat] = :retired }
    return @sail(race, sheet, clock, series)
  }

  expect_accepted(reply)
  @races[race] = sheet
  @clocks[race] = clock
}

fn Model.enter(edit self, boat: Boat, series: Regatta) {
  expect_accepted(series.organizer.put("{series.path}/boats/{sails[boat]}", `{"name":"Dunlin"}`))
  _ = @fleet.push_unique(boat)
}

fn Model.remove(edit self, boat: Boat, series: Regatta) {
  expected = if not @fleet.has(boat) { 404 } else if @is_named(boat) { 409 } else { 204 }
  expect series.organizer.delete("{series.path}/boats/{sails[boat]}").status() == expected
  if expected == 204 {
    @fleet.retain(other => other != boat)
    @ratings.retain((key, _) => key.0 != boat)
  }
}

fn Model.rate(edit self, generated: Boat, race: Index, rating: Handicap, series: Regatta) {
  boat = @fleet[generated % @fleet.size]
  expect_accepted(series.rate(sails[boat], race + 1, rating.body))
  @ratings[(boat, race)] = rating
}

fn Model.abandon(edit self, race: Index, series: Regatta) {
  reply = series.abandon(race + 1)
  if @fleet.any(boat => @calls(race, boat).any(call => call.is_nondiscardable())) {
    expect refusal(reply) == "409 must_count"
    return
  }

  expect_accepted(reply)
  @abandoned.add(race)
}

fn Model.restore(edit self, race: Index, series: Regatta) {
  reply = series.restore(race + 1)
  if not @abandoned.swap_remove(race) {
    expect refusal(reply) == "409 not_abandoned"
    return
  }

  expect_accepted(reply)
}

fn expect_closed_by_withdrawal(slot: Slot, series: Regatta) {
  expect refusal(series.draft(slot + 1, [])) == "409 withdrawn"
  expect refusal(series.reopen(slot + 1)) == "409 withdrawn"
}

// If the race has no times, the server has to refuse any time decisions. Returns the other calls.
fn Model.drop_untimed(self, slot: Slot, calls: Calls, series: Regatta) -> Calls {
  if @clocks[slot % 4] is not none or not calls.any(call => call.needs_times()) { return calls }
  expect refusal(series.rule(slot + 1, calls.map(call_json))) == "409 not_timed"
  calls.filter(call => not call.needs_times())
}

// The server has to refuse redress and a time penalty that clash. Returns the other calls.
fn Model.drop_clashing(self, slot: Slot, calls: Calls, series: Regatta) -> Calls {
  clashes = @clashes(slot, calls)
  if clashes.is_empty() { return calls }

  _ = series.draft(slot + 1, calls.map(call_json))
  refused = series.preview(slot + 1)
  expect refusal(refused) == "409 redress_and_time"
  expect clashes.any(boat => refused.contains("Boat {sails[boat]} "))
  calls.filter(call => not (clashes.has(call.boat) and call.kind is :redress | :time_penalty))
}

fn Model.publish(edit self, slot: Slot, calls: Calls, series: Regatta) {
  draft = series.draft(slot + 1, calls.map(call_json))
  if @abandoned.has(slot % 4) and calls.any(call => call.is_nondiscardable()) {
    expect refusal(series.publish(slot + 1, draft)) == "409 race_abandoned"
    return
  }

  @decided.add(slot)
  @rulings[slot] = calls
  for call in calls { @ever_ruled_on.add(call.boat) }
  expect lines_in(series.preview(slot + 1)) == @lines()
  expect_accepted(series.publish(slot + 1, draft))
}

// The jury reopens the hearing if it has to, and gives up the calls that it can't make.
fn Model.rule(edit self, slot: Slot, generated: Calls, series: Regatta) {
  if @decided.swap_remove(slot) { expect series.reopen(slot + 1).status() == 200 }
  var calls = @fleet_calls(generated)
  calls = @drop_untimed(slot, calls, series)
  calls = @drop_clashing(slot, calls, series)
  @publish(slot, calls, series)
}

fn Model.withdraw(edit self, slot: Slot, series: Regatta) {
  reply = series.withdraw(slot + 1, series.competitor)
  if @withdrawn.has(slot) {
    expect refusal(reply) == "409 withdrawn"
  } else if @rulings.has(slot) {
    expect refusal(reply) == "409 already_heard"
  } else {
    expect_accepted(reply)
    @withdrawn.add(slot)
  }
}

// Takes the step both on the server and in the model.
fn Model.follow(edit self, step: Step, series: Regatta) {
  match step {
    :enter(boat) => @enter(boat, series)
    :remove(boat) => @remove(boat, series)
    :rate(boat, race, rating) => @rate(boat, race, rating, series)
    :sail(race, sailings) => @sail(race, sailings, none, series)
    :time(race, sailings, clock) => @sail(race, sailings, clock, series)
    :abandon(race) => @abandon(race, series)
    :restore(race) => @restore(race, series)
    :draft(slot, _) | :rule(slot, _) if @withdrawn.has(slot) =>
      expect_closed_by_withdrawal(slot, series)
    :draft(slot, calls) =>
      expect_accepted(series.draft(slot + 1, @fleet_calls(calls).map(call_json)))
    :rule(slot, calls) => @rule(slot, calls, series)
    :withdraw(slot) => @withdraw(slot, series)
    :set_discards(discards) => {
      expect_accepted(series.organizer.patch(series.path, discards_json(discards)))
      @discards = discards
    }
    :set_penalty(tenths) => {
      expect_accepted(series.set_penalty("FIX", "\{\"points\":{decimal(tenths)}}"))
      @penalty = tenths
    }
    :set_percent(percent) => {
      expect_accepted(series.set_penalty("PCT", "\{\"percent\":{percent}}"))
      @percent = percent
    }
    :set_seconds(seconds) => {
      expect_accepted(series.set_penalty("SEC", "\{\"seconds\":{seconds}}"))
      @seconds = seconds
    }
  }
}

// Boats A to D sail the `first` races, and each protest is filed. The server and the model then
// take the steps, and are compared after each one. Returns the model as it ends up.
fn compare(first: [Sheet; 4], steps: [Step]) -> Model {
  series = Regatta("Spring")
  Regatta { path, competitor, .. } = series
  var model = Model {}
  var opening: List<Step> = [:enter(3), :set_penalty(10), :set_percent(25), :set_seconds(2)]
  for race, sailings in first { opening.push(:sail(race, sailings)) }

  var editions: List<List<Text>> = [[]]
  for at, step in opening + steps {
    if at == opening.size {
      for slot in 0..=5 { _ = series.protest(slot % 4 + 1, "B") }
    }

    model.follow(step, series)
    expected = model.lines()
    expect lines_in(competitor.get("{path}/standings")) == expected
    for race in model.scored_races() { expect series.results(race + 1) == model.results(race) }
    if editions.last() != expected { editions.push(expected) }
  }

  // The server also has an edition for a change that these lines don't show, such as a status.
  var saved: List<List<Text>> = [[]]
  for edition in 1..=competitor.get("{path}/history").int_at("items.size") {
    saved.push(lines_in(competitor.get("{path}/history/{edition}")))
  }

  saved.dedup()
  expect saved == editions
  model
}

// Each run begins by timing some of the races, and with several rulings, so that they often
// overlap. Then E is entered late, and is taken out again at the end, unless something has named
// it.
test "the standings, results, previews and history agree with the model" (
  first: [Sheet; 4],
  first_ratings: [Handicap; 4],
  clocks: [Clock?; 4],
  first_rulings: [[Call; 4]; 5],
  discards: [Discard; 2],
  steps: Steps,
) with scenarios {
  set_time_limit(120s)
  var opening: List<Step> = [:set_discards(copy discards[..])]
  for boat, rating in first_ratings { opening.push(:rate(boat, 0, rating)) }
  for race, timing in clocks {
    if timing is some(clock) { opening.push(:time(race, first[race], clock)) }
  }

  for slot, calls in first_rulings { opening.push(:rule(slot, copy calls[..])) }
  opening.push(:enter(4))
  with_server(() => _ = compare(first, opening + steps + [Step.remove(4)]))
}

// Generated steps seldom remove a boat that has sailed, since every sheet has to drop it first.
test "a change of fleet moves percentages, averages and discards as it does in the model"
    with scenarios {
  all: Sheet = [:took(0), :took(1), :took(1), :took(3), :took(2), :retired]
  without_d: Sheet = [:retired, :took(1), :took(0), :absent, :took(2), :absent]
  with_server(() => {
    model = compare(
      [without_d, without_d, all, without_d],
      [
        :set_discards([Discard { after: 3, count: 2 }, Discard { after: 1, count: 1 }]),
        :rule(0, [Call { boat: 0, kind: :redress, is_marked: false }]),
        :rule(1, [Call { boat: 2, kind: :percent_penalty, is_marked: true }]),
        :enter(4),
        :enter(5),
        :sail(3, without_d),
        :abandon(2),
        :remove(3),           // This is refused, since the abandoned race still names D.
        :sail(2, without_d),  // So is this, until the race is restored.
        :restore(2),
        :restore(2),
        :sail(2, without_d),  // D had a place, so it ends up listed as retired.
        :remove(3),
        :sail(2, without_d),
        :remove(3),
        :remove(5),
        :remove(4),  // This is refused, since E has sailed.
        :enter(3),
        :remove(3),
      ],
    )

    expect model.fleet == [0, 1, 2, 4]
  })
}

// Generated steps can withdraw only the last protest, since the others begin with rulings.
test "withdrawals before and after rulings go as they do in the model" with scenarios {
  sheet: Sheet = [:took(0), :took(1), :took(2), :took(3), :absent, :absent]
  disqualify_b: Calls = [Call { boat: 1, kind: :disqualify, is_marked: false }]
  with_server(() => {
    model = compare([sheet; 4], [
      :draft(0, disqualify_b),
      :withdraw(0),
      :rule(0, disqualify_b),
      :withdraw(0),
      :rule(4, disqualify_b),  // This is about the same race.
      :withdraw(4),
      :abandon(1),
      :withdraw(1),
      :sail(1, sheet),
      :restore(1),
      :draft(1, disqualify_b),
    ])

    expect model.withdrawn == Set.of([0, 1])
  })
}

// This needs no server, so it tries far more cases.
test "a scorebook agrees with the model" (
  races: [Sheet; 4],
  clocks: [Clock?; 4],
  ratings: [(Handicap, [Handicap?; 3]); 6],
  rulings: [[Call; 4]; 6],
  discards: [Discard; 3],
  penalty: Tenths,
  percent: Percent,
  seconds: Seconds,
  abandoned: Index?,
) {
  fleet = List.filled_by(each(1..=6), boat => Boat(boat))
  var model = Model { fleet, discards: copy discards[..], penalty, percent, seconds }
  var book = Scorebook {
    boats: fleet.map(boat => Sail(sails[boat])),
    races: [],
    discards: discards.map(step => DiscardStep { races: step.after + 1, count: step.count }),
  }

  book.penalties["FIX"] = :points(Points.units(penalty))
  book.penalties["PCT"] = :percent(percent)
  book.penalties["SEC"] = :seconds(seconds)
  for boat in fleet {
    (first, later) = ratings[boat]
    var listed = List<RatingFrom>()
    for race in 0..4 {
      rating = (if race == 0 { some(first) } else { later[race - 1] }) else continue
      model.ratings[(boat, race)] = rating
      listed.push(RatingFrom { race: race + 1, rating: json.decode<Rating>(rating.body) })
    }

    book.ratings[sails[boat]] = listed
  }

  for race, sailings in races {
    if race == abandoned { continue }
    sheet = model.fleet_sheet(sailings)
    model.races[race] = sheet
    model.clocks[race] = clocks[race]
    book.races.push((race + 1, json.decode<sheets.Sheet>(sheet_json(sheet, clocks[race]))))
  }

  for slot, generated in rulings {
    calls = model.fleet_calls(generated)
    model.rulings[slot] = calls
    for call in calls {
      book.decisions.push((slot % 4 + 1, json.decode<Decision>(call_json(call))))
    }
  }

  lines = book.standings().map(row => {
    scores = row.scores.map(score => "{score.race}:{score.points}:{score.discarded}")
    "{row.rank} {row.boat} {row.total} {scores.join(" ")}"
  })

  expect lines == model.lines()
  for race in model.scored_races() {
    for row in book.results(race + 1) else panic("that race is scored") {
      boat = sails.find(row.boat) else panic("that boat is entered")
      expect row.place == model.place(race, boat)
      expect row.timing?.corrected == model.corrected(race, boat)
    }
  }
}
