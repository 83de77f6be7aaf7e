import ./decisions { Disqualification, Penalty, Redress }

test "the largest count that has been reached applies, in whatever order the steps come" {
  steps = [DiscardStep { races: 8, count: 2 }, DiscardStep { races: 4, count: 1 }]
  expect [0, 3, 4, 7, 8, 100].map(races => discards_allowed(steps, races)) == [0, 0, 1, 1, 2, 2]
  expect discards_allowed([], 100) == 0
}

test "a boat that retires or isn't listed scores one more than the entries" {
  finishes: List<Finish> = [Finish { boat: "C", place: 1 }, Finish { boat: "A", status: :ret }]
  book = Scorebook { boats: ["A", "B", "C"], races: [], discards: [] }
  scores = book.score_race(1, Sheet { finishes }, Map(), Map())
  expect scores.map(score => "{score.status} {score.points}")
    == ["ret 4.0", "dnc 4.0", "finished 1.0"]
}

// Boats A to E sail races that ended in these orders, such as "BAC". SCP costs 2 points.
fn series(
  orders: [Str],
  decisions: [(RaceNumber, Decision)],
  discards: DiscardCount = 0,
) -> Scorebook {
  var book = Scorebook { boats: ["A", "B", "C", "D", "E"], races: [], discards: [], decisions }
  book.penalties["SCP"] = :points(2)
  book.discards.push(DiscardStep { races: orders.size, count: discards })
  for at, order in orders {
    var finishes = List<Finish>()
    for ahead, boat in order.char_list() {
      finishes.push(Finish { boat: "{boat}", place: ahead + 1 })
    }

    book.races.push((at + 1, Sheet { finishes }))
  }

  book
}

// A boat's points in each race, with discards in parentheses.
fn Scorebook.line(self, boat: Str) -> Text {
  standings = @standings()
  row = standings.first_where(row => row.boat == boat) else panic("that boat is entered")
  row.scores
    .map(score => if score.discarded { "({score.points})" } else { "{score.points}" })
    .join(" ")
}

fn penalty(boat: Sail, nondiscardable: Bool = false) -> Decision {
  :penalty(Penalty { boat, code: "SCP", nondiscardable })
}

fn disqualify(boat: Sail, nondiscardable: Bool = false) -> Decision {
  :disqualification(Disqualification { boat, nondiscardable })
}

fn redress(boat: Sail) -> Decision { :redress(Redress { boat }) }

test "a disqualification moves up the boats behind, and a penalty or redress doesn't" {
  book = series(["ABC", "ABC", "ABC"], [(1, disqualify("A")), (2, penalty("A")), (3, redress("A"))])
  expect book.line("A") == "6.0 3.0 4.5"
  expect book.line("B") == "1.0 2.0 2.0"
}

test "a penalty is no worse than not finishing" {
  expect series(["BCDEA", "B"], [(1, penalty("A")), (2, penalty("A"))]).line("A") == "6.0 6.0"
}

test "redress averages every other race, discarded or not, and rounds a half up" {
  expect series(["B", "A", "A", "A", "BA"], [(1, redress("A"))], discards: 1).line("A")
    == "1.3 1.0 1.0 1.0 (2.0)"
  expect series(["B", "A", "A", "BA"], [(1, redress("A"))]).line("A") == "1.3 1.0 1.0 2.0"
}

test "several awards of redress each get the average of the races that have none" {
  awards: List<(RaceNumber, Decision)> = [(1, redress("A")), (3, redress("A")), (3, redress("A"))]
  expect series(["B", "A", "B", "BA"], awards).line("A") == "1.5 1.0 1.5 2.0"
}

test "with no race to average, the result stands as it was sailed" {
  expect series(["BA"], [(1, redress("A"))]).line("A") == "2.0"
  expect series(["BA", "B"], [(1, redress("A")), (2, redress("A"))]).line("A") == "2.0 6.0"
}

test "an average follows another boat's disqualification" {
  expect series(["B", "BCA"], [(1, redress("A")), (2, disqualify("C"))]).line("A") == "2.0 2.0"
}

test "redress doesn't wipe out a penalty or a disqualification in the same race" {
  expect series(["BCA", "A"], [(1, penalty("A")), (1, redress("A"))]).line("A") == "3.0 1.0"
  expect series(["BCA", "A"], [(1, disqualify("A")), (1, redress("A"))]).line("A") == "6.0 1.0"
}

test "a nondiscardable result counts, and the next worst is discarded" {
  orders: List<Str> = ["A", "BA", "A"]
  expect series(orders, [(1, disqualify("A"))], discards: 1).line("A") == "(6.0) 2.0 1.0"
  expect series(orders, [(1, disqualify("A", true))], discards: 1).line("A") == "6.0 (2.0) 1.0"

  marked: List<(RaceNumber, Decision)> = [(1, penalty("A", true)), (2, penalty("A", true))]
  expect series(orders, marked, discards: 2).line("A") == "3.0 4.0 (1.0)"
}
