// A negative number stands for a score that's discarded.
fn card(boat: Sail, points: [Points]) -> Card {
  var scores = List<Score>()
  for at, signed in points {
    scores.push(Score {
      race: at + 1,
      status: :finished,
      points: signed.abs(),
      discarded: signed < 0,
    })
  }

  Card { boat, scores }
}

fn order(a: [Points], b: [Points]) -> Text {
  rank([card("A", a), card("B", b)]).map(row => "{row.rank} {row.boat}").join(", ")
}

test "the lowest total of counted scores wins" {
  expect order([1, 4], [2, 2]) == "1 B, 2 A"
  expect order([1, -9, 2], [2, -3, 2]) == "1 A, 2 B"
}

test "a tie goes to the better counted scores, from best to worst" {
  expect order([2, 2], [1, 3]) == "1 B, 2 A"
  expect order([3, 3, 1], [1, 2, 4]) == "1 B, 2 A"
  expect order([2, 2, -4], [1, 3, -9]) == "1 B, 2 A"
}

test "a tie that remains goes to the latest race that differs, even if it's discarded" {
  expect order([1, 2], [2, 1]) == "1 B, 2 A"
  expect order([2, 1, -5], [1, 2, -4]) == "1 B, 2 A"
  expect order([1, 2, 3], [2, 1, 3]) == "1 B, 2 A"
}

test "boats that are level in every race share a rank, and use up the next" {
  standings = rank([card("A", [3]), card("B", [1.5]), card("C", [1.5])])
  expect standings.map(row => "{row.rank} {row.boat}") == ["1 B", "1 C", "3 A"]
  expect rank([]) == []
}
