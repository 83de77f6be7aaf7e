// Who is ahead of whom.
import json { Json }
import ./scores { Score }
import ./terms { Points, Sail }

// One boat's scores, in the order of the races.
pub data Card { boat: Sail, scores: List<Score> }

pub data Standing { rank: Int, boat: Sail, total: Points, scores: List<Score> }
pub Standing is Json

// What boats are compared by, in this order. Lower is better.
data Merit { total: Points, best_first: List<Points>, latest_first: List<Points> }
Merit is Ordered

fn merit_of(scores: [Score]) -> Merit {
  claim result.total.units == total_of(scores) and result.best_first == counted(scores).sorted()
  claim result.latest_first == scores.map(score => score.points).reversed()

  kept = scores.filter(score => not score.discarded).map(score => score.points)
  Merit {
    total: kept.sum(),
    best_first: kept.sorted(),
    latest_first: scores.map(score => score.points).reversed(),
  }
}

spec fn counted(scores: [Score]) -> [Points] {
  scores.filter(score => not score.discarded).map(score => score.points)
}

pub spec fn total_of(scores: [Score]) -> Int { counted(scores).sum(points => points.units) }

// Lists are compared by the first item in which they differ.
pub spec fn beats(a: [Score], b: [Score]) -> Bool {
  if total_of(a) != total_of(b) { return total_of(a) < total_of(b) }
  (sorted_a, sorted_b) = (counted(a).sorted(), counted(b).sorted())
  if sorted_a != sorted_b { return sorted_a < sorted_b }
  a.map(score => score.points).reversed() < b.map(score => score.points).reversed()
}

spec fn ahead_of(scores: [Score], cards: [Card]) -> Int {
  cards.count(card => beats(card.scores, scores))
}

proof fn fewer_ahead(a: [Score], b: [Score], cards: [Card]) {
  claim if total_of(a) < total_of(b) {
    ahead_of(a, cards) + cards.count(card => card.scores == a) <= ahead_of(b, cards)
  }

  if cards.size > 0 { fewer_ahead(a, b, cards[..cards.size - 1]) }
}

pub spec fn is_ranked(row: Standing, cards: [Card]) -> Bool {
  row.total.units == total_of(row.scores) and row.rank == 1 + ahead_of(row.scores, cards)
}

// Each row's rank is one more than the number of rows that beat it, and the best comes first.
pub spec fn is_in_rank_order(rows: [Standing]) -> Bool {
  (every row in rows {
    row.rank == 1 + rows.count(other => beats(other.scores, row.scores))
  }) and every at in 1..rows.size { rows[at - 1].rank <= rows[at].rank }
}

// Whatever the tie-breaks do, nobody is ranked with or above a boat that has a lower total.
pub spec fn favors_lower_totals(rows: [Standing]) -> Bool {
  every a in rows {
    every b in rows {
      if a.total < b.total { a.rank < b.rank }
    }
  }
}

// Boats that nothing separates share a rank, and stay in the order of `cards`.
pub fn rank(cards: [Card]) -> List<Standing> {
  claim result.size == cards.size
  claim is_permutation(result.map(row => row.boat), cards.map(card => card.boat))
  claim every row in result {
    any card in cards { card.boat == row.boat and card.scores == row.scores }
  }

  claim every row in result { is_ranked(row, cards) }
  claim is_in_rank_order(result) and favors_lower_totals(result)

  merits = cards.map(card => merit_of(card.scores))
  var standings = List<Standing>()
  for at, card in cards {
    invariant standings.size == at
    invariant every done in 0..at {
      standings[done].boat == cards[done].boat
        and standings[done].scores == cards[done].scores
        and is_ranked(standings[done], cards)
    }

    ahead = merits.count(other => other < merits[at])
    prove every other in 0..cards.size {
      (merits[other] < merits[at]) == beats(cards[other].scores, card.scores)
    }

    prove ahead == cards.count(other => beats(other.scores, card.scores))
    standings.push(Standing {
      rank: ahead + 1,
      boat: card.boat,
      total: merits[at].total,
      scores: card.scores,
    })
  }

  prove standings.map(row => row.boat) == cards.map(card => card.boat)
  prove every row in standings {
    standings.count(other => beats(other.scores, row.scores)) == ahead_of(row.scores, cards)
  }

  prove every a in standings {
    every b in standings {
      if a.total < b.total { a.rank < b.rank }
    }
  } by {
    fewer_ahead(a.scores, b.scores, cards)
  }

  standings.sorted_by(standing => standing.rank)
}
