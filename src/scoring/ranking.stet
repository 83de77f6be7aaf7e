// Who is ahead of whom.
import json { Json }
import ./scores { Score }
import ./terms { Points, Sail }

// One boat's scores, in the order of the races.
pub data Card { boat: Sail, scores: List<Score> }

pub data Standing { rank: Int, boat: Sail, total: Points, scores: List<Score> }
pub Standing is Json

// What boats are compared by, in this order. Lower is better.
data Merit { total: Points, best_first: List<Points>, latest_first: List<Points> }
Merit is Ordered

fn merit_of(scores: [Score]) -> Merit {
  counted = scores.filter(score => not score.discarded).map(score => score.points)
  Merit {
    total: counted.sum(),
    best_first: counted.sorted(),
    latest_first: scores.map(score => score.points).reversed(),
  }
}

// Boats that nothing separates share a rank, and stay in the order of `cards`.
pub fn rank(cards: [Card]) -> List<Standing> {
  merits = cards.map(card => merit_of(card.scores))
  var standings = List<Standing>()
  for at, card in cards {
    ahead = merits.count(other => other < merits[at])
    standings.push(Standing {
      rank: ahead + 1,
      boat: card.boat,
      total: merits[at].total,
      scores: card.scores,
    })
  }

  standings.sorted_by(standing => standing.rank)
}
