// A boat's handicap, which can change during a series.
import json { Json }
import ./terms { RaceNumber }

pub type Thousandths = Decimal(3)
pub type Factor = Thousandths where 0.1 <= it <= 9.999
pub type Yardstick = Int where 100 <= it <= 9_999

// A yardstick stands for a factor of exactly 1000 divided by it.
pub type Rating = factor(Factor) | yardstick(Yardstick)
pub Rating is Json

// The exact factor, as a numerator and a denominator.
pub fn Rating.fraction(self) -> (Int, Int) {
  match self {
    :factor(factor) => (factor.units, 1_000)
    :yardstick(yardstick) => (1_000, yardstick)
  }
}

// It applies from this race until the boat's next rating.
pub data RatingFrom { race: RaceNumber, rating: Rating }
pub RatingFrom is Json

pub type Ratings = List<RatingFrom> where every at in 1..it.size { it[at - 1].race < it[at].race }

// Returns none for a race before the boat's first rating.
pub fn rating_in(ratings: Ratings, race: Int) -> Rating? {
  claim (result is none) == every from in ratings { from.race > race }
  claim every from in ratings {
    if from.race <= race and not ratings.any(next => from.race < next.race <= race) {
      result == from.rating
    }
  }

  ratings.last_where(from => from.race <= race)?.rating
}

// Replaces any rating from the same race.
pub fn with_rating(ratings: Ratings, new: RatingFrom) -> Ratings {
  claim rating_in(result, new.race) == new.rating
  claim every race in 1..new.race { rating_in(result, race) == rating_in(ratings, race) }

  var changed = ratings.filter(from => from.race < new.race)
  changed.push(new)
  all: Ratings = changed + ratings.filter(from => from.race > new.race)
  prove every race in 1..new.race { rating_in(all, race) == rating_in(ratings, race) } by {
    only_earlier_ratings_matter(all, ratings, new.race, race)
  }

  all
}

spec fn has_those_before(race: Int, ratings: [RatingFrom], others: [RatingFrom]) -> Bool {
  every from in others { from.race >= race or ratings.has(from) }
}

proof fn only_earlier_ratings_matter(a: Ratings, b: Ratings, later: Int, race: RaceNumber) {
  require race < later and has_those_before(later, a, b) and has_those_before(later, b, a)
  claim rating_in(a, race) == rating_in(b, race)

  spec in_a = a.last_where(from => from.race <= race)
  spec in_b = b.last_where(from => from.race <= race)
  prove if in_a is some(from) {
    b.has(from) and in_b is some(last) and from.race <= last.race
  }

  prove if in_b is some(from) {
    a.has(from) and in_a is some(last) and from.race <= last.race
  }

  prove in_a == in_b
}
