// A boat's handicap, which can change during a series.
import json { Json }
import ./terms { RaceNumber }

pub type Thousandths = Decimal(3)
pub type Factor = Thousandths where 0.1 <= it <= 9.999
pub type Yardstick = Int where 100 <= it <= 9_999

// A yardstick stands for a factor of exactly 1000 divided by it.
pub type Rating = factor(Factor) | yardstick(Yardstick)
pub Rating is Json

// The exact factor, as a numerator and a denominator.
pub fn Rating.fraction(self) -> (Int, Int) {
  match self {
    :factor(factor) => (factor.units, 1_000)
    :yardstick(yardstick) => (1_000, yardstick)
  }
}

// It applies from this race until the boat's next rating.
pub data RatingFrom { race: RaceNumber, rating: Rating }
pub RatingFrom is Json

pub type Ratings = List<RatingFrom> where every at in 1..it.size { it[at - 1].race < it[at].race }

// Returns none for a race before the boat's first rating.
pub fn rating_in(ratings: Ratings, race: Int) -> Rating? {
  ratings.last_where(from => from.race <= race)?.rating
}

// Replaces any rating from the same race.
pub fn with_rating(ratings: Ratings, new: RatingFrom) -> Ratings {
  var changed = ratings.filter(from => from.race < new.race)
  changed.push(new)
  changed + ratings.filter(from => from.race > new.race)
}
