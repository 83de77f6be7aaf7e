test "a rating applies from its race until the next, in whatever order they were set" {
  var ratings: Ratings = []
  for (race, yardstick) in [(5, 500), (2, 200), (9, 900), (5, 550)] {
    ratings = with_rating(ratings, RatingFrom { race, rating: :yardstick(yardstick) })
  }

  expect ratings.map(from => Int(from.race)) == [2, 5, 9]
  expect rating_in(ratings, 1) is none and rating_in([], 100) is none
  expect rating_in(ratings, each(2, 4)) == :yardstick(200)
  expect rating_in(ratings, each(5, 8)) == :yardstick(550)
  expect rating_in(ratings, each(9, 100)) == :yardstick(900)
}
