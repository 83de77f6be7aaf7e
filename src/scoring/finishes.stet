// How a race's boats finished, as its committee saw it.
import json { Json }
import ./terms { Sail, max_boats }
import ./times { Laps, Time }

const max_elapsed = 30 * 86_400  // in seconds

pub type Place = Int where 1 <= it <= max_boats

// After `finished` come: did not come, did not start, on the course side at the start, did not
// finish, and retired.
pub type Status = finished | dnc | dns | ocs | dnf | ret
pub Status is Json

// `start` is the boat's own, if it didn't start with the rest.
pub data Finish {
  boat: Sail,
  place: Place? = none,
  status: Status = :finished,
  time: Time? = none,
  start: Time? = none,
  laps: Laps? = none,
}
  where (status is :finished) == (place is not none or time is not none),
    "needs either a place, a time or a status such as dnf",
    time is not none or start is none and laps is none, "needs a time to have a start or laps"

pub Finish is Json

pub type Finishes = List<Finish> where 1 <= it.size <= max_boats, "must list 1 to 500 boats"

// A race is timed if it has a start, and is otherwise entered by places.
pub data Sheet { start: Time? = none, finishes: Finishes }
pub Sheet is Json

// In seconds. Returns none for a boat without a time.
pub fn Sheet.elapsed(self, finish: Finish) -> Int? {
  end = try finish.time?.seconds
  end - (finish.start?.seconds else try @start?.seconds)
}

// If no laps are given, everyone sailed one.
pub fn Sheet.most_laps(self) -> Laps { @finishes.filter_map(finish => finish.laps).max() else 1 }

pub fn Sheet.is_of_one_kind(self) -> Bool {
  @finishes.all(finish => if @start is none { finish.time is none } else { finish.place is none })
}

pub fn Sheet.has_times_in_range(self) -> Bool {
  @finishes.filter_map(finish => @elapsed(finish)).all(elapsed => 1 <= elapsed <= max_elapsed)
}

pub fn has_all_laps_or_none(finishes: [Finish]) -> Bool {
  finishes.all(finish => finish.laps is none)
    or finishes.all(finish => finish.time is none or finish.laps is not none)
}

pub fn has_repeated_boat(finishes: [Finish]) -> Bool {
  Set.of(finishes.map(finish => finish.boat)).size < finishes.size
}

// Boats in a dead heat share a place, and use up the ones after it, as in 1, 2, 2, 4.
pub fn has_places_in_order(finishes: [Finish]) -> Bool {
  places = finishes.filter_map(finish => finish.place)
  places.all(place => place == 1 + places.count(other => other < place))
}
