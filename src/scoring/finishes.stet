// How a race's boats finished, as its committee saw it.
import json { Json }
import ./terms { Sail, max_boats }

pub type Place = Int where 1 <= it <= max_boats

// After `finished` come: did not come, did not start, on the course side at the start, did not
// finish, and retired.
pub type Status = finished | dnc | dns | ocs | dnf | ret
pub Status is Json

pub data Finish { boat: Sail, place: Place? = none, status: Status = :finished }
  where (status is :finished) == (place is not none), "needs either a place or a status such as dnf"

pub Finish is Json

pub type Finishes = List<Finish> where 1 <= it.size <= max_boats, "must list 1 to 500 boats"

pub fn has_repeated_boat(finishes: [Finish]) -> Bool {
  Set.of(finishes.map(finish => finish.boat)).size < finishes.size
}

// Boats in a dead heat share a place, and use up the ones after it, as in 1, 2, 2, 4.
pub fn has_places_in_order(finishes: [Finish]) -> Bool {
  places = finishes.filter_map(finish => finish.place)
  places.all(place => place == 1 + places.count(other => other < place))
}
