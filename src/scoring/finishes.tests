fn placed(places: [Place]) -> List<Finish> { places.map(place => Finish { boat: "A", place }) }

test "places start at 1, and skip only what a dead heat has used up" {
  expect has_places_in_order(placed([3, 1, 2]))
  expect has_places_in_order(placed([1, 2, 2, 4]))
  expect has_places_in_order([Finish { boat: "A", status: :dnf }])
  expect not has_places_in_order(placed([2]))
  expect not has_places_in_order(placed([1, 3]))
  expect not has_places_in_order(placed([1, 1, 2]))
}
