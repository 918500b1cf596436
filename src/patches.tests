import ./fixtures { at }

type Near = Int where 0 <= it <= 4000

test "patches have each place once, and none is nearer than its patch's least distance" (
  pairs: List<(Near, Near)>,
  shape: Shape,
) {
  places = pairs.map(((x, y)) => at(x, y))
  patches = patches_of(places)
  expect patches.flat_map(patch => patch.places).sorted_by(place => (place.x, place.y))
    == places.sorted_by(place => (place.x, place.y))
  for patch in patches {
    expect patch.places.all(place => patch.least_distance(shape) <= shape.distance_from(place))
    expect patch.places.all(place => shape.distance_from(place) < patch.range_of(shape))
  }
}
