import ./fixtures { at }

type Near = Int where 0 <= it <= 4000

test "patches have each point once, and none is nearer than its patch's least distance" (
  pairs: List<(Near, Near)>,
  shape: Shape,
) {
  points = pairs.map(((x, y)) => at(x, y))
  patches = patches_of(points)
  expect patches.flat_map(patch => patch.points).sorted_by(point => (point.x, point.y))
    == points.sorted_by(point => (point.x, point.y))
  for patch in patches {
    expect patch.points.all(point => patch.least_distance(shape) <= shape.distance_from(point))
    expect patch.points.all(point => shape.distance_from(point) < patch.range_of(shape))
  }
}
