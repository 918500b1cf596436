// Gathers places that lie close together, so that a search can pass over many at once.
import ./geometry { Bounds, Point, Shape }

// This is in mm, and only affects speed.
const patch_side = 1600

pub type Patch { pub readonly places: List<Point>, pub readonly bounds: Bounds }
  claim every place in @places { @bounds.contains(place) }

pub fn patches_of(places: [Point]) -> List<Patch> {
  claim every patch in result {
    every place in patch.places { places.has(place) }
  }

  claim every place in places {
    any patch in result { patch.places.has(place) }
  }

  places
    .group_by(place => (place.x / patch_side, place.y / patch_side))
    .map((_, group) => Patch { places: group, bounds: Bounds.of(group) })
}

// None of the patch's places is nearer to the shape than this, though all may be farther.
pub fn Patch.least_distance(self, shape: Shape) -> Int {
  claim result >= 0 and every place in @places { shape.is_at_least(result, place) }

  (centre, radius) = (@bounds.centre(), @bounds.radius())
  least = shape.distance_from(centre) - radius
  if least <= 0 { return 0 }
  prove every place in @places { shape.is_at_least(least, place) } by {
    geometry.moving_gains_little(shape, centre, place, least, radius)
  }

  least
}
