// Gathers places that lie close together, so that a search can pass over many at once.
import ./geometry { Bounds, Point, Shape }

// This is in mm, and only affects speed.
const patch_side = 1600

pub type Patch { pub readonly places: List<Point>, pub readonly bounds: Bounds }
  claim every place in @places { @bounds.contains(place) }

pub fn Patch.new(take places: List<Point>) -> Patch {
  require places.size > 0
  claim result.places == old places

  bounds = Bounds.of(places)
  Patch { places, bounds }
}

pub fn patches_of(places: [Point]) -> List<Patch> {
  claim every patch in result {
    every place in patch.places { places.has(place) }
  }

  claim every place in places {
    any patch in result { patch.places.has(place) }
  }

  places
    .group_by(place => (place.x / patch_side, place.y / patch_side))
    .map((_, group) => Patch(group))
}

// None of the patch's places is nearer to the shape than this, though all may be farther.
pub fn Patch.least_distance(self, shape: Shape) -> Int {
  claim result >= 0 and every place in @places { shape.is_at_least(result, place) }

  (centre, radius) = (@bounds.centre(), @bounds.radius())
  least = shape.distance_from(centre) - radius
  if least <= 0 { return 0 }
  prove every place in @places { shape.is_at_least(least, place) } by {
    geometry.moving_gains_little(shape, centre, place, least, radius)
  }

  least
}

// All of the patch's places are nearer to the shape than this.
pub fn Patch.range_of(self, shape: Shape) -> Int {
  claim result > 0 and every place in @places { not shape.is_at_least(result, place) }

  (centre, radius) = (@bounds.centre(), @bounds.radius())
  beyond = shape.distance_from(centre) + 1
  prove every place in @places { not shape.is_at_least(beyond + radius, place) } by {
    if shape.is_at_least(beyond + radius, place) {
      geometry.moving_gains_little(shape, place, centre, beyond, radius)
    }
  }

  beyond + radius
}
