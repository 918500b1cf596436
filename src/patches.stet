// Gathers points that lie close together, so that a search can pass over many at once.
import ./geometry { Bounds, Point, Shape }

// This is in mm, and only affects speed.
const patch_side = 1600

pub type Patch { pub readonly points: List<Point>, pub readonly bounds: Bounds }
  claim every point in @points { @bounds.contains(point) }

pub fn Patch.new(take points: List<Point>) -> Patch {
  require points.size > 0
  claim result.points == old points

  bounds = Bounds.of(points)
  Patch { points, bounds }
}

pub fn patches_of(points: [Point]) -> List<Patch> {
  claim every patch in result {
    every point in patch.points { points.has(point) }
  }

  claim every point in points {
    any patch in result { patch.points.has(point) }
  }

  points
    .group_by(point => (point.x / patch_side, point.y / patch_side))
    .map((_, group) => Patch(group))
}

// None of the patch's points is nearer to the shape than this, though all may be farther.
pub fn Patch.least_distance(self, shape: Shape) -> Int {
  claim result >= 0 and every point in @points { shape.is_at_least(result, point) }

  (centre, radius) = (@bounds.centre(), @bounds.radius())
  least = shape.distance_from(centre) - radius
  if least <= 0 { return 0 }
  prove every point in @points { shape.is_at_least(least, point) } by {
    geometry.moving_gains_little(shape, centre, point, least, radius)
  }

  least
}

// All of the patch's points are nearer to the shape than this.
pub fn Patch.range_of(self, shape: Shape) -> Int {
  claim result > 0 and every point in @points { not shape.is_at_least(result, point) }

  (centre, radius) = (@bounds.centre(), @bounds.radius())
  beyond = shape.distance_from(centre) + 1
  prove every point in @points { not shape.is_at_least(beyond + radius, point) } by {
    if shape.is_at_least(beyond + radius, point) {
      geometry.moving_gains_little(shape, point, centre, beyond, radius)
    }
  }

  beyond + radius
}
