// The floor plan of a cell, and the JSON file that it's read from.
import json { Json }
import ./geometry { Bounds, Circle, Coordinate, Length, Point, Polygon, Segment, Shape, Tangle }
import ./sight { Target }

// The floor extends from (0, 0) to (width, depth).
pub data Floor { width: Length, depth: Length }

pub fn Floor.bounds(self) -> Bounds {
  Bounds { low: Point { x: 0, y: 0 }, high: Point { x: @width, y: @depth } }
}

pub type Robot { pub readonly reach: Shape, pub readonly target: Target }
  claim @target.outline == @reach.outline()
  claim not @reach.is_tangled()

pub type BoxDistance = Int where 0 <= it <= 1_000_000  // in mm

// A box round hiding places that have been dealt with, and the least distance that it accepts.
pub data AcceptedBox { bounds: Bounds, distance: BoxDistance? = none }

pub type Plan {
  pub floor: Floor,
  pub readonly robots: List<Robot>,
  pub readonly fences: List<Segment>,
  pub sensors: List<Shape>,
  pub accepted: List<AcceptedBox>,
} where robots.size > 0
  // Each robot is looked for behind the plan's own fences.
  claim every robot in @robots { is_permutation(robot.target.fences(), @fences) }

// `robot` counts from zero.
pub data TangledReach { robot: Int, tangle: Tangle }

pub TangledReach is Shown {
  fn text(self) -> Text { "\"robots[{@robot}]\": {@tangle}" }
}

pub fn Plan.new(
  floor: Floor,
  reaches: [Shape],
  take fences: List<Segment>,
  take sensors: List<Shape>,
  take accepted: List<AcceptedBox> = [],
) -> Plan {
  require reaches.size > 0
  claim succeeds == every reach in reaches { not reach.is_tangled() }
  claim if succeeds {
    result.floor == floor
      and result.fences == old fences
      and result.sensors == old sensors
      and result.accepted == old accepted
      and result.robots.size == reaches.size
      and every at, robot in result.robots { robot.reach == reaches[at] }
  }

  // The reach that's named is the first tangled one.
  claim if fails TangledReach { robot, .. } {
    0 <= robot < reaches.size
      and reaches[robot].is_tangled()
      and every earlier in 0..robot { not reaches[earlier].is_tangled() }
  }

  for robot, reach in reaches {
    if reach.tangle() is some(tangle) { fail TangledReach { robot, tangle } }
  }

  robots = reaches.map(reach => Robot { reach, target: Target(reach, fences) })
  Plan { floor, robots, fences, sensors, accepted }
}

// A misspelled or unknown name is refused, since skipping it could drop a robot from the map.
pub fn Plan.from_json(source: [u8]) -> Plan {
  claim if succeeds { json.decode_strict<PlanFile>(source) succeeds }
  claim if json.decode_strict<PlanFile>(source) returns written {
    succeeds == (every entry in written.robots { not entry.shape().is_tangled() })
      and if succeeds { is_plan_of(result, written) }
  }

  file = json.decode_strict<PlanFile>(source)
  Plan(
    file.floor,
    file.robots.map(entry => entry.shape()),
    file.fences.flat_map(posts => segments_between(posts)),
    file.sensors.map(entry => entry.shape()),
    file.accepted.map(entry => box_of(entry)),
  )
}

data PlanFile {
  floor: Floor,
  robots: Reaches,
  fences: List<Posts>,
  sensors: List<ShapeEntry>,
  accepted: List<BoxEntry> = [],
}

PlanFile is Json

type Pair = (Coordinate, Coordinate)
type Reaches = List<ShapeEntry> where it.size > 0, "needs at least one robot"
type Posts = List<Pair> where it.size >= 2, "needs at least two points"
type Corners = List<Pair> where it.size >= 3, "needs at least three corners"
type ShapeEntry = circle(CircleEntry) | polygon(Corners)
type BoxItem = point(Pair) | distance(BoxDistance)

BoxItem is Json { tag = :untagged }

type BoxItems = List<BoxItem>
  where it is [:point(_), :point(_)] | [:point(_), :point(_), :distance(_)],
    "needs exactly two points, and then at most a distance"

type BoxEntry = BoxItems
  where it is [:point(low), :point(high), ..] and low.0 <= high.0 and low.1 <= high.1,
    "needs its lowest x and y first, then its highest"

data CircleEntry { centre: Pair, radius: Length }
  where max(centre.0.abs(), centre.1.abs()) + radius <= geometry.max_coordinate,
    "reaches past a coordinate of 1000000"

// The plan has all that the file has, and nothing else.
spec fn is_plan_of(plan: Plan, file: PlanFile) -> Bool {
  plan.floor == file.floor
    and plan.robots.size == file.robots.size
    and (every at, robot in plan.robots { is_shape_of(robot.reach, file.robots[at]) })
    and plan.sensors.size == file.sensors.size
    and (every at, sensor in plan.sensors { is_shape_of(sensor, file.sensors[at]) })
    and plan.accepted.size == file.accepted.size
    and (every at, box in plan.accepted { is_box_of(box, file.accepted[at]) })
    and (every posts in file.fences {
      every at in 1..posts.size {
        any fence in plan.fences { joins(fence, posts, at) }
      }
    })
    and (every fence in plan.fences {
      any posts in file.fences {
        any at in 1..posts.size { joins(fence, posts, at) }
      }
    })
}

spec fn is_shape_of(shape: Shape, entry: ShapeEntry) -> Bool {
  match entry {
    :circle(written) => shape is :circle(circle)
      and is_at(circle.centre, written.centre)
      and circle.radius == written.radius
    :polygon(pairs) => shape is :polygon(polygon)
      and polygon.corners.size == pairs.size
      and every at, corner in polygon.corners { is_at(corner, pairs[at]) }
  }
}

spec fn is_box_of(box: AcceptedBox, items: [BoxItem]) -> Bool {
  items is [:point(low), :point(high), ..]
    and is_at(box.bounds.low, low)
    and is_at(box.bounds.high, high)
    and if items is [_, _, :distance(written)] {
      box.distance == written
    } else {
      box.distance is none
    }
}

// Whether the fence runs to this post from the one before it.
spec fn joins(fence: Segment, posts: [Pair], at: Int) -> Bool {
  1 <= at < posts.size and is_at(fence.from, posts[at - 1]) and is_at(fence.to, posts[at])
}

spec fn is_at(point: Point, pair: Pair) -> Bool { point.x == pair.0 and point.y == pair.1 }

fn point_at(pair: Pair) -> Point { Point { x: pair.0, y: pair.1 } }

fn ShapeEntry.shape(self) -> Shape {
  claim is_shape_of(result, self)

  match self {
    :circle(entry) => :circle(Circle { centre: point_at(entry.centre), radius: entry.radius })
    :polygon(corners) => :polygon(Polygon { corners: corners.map(point_at) })
  }
}

fn box_of(entry: BoxEntry) -> AcceptedBox {
  claim is_box_of(result, entry)

  [:point(low), :point(high), ..] = entry else panic("a box starts with two points")
  AcceptedBox {
    bounds: Bounds { low: point_at(low), high: point_at(high) },
    distance: if entry is [_, _, :distance(distance)] { distance } else { none },
  }
}

fn segments_between(posts: Posts) -> List<Segment> {
  claim result.size == posts.size - 1
  claim every at, fence in result { joins(fence, posts, at + 1) }

  List.filled_by(posts.size - 1, at => Segment {
    from: point_at(posts[at]),
    to: point_at(posts[at + 1]),
  })
}
