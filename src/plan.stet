// The floor plan of a cell, and the JSON file that it's read from.
import json { Json }
import ./geometry { Circle, Coordinate, Length, Point, Polygon, Segment, Shape }
import ./sight { Target }

// The floor reaches from (0, 0) to (width, depth).
pub data Floor { width: Length, depth: Length }

pub type Robot { pub readonly reach: Shape, pub readonly target: Target }

pub fn Robot.new(take reach: Shape) -> Robot { Robot { target: Target(reach), reach } }

pub data Plan { floor: Floor, robots: List<Robot>, fences: List<Segment>, sensors: List<Shape> }
  where robots.size > 0

// A misspelled or unknown name is refused, since skipping it could drop a robot from the map.
pub fn Plan.from_json(source: [u8]) -> Plan {
  file = json.decode_strict<PlanFile>(source)
  Plan {
    floor: file.floor,
    robots: file.robots.map(entry => Robot(entry.shape())),
    fences: file.fences.flat_map(posts => segments_between(posts)),
    sensors: file.sensors.map(entry => entry.shape()),
  }
}

data PlanFile { floor: Floor, robots: Reaches, fences: List<Posts>, sensors: List<ShapeEntry> }

PlanFile is Json

type Pair = (Coordinate, Coordinate)
type Reaches = List<ShapeEntry> where it.size > 0, "needs at least one robot"
type Posts = List<Pair> where it.size >= 2, "needs at least two points"
type Corners = List<Pair> where it.size >= 3, "needs at least three corners"
type ShapeEntry = circle(CircleEntry) | polygon(Corners)

data CircleEntry { centre: Pair, radius: Length }
  where max(centre.0.abs(), centre.1.abs()) + radius <= geometry.max_coordinate,
    "reaches past a coordinate of 1000000"

fn point_at(pair: Pair) -> Point { Point { x: pair.0, y: pair.1 } }

fn ShapeEntry.shape(self) -> Shape {
  match self {
    :circle(entry) => :circle(Circle { centre: point_at(entry.centre), radius: entry.radius })
    :polygon(corners) => :polygon(Polygon { corners: corners.map(point_at) })
  }
}

fn segments_between(posts: Posts) -> List<Segment> {
  List.filled_by(posts.size - 1, at => Segment {
    from: point_at(posts[at]),
    to: point_at(posts[at + 1]),
  })
}
