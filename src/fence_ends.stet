// Trims the ends of a fence's line, which is so thick that round ends would cover a gap.
//
// Each length is cut off square at its posts. Where the fence carries on from a post, the round end
// is kept only on the outside of the bend, so that it can't reach past a short length into a gap.
import shading { Vec2, vec2 }
import ./geometry { Point, Segment }
import ./grid { Grid }

// How far past a post the ink goes, in pixels. It keeps rounding from leaving a seam there.
const overhang: F32 = 0.5

// Every position is this near to some pixel's middle. A gap of 3 pixels between two such dots still
// has 1.5 clear, which is wide enough for a way through at any angle.
const dot_radius: F32 = 0.75

// A fence that turns back to within about 25° of itself is taken to end there.
const folded_back: F32 = -0.9

// For each post, the directions in the picture in which fences leave it.
pub type Posts { grid: Grid, leaving: Map<Point, List<Vec2>> }

pub fn Posts.new(fences: [Segment], grid: Grid) -> Posts {
  var leaving = Map<Point, List<Vec2>>()
  for fence in fences {
    ahead = direction_of(fence) else continue
    leaving.get_or_insert(fence.from, []).push(ahead)
    leaving.get_or_insert(fence.to, []).push(-ahead)
  }

  Posts { grid, leaving }
}

// In the picture, y runs downward.
fn direction_of(fence: Segment) -> Vec2? {
  vec2(F32(fence.to.x - fence.from.x), F32(fence.from.y - fence.to.y)).normalize()
}

// `onward` is the way that the fence carries on from the post, or is `outward` if it doesn't.
data End { post: Vec2, outward: Vec2, onward: Vec2 }

fn Posts.end_at(self, post: Point, outward: Vec2) -> End {
  onward = @leaving[post].first_where(way => way.dot(outward) > folded_back) else outward
  End { post: @grid.position_of(post), outward, onward }
}

fn End.keeps(self, pixel: Vec2) -> Bool {
  offset = pixel - @post
  offset.dot(@outward) < overhang or offset.dot(@onward) < overhang
}

// A fence with no length has no ends. One that's shorter than a pixel has a dot, so that it shows.
pub type Trim { ends: [End; 2]?, dot: Vec2? }

pub fn Posts.trim_for(self, fence: Segment) -> Trim {
  (from, to) = (@grid.position_of(fence.from), @grid.position_of(fence.to))
  Trim {
    ends: direction_of(fence).map(ahead => [@end_at(fence.from, -ahead), @end_at(fence.to, ahead)]),
    dot: if (to - from).length() < 1 { from } else { none },
  }
}

// Whether the line may be drawn on the pixel whose middle is here.
pub fn Trim.keeps(self, pixel: Vec2) -> Bool {
  (@ends is some(ends) and ends.all(end => end.keeps(pixel)))
    or (@dot is some(dot) and (pixel - dot).length() < dot_radius)
}
