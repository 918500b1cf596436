// Decides whether fences stand between a point and the whole of a shape.
//
// Viewed from the point, each fence casts a shadow. The shape is hidden if the shadows together
// cover every edge of its outline. That's worked out in exact fractions, so no gap is too narrow to
// find, and nothing leaks through where two fences meet. walls.stet keeps the shadows few.
import ./geometry { Blend, Bounds, Point, Polygon, Segment, Shape, Spot, between, turn }

part walls, shadow_proofs, sight_proofs, wall_proofs, aside_proofs

// Whether the straight line from the viewer to the goal meets the fence. Touching it counts, unless
// the viewer is in line with that fence.
pub spec fn cuts(fence: Segment, viewer: Point, goal: Spot) -> Bool {
  opaque

  fence.side_of(viewer.spot()) != 0
    and any blend: Blend { fence.has(between(viewer.spot(), goal, blend)) }
}

pub spec fn is_cut_off(fences: [Segment], viewer: Point, goal: Spot) -> Bool {
  any fence in fences { cuts(fence, viewer, goal) }
}

pub spec fn hide_outline(fences: [Segment], viewer: Point, polygon: Polygon) -> Bool {
  every corner in 0..polygon.corners.size {
    every blend: Blend { is_cut_off(fences, viewer, polygon.edge(corner).at(blend)) }
  }
}

// A shape and the fences, prepared for being looked at from many points.
pub type Target { pub readonly outline: Polygon, bounds: Bounds, frame: Polygon, walls: List<Wall> }
  claim every corner in @outline.corners { @bounds.contains(corner) }
  claim @bounds.is_outlined_by(@frame)
  claim every wall in @walls { wall.is_measured_for(@outline) }

pub spec fn Target.fences(self) -> [Segment] { @walls.map(wall => wall.fence) }

pub fn Target.new(shape: Shape, fences: [Segment]) -> Target {
  claim result.outline == shape.outline()
  claim is_permutation(result.fences(), fences)

  outline = shape.outline()
  bounds = outline.bounds()
  walls = in_chains(fences, bounds.centre()).map(fence => Wall(fence, outline))
  Target { outline, bounds, frame: bounds.outline(), walls }
}

// The same target for viewers in these bounds, without the fences that lie well out of their way.
pub fn Target.narrowed_for(self, viewers: Bounds) -> Target {
  claim every viewer: Point {
    if viewers.contains(viewer) {
      hide_outline(result.fences(), viewer, result.outline)
        == hide_outline(@fences(), viewer, @outline)
    }
  }

  viewers_frame = viewers.outline()
  sides = sides_round(@frame.corners + copy viewers_frame.corners)
  walls = @walls.filter(wall => not sides.any(side => is_right_of(wall.fence, side)))
  narrowed = Target { outline: @outline, bounds: @bounds, frame: @frame, walls }
  prove every viewer: Point {
    if viewers.contains(viewer) {
      hide_outline(narrowed.fences(), viewer, @outline) == hide_outline(@fences(), viewer, @outline)
    }
  } by {
    fences_aside_hide_nothing(self, narrowed, sides, viewers, viewers_frame, viewer)
  }

  narrowed
}

// The lines through two of the points that have none of the points to their right.
fn sides_round(points: [Point]) -> List<Segment> {
  claim every side in result { has_none_to_right(side, points) }

  points
    .flat_map(from => points.map(to => Segment { from, to }))
    .filter(
      side => side.from != side.to and points.all(point => turn(side.from, side.to, point) >= 0)
    )
}

fn is_right_of(fence: Segment, side: Segment) -> Bool {
  claim result == lies_right_of(fence, side)

  turn(side.from, side.to, fence.from) < 0 and turn(side.from, side.to, fence.to) < 0
}

// This is about as many lengths as one robot's cage has. It only affects speed.
const nearby_walls = 32

// Whether every straight line from the viewer, who is outside the target, meets a fence on its way
// there. Touching a fence counts, unless the viewer is in line with that fence.
pub fn Target.is_hidden(self, viewer: Point) -> Bool {
  claim result == hide_outline(@fences(), viewer, @outline)

  proof outline_has_its_spots(@outline)
  var shadows = List<Shadow>(), next_look = nearby_walls
  for index, wall in @walls {
    invariant every spot: Spot {
      if is_along(@outline, spot) {
        is_shaded(shadows, spot) == any done in 0..index { cuts(@walls[done].fence, viewer, spot) }
      }
    }

    // The nearest walls usually hide the target by themselves. Doubling keeps the looks few.
    if index == next_look {
      if @is_shaded_by(shadows, viewer) { return true }
      next_look *= 2
    }

    prove every spot: Spot {
      if is_along(@outline, spot) { wall.is_true_of(spot) }
    } by {
      wall_is_true_of_outline(wall, @outline, spot)
    }

    if wall.shadow(viewer) is some(shadow) { @add_shadow(edit shadows, shadow, viewer) }
  }

  @is_shaded_by(shadows, viewer)
}

// Keeps the list short, by joining the shadow to the last one, or leaving it out if it misses.
fn Target.add_shadow(self, edit shadows: List<Shadow>, shadow: Shadow, viewer: Point) {
  proved require shadow.falls_from(viewer) and every other in shadows { other.falls_from(viewer) }
  claim every other in shadows { other.falls_from(viewer) }
  claim every spot: Spot {
    if is_along(@outline, spot) {
      is_shaded(shadows, spot) == (is_shaded(old shadows, spot) or shadow.has(spot))
    }
  }

  prove if shadow.misses(@frame) { shadow.is_clear_of(@outline) } by {
    missing_frame_misses_outline(shadow, self)
  }

  if shadows.last() is some(last) and last.joined(shadow, viewer) is some(both) {
    shadows[shadows.size - 1] = both
  } else if not shadow.misses(@frame) {
    shadows.push(shadow)
  }
}

fn Target.is_shaded_by(self, shadows: [Shadow], viewer: Point) -> Bool {
  proved require every shadow in shadows { shadow.falls_from(viewer) }
  claim result == shade_outline(shadows, @outline)

  prove if not @bounds.contains(viewer) and shade_outline(shadows, @frame) {
    shade_outline(shadows, @outline)
  } by {
    frame_shades_outline(shadows, viewer, self)
  }

  // The frame's four edges settle most hidden points, and save a walk round the whole outline.
  (not @bounds.contains(viewer) and covers_outline(shadows, @frame))
    or covers_outline(shadows, @outline)
}

// The ground behind a fence, which is all that's on or to the left of three lines.
data Shadow { sides: [Segment; 3] }

// A fence that's viewed edge on casts no shadow.
fn Shadow.of(fence: Segment, viewer: Point) -> Shadow? {
  claim every goal: Spot {
    cuts(fence, viewer, goal) == (result is some(shadow) and shadow.has(goal))
  }

  claim if result is some(shadow) { shadow.falls_from(viewer) }

  area = turn(viewer, fence.from, fence.to)
  prove every goal: Spot {
    if area != 0 {
      cuts(fence, viewer, goal) == shadow_of(fence, viewer).has(goal)
    }
  } by {
    shadow_is_behind_fence(shadow_of(fence, viewer), fence, viewer, goal)
  }

  if area == 0 { return none }
  (right, left) = if area > 0 { (fence.from, fence.to) } else { (fence.to, fence.from) }
  Shadow {
    sides: [
      Segment { from: left, to: viewer },
      Segment { from: viewer, to: right },
      Segment { from: left, to: right },
    ],
  }
}

// A quick test, which may say false of a polygon that the shadow does miss.
fn Shadow.misses(self, polygon: Polygon) -> Bool {
  claim if result {
    any side in @sides { side_misses(side, polygon) }
  }

  @sides.any(side => polygon.corners.all(corner => turn(side.from, side.to, corner) < 0))
}

// How far along an edge a spot is.
data Fraction { part: Int, whole: Int } where 0 <= part <= whole and whole > 0

const edge_start = Fraction { part: 0, whole: 1 }
const edge_end = Fraction { part: 1, whole: 1 }

fn Fraction.is_before(self, other: Fraction) -> Bool {
  claim result == precedes(@blend(), other.blend())

  i128(@part) * other.whole < i128(other.part) * @whole
}

// A stretch of an edge, with both its ends.
data Span { start: Fraction, end: Fraction }

fn Shadow.span_on(self, edge: Segment) -> Span? {
  claim every blend: Blend {
    @has(edge.at(blend)) == (result is some(span) and span.has(blend))
  }

  var start = edge_start, end = edge_end
  for index, side in @sides {
    invariant every blend: Blend {
      Span { start, end }.has(blend)
        == every done in 0..index { @sides[done].side_of(edge.at(blend)) >= 0 }
    }

    proof side_changes_once(side, edge)
    first = turn(side.from, side.to, edge.from)
    last = turn(side.from, side.to, edge.to)
    if first < 0 and last < 0 { return none }
    if first < 0 {
      enters = Fraction { part: -first, whole: last - first }
      if start.is_before(enters) { start = enters }
    } else if last < 0 {
      leaves = Fraction { part: first, whole: first - last }
      if leaves.is_before(end) { end = leaves }
    }
  }

  if end.is_before(start) { none } else { Span { start, end } }
}

fn covers_edge(shadows: [Shadow], edge: Segment) -> Bool {
  claim result == every blend: Blend { is_shaded(shadows, edge.at(blend)) }

  var spans = List<Span>()
  for index, shadow in shadows {
    invariant every blend: Blend {
      is_spanned(spans, blend) == any done in 0..index { shadows[done].has(edge.at(blend)) }
    }

    span = shadow.span_on(edge) else continue
    if span == (Span { start: edge_start, end: edge_end }) { return true }
    spans.push(span)
  }

  spans.sort_with((a, b) => a.start.is_before(b.start))
  leave_no_gap(spans)
}

// Whether the spans, which are sorted by their starts, cover a whole edge.
fn leave_no_gap(spans: [Span]) -> Bool {
  proved require every i in 0..spans.size {
    every j in 0..i { not precedes(spans[i].start.blend(), spans[j].start.blend()) }
  }

  claim result == every blend: Blend { is_spanned(spans, blend) }

  var covered = edge_start
  for index, span in spans {
    invariant every done in 0..index { not precedes(covered.blend(), spans[done].end.blend()) }
    invariant if precedes(edge_start.blend(), covered.blend()) {
      every blend: Blend { precedes(covered.blend(), blend) or is_spanned(spans, blend) }
    }

    if covered.is_before(span.start) {
      prove not is_spanned(spans, midway(covered.blend(), span.start.blend()))
      return false
    }

    if covered.is_before(span.end) { covered = span.end }
  }

  // If the spans stop short, a spot beyond them is in view.
  prove if precedes(covered.blend(), edge_end.blend()) {
    not is_spanned(spans, midway(covered.blend(), edge_end.blend()))
  }

  not covered.is_before(edge_end)
}

fn covers_outline(shadows: [Shadow], outline: Polygon) -> Bool {
  claim result == shade_outline(shadows, outline)

  for corner in 0..outline.corners.size {
    if not covers_edge(shadows, outline.edge(corner)) { return false }
  }

  true
}
