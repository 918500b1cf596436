// Proves that a fence's shadow is just the ground to which that fence cuts the viewer's line.
part of sight

// Whether this is the shadow of a fence from `right` to `left`, as the viewer sees it.
spec fn Shadow.is_cast_by(self, viewer: Point, right: Point, left: Point) -> Bool {
  Segment { from: viewer, to: right }.side_of(left.spot()) > 0
    and @sides[0] == Segment { from: left, to: viewer }
    and @sides[1] == Segment { from: viewer, to: right }
    and @sides[2] == Segment { from: left, to: right }
}

proof fn shadow_is_behind_fence(shadow: Shadow, fence: Segment, viewer: Point, goal: Spot) {
  require shadow.is_cast_by(viewer, fence.from, fence.to)
    or shadow.is_cast_by(viewer, fence.to, fence.from)
  claim shadow.has(goal) == cuts(fence, viewer, goal)

  if shadow.has(goal) {
    prove shadow.sides[0].side_of(goal)
        + shadow.sides[1].side_of(goal)
        + shadow.sides[2].side_of(viewer.spot()) * goal.scale
      == shadow.sides[2].side_of(goal)
    prove shadow.sides[2].side_of(viewer.spot()) * goal.scale < 0
    geometry.crossing_is_on_edge(fence, viewer, goal)
  } else {
    prove every blend: Blend { not fence.has(between(viewer.spot(), goal, blend)) } by {
      fence_is_in_its_shadow(shadow, fence, viewer, between(viewer.spot(), goal, blend))
      shadow_runs_on(shadow, fence, viewer, goal, blend)
    }
  }
}

proof fn fence_is_in_its_shadow(shadow: Shadow, fence: Segment, viewer: Point, spot: Spot) {
  require shadow.is_cast_by(viewer, fence.from, fence.to)
    or shadow.is_cast_by(viewer, fence.to, fence.from)
  claim if fence.has(spot) { shadow.has(spot) }

  geometry.segment_keeps_to_a_side(shadow.sides[0], fence, spot)
  geometry.segment_keeps_to_a_side(shadow.sides[1], fence, spot)
  geometry.segment_keeps_to_a_side(shadow.sides[2], fence, spot)
}

// A line from the viewer that gets into a shadow never leaves it.
proof fn shadow_runs_on(shadow: Shadow, fence: Segment, viewer: Point, goal: Spot, blend: Blend) {
  require shadow.is_cast_by(viewer, fence.from, fence.to)
    or shadow.is_cast_by(viewer, fence.to, fence.from)
  claim if shadow.has(between(viewer.spot(), goal, blend)) { shadow.has(goal) }

  geometry.side_is_averaged(shadow.sides[0], viewer.spot(), goal, blend)
  geometry.side_is_averaged(shadow.sides[1], viewer.spot(), goal, blend)
  geometry.side_is_averaged(shadow.sides[2], viewer.spot(), goal, blend)
  prove shadow.sides[0].side_of(viewer.spot()) == 0 and shadow.sides[1].side_of(viewer.spot()) == 0
  prove shadow.sides[2].side_of(viewer.spot()) < 0
}

spec fn shadow_of(fence: Segment, viewer: Point) -> Shadow {
  (right, left) = if fence.side_of(viewer.spot()) > 0 {
    (fence.from, fence.to)
  } else {
    (fence.to, fence.from)
  }

  Shadow {
    sides: [
      Segment { from: left, to: viewer },
      Segment { from: viewer, to: right },
      Segment { from: left, to: right },
    ],
  }
}

// A fence that cuts the line to a spot also cuts the line to any spot beyond it.
proof fn cut_runs_on(fence: Segment, viewer: Point, near: Spot, goal: Spot, blend: Blend) {
  require cuts(fence, viewer, near) and near.coincides_with(between(viewer.spot(), goal, blend))
  claim cuts(fence, viewer, goal)

  shadow = shadow_of(fence, viewer)
  on_the_way = between(viewer.spot(), goal, blend)
  shadow_is_behind_fence(shadow, fence, viewer, near)
  geometry.same_spot_has_same_side(shadow.sides[0], near, on_the_way)
  geometry.same_spot_has_same_side(shadow.sides[1], near, on_the_way)
  geometry.same_spot_has_same_side(shadow.sides[2], near, on_the_way)
  shadow_runs_on(shadow, fence, viewer, goal, blend)
}

// Fences that hide a polygon's outline from a viewer who is outside it hide all of the polygon.
pub proof fn outline_hides_inside(fences: [Segment], viewer: Point, polygon: Polygon) {
  require not polygon.has(viewer.spot())
  claim hide_outline(fences, viewer, polygon) == every spot: Spot {
    if polygon.has(spot) { is_cut_off(fences, viewer, spot) }
  }

  if hide_outline(fences, viewer, polygon) {
    prove every spot: Spot {
      if polygon.has(spot) { is_cut_off(fences, viewer, spot) }
    } by {
      geometry.line_into_polygon_meets_outline(polygon, viewer, spot)
      prove every blend: Blend {
        if polygon.outline_has(between(viewer.spot(), spot, blend)) {
          is_cut_off(fences, viewer, spot)
        }
      } by {
        outline_hides_beyond(fences, viewer, polygon, spot, blend)
      }
    }
  }
}

proof fn outline_hides_beyond(
  fences: [Segment],
  viewer: Point,
  polygon: Polygon,
  goal: Spot,
  blend: Blend,
) {
  require hide_outline(fences, viewer, polygon)
  require polygon.outline_has(between(viewer.spot(), goal, blend))
  claim is_cut_off(fences, viewer, goal)

  prove every near: Spot {
    every fence in fences {
      if cuts(fence, viewer, near) and near.coincides_with(between(viewer.spot(), goal, blend)) {
        cuts(fence, viewer, goal)
      }
    }
  } by {
    cut_runs_on(fence, viewer, near, goal, blend)
  }
}

// Whether a line from the viewer can only get deeper into the shadow.
spec fn Shadow.falls_from(self, viewer: Point) -> Bool {
  @sides[0].side_of(viewer.spot()) <= 0
    and @sides[1].side_of(viewer.spot()) <= 0
    and @sides[2].side_of(viewer.spot()) <= 0
}

proof fn shade_runs_on(shadow: Shadow, viewer: Point, near: Spot, goal: Spot, blend: Blend) {
  require shadow.falls_from(viewer) and shadow.has(near)
  require blend.second > 0 and near.coincides_with(between(viewer.spot(), goal, blend))
  claim shadow.has(goal)

  // The same reason holds for each side.
  side_runs_on(shadow.sides[0], viewer, near, goal, blend)
  side_runs_on(shadow.sides[1], viewer, near, goal, blend)
  side_runs_on(shadow.sides[2], viewer, near, goal, blend)
}

proof fn side_runs_on(side: Segment, viewer: Point, near: Spot, goal: Spot, blend: Blend) {
  require side.side_of(viewer.spot()) <= 0 and side.side_of(near) >= 0
  require blend.second > 0 and near.coincides_with(between(viewer.spot(), goal, blend))
  claim side.side_of(goal) >= 0

  geometry.same_spot_has_same_side(side, near, between(viewer.spot(), goal, blend))
  geometry.side_is_averaged(side, viewer.spot(), goal, blend)
}

proof fn outline_shades_beyond(
  shadows: [Shadow],
  viewer: Point,
  polygon: Polygon,
  goal: Spot,
  blend: Blend,
) {
  require every shadow in shadows { shadow.falls_from(viewer) }
  require shade_outline(shadows, polygon) and not polygon.outline_has(viewer.spot())
  require polygon.outline_has(between(viewer.spot(), goal, blend))
  claim is_shaded(shadows, goal)

  // The line doesn't meet the outline at its very start, since the viewer isn't on the outline.
  prove every near: Spot {
    if blend.second == 0 and near.coincides_with(between(viewer.spot(), goal, blend)) {
      near.coincides_with(viewer.spot())
    }
  }

  prove every near: Spot {
    every shadow in shadows {
      if shadow.has(near) and near.coincides_with(between(viewer.spot(), goal, blend)) {
        shadow.has(goal)
      }
    }
  } by {
    shade_runs_on(shadow, viewer, near, goal, blend)
  }
}

proof fn outline_shades_inside(shadows: [Shadow], viewer: Point, polygon: Polygon, goal: Spot) {
  require every shadow in shadows { shadow.falls_from(viewer) }
  require shade_outline(shadows, polygon) and not polygon.has(viewer.spot()) and polygon.has(goal)
  claim is_shaded(shadows, goal)

  geometry.line_into_polygon_meets_outline(polygon, viewer, goal)
  prove every blend: Blend {
    if polygon.outline_has(between(viewer.spot(), goal, blend)) { is_shaded(shadows, goal) }
  } by {
    outline_shades_beyond(shadows, viewer, polygon, goal, blend)
  }
}

proof fn frame_shades_outline(shadows: [Shadow], viewer: Point, target: Target) {
  require every shadow in shadows { shadow.falls_from(viewer) }
  require not target.bounds.contains(viewer) and shade_outline(shadows, target.frame)
  claim shade_outline(shadows, target.outline)

  geometry.rectangle_has_its_bounds(target.bounds, target.frame, viewer.spot())
  prove every corner in 0..target.outline.corners.size {
    every blend: Blend { is_shaded(shadows, target.outline.edge(corner).at(blend)) }
  } by {
    geometry.segment_stays_in_bounds(target.bounds, target.outline.edge(corner), blend)
    outline_shades_inside(shadows, viewer, target.frame, target.outline.edge(corner).at(blend))
  }
}

// A shadow that has no spot on the target's outline can be left out.
spec fn Shadow.is_clear_of(self, polygon: Polygon) -> Bool {
  every corner in 0..polygon.corners.size {
    every blend: Blend { not @has(polygon.edge(corner).at(blend)) }
  }
}

proof fn missing_frame_misses_outline(shadow: Shadow, target: Target) {
  require any side in shadow.sides { side_misses(side, target.frame) }
  claim shadow.is_clear_of(target.outline)

  if shadow.sides.first_where(side => side_misses(side, target.frame)) is some(side) {
    prove every corner in 0..target.outline.corners.size {
      every blend: Blend { side.side_of(target.outline.edge(corner).at(blend)) < 0 }
    } by {
      edge = target.outline.edge(corner)
      geometry.bounds_keep_to_a_side(target.bounds, target.frame, side, edge.from, 0)
      geometry.bounds_keep_to_a_side(target.bounds, target.frame, side, edge.to, 0)
      geometry.side_is_averaged(side, edge.from.spot(), edge.to.spot(), blend)
    }
  }
}

spec fn side_misses(side: Segment, polygon: Polygon) -> Bool {
  every corner in polygon.corners { side.side_of(corner.spot()) < 0 }
}
