// Proves that wedges fall on a target's outline just where the fences' own shadows do.
part of sight

spec fn is_along(outline: Polygon, spot: Spot) -> Bool {
  opaque

  any corner in 0..outline.corners.size {
    any blend: Blend { outline.edge(corner).at(blend) == spot }
  }
}

proof fn outline_has_its_spots(outline: Polygon) {
  claim every corner in 0..outline.corners.size {
    every blend: Blend { is_along(outline, outline.edge(corner).at(blend)) }
  }

  claim every spot: Spot {
    if is_along(outline, spot) {
      any corner in 0..outline.corners.size {
        any blend: Blend { outline.edge(corner).at(blend) == spot }
      }
    }
  }
}

// Whether the spot is on the side of the fence's line where the wall says that its target is.
spec fn Wall.is_true_of(self, spot: Spot) -> Bool {
  @least.sign() <= @fence.side_of(spot).sign() <= @most.sign()
}

proof fn wall_is_true_of_outline(wall: Wall, outline: Polygon, spot: Spot) {
  require wall.is_measured_for(outline) and is_along(outline, spot)
  claim wall.is_true_of(spot)

  prove every corner in 0..outline.corners.size {
    every blend: Blend { wall.is_true_of(outline.edge(corner).at(blend)) }
  } by {
    wall_is_true_of_edge(wall, outline.edge(corner), blend)
  }
}

proof fn wall_is_true_of_edge(wall: Wall, edge: Segment, blend: Blend) {
  require wall.is_true_of(edge.from.spot()) and wall.is_true_of(edge.to.spot())
  claim wall.is_true_of(edge.at(blend))

  geometry.side_is_averaged(wall.fence, edge.from.spot(), edge.to.spot(), blend)
}

// Whether the goal is between the fence's posts as the viewer sees them, and on or past its line.
spec fn is_beyond(fence: Segment, viewer: Point, goal: Spot) -> Bool {
  if fence.side_of(viewer.spot()) > 0 {
    wedge(viewer, fence.from, fence.to).has(goal) and fence.side_of(goal) <= 0
  } else {
    wedge(viewer, fence.to, fence.from).has(goal) and fence.side_of(goal) >= 0
  }
}

proof fn cut_is_beyond(fence: Segment, viewer: Point, goal: Spot) {
  require fence.side_of(viewer.spot()) != 0
  claim cuts(fence, viewer, goal) == is_beyond(fence, viewer, goal)

  shadow_is_behind_fence(shadow_of(fence, viewer), fence, viewer, goal)
}

proof fn wedges_add_up(viewer: Point, right: Point, middle: Point, left: Point, spot: Spot) {
  require turn(viewer, right, middle) > 0 and turn(viewer, middle, left) > 0
  require turn(viewer, right, left) > 0
  claim wedge(viewer, right, left).has(spot)
    == (wedge(viewer, right, middle).has(spot) or wedge(viewer, middle, left).has(spot))

  past_right = Segment { from: viewer, to: right }.side_of(spot)
  past_middle = Segment { from: viewer, to: middle }.side_of(spot)
  past_left = Segment { from: viewer, to: left }.side_of(spot)
  prove Segment { from: middle, to: viewer }.side_of(spot) == -past_middle
  prove Segment { from: left, to: viewer }.side_of(spot) == -past_left
  prove turn(viewer, right, left) * past_middle
    == turn(viewer, middle, left) * past_right + turn(viewer, right, middle) * past_left
}
