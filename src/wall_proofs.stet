// Proves that wedges fall on a target's outline just where the fences' own shadows do.
part of sight

spec fn is_along(outline: Polygon, place: Place) -> Bool {
  opaque

  any corner in 0..outline.corners.size {
    any blend: Blend { outline.edge(corner).at(blend) == place }
  }
}

proof fn outline_has_its_places(outline: Polygon) {
  claim every corner in 0..outline.corners.size {
    every blend: Blend { is_along(outline, outline.edge(corner).at(blend)) }
  }

  claim every place: Place {
    if is_along(outline, place) {
      any corner in 0..outline.corners.size {
        any blend: Blend { outline.edge(corner).at(blend) == place }
      }
    }
  }
}

// Whether the place is on the side of the fence's line where the wall says that its target is.
spec fn Wall.is_true_of(self, place: Place) -> Bool {
  @least.sign() <= @fence.side_of(place).sign() <= @most.sign()
}

proof fn wall_is_true_of_outline(wall: Wall, outline: Polygon, place: Place) {
  require wall.is_measured_for(outline) and is_along(outline, place)
  claim wall.is_true_of(place)

  prove every corner in 0..outline.corners.size {
    every blend: Blend { wall.is_true_of(outline.edge(corner).at(blend)) }
  } by {
    wall_is_true_of_edge(wall, outline.edge(corner), blend)
  }
}

proof fn wall_is_true_of_edge(wall: Wall, edge: Segment, blend: Blend) {
  require wall.is_true_of(edge.from.place()) and wall.is_true_of(edge.to.place())
  claim wall.is_true_of(edge.at(blend))

  geometry.side_is_averaged(wall.fence, edge.from.place(), edge.to.place(), blend)
}

// Whether the goal is between the fence's posts as the viewer sees them, and on or past its line.
spec fn is_beyond(fence: Segment, viewer: Point, goal: Place) -> Bool {
  if fence.side_of(viewer.place()) > 0 {
    wedge(viewer, fence.from, fence.to).has(goal) and fence.side_of(goal) <= 0
  } else {
    wedge(viewer, fence.to, fence.from).has(goal) and fence.side_of(goal) >= 0
  }
}

proof fn cut_is_beyond(fence: Segment, viewer: Point, goal: Place) {
  require fence.side_of(viewer.place()) != 0
  claim cuts(fence, viewer, goal) == is_beyond(fence, viewer, goal)

  shadow_is_behind_fence(shadow_of(fence, viewer), fence, viewer, goal)
}

proof fn wedges_add_up(viewer: Point, right: Point, middle: Point, left: Point, place: Place) {
  require turn(viewer, right, middle) > 0 and turn(viewer, middle, left) > 0
  require turn(viewer, right, left) > 0
  claim wedge(viewer, right, left).has(place)
    == (wedge(viewer, right, middle).has(place) or wedge(viewer, middle, left).has(place))

  past_right = Segment { from: viewer, to: right }.side_of(place)
  past_middle = Segment { from: viewer, to: middle }.side_of(place)
  past_left = Segment { from: viewer, to: left }.side_of(place)
  prove Segment { from: middle, to: viewer }.side_of(place) == -past_middle
  prove Segment { from: left, to: viewer }.side_of(place) == -past_left
  prove turn(viewer, right, left) * past_middle
    == turn(viewer, middle, left) * past_right + turn(viewer, right, middle) * past_left
}
