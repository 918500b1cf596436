// Proves that a fence cuts no line of sight if a straight line parts it from viewer and target.
part of sight

spec fn has_none_to_right(side: Segment, points: [Point]) -> Bool {
  every point in points { side.side_of(point.spot()) >= 0 }
}

spec fn lies_right_of(fence: Segment, side: Segment) -> Bool {
  side.side_of(fence.from.spot()) < 0 and side.side_of(fence.to.spot()) < 0
}

proof fn fences_aside_hide_nothing(
  target: Target,
  narrowed: Target,
  sides: [Segment],
  viewers: Bounds,
  frame: Polygon,
  viewer: Point,
) {
  require viewers.is_outlined_by(frame) and viewers.contains(viewer)
  require every side in sides {
    has_none_to_right(side, target.frame.corners) and has_none_to_right(side, frame.corners)
  }

  require every wall in narrowed.walls { target.walls.has(wall) }
  require every wall in target.walls {
    narrowed.walls.has(wall) or any side in sides { lies_right_of(wall.fence, side) }
  }

  claim hide_outline(narrowed.fences(), viewer, target.outline)
    == hide_outline(target.fences(), viewer, target.outline)

  prove every corner in 0..target.outline.corners.size {
    every blend: Blend {
      is_cut_off(narrowed.fences(), viewer, target.outline.edge(corner).at(blend))
        == is_cut_off(target.fences(), viewer, target.outline.edge(corner).at(blend))
    }
  } by {
    edge = target.outline.edge(corner)
    prove every side in sides {
      every wall in target.walls {
        if lies_right_of(wall.fence, side) { not cuts(wall.fence, viewer, edge.at(blend)) }
      }
    } by {
      bounds_keep_left(viewers, frame, side, viewer)
      bounds_keep_left(target.bounds, target.frame, side, edge.from)
      bounds_keep_left(target.bounds, target.frame, side, edge.to)
      geometry.side_is_averaged(side, edge.from.spot(), edge.to.spot(), blend)
      fence_aside_cuts_nothing(wall.fence, side, viewer, edge.at(blend))
    }
  }
}

proof fn bounds_keep_left(bounds: Bounds, frame: Polygon, side: Segment, point: Point) {
  require bounds.is_outlined_by(frame) and bounds.contains(point)
  require has_none_to_right(side, frame.corners)
  claim side.side_of(point.spot()) >= 0

  geometry.bounds_keep_to_a_side(bounds, frame, Segment { from: side.to, to: side.from }, point, 1)
}

proof fn fence_aside_cuts_nothing(fence: Segment, side: Segment, viewer: Point, goal: Spot) {
  require lies_right_of(fence, side)
  require side.side_of(viewer.spot()) >= 0 and side.side_of(goal) >= 0
  claim not cuts(fence, viewer, goal)

  prove every along_line: Blend, along_fence: Blend {
    not fence.at(along_fence).coincides_with(between(viewer.spot(), goal, along_line))
  } by {
    geometry.side_is_averaged(side, viewer.spot(), goal, along_line)
    geometry.side_is_averaged(side, fence.from.spot(), fence.to.spot(), along_fence)
    if fence.at(along_fence).coincides_with(between(viewer.spot(), goal, along_line)) {
      geometry.same_spot_has_same_side(
        side,
        fence.at(along_fence),
        between(viewer.spot(), goal, along_line),
      )
    }
  }
}
