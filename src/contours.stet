// The contour lines at the table's breakpoints, drawn from each pixel's separation distance.
import shading { smoothstep }
import ./geometry { Length }
import ./speeds { Table }

// Lines any closer, in pixels, would run together and hide the shading.
const least_gap = 3

// `is_thinned` is true if some breakpoint has no line, because it's too close to the last one.
pub type Contours { distances: List<Int>, scale: Length, pub readonly is_thinned: Bool }

pub fn Contours.new(speeds: Table, scale: Length) -> Contours {
  var distances = List<Int>(), is_thinned = false
  for row in speeds.rows {
    if distances.last() is some(last) and row.distance - last < least_gap * scale {
      if row.distance != last { is_thinned = true }
    } else {
      distances.push(row.distance)
    }
  }

  Contours { distances, scale, is_thinned }
}

// How much of a pixel at this separation a line covers, from 0 to 1.
pub fn Contours.coverage(self, separation: Int) -> F32 {
  next = @distances.partition_point(distance => distance < separation)
  var gap = Int.max_value()
  if next < @distances.size { gap = @distances[next] - separation }
  if next > 0 { gap = min(gap, separation - @distances[next - 1]) }
  smoothstep(1.3, 0.3, F32(gap) / F32(@scale))
}
