# Notes

## Open questions about the spec
None.

## Rules that must always hold
- A table is rejected if any speed in it is higher than the speed at a greater distance.
- Coming closer never lets the robots go faster: the speed for a distance is never above the speed
  for a larger one, and never above what the table gives.
- Where no sensor would see me, or a robot can reach me, the speed is zero.
- Ground with a fence between it and every robot is hatched, and never looks safe. No other ground
  is hatched.
- The map never takes me to be farther from a robot than I am.
- A plan is never drawn if a reach's outline crosses or touches itself, and no other reach is
  rejected on that ground.
- A sensor's line never hides a pixel of ground that's marked as having no sensor.
- If unseen steps lead from a start to a place that's too near a robot, the verdict is `FAIL`. Every
  place that's reported as too near is so, and I can get there never seen.
- `--walk` never gives a verdict on a plan whose reach leaves the floor, and refuses no other on
  that ground.
- A finding is marked as accepted only if it's a hiding place that a single box holds, and is no
  nearer than that box allows. Every other finding counts toward the verdict. No box removes a line
  from the report, changes its numbers or changes the map.

## Other rules
### Shapes and fences
- A shape includes its outline. A sensor's outline may cross itself. Ground that it loops over twice
  in the same direction is covered, and a loop in the opposite direction makes a hole.
- Sensors and fences may go past the floor's edge, which isn't a fence.
- A fence doesn't stop a reach. The part that sticks out has zero speed, and ground with a clear
  line to it isn't hatched.
- A robot behind a fence counts toward the map's distance, at any point that isn't hatched.
- A line that just touches a fence is cut by it, unless it runs along that fence. So a reach may
  touch a fence from inside, and a point on a fence isn't behind that fence.
- If less than 2 mm of a round reach shows past a fence, the ground beyond may still be hatched. A
  circle's drawn outline may be that far inside it too. Zero speed and distance use the true circle.

### The picture
- A fence's line ends square, within half a pixel of its last post. One that's shorter than a pixel
  shows as a tick or a dot. It's 5 pixels thick, even where that covers part of a gap beside it.
- With more than a few dozen different speeds, neighbouring ones look alike.
- Contours aren't drawn in a reach or on hatched ground. One that's under 3 pixels beyond the last
  is left out, and the key then says so.
- A way and its ring are drawn over everything else, and a ring at the floor's edge is drawn whole.
  The key has the magenta line only if a way is drawn, so with no `FAIL` the map is the same as
  without `--walk`.

### Walking
- If a side of the floor isn't a multiple of 50 mm, its outermost row or column is the last that
  fits. A fence along the floor's edge doesn't make the next row in an outermost one, but a doorway
  in that fence has starts.
- Under a millimetre outside a reach, my distance is 0 mm, but I'm not in it.
- Each robot is judged by itself: the fences may cut every line to one robot on ground that isn't
  hatched, because another is in view.

### Mistakes
Of several mistakes, the one that's reported is the first in this order.
1. The command line is wrong. A missing `--out` comes after its other mistakes.
2. The plan can't be read, or has a mistake in its form, such as a bad box or a polygon that lists
   only two corners.
3. A reach is tangled.
4. The table can't be read, or isn't UTF-8.
5. A cell of the table runs over more than one line, or a quote is never closed. A lone CR inside
   quotes counts as the end of a line, and blank lines count toward a line's number.
6. The table has any other mistake.
7. The floor is too large for `--walk`.
8. A reach leaves the floor, with `--walk`.
9. `--scale` is too fine, or `--out` is bad, for the map.
