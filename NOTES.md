# Notes

## Open questions about the spec
1. **Should a gap right beside a corner show too?** Here it may not. A fence's line is 5 pixels
   thick, so one that runs alongside the way through covers up to 3 pixels of it, as where a doorway
   has a length of fence turned in on each side. Thinner lines would show such gaps, and would
   change every map.

## Rules that must always hold
1. A table is rejected if any speed in it is higher than the speed at a greater distance.
2. Coming closer never lets the robots go faster: the speed for a distance is never above the speed
   for a larger one, and never above what the table gives.
3. Where no sensor would see me, the speed is zero.
4. Where a robot can reach me, the speed is zero.
5. Ground with a fence between it and every robot is hatched, and never looks safe. No other ground
   is hatched.
6. The map never takes me to be farther from a robot than I am.
7. A plan is never drawn if a reach's outline crosses or touches itself, and no other reach is
   rejected on that ground.
8. A sensor's line never hides a pixel of ground that's marked as having no sensor.

## Other rules
- Hatching goes by straight lines. So ground behind a free-standing panel is hatched if the panel
  hides every reach completely, even though a person could walk round it.
- A fence doesn't stop a reach. The part that sticks out has zero speed, and ground with a clear
  line to it isn't hatched.
- A fence doesn't block a sensor. Ground in a sensor's shape is covered, even behind a solid panel.
- There's no interpolation between the table's rows. Beyond the last, the speed is the last row's.
- A robot behind a fence counts toward the distance, at any point that isn't hatched.
- A shape includes its outline, so the edge of a reach is in reach, and the edge of a sensor's
  coverage is covered. A sensor's outline may cross itself. Ground that it loops over twice in the
  same direction is covered, and a loop in the opposite direction makes a hole.
- A mistake in the plan's form, such as a polygon that lists only two corners, is reported ahead of
  any tangled reach.
- Distances are rounded down to a millimetre.
- A line that just touches a fence is cut by it, unless it runs along that fence. So a reach may
  touch a fence from inside, and a point on a fence isn't behind that fence.
- For hatching and for its drawn outline, a circle is taken as a polygon up to 2 mm inside it. If
  less than that shows past a fence, the ground beyond may still be hatched. Zero speed and distance
  use the true circle.
- A fence's line ends square, within half a pixel of its last post. One that's shorter than a pixel
  shows as a tick or a dot.
- Shapes and fences may go past the floor's edge, which isn't a fence.
- A plan needs all four of its fields and at least one robot, since with none all the floor would be
  "fenced off". An unknown field is rejected. `fences` and `sensors` may be empty.
- Everything in a plan lies within 1,000,000 mm of the origin on each axis, which keeps the
  arithmetic exact. A scale that would make the floor over 10,000 pixels across is refused.
- A table's rows may be in any order or repeated, and other columns are ignored. It's rejected if it
  has no rows, a negative number, or two speeds for one distance.
- With more than a few dozen different speeds, neighbouring ones look alike.
- Contours aren't drawn in a reach or on hatched ground. One that's under 3 pixels beyond the last
  is left out, and the key lists at most 20 rows. The key says when either happens.
- `--out` may not name an input.
