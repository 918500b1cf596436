# Notes

## Open questions about the spec
None.

## Rules that must always hold
1. A table is rejected if any speed in it is higher than the speed at a greater distance.
2. Coming closer never lets the robots go faster: the speed for a distance is never above the speed
   for a larger one, and never above what the table gives.
3. Where no sensor would see me, the speed is zero.
4. Where a robot can reach me, the speed is zero.
5. Ground with a fence between it and every robot is hatched, and never looks safe. No other ground
   is hatched.
6. The map never takes me to be farther from a robot than I am.
7. A plan is never drawn if a reach's outline crosses or touches itself, and no other reach is
   rejected on that ground.
8. A sensor's line never hides a pixel of ground that's marked as having no sensor.
9. If unseen steps lead from a start to a place that's too near a robot, the verdict is `FAIL`.
10. Every place that's reported as too near is so, and I can get there never seen.
11. Without `--walk`, no walk is checked, printed or drawn, and its limits on the floor's size and
    on reaches that leave the floor don't apply.
12. A finding that no single box holds is never marked as accepted, and counts toward the verdict.
    Nor is a `too near` line ever marked.
13. No box removes a line from the report, or changes its numbers.
14. A plan with no boxes gives the same report and map as one with no `accepted` field, and no box
    changes the map.
15. `--walk` never gives a verdict on a plan whose reach leaves the floor, and refuses no other on
    that ground.
16. A hiding place is never accepted nearer than its box allows.

## Other rules
- Hatching goes by straight lines. So ground behind a free-standing panel is hatched if the panel
  hides every reach completely, even though a person could walk round it.
- A fence doesn't stop a reach. The part that sticks out has zero speed, and ground with a clear
  line to it isn't hatched.
- A fence doesn't block a sensor. Ground in a sensor's shape is covered, even behind a solid panel.
- There's no interpolation between the table's rows. Beyond the last, the speed is the last row's.
- A robot behind a fence counts toward the distance, at any point that isn't hatched.
- A shape includes its outline, so the edge of a reach is in reach, and the edge of a sensor's
  coverage is covered. A sensor's outline may cross itself. Ground that it loops over twice in the
  same direction is covered, and a loop in the opposite direction makes a hole.
- A mistake in the plan's form, such as a polygon that lists only two corners, is reported ahead of
  any tangled reach.
- Distances are rounded down to a millimetre.
- A line that just touches a fence is cut by it, unless it runs along that fence. So a reach may
  touch a fence from inside, and a point on a fence isn't behind that fence.
- For hatching and for its drawn outline, a circle is taken as a polygon up to 2 mm inside it. If
  less than that shows past a fence, the ground beyond may still be hatched. Zero speed and distance
  use the true circle.
- A fence's line ends square, within half a pixel of its last post. One that's shorter than a pixel
  shows as a tick or a dot. It's 5 pixels thick, even where that covers part of a gap beside it.
- Sensors and fences may go past the floor's edge, which isn't a fence. So may a reach, but only
  without `--walk`.
- A plan needs all its fields but `accepted`, and at least one robot, since with none all the floor
  would be "fenced off". An unknown field is rejected, and so is a null one. `fences`, `sensors` and
  `accepted` may be empty.
- A bad box is a mistake in the plan's form. If there are several, the first is named.
- Everything in a plan lies within 1,000,000 mm of the origin on each axis, which keeps the
  arithmetic exact. A scale that would make the floor over 10,000 pixels across is refused.
- A table's rows may be in any order or repeated, and other columns are ignored. It's rejected if it
  has no rows, a negative number, or two speeds for one distance.
- A cell that runs over more than one line is reported ahead of the table's other mistakes, and so
  is a quote that's never closed. A lone CR inside quotes counts as the end of a line. Blank lines
  count toward a line's number.
- With more than a few dozen different speeds, neighbouring ones look alike.
- Contours aren't drawn in a reach or on hatched ground. One that's under 3 pixels beyond the last
  is left out, and the key lists at most 20 rows. The key says when either happens.
- `--out` may not name an input.
- If a side of the floor isn't a multiple of 50 mm, its outermost row or column is the last that
  fits.
- A fence along the floor's edge leaves no start there, since the next row in isn't an outermost
  one. A doorway there has starts.
- A slanting walk counts by its steps, not at its true length.
- A place or a step exactly 50 mm from a fence is allowed, so a gap of 100 mm can let me through.
- If the table gives its highest speed at 0 mm, as when all its speeds are zero, I'm too near only
  in a reach. Under a millimetre outside one, my distance is 0 mm, but I'm not in it.
- Each robot is judged by itself: the fences may cut every line to one robot on ground that isn't
  hatched, because another is in view.
- With `--walk` and no `--out`, a `--scale` that's too fine for the floor is ignored.
- A missing `--out` is reported after any other mistake in the command line.
- A rejected plan or table is reported ahead of a floor that's too large to walk. Next comes a reach
  that leaves the floor, and then a bad `--scale` or `--out` for the map.
- The report is printed after the map is saved. The key has the magenta line only if a way is drawn,
  so with no `FAIL` the map is the same as without `--walk`.
- A way and its ring are drawn over everything else, and a ring at the floor's edge is drawn whole.
- A box's distance takes the place of the table's test, so one that ends with 0 accepts a hiding
  place even in a reach. Where several boxes hold a hiding place, any one of them may accept it.
