# speedmap

Draws a robot cell's floor as a PPM picture, shaded by the highest robot speed that's permitted if a
person stood at each point.

    stet build
    tmp/main examples/cell.json examples/speeds.csv --out tmp/map.ppm

`--scale MM` sets the millimetres to a pixel. By default it's a round number that suits a screen.
The exit code is 1 if the plan or the table is rejected, 2 for a wrong command line or a file that
can't be read, and 3 if the map can't be saved. An older map is then left as it was.

## The inputs
The **plan** is JSON, in whole millimetres, with (0, 0) at the floor's bottom left. A robot's reach
and a sensor's coverage are each a circle or a polygon. A fence is a line through two or more
points, so repeat the first point to close it.

```json
{
  "floor": {"width": 6000, "depth": 4000},
  "robots": [{"circle": {"centre": [1500, 2000], "radius": 900}}],
  "fences": [[[5000, 0], [5000, 4000]]],
  "sensors": [{"polygon": [[0, 0], [5000, 0], [5000, 3500], [0, 3500]]}]
}
```

The plan is rejected if a polygon reach's outline crosses or touches itself, and the message names
the first such reach, as `robots[1]` for the second. A corner that repeats the one before it is
disregarded, and so is a last corner that repeats the first. At least three must remain. Then
neighbouring edges may share only their common corner, and other edges may share no point. So a flat
reach is rejected, and so is a ring: give its outer edge alone. Different reaches may overlap.

The **table** is CSV, in whole numbers. A row's speed applies from its distance out to the next
row's, and the speed below the first is zero. The table is rejected if any speed is higher than the
speed at a greater distance.

```csv
distance_mm,speed_mm_s
500,250
1500,1000
```

## The map
The first line that fits a point decides how it's drawn. The picture has its own key and axes.

| The point is | Speed | Drawn |
|-|-|-|
| in a robot's reach | zero | dark red |
| behind a fence from every robot | none: it's inaccessible | hatched gray |
| outside every sensor's coverage | zero | dotted red |
| anywhere else | the table's, for the distance to the nearest reach | red for zero, then orange to green |

Colors go by order, not by size, so they can't be compared between tables. The table's different
speeds above zero are spread evenly from orange, for the lowest, to green, for the highest. If
there's only one, it's green.

Thin dark contours mark the table's distances, black lines are fences, and blue lines are the edges
of the sensors' coverage. A blue line is never drawn on dotted red, though the other lines are.

Hatching means that fences cut every straight line to every reach. It doesn't mean that nobody can
walk there.

Each pixel shows the point at its middle, so these can still be missed:
- **A blind strip** up to 1 pixel wide, or a blind patch under 1.5 pixels across. A wider strip can
  be hidden by a line that runs along it: up to 6 pixels by a fence, and up to 3 by a reach's
  outline or a contour.
- **A gap in a fence** of under 3 pixels. In a straight stretch, at any angle, one of 3 or more has
  no fence ink along a way through it, though a contour or an outline may still cross it. A fence
  that runs alongside the way through, as at a corner, covers up to 3 pixels of it. With one on each
  side, a gap of under 8 pixels can look closed.

On a large floor that's hundreds of millimetres, so choose a finer `--scale` there. NOTES.md has the
finer rules.

## What's proved and what's tested
Proved, for all inputs:
- **The table.** Its rows are accepted exactly when there's at least one, and no speed is higher
  than another at the same or a greater distance. No row is lost or changed. The speed looked up for
  a distance is the highest of the rows at or below it, or zero if there are none. It's never above
  the speed looked up for a larger distance.
- **The order of the speeds.** The ranks that colors are chosen by count each of the table's
  different speeds above zero once, from the lowest up. Turning a rank into a color is only tested.
- **The plan.** Once its JSON is decoded, it's rejected exactly when a reach's outline crosses or
  touches itself, or has too few corners, and the first such reach is the one picked. Otherwise
  every robot, sensor and length of fence in it is kept unchanged, and none is added. The command
  draws that plan and that table, and only succeeds if the save did.
- **Shapes.** A point is in a circle exactly when it's no more than the radius from the centre. It's
  in a polygon exactly when it's on the outline or the outline winds round it, and no straight line
  gets into a polygon without meeting the outline. src/places.stet has the definitions.
- **Zero speed.** A point in a reach, or outside every sensor's coverage, gets zero speed.
- **Fences.** A point is marked inaccessible, with zero speed, exactly when it's in no reach, and a
  fence meets every straight line from it to every reach's outline. A fence that's in line with the
  point doesn't count. So a point with a clear line to any part of a polygon reach is never marked.
  For a circle, the proof is about the polygon that stands in for its outline.
- **Distance.** A point that none of those rules stops gets the table's speed for its true distance
  from the nearest place that a robot can reach, rounded down to a millimetre.
- **Pixels.** The pixels cover the floor, and each stands for a point inside it. In the finished
  picture, each has the color or pattern for that point's verdict, mixed with any contour there,
  unless the line of a fence, a sensor or a reach is over it. A pixel that's marked as having no
  sensor keeps its pattern unless a fence's or a reach's line is over it, whatever the sensors'
  lines do. That proof takes the palette, the contours and which pixels a line covers as the code
  gives them, and counts a fence's line as if it had round ends.

Only tested:
- Decoding the JSON and the CSV, and that each is read from the file that was named for it.
- The exit codes, and the wording of a rejection, with the two edges that it names.
- That the polygon which stands in for a circle is inside it, and within 2 mm of it.
- What the colors and patterns look like, where contours and lines fall, that every fence, sensor
  and reach gets its line, the key and the axes.
- That a gap in a fence shows, that fences which meet look joined, and that a short fence shows.
- Writing the picture as a PPM, and that a failed save never leaves half a map.
- That time grows roughly in step with the plan, for round guards and for halls of cages, and that a
  round reach of 200,000 corners is checked for tangles in seconds.

One test runs the command on generated cells of discs, boxes and straight fences, and compares the
saved floor with a separate model, at every pixel but the soft edges of lines.

Overflow and indexes are checked at run time. The proofs are about runs that finish, so they don't
rule out a crash.

On four cores, the example takes 0.2 s, and a map of 10,000 pixels each way about 11 s and 800 MB.
At the default scale, a reach of 720 corners in a round guard of 360 lengths takes 4 s, and a hall
of 100 robots and 2,000 lengths of fence 11 s. A reach that touches such a guard all the way round
is the slow case, at about a minute. The check for tangles is slow only where most of a reach's
edges lie above one another: it adds 2 s for a comb of 20,000 corners, and 50 s for one of 100,000.
