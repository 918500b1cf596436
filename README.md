# speedmap

Draws a robot cell's floor as a PPM picture, shaded by the highest robot speed that's permitted if a
person stood at each point. With `--walk`, it checks whether you can walk up to a robot unseen.

    stet build
    tmp/main examples/cell.json examples/speeds.csv --out tmp/map.ppm
    tmp/main examples/cell.json examples/speeds.csv --walk

`--scale MM` sets the millimetres to a pixel. By default it's a round number that suits a screen.
The exit code is 1 if the plan or the table is rejected, 2 for a wrong command line, a file that
can't be read or a plan that `--walk` refuses, and 3 if the map can't be saved. An older map is then
left as it was. A failed `--walk` check exits with 4.

## The inputs
The **plan** is JSON, in whole millimetres, with (0, 0) at the floor's bottom left. A robot's reach
and a sensor's coverage are each a circle or a polygon. A fence is a line through two or more
points, so repeat the first point to close it.

```json
{
  "floor": {"width": 6000, "depth": 4000},
  "robots": [{"circle": {"centre": [1500, 2000], "radius": 900}}],
  "fences": [[[5000, 0], [5000, 4000]]],
  "sensors": [{"polygon": [[0, 0], [5000, 0], [5000, 3500], [0, 3500]]}]
}
```

It may have a fifth field, `accepted`, for [findings that you've dealt with](#accepting-findings).

The plan is rejected if a polygon reach's outline crosses or touches itself, and the message names
the first such reach, as `robots[1]` for the second. A corner that repeats the one before it is
disregarded, and so is a last corner that repeats the first. At least three must remain. Then
neighbouring edges may share only their common corner, and other edges may share no point. So a flat
reach is rejected, and so is a ring: give its outer edge alone. Different reaches may overlap.

The **table** is CSV, in whole numbers. A row's speed applies from its distance out to the next
row's, and the speed below the first is zero. The table is rejected if any speed is higher than the
speed at a greater distance.

**No cell may run over more than one line,** even in the header or in a note, since a pair of ditto
marks (`"`) would otherwise swallow the rows between them. Such a table is rejected, and the message
gives the line where the first such cell starts. Quotes within one line work as usual in CSV.

```csv
distance_mm,speed_mm_s
500,250
1500,1000
```

## The map
The first line that fits a point decides how it's drawn. The picture has its own key and axes.

| The point is | Speed | Drawn |
|-|-|-|
| in a robot's reach | zero | dark red |
| behind a fence from every robot | none: it's inaccessible | hatched gray |
| outside every sensor's coverage | zero | dotted red |
| anywhere else | the table's, for the distance to the nearest reach | red for zero, then orange to
green |

Colors go by order, not by size, so they can't be compared between tables. The table's different
speeds above zero are spread evenly from orange, for the lowest, to green, for the highest. If
there's only one, it's green.

Thin dark contours mark the table's distances, black lines are fences, and blue lines are the edges
of the sensors' coverage. A blue line is never drawn on dotted red, though the other lines are.

Hatching means that fences cut every straight line to every reach. It doesn't mean that nobody can
walk there, which is what `--walk` checks.

Each pixel shows the point at its middle, so these can still be missed:
- **A blind strip** up to 1 pixel wide, or a blind patch under 1.5 pixels across. A wider strip can
  be hidden by a line that runs along it: up to 6 pixels by a fence, and up to 3 by a reach's
  outline or a contour.
- **A gap in a fence** of under 3 pixels. In a straight stretch, at any angle, one of 3 or more has
  no fence ink along a way through it, though a contour or an outline may still cross it. A fence
  that runs alongside the way through, as at a corner, covers up to 3 pixels of it. With one on each
  side, a gap of under 8 pixels can look closed.

On a large floor that's hundreds of millimetres, so choose a finer `--scale` there. NOTES.md has the
finer rules.

## Walking up to a robot
`--walk` prints a report, and makes `--out` optional. It refuses a floor over 200,000 mm either way,
with exit code 2. It then refuses, in the same way, a plan in which any part of a reach lies beyond
the floor's edge, fenced or not, since the plan says nothing of the ground out there. Touching the
edge is allowed. The message names the first such reach, as `robots[1]` for the second. A run that
exits with 1, 2 or 3 prints no report and saves no map.

    robots[0]: ok
    robots[1]: too near at (4000, 3000), 600 mm
    hiding place: (5250, 3050) to (8950, 6150), 850 mm from robots[0]
    FAIL

- **Walking.** A *place* is a point of the floor whose x and y are multiples of 50 mm, and a *step*
  goes to the next one along x or y. No part of either may be nearer than 50 mm to a fence. You can
  walk on hatched ground and through reaches. A step is *seen* if any part of it touches a sensor's
  coverage. You start anywhere in the outermost rows and columns, and are *never seen* there, or
  wherever unseen steps lead from there.
- **Too near.** Your distance from a robot is the straight one to its reach, rounded down. If fences
  cut every straight line to it, it's 50 mm for each step of the shortest walk into it, seen or not,
  and with no such walk you aren't near it. You're *too near* in the reach, or where the table gives
  less than its highest speed. A robot is `ok` unless you can be too near it, never seen. Otherwise
  its line has the place with the least distance. Ties go to the fewest unseen steps from a start,
  then the lowest x, then the lowest y.
- **Hiding places.** The places that you can only get to by being seen are grouped by the unseen
  steps that join them. A group is a *hiding place* if one of its places has four possible, unseen
  steps. Its line has its lowest x and y, its highest x and y, and its least straight distance to
  any reach, fence or no fence. The nearest is listed first.
- **The verdict** is `FAIL`, with exit code 4, if any robot isn't ok. Otherwise it's `WARN` if
  there's a hiding place that isn't accepted, or `PASS`, and the exit code is 0.

With `--out`, the map is saved whatever the verdict. For each robot that isn't ok, it has a shortest
never-seen way to the reported place, in magenta and ending in a ring. `--scale` affects only the
map.

**A slanting walk counts as longer than it is,** by up to 41% at 45 degrees, since steps go only
along x and y. So behind a fence you may be nearer to a robot than the check says, and it may call
that robot ok. The steps can also miss:
- **A gap between fences.** One under 100 mm is always shut. One under 150 mm may be, depending on
  where it falls among the places, and so may a slanting one up to about 170 mm.
- **A blind strip** up to 50 mm wide, or about 70 mm if it slants. Beside a fence, add 50 mm.
- **Ground between the places or close to a fence,** where you could stand nearer to a robot.
- **A reach too small or thin to have a place in it.** No walk leads into it, so it's only near
  where there's a clear line to it.
- **A hiding place** up to 150 mm across, or more if it slants or has a fence beside it.
- **Any way in but on foot from the floor's edge,** such as over or under a fence. A fence along the
  edge leaves nowhere to start there, so a floor that's fenced all round on its edge passes.

## Accepting findings
Once you've dealt with a hiding place on site, put a box round it in the plan, so that a new one
stands out. A box is two points: its lowest x and y, then its highest. It may end with the least
distance that it accepts, in whole millimetres from 0 to 1,000,000.

    "accepted": [[[1050, 650], [2800, 2150], 2675], [[9000, 600], [11000, 2000]]]

A hiding place is *accepted* if a single box holds both points of its line, and the line's distance
is at least that box's. A box includes its edges, and two boxes don't add up to one. The line keeps
its place and its numbers, is marked, and doesn't count toward the verdict:

    hiding place: (1050, 650) to (2800, 2150), 2675 mm from robots[0] (accepted)

A box with no distance accepts none at 0 mm, or at a distance for which the table gives zero speed.
**Such a box notices nothing short of that:** if the table's first speed starts at 300 mm, a hiding
place can go from 3000 mm to 300 mm and stay accepted. So give each box the distance on its line.

Boxes accept only hiding places. A `too near` line is never marked, and the verdict is still `FAIL`.

Keep boxes tight, since one also accepts a hiding place that turns up inside it later, if it's far
enough off. They may overlap, be flat, hold nothing or go past the floor's edge, and the map doesn't
show them. With or without `--walk`, the plan is rejected if a box isn't two points and at most such
a distance, or if its first x or y is higher than its second. The message names the box, as
`accepted[1]` for the second.

## What's proved and what's tested
Proved of the inputs, once their JSON and CSV are decoded:
- **The table** is accepted exactly when it has a row, and no speed is higher than another at the
  same or a greater distance, unless a cell was found to run over more than one line. Finding such a
  cell is only tested. No row is lost or changed.
- **The speed for a distance** is the highest of the rows at or below it, or zero if there are none.
  It's never above the speed for a larger distance.
- **The plan** is rejected exactly when a reach's outline crosses or touches itself, or has too few
  corners, and the first such reach is the one picked. Otherwise every robot, sensor, length of
  fence and box in it is kept unchanged, and none is added.

Proved of the map:
- **Shapes.** A point is in a circle exactly when it's no more than the radius from the centre. It's
  in a polygon exactly when it's on the outline or the outline winds round it. src/spots.stet has
  the definitions.
- **Zero speed.** A point in a reach, or outside every sensor's coverage, gets zero speed.
- **Fences.** A point is marked inaccessible, with zero speed, exactly when it's in no reach, and
  fences cut every straight line from it to every reach. A fence that's in line with the point
  doesn't count.
- **Distance.** Any other point gets the table's speed for its true distance from the nearest reach,
  rounded down to a millimetre.
- **Pixels.** The pixels cover the floor, and each stands for a point inside it. Each is drawn by
  the rules above for that point, unless a line, a contour or a magenta way or ring is over it. A
  sensor's line never covers a pixel that's marked as having no sensor.
- **The order of the speeds.** The table's different speeds above zero are ranked from the lowest
  up, each once. Choosing a color for each rank is only tested.

Proved of `--walk`, for its 50 mm steps, which [can miss a real way in](#walking-up-to-a-robot):
- **Reaches.** On a floor that isn't too large, the check gives a verdict exactly when every part of
  every reach is on the floor. Otherwise the first reach that isn't is the one picked.
- **Steps.** The places, the starts, and which steps are possible and which are seen are exactly as
  described above. src/ground.stet has the definitions.
- **Too near.** The check fails exactly when unseen steps lead from a start to a place that's too
  near a robot. The place that it finds for a robot is too near at the distance found, and wins by
  the rules for distance and ties. Its way is a shortest one of unseen steps from a start.
  src/approach.stet has the definitions.
- **Accepted findings.** No box changes whether the check fails. If it doesn't fail, it passes
  exactly when each hiding place that was found lies within a single one of the plan's boxes, and is
  no nearer than that box allows. Finding the hiding places and their distances is only tested, so a
  `PASS` doesn't prove that there are no others.

Proved of the command:
- It draws the plan and the table that it read, and `--walk` checks those same two.
- A run that prints a report exits with 4 exactly when the check fails.
- A run that's refused, or can't save its map, prints no report and doesn't succeed.
- Without `--walk`, it checks no walk, prints no report and draws no way.

For a round reach, whether fences cut every line is proved of a polygon that stands in for the
circle, both on the map and in `--walk`. That the polygon is inside the circle, and within 2 mm of
it, is only tested.

Also only tested:
- Decoding the JSON and the CSV, and that each is read from the file that was named for it.
- That a bad box is rejected and named, and so is a table's line that ends inside a quoted cell.
- The other exit codes, and the wording of a rejection, with the two edges that it names.
- That the printed report says what the check found: each line's robot and numbers, which lines end
  with `(accepted)`, and the word `PASS`, `WARN` or `FAIL`.
- That boxes change no other part of a line, the order of the lines or the map.
- That the map shows each way that was found, with its ring and its key.
- What the colors and patterns look like, which pixels the contours and lines cover, that every
  fence, sensor and reach gets its line, the key and the axes.
- That a gap in a fence shows, that fences which meet look joined, and that a short fence shows.
- Writing the picture as a PPM, and that a failed save never leaves half a map.
- That time grows roughly in step with the plan, for round guards and for halls of cages, and that a
  round reach of 200,000 corners is checked for tangles in seconds.
- That halls with fine outlines, with gaps in their cages or with one long fence are mapped in the
  processor time of 30 s on four cores.

One test runs the command on generated cells of discs, boxes and straight fences, and compares the
saved floor with a separate model, at every pixel but the soft edges of lines. Another compares
the whole report with a model that tries every step and every place, on generated cells with cages,
gaps and beams, both without boxes and with boxes whose points and distances fit or nearly fit the
findings.

Overflow and indexes are checked at run time. The proofs are about runs that finish, so they don't
rule out a crash.

On four cores, the example takes 0.2 s, and a map of 10,000 pixels each way about 11 s and 800 MB.
At the default scale, a reach of 720 corners in a round guard of 360 lengths takes 4 s. A reach that
touches such a guard all the way round is the slow case, at one to three minutes. The check for
tangles is slow only where most of a reach's edges lie above one another: it adds 2 s for a comb of
20,000 corners, and 50 s for one of 100,000.

A hall of 100 robots is slowest to map where much of its floor is hatched. These are the halls in
REVIEWS.md, on four cores at the default scale. Each fenced one has 2,000 lengths of fence.

| The hall | Each way | Time |
|-|-|-|
| Reaches of 360 corners, and no fences | 75 m | 4 s |
| Cages with 20 mm between their panels | 75 m | 3 s |
| One fence round all the robots | 75 m | 11 s |
| Shut cages | 75 m | 16 s |
| Shut cages, with 360 corners to each reach and sensor | 100 m | 13 s |

`--walk` takes under a second for a hall 100 m each way with 100 robots, 100 sensors and 2,000
lengths of fence, and about 1.5 s and 850 MB for a floor 200 m each way. Its slow case is a table
whose highest speed starts very far off, with robots that are shut in, since every place within that
distance has to be tried. At 20 m that hall takes 2 to 14 s. If the distance spans the whole hall it
takes 20 s, or up to 2 minutes where round guards stand close round the reaches.

Each finding is tried against the boxes in turn. With 10,000 of each that adds 0.3 s, and with
110,000 of each about 50 s.
