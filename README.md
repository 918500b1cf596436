# speedmap

speedmap is for a safety engineer who is checking a cell where people work beside robots. You give
it a floor plan with the fences, the sensors' coverage and each robot's *reach*, which is the ground
that it can sweep. You also give it a table of the highest speed that's permitted at each distance
from a robot. It does two jobs.

- It draws a map of the floor, shaded by how fast the robots may move if a person stands there.
- With `--walk`, it checks whether a person can walk too near a robot without a sensor seeing them.

## Try it
Run these from the project's top folder, to build the program and map the example cell.

    stet build
    tmp/main examples/cell.json examples/speeds.csv --out tmp/map.ppm

That prints nothing, and saves a PPM picture with its own key and axes. It shows two robots in dark
red, in a cage with an open door. The floor round them goes from red, where they must stop, through
orange to green, where they may move fastest. Three corners of the cage and a patch outside its door
are dotted red, because no sensor covers them.

Now check the same cell for ways in.

    tmp/main examples/cell.json examples/speeds.csv --walk

It prints this report.

    robots[0]: ok
    robots[1]: ok
    hiding place: (10250, 6450) to (10950, 7150), 1202 mm from robots[1]
    hiding place: (1050, 650) to (2800, 2150), 2675 mm from robots[0]
    hiding place: (9050, 650) to (10950, 1950), 3114 mm from robots[1]
    WARN

Robots are numbered from 0, in the plan's order. Both are `ok`, so the check found no way to get too
near either one unseen. But a person who was seen on the way in could then stand unseen in any of
those three corners, so the verdict is `WARN`. It would be `PASS` with no hiding places, and `FAIL`
if a robot weren't ok.

## What can mislead you
Read this before you rely on a map or a verdict.

- **A cage that's drawn shut isn't checked inside.** A plan can't say that a gate opens, so draw the
  gate open to check behind it. In the same way, a floor that's fenced all round on its edge passes.
- **A hiding place at 0 mm is only `WARN`, and exits with 0,** though a person could stand there
  unseen within a robot's reach. A script should read the verdict as well as the exit code.
- **A sensor is taken to see through a fence,** even a solid panel. Draw only the ground that it
  really covers.
- **If the table's highest speed starts at 0 mm, only the reach itself is too near.** A sensor that
  covers just the reach can then be enough for a `PASS`. The same goes for a table whose speeds are
  all zero.
- **A slanting walk counts as longer than it is,** by up to 41% at 45 degrees. So behind a fence you
  may be nearer to a robot than the check says, and it may call that robot ok.
- **Narrow things can be missed.** `--walk` goes in steps of 50 mm, and the map shows one point for
  each pixel. [What's too small to find](#whats-too-small-to-find) gives the sizes.
- **Hatching doesn't mean that nobody can walk there.** It means that fences cut every straight line
  to every reach, which one free-standing panel can do. Use `--walk` to check the ways in.
- **A box with no distance goes on accepting a hiding place as robots come nearer to it.** See
  [Accepting findings](#accepting-findings).
- **Colors can't be compared between tables,** since they go by the order of the speeds.
- **With over 20 rows in the table, the key can leave out a color that's on the map.** It lists an
  even sample of 20 rows, and says so. A band may then start nearer than the row that's listed.
- **A report that can't be printed exits with 101,** as on a full disk, whatever the verdict was.
  The map has been saved by then.
- **`--walk --out /dev/stdout` adds the report to the end of the picture.** Save the map to a file
  when you use `--walk`.

## The command

    tmp/main PLAN TABLE --out MAP [--scale MM]
    tmp/main PLAN TABLE --walk [--out MAP] [--scale MM]

`--out`, or `-o`, says where to save the map, and may not name an input. `--scale` sets the
millimetres to a pixel. By default it's a round number that suits a screen. It affects only the map,
so even one that's too fine is ignored if there's no `--out`.

| Exit code | What happened |
|-|-|
| 0 | The run succeeded. With `--walk`, the verdict is `PASS` or `WARN`. |
| 1 | The plan or the table is rejected. |
| 2 | The command line is wrong, a file can't be read, or `--walk` refuses the plan. |
| 3 | The map can't be saved. |
| 4 | The verdict of `--walk` is `FAIL`. |
| 101 | The report can't be printed, or the program has crashed. |

A run that exits with 1, 2 or 3 prints no report and saves no map, and it leaves an older map as it
was.

## The plan
The plan is JSON, in whole millimetres, with (0, 0) at the floor's bottom left. A robot's reach and
a sensor's coverage are each a circle or a polygon. A fence is a line through two or more points, so
repeat the first point to close it.

```json
{
  "floor": {"width": 6000, "depth": 4000},
  "robots": [{"circle": {"centre": [1500, 2000], "radius": 900}}],
  "fences": [[[5000, 0], [5000, 4000]]],
  "sensors": [{"polygon": [[0, 0], [5000, 0], [5000, 3500], [0, 3500]]}]
}
```

A plan needs all four fields and at least one robot, but `fences` and `sensors` may be empty. It may
have a fifth field, `accepted`, for [findings that you've dealt with](#accepting-findings). An
unknown field gets the plan rejected, and so does a null one.

The plan is also rejected if a polygon reach's outline crosses or touches itself, and the message
names the first such reach. A corner that repeats the one before it is disregarded, and so is a last
corner that repeats the first. At least three must remain. Then neighbouring edges may share only
their common corner, and other edges may share no point. So a flat reach is rejected, and so is a
ring, for which you should give the outer edge alone. Different reaches may overlap.

## The table
The table is CSV, in whole numbers. A row's speed applies from its distance out to the next row's,
and the last row's applies from there on. The speed below the first row is zero.

```csv
distance_mm,speed_mm_s
500,250
1500,1000
```

Rows may be in any order or repeated, and other columns are ignored. The table is rejected if any
speed is higher than the speed at a greater distance. It's also rejected if it has no rows, a
negative number, or two speeds for one distance.

No cell may run over more than one line, even in the header or in a note, since a pair of ditto
marks (`"`) would otherwise swallow the rows between them. Such a table is rejected, and the message
gives the line where the first such cell starts. Quotes within one line work as usual in CSV.

## Reading the map
The first row of this table that fits a point decides how it's drawn.

| The point is | Its speed is | It's drawn in |
|-|-|-|
| in a robot's reach | zero | dark red |
| behind a fence from every robot | none, since it's inaccessible | hatched gray |
| outside every sensor's coverage | zero | dotted red |
| anywhere else | the table's, by distance to the nearest reach | red if zero, else orange to green |

The table's different speeds above zero are spread evenly by their order, from orange for the lowest
to green for the highest. If there's only one, it's green.

Thin dark contours mark the table's distances, black lines are fences, and blue lines are the edges
of the sensors' coverage. A blue line is never drawn on dotted red, though the other lines are.

With `--walk` and `--out`, the map is saved whatever the verdict. For each robot that isn't ok, it
shows a shortest unseen way to the reported place, in magenta and ending in a ring.

## How `--walk` checks a cell
The report has a line for each robot, then one for each hiding place, and then the verdict.

- **You walk in steps.** A *place* is a point of the floor whose x and y are multiples of 50 mm, and
  a *step* goes to the next one along x or y. No part of either may be nearer than 50 mm to a fence.
  You can walk on hatched ground and through reaches. A step is *seen* if any part of it touches a
  sensor's coverage. You start anywhere in the outermost rows and columns, and are *never seen*
  there, or wherever unseen steps lead from there.
- **Your distance from a robot** is the straight one to its reach, rounded down. If fences cut every
  straight line to it, it's 50 mm for each step of the shortest walk into it, seen or not, and with
  no such walk you aren't near it. You're *too near* in the reach, or where the table gives less
  than its highest speed.
- **A robot is `ok`** unless you can be too near it, never seen. Otherwise its line has the form
  `robots[N]: too near at (X, Y), D mm`, for the place with the least distance. Ties go to the
  fewest unseen steps from a start, then the lowest x, then the lowest y.
- **A hiding place** is a group of places that you can only get to by being seen, and that unseen
  steps join. It counts if one of its places has four possible, unseen steps. Its line has its
  lowest x and y, its highest x and y, and its least straight distance to any reach, fence or no
  fence. The nearest is listed first.
- **The verdict** is `FAIL` if any robot isn't ok. Otherwise it's `WARN` if there's a hiding place
  that isn't accepted, and `PASS` if there's none.

`--walk` refuses a floor over 200,000 mm either way. It also refuses a plan in which any part of a
reach lies beyond the floor's edge, fenced or not, since the plan says nothing of the ground out
there. Touching the edge is allowed, and the message names the first reach that goes beyond it.
Neither limit applies without `--walk`.

## Accepting findings
Once you've dealt with a hiding place on site, put a box round it in the plan, so that a new one
stands out. A box has two points, which give its lowest x and y and then its highest. It may end
with the least distance that it accepts, in whole millimetres from 0 to 1,000,000. This field has a
box for each of the example's last two hiding places.

    "accepted": [[[1050, 650], [2800, 2150], 2675], [[9000, 600], [11000, 2000]]]

A hiding place is *accepted* if any single box holds both points of its line, and the line's
distance is at least that box's. A box includes its edges, and two boxes don't add up to one. The
line keeps its numbers and its position in the report, is marked, and doesn't count toward the
verdict.

    hiding place: (1050, 650) to (2800, 2150), 2675 mm from robots[0] (accepted)

A box with no distance accepts none at 0 mm, or at a distance for which the table gives zero speed.
**Such a box notices nothing short of that.** If the table's first speed starts at 300 mm, a hiding
place can go from 3000 mm to 300 mm and stay accepted. So give each box the distance on its line.
That takes the place of the table's test, so a box that ends with 0 accepts a hiding place even in a
reach.

Boxes accept only hiding places. A `too near` line is never marked, and the verdict is still `FAIL`.

Keep boxes tight, since one also accepts a hiding place that turns up inside it later, if it's far
enough off. They may overlap, be flat, hold nothing or go past the floor's edge, and the map doesn't
show them. An empty list is the same as none. With or without `--walk`, the plan is rejected if a
box isn't two points and at most such a distance, or if its first x or y is higher than its second.
The message names the first such box, as `accepted[1]` for the second in the list.

## What's proved and what's tested
The compiler proves some rules for every input, and the rest are only tested on examples and on
generated cells. In short, each pixel's speed is proved, and so is whether the check fails. Reading
the files, finding the hiding places and the look of the picture and the report are only tested.

These are proved of the inputs, once their JSON and CSV are decoded.
- **The table** is accepted exactly when it has a row, and no speed is higher than another at the
  same or a greater distance, unless a cell was found to run over more than one line. Finding such a
  cell is only tested. No row is lost or changed.
- **The speed for a distance** is the highest of the rows at or below it, or zero if there are none.
  It's never above the speed for a larger distance.
- **The plan** is rejected exactly when a reach's outline crosses or touches itself, or has too few
  corners, and the first such reach is the one picked. Otherwise every robot, sensor, length of
  fence and box in it is kept unchanged, and none is added.

These are proved of the map.
- **Shapes.** A point is in a circle exactly when it's no more than the radius from the centre. It's
  in a polygon exactly when it's on the outline or the outline winds round it. src/spots.stet has
  the definitions.
- **Zero speed.** A point in a reach, or outside every sensor's coverage, gets zero speed.
- **Fences.** A point is marked inaccessible, with zero speed, exactly when it's in no reach, and
  fences cut every straight line from it to every reach. A fence that's in line with the point
  doesn't count.
- **Distance.** Any other point gets the table's speed for its true distance from the nearest reach,
  rounded down to a millimetre.
- **Pixels.** The pixels cover the floor, and each stands for a point inside it. Each is drawn by
  the rules above for that point, unless a line, a contour or a magenta way or ring is over it. A
  sensor's line never covers a pixel that's marked as having no sensor.
- **The order of the speeds.** The table's different speeds above zero are ranked from the lowest
  up, each once. Choosing a color for each rank is only tested.

These are proved of `--walk`, for its 50 mm steps, which
[can miss a real way in](#whats-too-small-to-find).
- **Reaches.** On a floor that isn't too large, the check gives a verdict exactly when every part of
  every reach is on the floor. Otherwise the first reach that isn't is the one picked.
- **Steps.** The places, the starts, and which steps are possible and which are seen are exactly as
  described above. src/ground.stet has the definitions.
- **Too near.** The check fails exactly when unseen steps lead from a start to a place that's too
  near a robot. The place that it finds for a robot is too near at the distance found, and wins by
  the rules for distance and ties. Its way is a shortest one of unseen steps from a start.
  src/approach.stet has the definitions.
- **Accepted findings.** No box changes whether the check fails. If it doesn't fail, it passes
  exactly when each hiding place that was found lies within a single one of the plan's boxes, and is
  no nearer than that box allows. Finding the hiding places and their distances is only tested, so a
  `PASS` doesn't prove that there are no others.

These are proved of the command.
- It draws the plan and the table that it read, and `--walk` checks those same two.
- A run that prints a report exits with 4 exactly when the check fails.
- A run that's refused, or can't save its map, prints no report and doesn't succeed.
- Without `--walk`, it checks no walk, prints no report and draws no way.

For a round reach, whether fences cut every line is proved of a polygon that stands in for the
circle, both on the map and in `--walk`. That the polygon is inside the circle, and within 2 mm of
it, is only tested.

These are only tested, too.
- The JSON and the CSV are decoded correctly, and each is read from the file that was named for it.
- A bad box is rejected and named, and so is a table's line that ends inside a quoted cell.
- The other exit codes are right, and so is the wording of a rejection, with the two edges that it
  names.
- The printed report says what the check found. That covers each line's robot and numbers, which
  lines end with `(accepted)`, and the word `PASS`, `WARN` or `FAIL`.
- Boxes change no other part of a line, the order of the lines or the map.
- The map shows each way that was found, with its ring and its key.
- The colors, patterns, key and axes look as described, and the contours and lines cover the right
  pixels. Every fence, sensor and reach gets its line.
- A gap in a fence shows, fences that meet look joined, and a short fence shows.
- The picture is written as a PPM, and a failed save never leaves half a map.
- Time grows roughly in step with the plan, for round guards and for halls of cages. A round reach
  of 200,000 corners is checked for tangles in seconds.
- Halls with fine outlines, with gaps in their cages or with one long fence are mapped in the
  processor time of 30 s on four cores.

One test runs the command on generated cells of discs, boxes and straight fences, and compares the
saved floor with a separate model, at every pixel but the soft edges of lines. Another compares
the whole report with a model that tries every step and every place, on generated cells with cages,
gaps and beams, both without boxes and with boxes whose points and distances fit or nearly fit the
findings.

Overflow and indexes are checked at run time. The proofs are about runs that finish, so they don't
rule out a crash.

## What's too small to find
Each pixel of the map shows the point at its middle. On a large floor the sizes below come to
hundreds of millimetres, so choose a finer `--scale` there.

- **The map can miss a blind strip** up to 1 pixel wide, or a blind patch under 1.5 pixels across. A
  wider strip can be hidden by a line that runs along it. A fence hides up to 6 pixels, and a
  reach's outline or a contour hides up to 3.
- **The map can miss a gap in a fence** of under 3 pixels. In a straight stretch, at any angle, one
  of 3 or more has no fence ink along a way through it, though a contour or an outline may still
  cross it. A fence that runs alongside the way through, as at a corner, covers up to 3 pixels of
  it. With one on each side, a gap of under 8 pixels can look closed.

`--walk` takes steps of 50 mm along x and y, whatever the scale.

- **It can miss a gap between fences.** One under 100 mm is always shut. One under 150 mm may be,
  depending on where it falls among the places, and so may a slanting one up to about 170 mm.
- **It can miss a blind strip** up to 50 mm wide, or about 70 mm if it slants. Beside a fence, add
  50 mm.
- **It can miss a hiding place** up to 150 mm across, or more if it slants or has a fence beside it.
- **It doesn't try ground between the places or close to a fence,** where you could stand nearer to
  a robot.
- **It finds no walk into a reach that's too small or thin to have a place in it.** Such a reach is
  only near where there's a clear line to it.
- **It only comes in on foot from the floor's edge,** and never over or under a fence. A fence along
  the edge leaves nowhere to start there.

## Limits and times
Everything in a plan has to lie within 1,000,000 mm of the origin on each axis. A scale that would
make the floor over 10,000 pixels across is refused.

On four cores, the example takes 0.2 s, and a map of 10,000 pixels each way about 11 s and 800 MB.
At the default scale, a reach of 720 corners in a round guard of 360 lengths takes 4 s. A reach that
touches such a guard all the way round is the slow case, at one to three minutes. The check for
tangles is slow only where most of a reach's edges lie above one another: it adds 2 s for a comb of
20,000 corners, and 50 s for one of 100,000.

A hall of 100 robots is slowest to map where much of its floor is hatched. These times are for four
cores at the default scale. Each fenced hall has 2,000 lengths of fence.

| The hall | Each way | Time |
|-|-|-|
| Reaches of 360 corners, and no fences | 75 m | 4 s |
| Cages with 20 mm between their panels | 75 m | 3 s |
| One fence round all the robots | 75 m | 11 s |
| Shut cages | 75 m | 16 s |
| Shut cages, with 360 corners to each reach and sensor | 100 m | 13 s |

`--walk` takes under a second for a hall 100 m each way with 100 robots, 100 sensors and 2,000
lengths of fence, and about 1.5 s and 850 MB for a floor 200 m each way. Its slow case is a table
whose highest speed starts very far off, with robots that are shut in, since every place within that
distance has to be tried. At 20 m that hall takes 2 to 14 s. If the distance spans the whole hall it
takes 20 s, or up to 2 minutes where round guards stand close round the reaches.

Each finding is tried against the boxes in turn. With 10,000 of each that adds 0.3 s, and with
110,000 of each about 50 s.

NOTES.md has the rules that must always hold, and the finer ones that this page leaves out.
