# Reviews

## 2027-01-07, at 6d15a5c
One bug, which is slowness. I found no wrong answer, panic or lost file.

### Bug: a hall of finely outlined reaches takes minutes to map
**Input.** A hall 75 m each way with 100 robots, each outlined by a corner for every degree, as a
CAD export would give. Save this script's output as hall.json, and run
`tmp/main hall.json examples/speeds.csv --out map.ppm`.

```python
import json, math
at = [(3750 + 7500 * i, 3750 + 7500 * j) for i in range(10) for j in range(10)]
ring = lambda x, y: [[x + round(1500 * math.cos(math.radians(a))),
                      y + round(1500 * math.sin(math.radians(a)))] for a in range(360)]
print(json.dumps({"floor": {"width": 75000, "depth": 75000}, "fences": [],
    "robots": [{"polygon": ring(x, y)} for x, y in at],
    "sensors": [{"circle": {"centre": c, "radius": 4500}} for c in at]}))
```

**Right answer.** The map, in seconds. The same hall with circles for reaches takes 0.7 s, and
`--walk` on this very plan takes 0.5 s. README.md gives 4 s for a reach of 720 corners and 11 s for
a hall of 100 robots, and this is none of the slow cases that it names.

**What it did.** It took 196 s and 210 s in two runs, on four cores at the default scale. In a 100 m
hall of closed cages, such reaches took 138 s, and such outlines for the sensors 41 s, against 17 s
with circles for both.

### For the owner to decide
README.md or NOTES.md names each of these, but each could hurt a user. Unless it says otherwise, the
floor is 8000 by 6000, and the table is 250 mm/s from 500 mm and 1000 from 1500.

1. **A box keeps accepting a finding that has become dangerous.** Take examples/cell.json and its
   table, with boxes round its three corners, and add a robot at (10600, 6800), radius 300. The
   corner that was 1202 mm from a reach is now `0 mm from robots[2] (accepted)`, and it's `PASS`.
2. **A fence on the floor's edge hides a reach that sticks through it.** With the edge fenced all
   round, no sensors, and a reach at (1100, 3000) of radius 1500, it's `PASS`, though 400 mm of the
   reach is outside. With 100 mm of floor round the same cell, it's `FAIL` at 0 mm.
3. **A slanting walk can pass when it's too short.** The reach is at (4000, 4000), radius 300,
   behind a panel from (3450, 3950) to (3950, 3450), and all is covered but the square from (0, 0)
   to (3100, 3100). The real walk from there is about 1300 mm, but it's `PASS`.
4. **A sensor sees through a fence, and a lone panel hatches open ground.** With full coverage, a
   reach at (4000, 3000) of radius 300, and a panel from (3500, 2600) to (4500, 2600), the point
   (4000, 2500) is drawn as "inaccessible", 200 mm from the reach. `--walk` counts that ground as
   seen, whichever side the sensor stands on, and gives `PASS`.
5. **The steps miss narrow things, and say `PASS`.** I saw that for:
   - a 148 mm gap, from y = 3001 to 3149, in a cage with no sensors (one from 3000 to 3100 fails);
   - a blind strip from x = 4000 to 4050, which runs from the floor's edge through a reach;
   - a blind patch of 150 by 4000 mm, 100 mm from a reach;
   - a reach 30 mm wide behind a short panel, on a floor 7000 deep, where one 50 mm wide fails at
     1050 mm.
6. **A table whose only row is at 0 mm** gives `PASS` if a sensor covers just the reach.
7. **A large floor's map hides blind ground.** At the default scale for 100 m, a blind strip 400 mm
   wide along a fence has no red, and nor has one 80 mm wide in the open.
8. **An accepted `too near` line still gives `FAIL`,** where the ticket's words give `PASS`. This is
   the open question in NOTES.md. It errs on the safe side, but such a plan can never pass.

### What I tried
- 1,500 random cells against my own model of the hiding places, their marks and `WARN` or `PASS`,
  with tied robots, crossed sensors and boxes that fit, miss by 1 mm or split a finding. All 3,052
  hiding places agreed. Boxes changed no map, and no line but for its mark.
- Bad boxes, repeated and misspelled fields, doubled and cut-off JSON, and numbers at the limits.
- Tables with a BOM, CRLF, blank rows, stray quotes, a repeated header and the largest numbers.
- Floors from 1 mm to the limits, shapes at the limits, and halls with and without doors.
- `--out` as a link to an input or to a map, a folder, a full disk, a write cut short, four runs at
  once, and the map piped back in as the plan.
