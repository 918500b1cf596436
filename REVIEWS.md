# Reviews

## 2027-01-07, at 6d15a5c
One bug, which is slowness. I found no wrong answer, panic or lost file.

### Bug: a hall of finely outlined reaches takes minutes to map
**Input.** A hall 75 m each way with 100 robots, each outlined by a corner for every degree, as a
CAD export would give. Save this script's output as hall.json, and run
`tmp/main hall.json examples/speeds.csv --out map.ppm`.

```python
import json, math
at = [(3750 + 7500 * i, 3750 + 7500 * j) for i in range(10) for j in range(10)]
ring = lambda x, y: [[x + round(1500 * math.cos(math.radians(a))),
                      y + round(1500 * math.sin(math.radians(a)))] for a in range(360)]
print(json.dumps({"floor": {"width": 75000, "depth": 75000}, "fences": [],
    "robots": [{"polygon": ring(x, y)} for x, y in at],
    "sensors": [{"circle": {"centre": c, "radius": 4500}} for c in at]}))
```

**Right answer.** The map, in seconds. The same hall with circles for reaches takes 0.7 s, and
`--walk` on this very plan takes 0.5 s. README.md gives 4 s for a reach of 720 corners and 11 s for
a hall of 100 robots, and this is none of the slow cases that it names.

**What it did.** It took 196 s and 210 s in two runs, on four cores at the default scale. In a 100 m
hall of closed cages, such reaches took 138 s, and such outlines for the sensors 41 s, against 17 s
with circles for both.

### For the owner to decide
README.md or NOTES.md names each of these, but each could hurt a user. Unless it says otherwise, the
floor is 8000 by 6000, and the table is 250 mm/s from 500 mm and 1000 from 1500.

1. **A box keeps accepting a finding that has become dangerous.** Take examples/cell.json and its
   table, with boxes round its three corners, and add a robot at (10600, 6800), radius 300. The
   corner that was 1202 mm from a reach is now `0 mm from robots[2] (accepted)`, and it's `PASS`.
2. **A fence on the floor's edge hides a reach that sticks through it.** With the edge fenced all
   round, no sensors, and a reach at (1100, 3000) of radius 1500, it's `PASS`, though 400 mm of the
   reach is outside. With 100 mm of floor round the same cell, it's `FAIL` at 0 mm.
3. **A slanting walk can pass when it's too short.** The reach is at (4000, 4000), radius 300,
   behind a panel from (3450, 3950) to (3950, 3450), and all is covered but the square from (0, 0)
   to (3100, 3100). The real walk from there is about 1300 mm, but it's `PASS`.
4. **A sensor sees through a fence, and a lone panel hatches open ground.** With full coverage, a
   reach at (4000, 3000) of radius 300, and a panel from (3500, 2600) to (4500, 2600), the point
   (4000, 2500) is drawn as "inaccessible", 200 mm from the reach. `--walk` counts that ground as
   seen, whichever side the sensor stands on, and gives `PASS`.
5. **The steps miss narrow things, and say `PASS`.** I saw that for:
   - a 148 mm gap, from y = 3001 to 3149, in a cage with no sensors (one from 3000 to 3100 fails);
   - a blind strip from x = 4000 to 4050, which runs from the floor's edge through a reach;
   - a blind patch of 150 by 4000 mm, 100 mm from a reach;
   - a reach 30 mm wide behind a short panel, on a floor 7000 deep, where one 50 mm wide fails at
     1050 mm.
6. **A table whose only row is at 0 mm** gives `PASS` if a sensor covers just the reach.
7. **A large floor's map hides blind ground.** At the default scale for 100 m, a blind strip 400 mm
   wide along a fence has no red, and nor has one 80 mm wide in the open.
8. **An accepted `too near` line still gives `FAIL`,** where the ticket's words give `PASS`. This is
   the open question in NOTES.md. It errs on the safe side, but such a plan can never pass.

### What I tried
- 1,500 random cells against my own model of the hiding places, their marks and `WARN` or `PASS`,
  with tied robots, crossed sensors and boxes that fit, miss by 1 mm or split a finding. All 3,052
  hiding places agreed. Boxes changed no map, and no line but for its mark.
- Bad boxes, repeated and misspelled fields, doubled and cut-off JSON, and numbers at the limits.
- Tables with a BOM, CRLF, blank rows, stray quotes, a repeated header and the largest numbers.
- Floors from 1 mm to the limits, shapes at the limits, and halls with and without doors.
- `--out` as a link to an input or to a map, a folder, a full disk, a write cut short, four runs at
  once, and the map piped back in as the plan.

## 2027-01-07, second review, at 878d731
Two more bugs, both slowness in the map. The code hasn't changed since the review above, so its bug
and its list still stand. I found no panic or lost file, and no answer that the documents rule out.

Both halls below are 75 m each way, with 100 round reaches and 2,000 lengths of fence. README.md
gives 11 s for such a hall, and neither is a slow case that it names. Times are on four cores, for
`tmp/main hall.json examples/speeds.csv --out map.ppm`.

### Bug: a hall with one fence round all its robots takes three minutes to map
**Input.** The project's own yard, which the tests use only with `--walk`:

    awk -v side=75000 -v layout=yard -f test/hall.awk > hall.json

**Right answer.** The map, in seconds. With the same square fence given by its four corners alone,
it takes 2.3 s, and the two maps differ only on the fence's line. `--walk` takes 0.4 s.

**What it did.** It took 180 s. With `side=100000`, where the default scale is coarser, it took
73 s.

### Bug: a hall of cages with gaps between their panels takes over two minutes to map
**Input.** Each robot's cage is 20 panels of about a metre, with 20 mm between them, as at a post.

```python
import json
gap = 20
at = [(3750 + 7500 * i, 3750 + 7500 * j) for i in range(10) for j in range(10)]
disc = lambda c, r: {"circle": {"centre": c, "radius": r}}
spans = [(t + gap // 2, t + 1000 - gap // 2) for t in range(-2500, 2500, 1000)]
cage = lambda x, y: [p for a, b in spans for s in (-2500, 2500)
    for p in ([[x + a, y + s], [x + b, y + s]], [[x + s, y + a], [x + s, y + b]])]
print(json.dumps({"floor": {"width": 75000, "depth": 75000},
    "robots": [disc(c, 1500) for c in at], "sensors": [disc(c, 4000) for c in at],
    "fences": [p for c in at for p in cage(*c)]}))
```

**Right answer.** The map, in seconds. With `gap = 0` it takes 16 s, and `--walk` takes 0.4 s.

**What it did.** It took 139 s. The same cages in a 100 m hall took 75 s.

### For the owner to decide
Each follows the documents or the CSV standard, but could hurt a user. Unless it says otherwise, the
floor is 8000 by 6000, the reach is at (4000, 3000) with radius 500, and the table is 250 mm/s from
500 mm and 1000 from 1500.

1. **Ditto marks in a table's notes drop a row, and turn `FAIL` into `PASS`.** With a sensor of
   radius 1500 round the robot, this table gives `PASS` and no warning. With `same` for each `"`,
   it's `FAIL` at 1000 mm. CSV takes all between the two marks as one cell, so the last row is lost.

   ```csv
   distance_mm,speed_mm_s,note
   300,100,ISO 13855
   500,250,"
   1500,1000,"
   ```

2. **Standing unseen in a reach exits with 0.** Take a cage from (1000, 1000) to (7000, 5000), whose
   only sensor is a light curtain across its door. The hiding place is `0 mm from robots[0]`, but
   it's only `WARN`, so a script that goes by the exit code sees a pass.
3. **A cage drawn with its gate shut isn't checked inside.** That cage, closed and with no sensors,
   gives `PASS` and no hiding place. A plan has no way to say that a gate opens.
4. **A robot that's typed off the floor passes.** With 40000 for the centre's 4000, and no sensors,
   it's `robots[0]: ok` and `PASS`. Nothing says that the reach is wholly off the floor.
5. **A long table's key can leave out a color that's on the map.** Take examples/cell.json, and a
   row every 100 mm from 0 to 10000, with speeds of 0, then 100 from 500 mm, 250 from 700, 600 from
   900 and 1600 from 1500. The key lists 1600 mm/s 17 times, and has no 250 mm/s. It also says
   "600 mm/s from 1000 mm", though that band starts at 900.
6. **`--walk --out /dev/stdout` adds the report to the end of the PPM.** And if the report can't be
   printed, as on a full disk, the exit code is 101, which README.md doesn't list.

### What I tried
- The picture. On 300 random cells, sampled pixels had the key's color for their speed, and contours
  lay at the table's distances. On 1,500 straight fences, at any angle and with short, repeated or
  very long lengths, each gap of just over 3 pixels was open, and each join was shut. On 600 cells
  with odd sizes and scales, all 1,151 rings were round the reported place.
- Time, for gantries, a 60 m round reach, 1,024 robots, a table of a million rows and scanners of
  2,750 corners. The scanners were the slowest: four of them in a 15 m cell took 17 s to map.
- Tables with thousands separators, decimals, lone CRs, and swapped, doubled or extra columns. Plans
  with two shapes in one entry, a third coordinate, escaped names and a million open brackets.
- Repeated and misspelled options, pipes for the inputs and the map, and an input reached by a hard
  link, standard input or `>>`. One core gave the same map and report as four.
- SIGINT and SIGKILL during a save. The old map stayed, and a later save cleared the hidden file.
