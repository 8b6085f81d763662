# Reviews
Bugs 1 to 5 have been fixed. Bug 6 is still open, and what's listed for the owner to decide stays as
it is.

## 2027-01-09, of 82c7991
Two bugs. Ticks were counted with `--ticks-only`, at 300 dpi unless it says otherwise.

### Bug 1: the plan replaces a survey that was piped in by a name other than `-`
With any valid survey in s.txt, run either of these:

    cat s.txt | slope-ticks /dev/stdin --scale 500 --out s.txt
    slope-ticks <(cat s.txt) --scale 500 --out s.txt

**Right:** exit 2, and s.txt is kept. README.md says that "an `--out` that holds the survey is a wrong
option", and the same text is refused if it comes as `-`.

**Seen:** exit 0, with no warning. s.txt is now a PBM picture, and the survey is lost.

### Bug 2: a road just behind the crest leaves the whole slope blank
Draw this with `--scale 2000`. The road is on the crown, about 14 cm clear of the slope.

    slope land side
    crest
    0 0 4
    200 60 4
    toe
    3 -12 0
    203 48 0
    ramp road
    0 0.15 4
    200 60.15 4
    200 64 4
    0 4 4

**Right:** 51 ticks, as with no road. Nothing lies on the slope, and it gets all 51 if the road is
either nearer or further away. NOTES.md says that a side over 10 cm behind isn't on the edge, but not
that it blanks the slope, which no owner would want.

**Seen:** no ticks, an empty list and exit 0, so a 4 m dike reads as flat ground. It's the same with a
label, or a ramp without heights. These are the counts with other gaps in place of the two 0.15s:

| Scale | No road | 0 | 0.10 | 0.12 | 0.15 | 0.20 | 0.30 | 0.50 | 1.00 |
|-|-|-|-|-|-|-|-|-|-|
| 1:1000 | 102 | 102 | 102 | 102 | 102 | 102 | 102 | 102 | 102 |
| 1:2000 | 51 | 51 | 51 | **0** | **0** | **6** | 51 | 51 | 51 |
| 1:2500 | 41 | 41 | 41 | **0** | **0** | **0** | 41 | 41 | 41 |
| 1:5000 | 20 | 20 | 20 | **0** | **0** | **0** | **0** | **9** | 20 |

At 1:1000 and 150 dpi, the survey above also gets none of its 102.

### For the owner to decide
These follow from rules in README.md or NOTES.md, but could hurt a user. In each, the exit is 0 and
nothing is listed.
- **A narrow slope with a road at its foot is blank.** A ditch's side from `0 0 1`, `200 60 1` down to
  `0 -1 0`, `200 59 0` has 104 ticks at 1:2000. With a ramp whose side is its toe, it has none, since
  no tick is shortened below 0.7 mm.
- **A pointed mound is nearly bare,** despite rule 8, since heads are kept 0.9 mm apart. One that's
  30 m square, with a top of 0.5 m, gets 4 ticks at 1:500, 2 at 1:1000 and 1 at 1:2500.
- **A road without heights that overlaps the crest by 3 cm** takes all 107 ticks from a 120 m slope at
  1:500. The rule is settled, but should a slope that's left blank be listed?
- **A narrow side slope leaves the main slope blank below it.** With a 1 m side slope along a berm
  road, the 7 m from its toe down to the main toe have no ticks.
- **A mistyped height isn't listed on a ramp that runs straight down.** On a slope from 4 m at
  northing 0 to 0 m at northing -14, take the ramp `10 0 40`, `14 0 4`, `14 -14 0`, `10 -14 0`. Only if
  its last corner is moved, as by 1 cm, is it listed as 36 m too high.

### What was tried, with nothing else found
- The grid, on 3,000 random sheets from 1 to 1,200 dpi, near 0 and far from it, with a label. Every
  pixel and each refusal agreed with exact fractions, and overlapping sheets matched.
- 40,000 tiny surveys full of ties, repeated points and crossing edges: no panic, and none was slow.
- 3,000 winding banks as rings, groynes and single flanks, and 4,000 dikes and rings with roads on
  the crown, the berm, the foot or across the slope, looking for bare stretches and false lists.
- 1,000 km in 100,000 slopes, a point every 10 cm, and one point mistyped by up to 52,000 km, with
  berm roads. The slowest took 7 s.
- Links, pipes, a survey cut short or given twice, other line endings, the plan as its own input,
  four runs that save one plan, and a run that's killed while saving, which keeps the old plan.

## 2027-01-09, second review, of 61edfc9
Four more bugs. The code is the same, so bugs 1 and 2 still stand. Ticks were counted as above.

### Bug 3: on a detailed plan, a road that overlaps the crest by 1 cm leaves the whole slope blank
Draw this with `--scale 100 --dpi 600`:

    slope bank
    crest
    0 0 2
    12 0 2
    toe
    0 -3 0
    12 -3 0
    ramp road
    0 -0.01 2
    12 -0.01 2
    12 2 2
    0 2 2

**Right:** 96 ticks, as with no road. NOTES.md says that a side "up to 1 cm in front" is on the higher
edge, and README.md that the slope then "gets its ticks". It gets all 96 with an overlap of 0, 5, 11
or 20 mm. A survey in whole centimeters can easily have this one.

**Seen:** no ticks, an empty list and exit 0. It's the same with a label, or a ramp without heights,
and at 1:50 and 300 dpi, or 1:200 and 1200 dpi. At 1:100 and 1200 dpi, 5 mm blanks it too. Unlike in
bug 2, the road is in front of the edge, and it's fine pixels that show it.

### Bug 4: a ramp with correct heights is listed as 2 m too low, at a place that's off the slope
These stairs go straight down a slope, at its own gradient, and on for 6 m past its toe. Draw them
with `--scale 500`:

    slope land side
    crest
    0 0 4
    99.28 11.99 4
    toe
    1.44 -11.91 0
    100.72 0.07 0
    ramp stairs
    29.78 3.60 4
    33.75 4.08 4
    35.91 -13.79 -2
    31.94 -14.27 -2

**Right:** an empty list. README.md lists a ramp where a part ends on it, and between crest and toe
these stairs are from 4 m to 0 m high, as the edges are. The list is empty if 35.91 becomes 35.90 or
35.92.

**Seen:** `ramp stairs: up to 2.00 m below slope land side at 35.91 -13.79`. That corner is 6 m beyond
the toe. It happened to 17 of 10,000 such stairs at random bearings. One that goes on behind the
crest can be listed as `above` in the same way.

### Bug 5: a dike's ticks run across the floor of a pit that lies in its slope
Draw this with `--scale 500`:

    slope dike
    crest
    0 0 6
    50 0 6
    toe
    0 -24 0
    50 -24 0
    slope washout
    crest
    15 -6 4.5
    35 -6 4.5
    35 -18 1.5
    15 -18 1.5
    15 -6 4.5
    toe
    18 -9 0
    32 -9 0
    32 -15 0
    18 -15 0
    18 -9 0

**Right:** a bare floor, by rule 7: "No tick is drawn on a crown, on a mound's top or on a pit's
floor." It is bare if the washout comes first in the file. NOTES.md lets the first of two overlapping
slopes go first, but makes no exception to rule 7 for it. If one is meant, the rule should say so.

**Seen:** 10 of the dike's ticks are on the level floor, as `--sheet 18.3,-14.7,31.7,-9.3` shows, so it
reads as sloping. The list is empty, and the exit is 0.

### Bug 6: a wrongly stated direction takes minutes on a long dike with ramps
This is 150 km with a ramp every 100 m, whose toe really runs forward:

    awk 'BEGIN { L = 150000; print "slope"; print "crest"
      for (x = 0; x <= L; x += 10) print x, 50 * sin(x / 300), 4
      print "toe backward"
      for (x = 0; x <= L; x += 10) print x, 50 * sin(x / 300) - 12, 0
      for (x = 0; x < L; x += 100) { y = 50 * sin(x / 300); print "ramp"
        print x, y, 4; print x + 5, y, 4; print x + 25, y - 14, 0; print x + 20, y - 14, 0 } }' > s.txt
    slope-ticks s.txt --scale 500 --sheet 0,-100,200,100 --out plan.pbm

**Right:** seconds at most. It's one wrong word in a survey of a size that README.md times. At 100 km,
it takes 0.3 s with `toe forward` or a plain `toe`.

**Seen:** 277 s, and exit 0. It takes 0.9 s at 20 km, 9 s at 50 km and 82 s at 100 km. A like survey of
100 km whose toe stops after 100 m takes 24 s.

### For the owner to decide
Both follow from README.md, and exit 0.
- **A wrongly stated direction isn't listed, however plain it is.** With `toe backward`, the slope from
  `0 0 4`, `100 0 4` down to `0 -12 0`, `100 -12 0` gets 21 skewed ticks in place of 100, and half of
  it is bare.
- **A mound with neither edge closed is never listed as that.** Give just the four corners of a 10 m
  top and a 30 m foot, both counterclockwise. If they start at the same corner, one side is bare, with
  nothing listed. From opposite corners, all 6 ticks are on the top, and the list wrongly says that
  the toe runs against the crest.

### What was tried, with nothing else found
- 27,000 slopes with ramps that lie in the slope's own plane, so that none may be listed. Only those
  that run straight down, or within 10 cm of it, were (bug 4).
- 600 curved ramps with surveyed side slopes, in either order: none had a second set of ticks.
- 500 winding dikes whose edges cross in height, mirrored, surveyed from the other end, and moved to
  a zone's coordinates. The list's amounts agreed within 3 cm, and the counts within 4 ticks.
- A crest and its road surveyed separately, with 1 to 30 cm of noise, from 1:100 to 1:2000. Only at
  1:100 and 600 dpi were ticks lost, up to 7%.
- By eye: spiral, hairpin, crossing and ring roads, berms around corners, slopes that taper to a
  point, steps in height, and a ring that overshoots its start.
- Odd numbers, paths and options. A place in the list can print as `-0.00`, which is harmless.
- A mistyped corner of a ramp or a label on 100 km took 0.2 s. A road with one straight side along a
  rough crest is slower: 4 s for 5 km of points every 10 cm, and 15 s for 10 km.
