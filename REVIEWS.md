# Reviews

## 2027-01-09, of 82c7991
Two bugs. Ticks were counted with `--ticks-only`, at 300 dpi unless it says otherwise.

### Bug 1: the plan replaces a survey that was piped in by a name other than `-`
With any valid survey in s.txt, run either of these:

    cat s.txt | slope-ticks /dev/stdin --scale 500 --out s.txt
    slope-ticks <(cat s.txt) --scale 500 --out s.txt

**Right:** exit 2, and s.txt is kept. README.md says that "an `--out` that holds the survey is a wrong
option", and the same text is refused if it comes as `-`.

**Seen:** exit 0, with no warning. s.txt is now a PBM picture, and the survey is lost.

### Bug 2: a road just behind the crest leaves the whole slope blank
Draw this with `--scale 2000`. The road is on the crown, about 14 cm clear of the slope.

    slope land side
    crest
    0 0 4
    200 60 4
    toe
    3 -12 0
    203 48 0
    ramp road
    0 0.15 4
    200 60.15 4
    200 64 4
    0 4 4

**Right:** 51 ticks, as with no road. Nothing lies on the slope, and it gets all 51 if the road is
either nearer or further away. NOTES.md says that a side over 10 cm behind isn't on the edge, but not
that it blanks the slope, which no owner would want.

**Seen:** no ticks, an empty list and exit 0, so a 4 m dike reads as flat ground. It's the same with a
label, or a ramp without heights. These are the counts with other gaps in place of the two 0.15s:

| Scale | No road | 0 | 0.10 | 0.12 | 0.15 | 0.20 | 0.30 | 0.50 | 1.00 |
|-|-|-|-|-|-|-|-|-|-|
| 1:1000 | 102 | 102 | 102 | 102 | 102 | 102 | 102 | 102 | 102 |
| 1:2000 | 51 | 51 | 51 | **0** | **0** | **6** | 51 | 51 | 51 |
| 1:2500 | 41 | 41 | 41 | **0** | **0** | **0** | 41 | 41 | 41 |
| 1:5000 | 20 | 20 | 20 | **0** | **0** | **0** | **0** | **9** | 20 |

At 1:1000 and 150 dpi, the survey above also gets none of its 102.

### For the owner to decide
These follow from rules in README.md or NOTES.md, but could hurt a user. In each, the exit is 0 and
nothing is listed.
- **A narrow slope with a road at its foot is blank.** A ditch's side from `0 0 1`, `200 60 1` down to
  `0 -1 0`, `200 59 0` has 104 ticks at 1:2000. With a ramp whose side is its toe, it has none, since
  no tick is shortened below 0.7 mm.
- **A pointed mound is nearly bare,** despite rule 8, since heads are kept 0.9 mm apart. One that's
  30 m square, with a top of 0.5 m, gets 4 ticks at 1:500, 2 at 1:1000 and 1 at 1:2500.
- **A road without heights that overlaps the crest by 3 cm** takes all 107 ticks from a 120 m slope at
  1:500. The rule is settled, but should a slope that's left blank be listed?
- **A narrow side slope leaves the main slope blank below it.** With a 1 m side slope along a berm
  road, the 7 m from its toe down to the main toe have no ticks.
- **A mistyped height isn't listed on a ramp that runs straight down.** On a slope from 4 m at
  northing 0 to 0 m at northing -14, take the ramp `10 0 40`, `14 0 4`, `14 -14 0`, `10 -14 0`. Only if
  its last corner is moved, as by 1 cm, is it listed as 36 m too high.

### What was tried, with nothing else found
- The grid, on 3,000 random sheets from 1 to 1,200 dpi, near 0 and far from it, with a label. Every
  pixel and each refusal agreed with exact fractions, and overlapping sheets matched.
- 40,000 tiny surveys full of ties, repeated points and crossing edges: no panic, and none was slow.
- 3,000 winding banks as rings, groynes and single flanks, and 4,000 dikes and rings with roads on
  the crown, the berm, the foot or across the slope, looking for bare stretches and false lists.
- 1,000 km in 100,000 slopes, a point every 10 cm, and one point mistyped by up to 52,000 km, with
  berm roads. The slowest took 7 s.
- Links, pipes, a survey cut short or given twice, other line endings, the plan as its own input,
  four runs that save one plan, and a run that's killed while saving, which keeps the old plan.
