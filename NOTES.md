# Notes

## Rules that must always hold
1. Every tick starts at the higher end of its own part of a slope: on an edge, whatever the survey
   calls that edge, or on the side of a ramp with heights. At a ramp's side, or where a label lies
   behind that end, its ink may begin up to 4 pixels from it. If a ramp or a label overlaps that end
   by up to 1 cm, those are counted from the overlapping side.
2. No part of a tick is outside its slope. No tick crosses a ramp, or touches another tick, a label
   or a ramp, even corner to corner.
3. A crowded tick is shortened, and is only dropped if it doesn't fit at its shortest.
4. No tick is drawn on a crown, on a mound's top or on a pit's floor, and none enters a mound or a
   pit from outside. This doesn't cover another slope's tick that starts inside a mound's or a pit's
   outer edge, or on it.
5. A mound or a pit has ticks all the way around, wherever its edges start and whichever way they
   run.
6. A ramp or a label behind the higher edge, or up to 1 cm over it, never blanks the slope, unless
   that's under about 3 pixels wide. Such a slope has no pixel that rule 2 allows.
7. Only a ramp with a height at every corner divides a slope. Its side gets no second set of ticks
   where a surveyed slope has its higher edge on it.
8. Sheets of one survey, at one scale and resolution, have the same pixels wherever they overlap.
9. Every cross of the map grid is at its true coordinates. The grid only adds ink, and none in a
   label, so it changes no tick and nothing in the list.
10. Every stretch where the toe is above the crest is listed.
11. A toe that goes the same way as its crest around a mound, a pit or a groyne's head isn't listed
    as running against it.
12. A stated direction is never overruled on an open slope.
13. A ramp is listed if a part of a slope ends on it over 0.10 m above both edges, or below both, and
    only at a place on the slope.

On an open slope, a bare crown (rule 4) and rule 11 depend on the toe's direction being stated or
guessed rightly. README.md's limits say where a mound may have few ticks, despite rule 5.

## Other rules
Sizes in millimeters are on the paper. Below 150 dpi, they keep the number of pixels that they have
at 150.

### A slope's ground
- With a plain `toe`, an open slope's ends are joined the way that gives the less tangled outline. One
  that's clear, or only touches itself at points, beats one that runs along itself, which beats one
  that crosses. In a tie, the toe runs whichever way keeps it closer to the crest, at equal fractions
  of their lengths.
- In a ring, an edge with a gap is taken to end with its first point once more.
- A ring is a mound or a pit if most of one edge lies inside the other, or on it. Its toe only runs
  against its crest if one goes clockwise and the other counterclockwise. An edge with no area, such as
  a ridge that's surveyed out and back, runs neither way. In any other ring, the toe's direction is
  the one that keeps it closer to the crest.
- Where a slope loops over itself, the ground that it covers twice counts as outside, and is blank.
- If the line that joins an open slope's ends cuts through an edge, ticks only go on the side where
  most of the slope is, and whatever that line cuts off is blank. So is the part of a top or a floor
  that lies past the other edge. The same goes for a stated direction whose two end lines cross, and
  they may cut off the whole slope.

### Ticks
- On a mound or a pit, ticks are kept as square to both edges as they can be. On an open slope they
  take the shortest way down. But where both its edges turn by over 135° around a head, they're kept
  square if its outline is clear, and that keeps another 5% of the pairs from crossing an edge.
- There are no ticks where the edges' heights are within 5 mm.
- Ticks on a slope of 1 in n are (n + 1) / 2 mm apart, but between 1 and 4 mm, which follows no
  national standard. A fan may bring their heads closer. The spacing is stretched to fit each slope,
  so extending one moves all its ticks.
- A tick tapers from 0.45 mm to a pixel. A long one stops up to 0.3 mm short of the lower edge, a
  short one goes halfway, and none is longer than 1 m of paper. A narrow slope may trim one to less
  than crowding may shorten it to.
- A tick needs 0.1 mm and a pixel of white around it within its slope, and a pixel beyond that. It has
  no pixel that an edge passes through, but the drawn edges do touch the ticks' heads.
- A tick doesn't fit unless it has ink within 2.5 pixels of its start, or the 4 of rule 1. So where a
  slope folds, one that heads out of it isn't drawn where it comes back in.
- Long ticks are placed before the short ones beside them. Where slopes overlap, the first in the
  file goes first.
- A tick starts on a mound's or a pit's outer edge if it's under 1 mm from it on the ground. One that
  starts outside keeps its white space off that edge too, so it's also stopped if it only grazes it,
  and is dropped if that leaves no room for the shortest tick.

### Outlines behind an edge
- Ticks make way for any side of a ramp or a label that rule 6 covers, however close it is, and leave
  one pixel of white beside it. If the side goes on down the slope, they only do so if it first runs
  along the edge, at a slant of up to 1 in 50. A second outline that's only on the pixels of the first
  one's side can't be told from it, and stops no ticks.
- Where an outline overlaps the edge by up to 1 cm, a tick has its head at that side, and its tip where
  it would have been. If a side runs along the edge and slowly drifts onto the slope, ticks go on
  until it overlaps by about 1.5 cm or 2 pixels, whichever is more.

### Divided slopes
- A ramp's heights change evenly along its sides. A part has the height of the edge or the ramp's side
  at each end, and its ticks are measured and spaced by its own width and steepness.
- A ramp with heights doesn't divide the slope where it overlaps either edge by up to 1 cm, at a slant
  of up to 1 in 50. If it overlaps by more, the part there ends on its side.
- Ramps with heights that overlap or adjoin divide a slope as one. Parts end on the outer sides.
- For rule 7, a slope's higher edge is on a ramp's side if it's within 10 cm, in front or behind, at a
  slant of up to 1 in 50. Beyond that both slopes' ticks start there, and shorten each other.
- Long and short ticks keep alternating from an undivided stretch into the part beside it. Where a
  ramp's tip splits the slope, that's the part nearer the higher edge, and the other starts afresh.
- A part whose lower end is on a ramp gets no ticks where it's too narrow for the shortest one.
- If a pair's line leaves its slope, as over a crown, a ramp only starts ticks or is listed where
  that line meets it before it first leaves, or after it last comes back. A side that leaves the
  slope is judged up to where it does. One that runs exactly along a pair's line has no part ending
  on it.

### The list
- A slope's "only … is closed" line replaces any "runs against" line, and either comes before its
  reversed stretches. Ramps' lines follow all the slopes', in the file's order of ramps, then of
  slopes, with `above` first.
- A ramp's line gives its worst place on the slope, or the first along the crest in a tie. The amount
  is measured from the nearer of the pair's heights.

### Lines, sheets and the grid
- The line called the crest is drawn about 0.25 mm wide, even where it's the lower one. Toes and ramps
  are about 0.1 mm. No line is drawn in a label.
- A sheet has every pixel that its ground is on, so sheets that share a border usually share a row
  or a column of pixels.
- A cross is centered on its point's pixel, and a point between pixels takes the one to its east and
  south. That's worked out exactly, but surveyed points are first rounded to 1/256 of a pixel. So a
  line along a grid line may, rarely, be one pixel east or south of its crosses.
- A cross's arms go 2 mm beyond its center, and are as wide as a toe's line. A sheet's border may cut
  one short, and a point just off the sheet leaves a stub with no center.
- The 10 mm between crosses is from point to point, before any rounding to pixels. Below 150 dpi
  that's 59.06 pixels. A grid that's too close is refused before the survey is read.
