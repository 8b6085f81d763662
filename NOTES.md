# Notes

## Rules that must always hold
1. Every tick starts at the higher end of its own part of a slope: on an edge, whatever the survey
   calls that edge, or on the side of a ramp with heights. At a ramp's side, or where a label lies
   behind that end, its ink may begin up to 4 pixels from it. If a ramp or a label overlaps that end
   by up to 1 cm, those are counted from the overlapping side.
2. No part of a tick is outside its slope. No tick crosses a ramp, or touches another tick, a label
   or a ramp, even corner to corner.
3. A crowded tick is shortened, and is only dropped if it doesn't fit at its shortest.
4. No tick is drawn on a crown, on a mound's top or on a pit's floor, and none enters a mound or a
   pit from outside. This doesn't cover another slope's tick that starts inside a mound's or a pit's
   outer edge, or on it.
5. A mound or a pit has ticks all the way around, wherever its edges start and whichever way they
   run.
6. A ramp or a label behind the higher edge, or up to 1 cm over it, never blanks the slope, unless
   that's under about 3 pixels wide. Such a slope has no pixel that rule 2 allows.
7. Only a ramp with a height at every corner divides a slope. Its side gets no second set of ticks
   where a surveyed slope has its higher edge on it.
8. Sheets of one survey, at one scale and resolution, have the same pixels wherever they overlap.
9. Every cross of the map grid is at its true coordinates. The grid only adds ink, and none in a
   label, so it changes no tick and nothing in the list.
10. Every stretch where the toe is above the crest is listed.
11. A toe that goes the same way as its crest around a mound, a pit or a groyne's head isn't listed
    as running against it.
12. A stated direction is never overruled on an open slope.
13. A ramp is listed if a part of a slope ends on it over 0.10 m above both edges, or below both, and
    only at a place on the slope.

On an open slope, a bare crown (rule 4) and rule 11 depend on the toe's direction being stated or
guessed rightly.

## Other rules
Sizes are on the paper. Below 150 dpi, they keep the number of pixels that they have at 150.
- A survey seems reversed along each stretch where the line called the toe is higher than the line
  called the crest. A toe that runs against its crest is listed too, though that is harmless, unless
  the slope is open and its direction is stated. Both are still drawn, the right way up.
- The plan shows the edges and the ramps' outlines as well as the ticks. Labels are left blank, for
  something else to print their text.
- Ticks are closer on steeper ground, and follow no national drawing standard.
- A ring is a mound or a pit if most of one edge lies inside the other, or on it. An edge with no
  area, such as a ridge that's surveyed out and back, runs neither way. In any other ring, the toe's
  direction is the one that keeps it closer to the crest.
- An open slope's outline may touch itself at a point without crossing. One that runs along itself
  is chosen over one that crosses, but not over one that does neither.
- On a mound or a pit, ticks are kept as square to both edges as they can be. On an open slope they
  take the shortest way down. But where both its edges turn by over 135° around a head, they're kept
  square if its outline is clear, and that keeps another 5% of the pairs from crossing an edge. So a
  knot in an edge may leave part of a short head bare.
- Edges whose heights are within 5 mm are level. They get no ticks there, and aren't listed.
- Ticks on a slope of 1 in n are (n + 1) / 2 mm apart, but between 1 and 4 mm. A fan may bring their
  heads to 0.9 mm. The spacing is stretched to fit each slope, so extending one moves all its ticks.
- A tick tapers from 0.45 mm to a pixel. A long one stops up to 0.3 mm short of the lower edge, a
  short one goes halfway, and none is longer than 1 m.
- A tick isn't shortened below 0.7 mm, though a narrow slope may trim it to less. It needs 0.1 mm and
  a pixel of white around it within its slope, and a pixel beyond that.
- A tick has no pixel that an edge passes through, so a slope that's under about two pixels wide may
  get none. The drawn edges do touch the ticks' heads.
- A tick doesn't fit unless it has ink within 2.5 pixels of its start. So where a slope folds, one
  that heads out of it isn't drawn where it comes back in.
- Ticks make way for any side of a ramp or a label that's behind the higher edge, or up to 1 cm in
  front of it. If the side goes on down the slope, they only do so if it first runs along the edge, at
  a slant of up to 1 in 50. A label, or a ramp without heights, that overlaps the edge by more lies
  across the slope, which is blank there, with nothing listed.
- A ramp with heights doesn't divide the slope where it overlaps either edge by up to 1 cm, at a slant
  of up to 1 in 50.
- If a ramp with heights is within 10 cm of its surveyed side slope's higher edge, in front or behind,
  at a slant of up to 1 in 50, only that slope's ticks start at its side. Beyond that the main slope's
  do too, and they shorten each other.
- Where a ramp or a label lies behind the higher edge, ticks leave one pixel of white beside it, and
  need ink within 4 pixels of their start. So one may be dropped in a sharp inside corner, or where
  it leaves the edge at a slant of over 45°. A second outline that's only on the pixels of the first
  one's side can't be told from it, and stops no ticks.
- Where an outline overlaps the edge by up to 1 cm, a tick has its head at that side, and its tip where
  it would have been. If a side runs along the edge and slowly drifts onto the slope, ticks go on
  until it overlaps by about 1.5 cm or 2 pixels, whichever is more.
- A tick doesn't resume beyond a label or a ramp without heights, so the rest of its part is blank.
- Ramps with heights that overlap or adjoin divide a slope as one. Parts end on the outer sides.
- Long and short ticks keep alternating from an undivided stretch into the part beside it. Where a
  ramp's tip splits the slope, that's the part nearer the higher edge, and the other starts afresh.
- A part whose lower end is on a ramp gets no ticks where it's too narrow for the shortest one.
- If a pair's line leaves its slope, as over a crown, a ramp only starts ticks or is listed where
  that line meets it before it first leaves, or after it last comes back. A side that leaves the
  slope is judged up to where it does.
- A ramp's side that runs exactly along a pair's line has no part ending on it, so it isn't listed.
- Where a slope loops over itself, the ground that it covers twice counts as outside, and is blank.
- If the line that joins an open slope's ends cuts through an edge, ticks only go on the side where
  most of the slope is, and whatever that line cuts off is blank. So is the part of a top or a floor
  that lies past the other edge. The same goes for a stated direction whose two end lines cross, and
  they may cut off the whole slope.
- Long ticks are placed before the short ones beside them. Where slopes overlap, the first in the
  file goes first.
- A tick starts on a mound's or a pit's outer edge if it's under 1 mm from it. One that starts outside
  keeps its white space off that edge too, so it's also stopped if it only grazes it, and is dropped
  if that leaves no room for the shortest tick.
- The line called the crest is drawn about 0.25 mm wide, even where it's the lower one. Toes and ramps
  are about 0.1 mm. No line is drawn in a label.
- A sheet has every pixel that its ground is on, so sheets that share a border usually share a row
  or a column of pixels.
- The list of reversed places covers the whole survey, whatever the sheet, and gives places on the
  crest. A slope with no name is known by its number in the file.
- A grid point just off the sheet leaves a stub of up to 2 mm at its border, with no center.
- A cross's pixel is worked out exactly, but surveyed points are first rounded to 1/256 of a pixel.
  So a line along a grid line may, rarely, be one pixel east or south of its crosses.
- The 10 mm between crosses is from point to point, before any rounding to pixels. Below 150 dpi
  that's 59.06 pixels. A grid that's too close is refused before the survey is read.
