# Notes

## Open questions
- **What is a reversed survey?** The spec doesn't say. We list each stretch where the line called
  the toe is higher than the line called the crest. We also list a toe that was surveyed in the
  opposite direction to its crest, though that is harmless. Both are still drawn, the right way up.
- **Does the plan show more than ticks?** We assume that it shows the edges and the ramps' outlines
  too, and that the labels' text is printed by something else, so that their areas are left blank.
- **How far apart are the ticks?** The spec only says "by steepness". We put them closer on steeper
  ground, in millimeters of paper, and follow no national drawing standard.

## Rules that must always hold
1. Every tick starts on the higher edge, whatever the survey calls that edge.
2. No part of a tick is outside its slope.
3. No tick touches another tick, a label or a ramp, even corner to corner.
4. A crowded tick is shortened, and is only dropped if it doesn't fit at its shortest.
5. Sheets of one survey, at one scale and resolution, have the same pixels wherever they overlap.
6. Every stretch where the toe is above the crest is listed.
