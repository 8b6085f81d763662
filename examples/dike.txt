# A short dike with a rounded end, a ramp, a mound and a ditch. It suits a scale of 1:500.

slope water side
crest
  155000.0 463060.0 5.0
  155035.0 463062.0 5.0
  155060.0 463060.0 5.1
  155075.0 463035.0 5.1
  155110.0 463035.0 5.0
  155112.0 463033.0 5.0
toe
  155000.0 463076.0 0.4
  155036.0 463076.0 0.3
  155062.0 463073.0 0.3
  155070.0 463067.0 0.4
  155083.0 463045.0 0.4
  155110.0 463044.0 0.5
  155117.5 463041.0 0.5
  155121.0 463033.0 0.5

slope land side
crest
  155000.0 463056.0 5.0
  155035.0 463058.0 5.0
  155057.5 463056.0 5.1
  155072.5 463031.0 5.1
  155110.0 463031.0 5.0
  155112.0 463033.0 5.0
toe
  155000.0 463047.0 0.8
  155035.0 463046.0 0.8
  155049.0 463044.0 0.9
  155064.0 463019.0 0.9
  155110.0 463022.0 0.7
  155117.5 463025.0 0.6
  155121.0 463033.0 0.5

slope mound
crest
  155018.0 463014.0 3.0
  155032.0 463014.0 3.0
  155032.0 463022.0 3.0
  155018.0 463022.0 3.0
  155018.0 463014.0 3.0
toe
  155012.0 463008.0 0.8
  155038.0 463008.0 0.8
  155038.0 463028.0 0.8
  155012.0 463028.0 0.8
  155012.0 463008.0 0.8

slope pond
crest
  155095.0 463055.0 0.5
  155119.0 463055.0 0.5
  155121.0 463070.0 0.5
  155108.0 463078.0 0.5
  155093.0 463071.0 0.5
  155095.0 463055.0 0.5
toe
  155106.0 463064.5 -5.0
  155108.5 463064.5 -5.0
  155107.5 463066.5 -5.0
  155106.0 463064.5 -5.0

# The heights of the third section were swapped.
slope ditch
crest
  155055.0 463010.0 0.8
  155075.0 463010.0 0.8
  155095.0 463011.0 -0.9
  155120.0 463012.0 0.7
toe
  155055.0 463006.0 -0.9
  155075.0 463006.0 -0.9
  155095.0 463007.0 0.8
  155120.0 463008.0 -0.9

ramp
  155008.0 463056.5
  155014.0 463056.8
  155036.0 463046.0
  155030.0 463046.1

label km 3.2
  155086.0 463023.5
  155097.0 463024.0
  155096.9 463027.5
  155085.9 463027.0
