#!/bin/sh
# Plays five minutes of the live set in each of its two ways, in optimized code. What it should hear
# and be told was recorded from the heap as it was before any tuning.
set -e

stet build bench/live_set.stet -o tmp/live_set
tmp/live_set 300 > tmp/live_set.out
tmp/live_set 300 scattered >> tmp/live_set.out
diff - tmp/live_set.out <<END
112500 callbacks: Tally { heard: 3363735820389913508, forecasts: 2583712, ticks_told: 314243637, copied: 3003657214 }
463018 resizes were refused with no_room
273 resizes were refused with too_scattered
112500 callbacks: Tally { heard: 16290791681580522504, forecasts: 5803382, ticks_told: 886457580, copied: 3367623166 }
431685 resizes were refused with no_room
1420 resizes were refused with too_scattered
END
