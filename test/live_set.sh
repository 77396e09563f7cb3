#!/bin/sh
# Plays five minutes of the live set in each of its two ways, in optimized code. No resize may be
# refused. The tallies depend on where blocks are placed, so tuning has to leave them as they are.
set -e

stet build bench/live_set.stet -o tmp/live_set
tmp/live_set 300 > tmp/live_set.out
tmp/live_set 300 scattered >> tmp/live_set.out
diff - tmp/live_set.out <<END
112500 callbacks: Tally { heard: 2454919862495824823, forecasts: 834127, ticks_told: 185942759, copied: 1188532409 }
112500 callbacks: Tally { heard: 16390620435247605616, forecasts: 775192, ticks_told: 122775454, copied: 1168922941 }
END
