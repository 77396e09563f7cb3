#!/bin/sh
# Checks that a heap has touched all of its pages by the time that it's made.
set -e

if [ ! -r /proc/self/stat ]; then
  echo "this system doesn't count page faults in /proc" > "$SKIP_FILE"
  exit 0
fi

stet build checks/page_faults.stet -o tmp/page_faults

# Now and then the kernel moves a page that has been touched, and its next use counts as a fault. A
# page that was never touched faults on every run.
tmp/page_faults || tmp/page_faults || tmp/page_faults
