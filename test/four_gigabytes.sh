#!/bin/sh
# Runs whole heaps of just under and just over 4 GB, where the records change width, one at a time.
set -e

available=$(awk '/^MemAvailable:/ { print $2 }' /proc/meminfo 2> /dev/null || true)
if [ "${available:-0}" -lt 6000000 ]; then
  echo "this needs 6 GB of free memory" > "$SKIP_FILE"
  exit 0
fi

stet build checks/four_gigabytes.stet -o tmp/four_gigabytes
tmp/four_gigabytes
