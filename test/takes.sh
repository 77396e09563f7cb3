#!/bin/sh
# Plays 20 minutes of takes that ask for their room, in optimized code. The program fails if a request
# is wrongly refused or never ready, if a take is cut short, or if a byte is wrong.
set -e

stet build bench/takes.stet -o tmp/takes
tmp/takes
