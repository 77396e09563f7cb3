#!/bin/sh
# Moves a recording of ten minutes in each way that the heap can, in optimized code. The benchmark
# fails if a byte is wrong afterward, or if the block isn't contiguous when it was forecast to be.
# It also drops the recording's start 100,000 times, and fails if that takes half a second.
set -e

stet build bench/main.stet -o tmp/full_size
tmp/full_size
