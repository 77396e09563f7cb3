#!/bin/sh
# Runs each example in README.md, and expects it to print what's shown after it.
set -e

rm -rf tmp/readme
mkdir -p tmp/readme
awk '
  /^```stet$/ { file = "tmp/readme/example" ++count ".stet"; next }
  /^```text$/ { file = "tmp/readme/example" count ".out"; next }
  /^```$/ { file = "" }
  file { sub("audio/liveheap", "liveheap"); print > file }
' README.md

for example in tmp/readme/*.stet; do
  stet run "$example" | diff "${example%.stet}.out" -
done
