#!/bin/sh
# With either kind of Client, twenty million calls on one thread get the offsets that the first
# version of the heap gave, and on eight threads they all finish.
set -e
stet build bench/main.stet -o tmp/bench
for kind in ordinary turns; do
  tmp/bench tight 1 $kind | grep -q ' 92236 refusals, 0 repeats, checksum 8be3f56fd756d6b0$'
  tmp/bench tight 8 $kind | grep -q '% full'
done
