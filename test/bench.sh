#!/bin/sh
# Twenty million calls on one thread get the offsets that the first version of the heap gave, and on
# eight threads, which take turns and nap, they all finish.
set -e
stet build bench/main.stet -o tmp/bench
tmp/bench tight 1 | grep -q ' 92236 refusals, 0 repeats, checksum 8be3f56fd756d6b0$'
tmp/bench tight 8 | grep -q '% full'
