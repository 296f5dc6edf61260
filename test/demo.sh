#!/bin/sh
# The demo's threads leave one hole, and its replay ends as README.md shows.
set -e
stet build demo/main.stet -o tmp/demo
tmp/demo > tmp/demo.txt
test "$(grep -c '^thread [0-3] skipped' tmp/demo.txt)" = 4
grep -qx '|\.\{48\}|' tmp/demo.txt
grep -qxF '|############|....|################| [freed, freed, allocated(0)]' tmp/demo.txt
