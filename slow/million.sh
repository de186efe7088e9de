#!/bin/sh
# The tests of a region, of closures, of delays and of a leftover log, with a million junctions. Run it
# in an empty folder, with the built program's path in PROGRAM.
set -e
python3 "$(dirname "$0")/../test/region.py" 1000
rm -r db
python3 "$(dirname "$0")/../test/closures.py" 1000
rm -r db
python3 "$(dirname "$0")/../test/delays.py" 1000
rm -r db
python3 "$(dirname "$0")/../test/left_log.py" 1000
