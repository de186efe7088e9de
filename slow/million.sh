#!/bin/sh
# The region test with a million junctions. Run it in an empty folder, with the built program's path
# in PROGRAM.
set -e
python3 "$(dirname "$0")/../test/region.py" 1000
