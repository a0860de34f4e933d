#!/bin/sh
# Runs test/largest.py with all 200,000 grades in one region. That takes over a minute.
cd "$(dirname "$0")/.." || exit
REGION_COUNT=1 exec stet test --scripts --only largest.py --script-env REGION_COUNT "$@"
