#!/bin/sh
# Builds and runs tests/compound_interest.stet. Its time limits are for an optimized build, which a
# .stet script in this folder doesn't get.
set -e
stet build tests/compound_interest.stet -o tmp/compound_interest
exec tmp/compound_interest
