#!/bin/sh
# Its time limits are for an optimized build, which a .stet script in this folder doesn't get.
set -e
stet build bench/compound_interest.stet -o tmp/compound_interest
exec tmp/compound_interest
