#!/bin/sh
# Compares the built package with the plain version on a million events, and on odd shapes.
set -e

stet build bench/analysis.stet -o tmp/large
tmp/large pruned 1 200000 compare
tmp/large full 2 1000 compare

# The plain version is too slow for family conditions and max_particles on huge events.
tmp/large tiny 1 1000000 compare typical tight loose
tmp/large showered 1 20000 compare typical tight loose
tmp/large huge 1 10 compare typical tight loose
STET_CORES=1 tmp/large pruned 1 20000 compare typical tight loose
