#!/bin/sh
# Compares the built package with the plain version on a million events, and on odd shapes.
set -e

stet build bench/main.stet -o tmp/large
tmp/large 1000000 8 back
tmp/large 20000 60 forward
tmp/large 10 20000 forward
STET_CORES=1 tmp/large 20000 60 back

stet build bench/analysis.stet -o tmp/large-analysis
tmp/large-analysis pruned 1 200000 compare
tmp/large-analysis full 2 1000 compare
