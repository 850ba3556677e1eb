#!/bin/sh
# Compares the package with the plain version on this processor's widest vectors, and then without
# AVX-512.
set -e

stet build tests/programs/same_as_plain.stet -o tmp/same_as_plain
tmp/same_as_plain
stet build tests/programs/same_as_plain.stet --no-avx512 -o tmp/same_as_plain-narrow
STET_CORES=3 tmp/same_as_plain-narrow
