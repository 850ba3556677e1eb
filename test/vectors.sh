#!/bin/sh
# Runs tests/vectors.stet on this processor's widest vectors, and then without AVX-512.
set -e

stet build tests/vectors.stet -o tmp/vectors
tmp/vectors
stet build tests/vectors.stet --no-avx512 -o tmp/vectors-narrow
STET_CORES=3 tmp/vectors-narrow
