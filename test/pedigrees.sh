#!/bin/sh
# Runs the family conditions on events of a million particles, in many shapes and orders. That takes
# a few seconds, where one condition that took quadratic time would need over ten minutes.
set -e

stet build tests/pedigrees.stet -o tmp/pedigrees
timeout 100 tmp/pedigrees
