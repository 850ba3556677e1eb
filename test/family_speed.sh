#!/bin/sh
# Runs the family conditions on events of a million particles, in many shapes and orders. That takes
# a few seconds, where one condition that took quadratic time would need over ten minutes.
set -e

stet build tests/programs/family_speed.stet -o tmp/family_speed
timeout 100 tmp/family_speed
