#!/bin/sh
# Limits a chain of a million particles in twelve ways, all within the time allowed for one.
set -e

stet build tests/crowds.stet -o tmp/crowds
timeout 10 tmp/crowds
