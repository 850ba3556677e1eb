#!/bin/sh
# Thins 120 million particles by long lists. Each takes under a second, where trying every value on
# every particle would take minutes.
set -e

stet build tests/lists.stet -o tmp/lists
timeout 60 tmp/lists
