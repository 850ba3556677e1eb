#!/bin/sh
# Thins 120 million particles by long lists. Each takes under a second, where trying every value on
# every particle would take minutes.
set -e

stet build tests/programs/long_list_speed.stet -o tmp/long_list_speed
timeout 60 tmp/long_list_speed
