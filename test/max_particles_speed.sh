#!/bin/sh
# Limits a chain of a million particles in twelve ways, all within the time allowed for one.
set -e

stet build tests/programs/max_particles_speed.stet -o tmp/max_particles_speed
timeout 10 tmp/max_particles_speed
