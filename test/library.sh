#!/bin/sh
# Thins by the deepest conditions in a library that C calls, built with default options, and then in
# a program.
set -e

stet build tests/importer.stet --lib c -o tmp/library
cc -O2 -iquote tmp/library tests/importer.c tmp/library/importer_rt.c tmp/library/libimporter.a \
  -pthread -o tmp/library/host
tmp/library/host 256  # The KiB of stack that README.md asks of a caller's thread.

stet build tests/importer.stet -o tmp/importer
tmp/importer
