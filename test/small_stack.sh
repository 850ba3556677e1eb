#!/bin/sh
# Thins by the deepest conditions in a library that C calls, built with default options, and then in
# a program.
set -e

stet build tests/programs/small_stack.stet --lib c -o tmp/library
cc -O2 -iquote tmp/library tests/programs/small_stack.c tmp/library/small_stack_rt.c \
  tmp/library/libsmall_stack.a -pthread -o tmp/library/host
tmp/library/host 256  # The KiB of stack that README.md asks of a caller's thread.

stet build tests/programs/small_stack.stet -o tmp/small_stack
tmp/small_stack
