#!/bin/sh
# Runs punch.c, which gives holes.c the failures that the built program can't be made to meet.
set -e

# These are copied so that holes.c finds an empty stet.h. punch.c declares what it needs from that.
tests=$(dirname "$0")
cp "$tests/punch.c" "$tests/../src/holes.c" .
touch stet.h
${CC:-cc} -D_GNU_SOURCE -o punch punch.c
./punch
