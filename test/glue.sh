#!/bin/sh
# Runs punch.c and seek.c, which give the C code the failures that the built program can't be made
# to meet.
set -e

# These are copied so that they find an empty stet.h. Each test declares what it needs from that.
tests=$(dirname "$0")
cp "$tests"/*.c "$tests"/../src/*.c .
touch stet.h
for name in punch seek; do
  ${CC:-cc} -D_GNU_SOURCE -o $name $name.c
  ./$name
done
