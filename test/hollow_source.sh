#!/bin/sh
# Checks on a real disk that a hollow source gives the same copy as the survey, which is out of reach.
set -e
. "$(dirname "$0")/survey.sh"

make_large_survey
fill survey direct to30
fill survey first to60
mv survey away
cp -a first desk

fill desk laptop to10
"$PROGRAM" trim --copies desk --outline to30
fill desk laptop to20 | grep "fetched 2,000 "
fill desk laptop to60 2>&1 | grep "lacks 6,000 "

# This limit stops the desk's sync at its first new record, and it still serves what it holds.
if (ulimit -f 2048; fill away desk to100); then exit 1; fi
"$PROGRAM" status --copies desk | grep interrupted
fill desk laptop to30 | grep "fetched 2,000 "
cmp direct/a laptop/a
[ "$(stat -c %b laptop/a)" -le $(($(stat -c %b direct/a) + 128)) ]

fill away laptop to30 | grep "fetched 0 "
"$PROGRAM" verify --source away --copies laptop

cp -al laptop linked
fill laptop linked to10 2>&1 | grep "are one file"
cmp direct/a laptop/a
rm -r linked

# Syncs in opposite directions, at the same time, all finish.
for _ in 1 2 3 4 5; do
  fill direct laptop to30 &
  fill laptop direct to30
  wait $!
done
