#!/bin/sh
# Checks on a real disk that an interrupted copy carries on, unless a backup has been put over it.
set -e
. "$(dirname "$0")/survey.sh"

make_large_survey
fill survey copies to10
cp -a copies/a backup
fill survey copies to30

# This limit lets it save a map, and stops it at the first new record.
if (ulimit -f 2048; fill survey copies to100); then exit 1; fi
"$PROGRAM" status --copies copies | grep "holds 6,000 of 20,000 records; .* interrupted"
cp -a copies interrupted

cp -a backup copies/a
fill survey copies to100 --refresh 2>&1 | grep "has lost .*; move or remove the file and sync again"
cmp backup copies/a
cmp interrupted/a.coverage.json copies/a.coverage.json

cp -a interrupted/a copies/a
fill survey copies to100 | grep "holds 20,000 of 20,000 records; fetched 14,000 "
cmp survey/a copies/a
