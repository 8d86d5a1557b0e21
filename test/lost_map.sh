#!/bin/sh
# Checks on a real disk that a hollow copy that has lost its map doesn't pass for the survey.
set -e
. "$(dirname "$0")/survey.sh"

make_small_survey
fill survey desk few
mkdir stick
cp -a desk/a stick
fill stick laptop all 2>&1 | grep "has holes.*may have lost its"
[ -z "$(ls -A laptop)" ]

fill survey laptop all
fill stick laptop all --refresh 2>&1 | grep "has holes"
"$PROGRAM" verify --source stick --copies laptop 2>&1 | grep "has holes"
"$PROGRAM" verify --source survey --copies laptop | grep "holds 100 of 100"
