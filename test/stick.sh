#!/bin/sh
# Checks on a real disk that a hollow copy that has lost its map doesn't pass for the survey.
set -e

mkdir survey stick
head -c $((3600 + 100 * 1240)) /dev/urandom > survey/a
cat > layout.json <<END
{"files": [{"name": "a", "header_bytes": 3600, "record_bytes": 1240,
  "inlines": {"first": 1, "last": 10}, "crosslines": {"first": 1, "last": 10}}]}
END
echo '{"polygons": [[[1, 1], [1, 4]]]}' > few
echo '{"polygons": [[[1, 1], [1, 10], [10, 10], [10, 1]]]}' > all

fill() { "$PROGRAM" sync --source "$1" --copies "$2" --layout layout.json --outline "$3" $4; }

fill survey desk few
cp -a desk/a stick
fill stick laptop all 2>&1 | grep "has holes.*may have lost its"
[ -z "$(ls -A laptop)" ]

fill survey laptop all
fill stick laptop all --refresh 2>&1 | grep "has holes"
"$PROGRAM" verify --source stick --copies laptop 2>&1 | grep "has holes"
"$PROGRAM" verify --source survey --copies laptop | grep "holds 100 of 100"
