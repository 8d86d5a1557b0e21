#!/bin/sh
# Checks on a real disk that a hollow source gives the same copy as the survey, which is out of reach.
set -e

mkdir survey
head -c $((3600 + 100 * 200 * 1240)) /dev/urandom > survey/a
cat > layout.json <<END
{"files": [{"name": "a", "header_bytes": 3600, "record_bytes": 1240,
  "inlines": {"first": 1, "last": 100}, "crosslines": {"first": 1, "last": 200}}]}
END
for last in 10 20 30 60 100; do
  echo "{\"polygons\": [[[1, 1], [1, 200], [$last, 200], [$last, 1]]]}" > "to$last"
done

# Syncs from the folder $1 to the folder $2, as far as inline $3.
fill() { "$PROGRAM" sync --source "$1" --copies "$2" --layout layout.json --outline "to$3"; }

fill survey direct 30
fill survey first 60
mv survey away
cp -a first desk

fill desk laptop 10
"$PROGRAM" trim --copies desk --outline to30
fill desk laptop 20 | grep "fetched 2,000 "
fill desk laptop 60 2>&1 | grep "lacks 6,000 "

# This limit stops the desk's sync at its first new record, and it still serves what it holds.
if (ulimit -f 2048; fill away desk 100); then exit 1; fi
"$PROGRAM" status --copies desk | grep interrupted
fill desk laptop 30 | grep "fetched 2,000 "
cmp direct/a laptop/a
[ "$(stat -c %b laptop/a)" -le $(($(stat -c %b direct/a) + 128)) ]

fill away laptop 30 | grep "fetched 0 "
"$PROGRAM" verify --source away --copies laptop

cp -al laptop linked
fill laptop linked 10 2>&1 | grep "are one file"
cmp direct/a laptop/a
rm -r linked

# Syncs in opposite directions, at the same time, all finish.
for _ in 1 2 3 4 5; do
  fill direct laptop 30 &
  fill laptop direct 30
  wait $!
done
