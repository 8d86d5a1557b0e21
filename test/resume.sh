#!/bin/sh
# Checks on a real disk that an interrupted copy carries on, unless a backup has been put over it.
set -e

mkdir survey
head -c $((3600 + 100 * 200 * 1240)) /dev/urandom > survey/a
cat > layout.json <<END
{"files": [{"name": "a", "header_bytes": 3600, "record_bytes": 1240,
  "inlines": {"first": 1, "last": 100}, "crosslines": {"first": 1, "last": 200}}]}
END

sync_inlines() {
  echo "{\"polygons\": [[[1, 1], [1, 200], [$1, 200], [$1, 1]]]}" > area.json
  "$PROGRAM" sync --source survey --copies copies --layout layout.json --outline area.json $2
}

sync_inlines 10
cp -a copies/a backup
sync_inlines 30

# This limit lets it save a map, and stops it at the first new record.
if (ulimit -f 2048; sync_inlines 100); then exit 1; fi
"$PROGRAM" status --copies copies | grep "holds 6,000 of 20,000 records; .* interrupted"
cp -a copies interrupted

cp -a backup copies/a
sync_inlines 100 --refresh 2>&1 | grep "has lost .*; move or remove the file and sync again"
cmp backup copies/a
cmp interrupted/a.coverage.json copies/a.coverage.json

cp -a interrupted/a copies/a
sync_inlines 100 | grep "holds 20,000 of 20,000 records; fetched 14,000 "
cmp survey/a copies/a
