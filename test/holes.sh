#!/bin/sh
# Checks on a real disk that a copy takes the space of its area, and gives it back as that shrinks.
set -e

header=3600 record=1240 row=$((200 * 1240))
mkdir survey
head -c $((header + 100 * row)) /dev/urandom > survey/a.sgy
chmod 440 survey/a.sgy
cat > layout.json <<END
{"files": [{"name": "a.sgy", "header_bytes": $header, "record_bytes": $record,
  "inlines": {"first": 0, "last": 99}, "crosslines": {"first": 0, "last": 199}}]}
END

sync_area() { "$PROGRAM" sync --source survey --copies copies --layout layout.json --outline area.json; }
trim_area() { "$PROGRAM" trim --copies copies --outline area.json; }

# Outlines the inlines from $1 to $2, runs $3, and checks the copy's bytes and the space that it takes.
check_inlines() {
  echo "{\"polygons\": [[[$1, 0], [$1, 199], [$2, 199], [$2, 0]]]}" > area.json
  $3

  start=$((header + $1 * row)) size=$((($2 - $1 + 1) * row))
  head -c $header survey/a.sgy > expected
  dd if=survey/a.sgy of=expected bs=1M skip=$start seek=$start count=$size status=none \
    iflag=skip_bytes,count_bytes oflag=seek_bytes
  truncate --reference survey/a.sgy expected
  cmp expected copies/a.sgy

  used=$(($(stat -c '%b * %B' copies/a.sgy)))
  [ $used -le $((size + 65536)) ] || { echo "$size bytes of records take $used"; exit 1; }
}

check_inlines 10 19 sync_area
check_inlines 5 80 sync_area
check_inlines 70 99 sync_area
check_inlines 75 75 trim_area

# Others couldn't read the source, so they can't read the copy.
[ $((0$(stat -c %a copies/a.sgy) & 7)) = 0 ]

# A copy that's moved with its map and its exact time is still trusted.
cp -a copies moved
"$PROGRAM" verify --source survey --copies moved

# verify reads all of a stretch that's several MiB long, and finds a wrong byte at its very end.
verify() { "$PROGRAM" verify --source survey --copies copies; }

check_inlines 70 89 sync_area
verify
last=$((start + size - 1))
touch --reference copies/a.sgy time
dd if=survey/a.sgy bs=1 skip=$last count=1 status=none | LC_ALL=C tr '\0-\377' '\1-\377\0' |
  dd of=copies/a.sgy bs=1 seek=$last conv=notrunc status=none
touch --reference time copies/a.sgy
verify 2>&1 | grep "differs from the source at byte $last;"
