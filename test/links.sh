#!/bin/sh
# Checks on a real disk that no file is changed through a hard or a symbolic link.
set -e
. "$(dirname "$0")/survey.sh"

make_small_survey
fill survey desk all
cp -al desk laptop
for area in few all; do
  "$PROGRAM" trim --copies laptop --outline $area 2>&1 | grep "hard link"
  fill survey laptop $area 2>&1 | grep "hard link"
  fill desk laptop $area 2>&1 | grep "hard link"
done

"$PROGRAM" status --copies laptop | grep "holds 100 of 100"
"$PROGRAM" verify --source survey --copies desk | grep "holds 100 of 100"
fill laptop stick few

rm -r desk
"$PROGRAM" trim --copies laptop --outline few | grep "freed 96 "

# A leftover map may be a link that leads out of the folder.
rm laptop/a
ln -sf ../stick/a.coverage.json laptop/a.coverage.json
fill survey laptop all 2>&1 | grep "fetched 100 "
"$PROGRAM" verify --source survey --copies stick | grep "holds 4 of 100"
