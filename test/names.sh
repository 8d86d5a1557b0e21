#!/bin/sh
# Checks that the C code finds a file, however its folder is spelled and whatever bytes its name has.
set -e

mkdir survey real
ln -s real link

# Syncs and trims the file $2, which a layout spells as $3, in the folder $1.
check_names() {
  printf abcd > "survey/$2"
  cat > layout.json <<END
{"files": [{"name": "$3", "header_bytes": 0, "record_bytes": 1,
  "inlines": {"first": 1, "last": 1}, "crosslines": {"first": 1, "last": 4}}]}
END
  echo '{"polygons": [[[1, 1], [1, 3]]]}' > area.json
  "$PROGRAM" sync --source survey --copies "$1" --layout layout.json --outline area.json
  echo '{"polygons": [[[1, 2]]]}' > area.json
  "$PROGRAM" trim --copies "$1" --outline area.json
  printf '\0b\0\0' | cmp - "$1/$2"
}

for folder in . link new/deeper/ real/../beside "$PWD/whole" "two words" Snøhvit; do
  check_names "$folder" ø.sgy ø.sgy
done

# This is Snøhvit in Latin-1, which isn't UTF-8.
latin1=$(printf 'Sn\370hvit')
check_names "$latin1" a.sgy a.sgy
check_names copies "$latin1" 'Sn\udbff\udef8hvit'

# A source may be in any folder, even one that couldn't be granted to a sandbox.
memory=$(mktemp -d -p /dev/shm || mktemp -d)
trap 'rm -r "$memory"' EXIT
for folder in "$PWD/home" "$memory" "$(printf 'two\nlines')" "$latin1/source" link/source; do
  mkdir -p "$folder"
  printf abcd > "$folder/$latin1"
  HOME="$PWD/home" "$PROGRAM" sync --source "$folder" --copies copies --layout layout.json \
    --outline area.json --refresh
done
