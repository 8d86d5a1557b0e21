# Helpers for the other shell scripts, which source this file.

# Makes survey/a, of $1 inlines and $2 crosslines, and its layout.
make_survey() {
  mkdir survey
  head -c $((3600 + $1 * $2 * 1240)) /dev/urandom > survey/a
  cat > layout.json <<END
{"files": [{"name": "a", "header_bytes": 3600, "record_bytes": 1240,
  "inlines": {"first": 1, "last": $1}, "crosslines": {"first": 1, "last": $2}}]}
END
}

# Prints an outline from the first node to inline $1 and crossline $2.
outline_to() { echo "{\"polygons\": [[[1, 1], [1, $2], [$1, $2], [$1, 1]]]}"; }

# Makes a survey of 100 records, the outline "few" of 4 of them, and the outline "all".
make_small_survey() {
  make_survey 10 10
  outline_to 1 4 > few
  outline_to 10 10 > all
}

# Makes a survey of 100 inlines of 200 records, and outlines such as "to30", of the first 30.
make_large_survey() {
  make_survey 100 200
  for last in 10 20 30 60 100; do outline_to $last 200 > "to$last"; done
}

# Syncs from the folder $1 to the folder $2, with the outline $3 and the flag $4, if there is one.
fill() { "$PROGRAM" sync --source "$1" --copies "$2" --layout layout.json --outline "$3" $4; }
