// A refusal leaves its own file alone, and doesn't hide the files that come after it.
import io
import server/scenarios { CommandResult, read_file, run_command, write_file }
import ./helpers/disk { on_machine }
import ./helpers/inputs { Entry, rectangle, well }
import ./helpers/scene { damaged, places_missed, sync_between, to_desk, with_survey, write_layout }

const a = Entry.grid("a", 3, 3)
const b = Entry.grid("b", 3, 3).starting_at(431000.0, 6348000.0)
const c = Entry.grid("c", 3, 3).starting_at(432000.0, 6348000.0)

const trim_desk = "trim --copies desk --outline"

// The name and contents of each of the folder's files.
fn files_in(folder: Str) -> List<(Text, Text?)> {
  var names = List<Text>()
  on_machine(() => names = io.list_names("./{folder}"))
  names.map(name => (name, read_file("{folder}/{name}")))
}

// Returns what a command prints, which has to refuse a file for this reason.
fn output_despite(reason: Str, arguments: Str) -> Text {
  result = run_command(arguments)
  expect result.exit_code == 1 and result.stderr.contains(reason)
  result.stdout
}

// Gives the desk a bow tie of each file, apart from a fourth that's too short.
fn sync_bow_ties() {
  write_file("survey/a", "HHa1a2a3a4a5a6a7a8a9")
  write_file("survey/b", "HHb1b2b3b4b5b6b7b8b9")
  write_file("survey/c", "HHc1c2c3c4c5c6c7c8c9")
  write_file("survey/d", "HHd1d2")
  write_layout([Entry.grid("d", 3, 3), a, b, c])
  write_file("bow", `{"polygons":[[[1,1],[3,3],[1,3],[3,1]]]}`)
  fetched = "holds 7 of 9 records; fetched 7 (14 B), freed 0 (0 B)\n"
  expect output_despite("the layout describes 20 bytes, but the source has 6", "{to_desk} bow")
    == "a: {fetched}b: {fetched}c: {fetched}"

  write_layout([a, b, c])
  write_file("top", rectangle(1, 2, 1, 3))
}

test "a desk that lacks a record leaves a laptop empty, and can't be its own source"
    with scenarios {
  with_survey(() => {
    sync_bow_ties()
    untouched = files_in("desk")
    to_laptop = "{sync_between("desk", "laptop")} top"
    expect output_despite("lacks 1 of the records to fetch", to_laptop) == ""
    expect files_in("laptop").is_empty() and files_in("desk") == untouched
    expect run_command("status --copies laptop")
      == CommandResult { exit_code: 2, stderr: "hollow: laptop has no hollow copies\n" }

    write_file("point", `{"polygons":[[[2,2]]]}`)
    expect output_despite("hollow copy itself", "{sync_between("desk", "desk")} point") == ""
    expect files_in("desk") == untouched
  })
}

test "the files after a changed source, a damaged map or a changed layout still count"
    with scenarios {
  with_survey(() => {
    sync_bow_ties()
    write_file("survey/a", "HHA1A2A3A4A5A6A7A8A9")
    moved = "holds 6 of 9 records; fetched 1 (2 B), freed 2 (4 B)\n"
    expect output_despite("the source has changed", "{to_desk} top") == "b: {moved}c: {moved}"

    // Only by looking past the damaged map can trim tell the well that misses from the other.
    write_file("desk/a.coverage.json", "not a map")
    untouched = files_in("desk")
    write_file("well", well(6348025, 432025, 25))
    expect run_command("{trim_desk} well") == places_missed and files_in("desk") == untouched

    write_file("well", well(432025, 6348025, 25))
    expect output_despite(damaged, "{trim_desk} well") == """
      b: holds 0 of 9 records; fetched 0 (0 B), freed 6 (12 B)
      c: holds 4 of 9 records; fetched 0 (0 B), freed 2 (4 B)

      """

    write_layout([Entry { ..b, sorted_by: "crossline" }, c])
    write_file("empty", `{"polygons":[]}`)
    expect output_despite("the copy was made with another layout", "{to_desk} empty")
      == "c: holds 0 of 9 records; fetched 0 (0 B), freed 4 (8 B)\n"
  })
}
