// A sync carries on with an interrupted copy, unless that has lost a record.
import server/scenarios { read_file_bytes, run_command, write_file }
import ./helpers/disk { copy_and_map, edit_file, interrupt_a_trim, saved_north }
import ./helpers/inputs { layout_of, rectangle }
import ./helpers/scene {
  entry, output_of, refusal, revised, status, sync, trim, with_survey, write_layout,
}

const lost = "the copy has lost a header, a trailer or a record that its coverage map claims"

test "status says that a change was interrupted, until a sync finishes it" with scenarios {
  with_survey(() => {
    _ = output_of("{sync} west")
    interrupt_a_trim()
    expect output_of("status --copies copies")
      == "a: holds 2 of 12 records; its last change was interrupted\n"

    write_file("kept", rectangle(1, 1, 10, 20))
    unchanged = "a: holds 2 of 12 records; fetched 0 (0 B), freed 0 (0 B)\n"
    expect output_of("{trim} kept") == unchanged
    expect output_of(status) == "a: holds 2 of 12 records; its last change was interrupted\n"
    expect output_of("{sync} kept") == unchanged
    expect output_of("status --copies copies") == "a: holds 2 of 12 records\n"
  })
}

test "a backup that's put over an interrupted copy isn't passed off as that copy" with scenarios {
  with_survey(() => {
    _ = output_of("{sync} east")
    backup = read_file_bytes("copies/a") else panic("there's no copy")
    _ = output_of("{sync} west")
    interrupt_a_trim()
    edit_file("copies/a", 0, backup)
    if each(false, true) { _ = output_of("{trim} west") }

    untouched = copy_and_map()
    expect run_command("{sync} {each("west", "east")} {each("", "--refresh")}") == refusal(lost)
    expect copy_and_map() == untouched

    // With another source or layout it can't be checked, and a refresh replaces it.
    (path, contents) = each(("survey/a", copy revised), ("layout", layout_of([entry.reversed()])))

    write_file(path, contents)
    expect output_of("{sync} east --refresh").contains("fetched 6")
  })
}

test "an interrupted copy is still checked, and carried on with, if its ties change"
    with scenarios {
  with_survey(() => {
    _ = output_of("{sync} west")
    interrupt_a_trim()
    write_layout([entry.tied_at(100)])
    command = "{sync} west {each("", "--refresh")}"

    edit_file("copies/a", 3, "\0\0")
    untouched = copy_and_map()
    expect run_command(command) == refusal(lost) and copy_and_map() == untouched

    edit_file("copies/a", 3, "aa")
    expect output_of(command) == "a: holds 4 of 12 records; fetched 2 (4 B), freed 0 (0 B)\n"
    expect saved_north() == 100
  })
}
