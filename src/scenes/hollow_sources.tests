// A hollow copy can stand in for the survey file that it was made from.
import server/scenarios { CommandResult, read_file, remove_file, run_command, write_file }
import ./helpers/disk {
  claimed_records, copy_and_map, interrupt_a_trim, is_true_to, saved_north, shown,
}
import ./helpers/inputs { Entry, rectangle, well }
import ./helpers/scene {
  at_each_moment, entry, fill_desk, from_desk, is_refused, original, output_of, sync, sync_between,
  to_desk, verify, with_survey, write_layout,
}

fn for_both(summary: Str) -> Text { "a: {summary}\nb: {summary}\n" }

test "a laptop is filled from a workstation and the survey in turn, and then fills a stick"
    with scenarios {
  with_survey(() => {
    write_file("survey/a", "HHa1a2a3a4a5a6a7a8a9axayazT")
    write_file("survey/b", "HHb1b2b3b4b5b6b7b8b9bxbybzT")
    a = Entry { ..Entry.grid("a", 3, 4), trailer_bytes: 1 }
    (b, c) = (Entry { ..a, name: "b" }, Entry { ..a, name: "c" })
    write_layout([a, b])
    write_file("area", `{"polygons":[[[1,1],[1,4],[2,4],[2,1]]]}`)
    expect output_of("{to_desk} area")
      == for_both("holds 8 of 12 records; fetched 8 (16 B), freed 0 (0 B)")

    write_file("area", `{"polygons":[[[1,2],[1,3]]]}`)
    expect output_of("{from_desk} area")
      == for_both("holds 2 of 12 records; fetched 2 (4 B), freed 0 (0 B)")
    expect shown() == "HH..a2a3..................T"

    write_file("area", `{"polygons":[[[1,2],[1,3],[3,3],[3,2]]]}`)
    expect output_of("{sync} area")
      == for_both("holds 6 of 12 records; fetched 4 (8 B), freed 0 (0 B)")

    write_file("area", `{"polygons":[[[2,1],[2,4]]]}`)
    expect output_of("trim --copies desk --outline area")
      == for_both("holds 4 of 12 records; fetched 0 (0 B), freed 4 (8 B)")

    write_layout([a, b].map(file => file.starting_at(431000.0, 6348000.0)))
    write_file("area", `{"places":[{"path":[[431000,6348025],[431075,6348025]],"within":10}]}`)
    expect output_of("{from_desk} area --refresh")
      == for_both("holds 4 of 12 records; fetched 2 (4 B), freed 4 (8 B)")
    expect output_of(verify) == for_both("holds 4 of 12 records; matches the source")

    write_file("copies/c", "HHc1c2c3c4c5c6c7c8c9cxcyczT")
    write_layout([Entry { ..a, sorted_by: "crossline" }, b, c])
    write_file("area", `{"polygons":[[[2,2],[2,3]]]}`)
    fetched = "holds 2 of 12 records; fetched 2 (4 B), freed 0 (0 B)\n"
    expect run_command("{sync_between("copies", "stick")} area --refresh") == CommandResult {
      exit_code: 1,
      stdout: "b: {fetched}c: {fetched}",
      stderr: "hollow: a: the source is a hollow copy that was made with another layout\n",
    }

    expect read_file("stick/a") is none and read_file("stick/a.coverage.json") is none
    result = run_command("verify --source desk --copies copies")
    expect (result.exit_code, result.stdout) == (1, "")
    expect result.stderr.contains("hollow copy itself")
  })
}

test "a hollow source's holes aren't taken for records, but its records of zeros are"
    with scenarios {
  with_survey(() => {
    _ = output_of("{to_desk} west")
    remove_file("survey/a")
    if each(true, false) { _ = output_of("{from_desk} west") }
    untouched = copy_and_map()
    expect is_refused("{from_desk} east {each("", "--refresh")}", "lacks 5 of the records to fetch")
    expect copy_and_map() == untouched

    _ = output_of("{from_desk} west")
    expect shown() == "HHHaa......eeff............T" and claimed_records() == [0, 1, 4, 5]
  })
}

test "a layout that isn't the hollow source's changes no copy" with scenarios {
  with_survey(() => {
    _ = output_of("{to_desk} west")
    write_layout([entry.reversed()])
    _ = output_of("{sync} west")
    untouched = copy_and_map()
    expect is_refused(
      "{from_desk} {each("west", "east")} {each("", "--refresh")}",
      "another layout",
    )
    expect copy_and_map() == untouched
  })
}

test "a hollow source's ties aren't passed on" with scenarios {
  with_survey(() => {
    write_layout([entry.tied_at(100)])
    _ = output_of("{to_desk} west")
    write_layout([entry])
    write_file("well", well(10, 100, 0))
    expect is_refused("{from_desk} well", "no ties")
    _ = output_of("{from_desk} west")
    expect saved_north() is none
  })
}

test "a folder of copies isn't its own source, however it's spelled" with scenarios {
  with_survey(() => {
    _ = output_of("{sync} west")
    write_file("point", rectangle(1, 1, 10, 10))
    untouched = copy_and_map()
    command = "{sync_between(each("copies", "./copies/"), "copies")} point {each("", "--refresh")}"
    expect is_refused(command, "it's a hollow copy itself") and copy_and_map() == untouched
  })
}

test "a hollow copy that arrives in the source folder mid-run isn't read" with scenarios {
  with_survey(() => {
    remove_file("survey/a")
    (result, _) = at_each_moment("{sync} east", () => {
      // A sync into that folder would make these two, in this order.
      write_file("survey/a.coverage.json", "")
      write_file("survey/a", "HHH{"\0".repeat(24)}T")
    })

    expect result.exit_code == 1 and claimed_records().is_empty()
  })
}

test "a trim that the lock doesn't keep out never gets holes claimed" with scenarios {
  with_survey(() => {
    fill_desk()
    if each(true, false) { _ = output_of("{sync} west") }
    (result, _) = at_each_moment("{from_desk} east", () => interrupt_a_trim("desk"))
    expect is_true_to(original) and not result.stderr.contains("--refresh")
    expect (result.exit_code == 0) == (claimed_records().size == 6)
  })
}
