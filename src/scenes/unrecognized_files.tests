// No command changes a file that its coverage map doesn't recognize, whenever that file arrives.
import file_details
import io
import tasks
import server/scenarios { read_file, remove_file, run_command, write_file }
import ./helpers/disk { Mishap, claimed_records, copy_and_map, edit_file, on_machine, shown }
import ./helpers/inputs { Entry }
import ./helpers/scene {
  altered, at_each_moment, damaged, is_refused, original, output_of, refusal, revised, status, sync,
  trim, verify, with_survey, write_layout,
}

test "every command refuses a file that its map doesn't recognize, until it's gone" with scenarios {
  with_survey(() => {
    _ = output_of("{sync} west")
    mishap = each(Mishap.all)
    mishap.happen()
    if each(true, false) { write_file("survey/a", revised) }
    untouched = copy_and_map()
    for command in ["{sync} east --refresh", "{sync} east", "{trim} east", status, verify] {
      expect run_command(command) == refusal(if mishap is :damaged_map { damaged } else { altered })
      expect copy_and_map() == untouched
    }

    remove_file("copies/a")
    expect output_of("{sync} east").contains("fetched 6")
  })
}

test "a refresh does the other files, and leaves the user's own alone" with scenarios {
  with_survey(() => {
    small = Entry.grid("a", 2, 2)
    write_file("survey/a", "HHa1a2a3a4")
    write_file("survey/b", "HHb1b2b3b4")
    write_layout([small, Entry.grid("b", 2, 2)])
    write_file("area", `{"polygons":[[[1,1],[1,2]]]}`)
    fetched = "holds 2 of 4 records; fetched 2 (4 B), freed 0 (0 B)\n"
    expect output_of("{sync} area") == "a: {fetched}b: {fetched}"

    write_file("copies/a", `{"polygons":[[[1,1]]]}`)
    write_file("survey/b", "HHB1B2B3B4")
    expect run_command("{sync} area --refresh") == refusal(altered, "b: {fetched}")
    expect run_command("{trim} copies/a")
      == refusal(altered, "b: holds 1 of 4 records; fetched 0 (0 B), freed 1 (2 B)\n")

    write_file("survey/a", "HHA1A2A3A4")
    expect run_command("{sync} area --refresh")
      == refusal(altered, "b: holds 2 of 4 records; fetched 1 (2 B), freed 0 (0 B)\n")

    write_layout([small])
    write_file("copies/a", "my notes")
    write_file("copies/a.coverage.json", "not a map")
    expect run_command("{sync} area --refresh") == refusal(damaged)

    remove_file("copies/a")
    expect output_of("{sync} area") == "a: {fetched}"

    write_layout([Entry { ..Entry.grid("a", 2, 4), record_bytes: 1 }])
    expect output_of("{sync} area --refresh")
      == "a: holds 2 of 8 records; fetched 2 (2 B), freed 0 (0 B)\n"
  })
}

test "a mistake in the folders never harms a full file" with scenarios {
  with_survey(() => {
    _ = output_of("{sync} west")
    write_file("other/a", revised)
    rest = "--copies survey --layout layout --outline east --refresh"
    expect is_refused("sync --source {each("survey", "other")} {rest}", "isn't a hollow copy")
    expect is_refused("sync --source copies {rest}", "isn't a hollow copy")
    expect read_file("survey/a") == original and read_file("survey/a.coverage.json") is none
  })
}

test "a copy that was removed is fetched again, whatever its old map says" with scenarios {
  with_survey(() => {
    _ = output_of("{sync} west")
    remove_file("copies/a")
    expect output_of("{sync} west").contains("fetched 4")
    expect shown() == "HHHaa......eeff............T"
  })
}

test "a copy that was removed is fetched again, though its old map is read-only" with scenarios {
  with_survey(() => {
    _ = output_of("{sync} west")
    on_machine(() => file_details.chmod("copies/a.coverage.json", 0o444))
    remove_file("copies/a")
    expect output_of("{sync} west").contains("fetched 4")
  })
}

test "a file that takes a copy's place mid-run isn't changed, or vouched for" with scenarios {
  with_survey(() => {
    _ = output_of("{sync} west")
    (_, replaced) = at_each_moment("{each(sync, trim)} east", () => on_machine(() => {
      _ = tasks.sleep(1s)  // With the copy's exact size and time, it would pass for a moved copy.
      io.save("copies/a", revised)
    }))

    if replaced is none { return }
    expect read_file("copies/a") == revised
    expect is_refused("status --copies copies", "isn't the file that its coverage map describes")
  })
}

test "a file that arrives during a first sync isn't replaced" with scenarios {
  with_survey(() => {
    (result, has_arrived) = at_each_moment("{sync} east {each("", "--refresh")}", () => {
      is_free = read_file("copies/a") is none
      if is_free { write_file("copies/a", revised) }
      is_free
    })

    if has_arrived != true { return }
    expect result.exit_code == 1 and result.stderr.contains("isn't a hollow copy")
    expect is_refused("{sync} east --refresh", "isn't a hollow copy")
    expect read_file("copies/a") == revised
  })
}

test "work that's saved while a refresh makes its new copy isn't lost" with scenarios {
  with_survey(() => {
    _ = output_of("{sync} west")
    write_file("survey/a", revised)
    (result, has_saved) = at_each_moment("{sync} east --refresh", () => {
      // This leaves out the moment of the old copy's removal, which no check can be one step with.
      is_in_time = claimed_records() == [0, 1, 4, 5] or shown() is none
      if is_in_time { edit_file("copies/a", 0, original) }
      is_in_time
    })

    if has_saved != true { return }
    expect result.exit_code == 1 and run_command("{sync} east --refresh").exit_code == 1
    expect read_file("copies/a") == original
  })
}
