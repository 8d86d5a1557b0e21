// Polygons or places that miss every file change no copy.
import server/scenarios { remove_file, run_command, write_file }
import ./helpers/disk { Mishap, copy_and_map, shown }
import ./helpers/inputs { Entry, rectangle, well }
import ./helpers/scene {
  altered, at_each_moment, entry, from_desk, is_refused, narrow, outdate_desk, output_of,
  places_missed, polygons_missed, revised, sync, trim, verify, wide, with_survey, write_layout,
}

test "polygons with swapped axes change nothing, unless another one has a node" with scenarios {
  with_survey(() => {
    outdate_desk()
    _ = run_command("{from_desk} all --refresh")
    swapped = "[[1,101],[3,101]]"
    write_file("area", "\{\"polygons\":[{swapped}]}")
    expect run_command("{trim} area") == polygons_missed

    write_layout([wide, narrow].map(file => file.starting_at(431000.0, 6348000.0)))
    write_file(
      "area",
      well(431000, 6348000, 10).replace(`"places"`, "\"polygons\":[{swapped}],\"places\""),
    )
    expect run_command("{sync} area") == polygons_missed
    expect output_of("{verify} --allow-holes") == """
      a: holds 3 of 6 records; matches the source
      b: holds 4 of 4 records; matches the source

      """

    // This node is in just one file, and isn't held.
    write_file("area", "\{\"polygons\":[{swapped},[[102,3]]]}")
    expect output_of("{trim} area") == """
      a: holds 0 of 6 records; fetched 0 (0 B), freed 3 (6 B)
      b: holds 0 of 4 records; fetched 0 (0 B), freed 4 (8 B)

      """
  })
}

test "polygons between the nodes make no copy, but empty lists leave the headers" with scenarios {
  with_survey(() => {
    write_file("between", rectangle(1, 3, 11, 19))
    expect run_command("{sync} between") == polygons_missed and copy_and_map() == (none, none)

    _ = output_of("{sync} west")
    write_file("empty", each(`{"polygons":[]}`, `{"places":[]}`))
    _ = output_of("{each(sync, trim)} empty")
    expect shown() == "HHH........................T"

    write_layout([])
    expect output_of("{sync} between") == ""
  })
}

test "polygons count a file that sync refuses, but not a copy that trim doesn't recognize"
    with scenarios {
  with_survey(() => {
    outdate_desk()
    write_file("copies/a", "my notes")
    write_file("corner", rectangle(102, 102, 3, 3))
    expect run_command("{trim} corner") == polygons_missed and shown("b") == "HHb1b2...."
    expect is_refused("{sync} corner", altered) and shown("b") == "HH........"
  })
}

test "places that miss every file change nothing, whatever the polygons select" with scenarios {
  with_survey(() => {
    write_file("survey/b", revised)
    write_layout([entry.tied_at(100), Entry { ..entry, name: "b" }])

    // The first has its axes swapped, and the second lies between nodes.
    astray = each(well(200, 30, 10), well(25, 200, 4))
    write_file("astray", astray.replace(`"places"`, `"polygons":[[[1,10]]],"places"`))
    expect run_command("{sync} astray") == places_missed and shown() is none

    _ = output_of("{sync} west")
    write_file("survey/a", revised)
    untouched = (copy_and_map(), shown("b"))
    for command in ["{sync} astray", "{sync} astray --refresh", "{trim} astray"] {
      expect run_command(command) == places_missed and (copy_and_map(), shown("b")) == untouched
    }
  })
}

// Syncs the west of two files, and outlines a well in the east of the second.
fn sync_two_tied_files() {
  write_file("survey/b", revised)
  write_layout([entry.tied_at(100), Entry { ..entry.tied_at(900), name: "b" }])
  write_file("well", well(40, 1100, 0))
  _ = output_of("{sync} west")
}

test "a place may miss one file if it has a node in another, held or not" with scenarios {
  with_survey(() => {
    sync_two_tied_files()
    _ = output_of("{each(sync, trim)} well")
    expect shown() == "HHH........................T"
  })
}

test "for trim, a place doesn't hit a copy that its map doesn't recognize" with scenarios {
  with_survey(() => {
    sync_two_tied_files()
    if each(true, false) { remove_file("copies/b") } else { write_file("copies/b", revised) }
    untouched = copy_and_map()
    expect run_command("{trim} well") == places_missed and copy_and_map() == untouched

    write_file("well", well(10, 100, 0))
    result = run_command("{trim} well")
    expect result.exit_code == 1 and result.stderr.starts_with("hollow: b: ")
    expect result.stdout == "a: holds 1 of 12 records; fetched 0 (0 B), freed 3 (6 B)\n"
  })
}

test "a map that only becomes readable during a trim doesn't let an outline miss" with scenarios {
  with_survey(() => {
    write_layout([entry.tied_at(100)])
    write_file("astray", each(well(200, 30, 10), rectangle(10, 20, 1, 2)))
    _ = output_of("{sync} west")
    untouched = copy_and_map()
    map = untouched.1 else panic("there's no map")
    Mishap.damaged_map.happen()

    (result, some(_)) =
      at_each_moment("{trim} astray", () => write_file("copies/a.coverage.json", map)) else return
    expect result.stdout == "" and copy_and_map() == untouched
  })
}

test "whatever fails, a trim to an outline that misses frees nothing" with scenarios {
  with_survey(() => {
    write_layout([entry.tied_at(100)])
    write_file("astray", each(well(200, 30, 10), rectangle(10, 20, 1, 2)))
    _ = output_of("{sync} west")
    untouched = copy_and_map()
    _ = simulate(() => run_command("{trim} astray"))
    expect copy_and_map() == untouched
  })
}
