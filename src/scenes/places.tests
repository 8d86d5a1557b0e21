// Ties put a grid on the ground, and places select its nodes there.
import server/scenarios { remove_file, run_command, write_file }
import ./helpers/disk { copy_and_map, saved_north, shown }
import ./helpers/inputs { Entry, GroundTie, Lines, well }
import ./helpers/scene {
  entry, is_refused, output_of, places_missed, revised, status, sync, trim, verify, with_survey,
  write_layout,
}

test "ties are added, corrected and removed without fetching or freeing" with scenarios {
  with_survey(() => {
    _ = output_of("{sync} west")
    flag = each("", "--refresh")
    for north in [some(100), some(200), none] {
      write_layout([north.map(tied => entry.tied_at(tied)) else entry])
      expect output_of("{sync} west {flag}")
        == "a: holds 4 of 12 records; fetched 0 (0 B), freed 0 (0 B)\n"
      expect saved_north() == north
      expect output_of(verify) == "a: holds 4 of 12 records; matches the source\n"
    }
  })
}

test "a copy has no ties until a sync gives it some, and then trim uses those" with scenarios {
  with_survey(() => {
    _ = output_of("{sync} west")
    write_file("well", well(30, 200, 10))
    write_layout([entry.tied_at(100)])
    expect is_refused("{trim} well", "no ties")

    _ = output_of("{sync} west")
    remove_file("layout")
    remove_file("survey/a")
    expect output_of("{trim} well") == "a: holds 1 of 12 records; fetched 0 (0 B), freed 3 (6 B)\n"
    expect shown() == "HHH..........ff............T" and saved_north() == 100
  })
}

test "a place never makes or changes the copy of a file with no ties" with scenarios {
  with_survey(() => {
    write_file("well", well(30, 200, 10))
    write_layout([entry.tied_at(100)])
    if each(true, false) { _ = output_of("{sync} well") }
    if each(true, false) { write_file("survey/a", revised) }
    write_layout([entry])

    untouched = copy_and_map()
    expect is_refused("{sync} well {each("", "--refresh")}", "no ties")
    expect copy_and_map() == untouched
  })
}

const four_by_four = Entry {
  ..Entry.grid("a", 4, 4),
  record_bytes: 1,
  crosslines: Lines { first: 10, last: 16, step: 2 },
}

fn rotated_ties(first_inline: Int) -> List<GroundTie> {
  [
    GroundTie { inline: first_inline, crossline: 10, east: 431000.0, north: 6348000.0 },
    GroundTie { inline: first_inline + 3, crossline: 10, east: 431045.0, north: 6348060.0 },
    GroundTie { inline: first_inline, crossline: 15, east: 431050.0, north: 6347962.5 },
  ]
}

fn rotated(first_inline: Int) -> Entry {
  Entry { ..four_by_four, ties: rotated_ties(first_inline) }
}

test "a well selects the same ground in files that are numbered and sorted differently"
    with scenarios {
  with_survey(() => {
    for name in ["a", "b", "c"] { write_file("survey/{name}", "HHabcdefghijklmnop") }
    write_layout([four_by_four])
    write_file("area", `{"polygons":[[[2,10],[2,16]]]}`)
    expect output_of("{sync} area") == "a: holds 4 of 16 records; fetched 4 (4 B), freed 0 (0 B)\n"

    renumbered = Entry {
      ..Entry.grid("b", 4, 4),
      record_bytes: 1,
      sorted_by: "crossline",
      inlines: Lines { first: 104, last: 101 },
      ties: [
        GroundTie { inline: 100, crossline: 1, east: 431060.0, north: 6348080.0 },
        GroundTie { inline: 104, crossline: 0, east: 430980.0, north: 6348015.0 },
        GroundTie { inline: 104, crossline: 11, east: 431200.0, north: 6347850.0 },
      ],
    }

    write_layout([rotated(1), Entry { ..four_by_four, name: "c" }, renumbered])
    write_file("area", `{"places":[{"path":[[431035,6348005]],"within":24.995}]}`)
    result = run_command("{sync} area")
    expect result.exit_code == 1 and result.stderr.contains("no ties") and shown("c") is none
    expect result.stdout == """
      a: holds 5 of 16 records; fetched 2 (2 B), freed 1 (1 B)
      b: holds 5 of 16 records; fetched 5 (5 B), freed 0 (0 B)

      """

    write_file("area", well(6348005, 431035, 25))
    expect run_command("{sync} area") == places_missed
    expect output_of("{status} --lines") == """
      a: holds 5 of 16 records
        inline 1: crossline 12
        inline 2: crosslines 10 to 14
        inline 3: crossline 12
      b: holds 5 of 16 records
        crossline 1: inline 103
        crossline 2: inlines 104 to 102
        crossline 3: inline 103

      """

    write_file("area", `{"places":[{"path":[[431035.01,6348005.0049]],"within":25}]}`)
    trimmed = "holds 3 of 16 records; fetched 0 (0 B), freed 2 (2 B)\n"
    expect output_of("{trim} area") == "a: {trimmed}b: {trimmed}"
  })
}

test "a corridor, a block and a polygon are selected together, and follow the ties" with scenarios {
  with_survey(() => {
    write_file("survey/a", "HHabcdefghijklmnop")
    write_layout([rotated(1)])
    write_file(
      "area",
      `{"polygons":[[[3,14]]],"places":[`
        + `{"path":[[431002,6347998.5],[431047,6348058.5],[431107,6348013.5]],"within":2.5},`
        + `{"area":[[431030,6347950],[431055,6347950],[431055,6347980],[431030,6347980]],`
        + `"within":10}]}`,
    )

    expect output_of("{sync} area")
      == "a: holds 11 of 16 records; fetched 11 (11 B), freed 0 (0 B)\n"

    write_layout([rotated(0)])
    expect output_of("{sync} area --refresh")
      == "a: holds 7 of 16 records; fetched 2 (2 B), freed 6 (6 B)\n"

    var in_line = rotated_ties(1)
    (in_line[2].east, in_line[2].north) = (431090.0, 6348120.0)
    write_layout([Entry { ..four_by_four, ties: in_line }])
    result = run_command("{sync} area")
    expect result.exit_code == 2 and result.stdout == "" and result.stderr.contains("straight line")
  })
}
