// Records of two versions of a survey are never mixed, and an earlier one never replaces a later.
import server/scenarios { run_command, write_file }
import ./helpers/disk { claimed_records, copy_and_map, edit_file, is_true_to, shown }
import ./helpers/scene {
  at_each_moment, entry, from_desk, is_refused, original, outdate_desk, output_of, revised, sync,
  sync_between, with_survey, write_layout,
}

test "a changed source is refused, until a refresh replaces the whole copy" with scenarios {
  with_survey(() => {
    _ = output_of("{sync} west")
    write_file("survey/a", revised)
    expect is_refused("{sync} {each("west", "east")}", "the source has changed")
    expect shown() == "HHHaa......eeff............T"
    _ = output_of("{sync} east --refresh")
    expect shown() == "hhh..........FFGGHH..JJKKLLt"
    expect output_of("{sync} east --refresh").contains("fetched 0")
  })
}

test "a changed layout needs a refresh too" with scenarios {
  with_survey(() => {
    _ = output_of("{sync} west")
    write_layout([entry.reversed()])
    untouched = shown()
    expect is_refused("{sync} east", "another layout") and shown() == untouched
    expect output_of("{sync} east --refresh").contains("fetched 6")
  })
}

test "a source that's overwritten at any moment of a sync isn't mixed in" with scenarios {
  with_survey(() => {
    if each(true, false) { _ = output_of("{sync} west") }
    (result, _) = at_each_moment("{sync} east", () => edit_file("survey/a", 0, revised))
    expect is_true_to(original) or is_true_to(revised)
    if result.exit_code == 0 {
      expect claimed_records().size == 6
    } else {
      expect result.stderr.contains("the source has changed")
    }
  })
}

test "an outdated workstation can't refresh a laptop, but the laptop can refresh it"
    with scenarios {
  with_survey(() => {
    outdate_desk()
    untouched = copy_and_map()
    result = run_command("{from_desk} all {each("--refresh", "")}")
    expect result.exit_code == 1 and copy_and_map() == untouched
    expect result.stderr.contains("earlier version") and not result.stderr.contains("refresh")
    expect result.stdout == "b: holds 4 of 4 records; fetched 2 (4 B), freed 0 (0 B)\n"

    expect output_of("{sync_between("copies", "desk")} line --refresh") == """
      a: holds 3 of 6 records; fetched 3 (6 B), freed 0 (0 B)
      b: holds 2 of 4 records; fetched 0 (0 B), freed 2 (4 B)

      """
  })
}
