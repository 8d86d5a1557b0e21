// A copy follows its outline, and each file is handled by itself.
import server/scenarios { CommandResult, remove_file, run_command, write_file }
import ./helpers/disk { claimed_records, shown }
import ./helpers/inputs { Entry }
import ./helpers/scene {
  entry, is_refused, output_of, revised, status, sync, trim, verify, with_survey, write_layout,
}

test "a copy follows its outline" with scenarios {
  with_survey(() => {
    expect output_of("{sync} west") == "a: holds 4 of 12 records; fetched 4 (8 B), freed 0 (0 B)\n"
    expect shown() == "HHHaa......eeff............T"
    expect output_of("{sync} east") == "a: holds 6 of 12 records; fetched 5 (10 B), freed 3 (6 B)\n"
    expect shown() == "HHH..........ffgghh..jjkkllT"
    expect output_of("{sync} east") == "a: holds 6 of 12 records; fetched 0 (0 B), freed 0 (0 B)\n"
  })
}

test "trim shrinks a copy with no source at hand" with scenarios {
  with_survey(() => {
    _ = output_of("{sync} west")
    remove_file("survey/a")
    expect output_of("{trim} east") == "a: holds 1 of 12 records; fetched 0 (0 B), freed 3 (6 B)\n"
    expect shown() == "HHH..........ff............T"
  })
}

test "each file has its own layout, and one that fails doesn't stop the rest" with scenarios {
  with_survey(() => {
    write_file("survey/b", revised)
    write_file("survey/a", "short")
    write_layout([entry, Entry { ..entry, name: "b", sorted_by: "crossline" }])
    expect is_refused("{sync} west", "a: the layout describes 28 bytes, but the source has 5")
    expect shown() is none and shown("b") == "hhhAABB..DDEE..............t"
  })
}

test "a copy that fails doesn't stop the others, and still sets the exit code" with scenarios {
  with_survey(() => {
    write_file("survey/b", revised)
    write_layout([entry, Entry { ..entry, name: "b" }])
    _ = output_of("{sync} west")
    (broken, sound) = each(("a", "b"), ("b", "a"))
    write_file("copies/{broken}.coverage.json", "")

    result = run_command(each("{sync} west", "{trim} west", copy status, copy verify))
    expect result.exit_code == 1 and result.stderr.starts_with("hollow: {broken}: ")
    expect result.stdout.starts_with("{sound}: holds 4 of 12 records")
  })
}

test "sync leaves alone a copy that its layout doesn't list" with scenarios {
  with_survey(() => {
    _ = output_of("{sync} west")
    write_file("survey/b", revised)
    write_layout([Entry { ..entry, name: "b" }])
    _ = output_of("{sync} east --refresh")
    expect shown() == "HHHaa......eeff............T" and claimed_records() == [0, 1, 4, 5]
  })
}

test "input that can't be read changes nothing" with scenarios {
  with_survey(() => {
    _ = output_of("{sync} west")
    write_file("empty", "")
    expect run_command("{sync} empty").exit_code == 2
    expect run_command("{sync} nowhere")
      == CommandResult { exit_code: 2, stderr: "hollow: \"nowhere\": no such file or folder\n" }
    expect shown() == "HHHaa......eeff............T"
  })
}
