// status and verify report what a copy really holds.
import file_details
import io
import server/scenarios { CommandResult, remove_file, run_command, write_file }
import ./helpers/disk { on_machine }
import ./helpers/inputs { Entry, rectangle }
import ./helpers/scene {
  entry, is_refused, original, output_of, revised, sync, verify, with_survey, write_layout,
}

test "status tells a record of zeros that was copied from one that wasn't" with scenarios {
  with_survey(() => {
    _ = output_of("{sync} west")
    expect output_of("status --copies copies --lines") == """
      a: holds 4 of 12 records
        inline 1: crosslines 10 to 20
        inline 2: crosslines 10 to 20

      """

    write_file("point", rectangle(1, 1, 10, 10))
    _ = output_of("{sync} point")
    expect output_of("status --copies copies --lines")
      == "a: holds 1 of 12 records\n  inline 1: crossline 10\n"
  })
}

test "status splits a stretch at the ends of the file's rows" with scenarios {
  with_survey(() => {
    write_layout([Entry { ..entry, sorted_by: "crossline" }])
    write_file("middle", rectangle(1, 3, 20, 30))
    _ = output_of("{sync} middle")
    expect output_of("status --copies copies --lines")
      .ends_with("records\n  crossline 20: inlines 1 to 3\n  crossline 30: inlines 1 to 3\n")
  })
}

test "status claims nothing for a copy that's been edited or removed" with scenarios {
  with_survey(() => {
    _ = output_of("{sync} west")
    write_file("copies/a", revised)
    expect is_refused("status --copies copies", "isn't the file that its coverage map describes")
    remove_file("copies/a")
    expect run_command("status --copies copies")
      == CommandResult { exit_code: 1, stderr: "hollow: a: the copy is missing\n" }
    expect run_command("status --copies survey")
      == CommandResult { exit_code: 2, stderr: "hollow: survey has no hollow copies\n" }
  })
}

// Changes a byte of the copy as a failing disk would, with no change to the file's time.
fn decay(offset: Size) {
  on_machine(() => {
    time = io.open("copies/a").stat().modified
    io.open_to_write("copies/a").write_at(offset, "?")
    file_details.set_times("copies/a", time, time)
  })
}

test "verify finds any wrong byte that's claimed, and a changed source" with scenarios {
  with_survey(() => {
    _ = output_of("{sync} west")
    offset = each(0..original.size)
    decay(offset)
    if offset is 0..=6 | 11..=14 | 27 {
      expect is_refused(verify, "differs from the source at byte {offset};")
    } else {
      expect output_of(verify) == "a: holds 4 of 12 records; matches the source\n"
    }

    write_file("survey/a", revised)
    expect is_refused(verify, "the source has changed")
  })
}
