// A map stays true through a kill, a power cut, or a failing or full disk.
import server/scenarios { run_command, write_file }
import ./helpers/disk { claimed_records, is_true_to, saved_north, shown }
import ./helpers/inputs { well }
import ./helpers/scene {
  entry, fill_desk, from_desk, original, output_of, revised, sync, trim, with_survey, write_layout,
}

type Start = no_copy | other_area | changed_source

fn check_faults(start: Start) {
  with_survey(() => {
    if start is not :no_copy { _ = output_of("{sync} west") }
    latest = if start is :changed_source { revised } else { original }
    if start is :changed_source { write_file("survey/a", revised) }
    command = "{sync} east {if start is :changed_source { "--refresh" } else { "" }}"

    result = simulate(() => run_command(command))
    expect is_true_to(original) or is_true_to(latest)
    if result.exit_code == 0 { expect is_true_to(latest) and claimed_records().size == 6 }

    // The same command finishes the work, and clears away whatever was left over.
    _ = output_of(command)
    scenarios.power_loss()
    expect is_true_to(latest) and claimed_records() == [5, 6, 7, 9, 10, 11]
    expect shown()?.lower_ascii() == "hhh..........ffgghh..jjkkllt"
  })
}

test "whatever fails in a first sync, the map is true" with scenarios { check_faults(:no_copy) }

test "whatever fails as the area moves, the map is true" with scenarios {
  check_faults(:other_area)
}

test "whatever fails in a refresh, versions aren't mixed" with scenarios {
  check_faults(:changed_source)
}

test "whatever fails in a trim, the map is true" with scenarios {
  with_survey(() => {
    _ = output_of("{sync} west")
    _ = simulate(() => run_command("{trim} east"))
    expect is_true_to(original) and claimed_records().has(5)
    _ = output_of("{trim} east")
    expect shown() == "HHH..........ff............T" and claimed_records() == [5]
  })
}

test "whatever fails in a run that follows a failed one, the map is true" with scenarios {
  with_survey(() => {
    _ = output_of("{sync} west")
    simulate(() => {
      _ = run_command("{sync} east")
      _ = run_command("{sync} west")
    })

    expect is_true_to(original) and claimed_records().has(5)
  })
}

test "whatever fails as ties are corrected, what's still wanted is kept" with scenarios {
  with_survey(() => {
    write_file("well", well(20, 150, 50))
    write_layout([entry.tied_at(100)])
    _ = output_of("{sync} well")
    write_layout([entry.tied_at(0)])
    _ = simulate(() => run_command("{sync} well --refresh"))
    expect is_true_to(original) and claimed_records().has(5)

    // The map's ties are the ones that chose its records.
    expect output_of("{trim} well").contains("freed 0")
    _ = output_of("{sync} well")
    expect claimed_records() == [5, 9] and saved_north() == 0
  })
}

test "whatever fails in a sync from a hollow source, the map is true" with scenarios {
  with_survey(() => {
    fill_desk()
    _ = output_of("{sync} west")
    result = simulate(() => run_command("{from_desk} east"))
    expect is_true_to(original) and claimed_records().has(5)
    if result.exit_code == 0 { expect claimed_records().size == 6 }

    _ = output_of("{from_desk} east")
    expect shown() == "HHH..........ffgghh..jjkkllT"
  })
}
