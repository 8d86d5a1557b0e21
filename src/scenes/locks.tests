// Runs that share a folder take turns, and never deadlock.
import tasks
import server/scenarios { CommandResult, run_command }
import ./helpers/disk { claimed_records, is_true_to, shown }
import ./helpers/scene {
  at_each_moment, fill_desk, from_desk, original, output_of, status, sync, sync_between, to_desk,
  trim, verify, with_survey,
}

fn has_waited(result: CommandResult) -> Bool { result.stderr.contains("waiting for another run") }

test "syncs at the same time take turns" with scenarios {
  with_survey(() => {
    results = simulate(only: [], () => {
      tasks.map_index(3, i => run_command("{sync} {if i == 1 { "east" } else { "west" }}"))
    })

    expect results.all(result => result.exit_code == 0) and is_true_to(original)
    expect (shown(), claimed_records().size) is (some("HHHaa......eeff............T"), 4)
      | (some("HHH..........ffgghh..jjkkllT"), 6)
  })
}

test "a trim waits for a sync, wherever that has got to" with scenarios {
  with_survey(() => {
    _ = output_of("{sync} west")
    (synced, some(trimmed)) =
      at_each_moment("{sync} east", () => run_command("{trim} west")) else return
    expect (synced.exit_code, trimmed.exit_code) == (0, 0) and is_true_to(original)
    expect claimed_records() == if has_waited(trimmed) { [5] } else { [5, 6, 7, 9, 10, 11] }
  })
}

test "status and verify never see a change that's half made" with scenarios {
  with_survey(() => {
    _ = output_of("{sync} west")
    ((change, kept), (look, ending)) =
      each(((sync, 6), (status, "")), ((trim, 1), (verify, "; matches the source")))
    (_, some(seen)) = at_each_moment("{change} east", () => run_command(look)) else return
    expect seen.stdout
      == "a: holds {if has_waited(seen) { kept } else { 4 }} of 12 records{ending}\n"
  })
}

test "status and verify don't wait for each other" with scenarios {
  with_survey(() => {
    _ = output_of("{sync} west")
    (_, some(seen)) = at_each_moment(verify, () => run_command(status)) else return
    expect seen == CommandResult { stdout: "a: holds 4 of 12 records\n" }
  })
}

test "a trim of a hollow source waits for a sync that's reading it" with scenarios {
  with_survey(() => {
    fill_desk()
    (synced, some(trimmed)) = at_each_moment(
      "{from_desk} east",
      () => run_command("trim --copies desk --outline west"),
    ) else return
    expect trimmed.exit_code == 0 and is_true_to(original)
    if has_waited(trimmed) {
      expect synced.exit_code == 0 and claimed_records().size == 6
    } else {
      expect synced.stderr.contains("lacks 5") and shown() is none
    }
  })
}

test "a sync waits for its hollow source to finish growing" with scenarios {
  with_survey(() => {
    _ = output_of("{to_desk} west")
    (_, some(synced)) =
      at_each_moment("{to_desk} east", () => run_command("{from_desk} east")) else return
    expect if has_waited(synced) { synced.exit_code == 0 } else { synced.stderr.contains("lacks") }
    expect is_true_to(original)
  })
}

test "syncs in opposite directions don't wait for each other forever" with scenarios {
  with_survey(() => {
    _ = output_of("{to_desk} west")
    _ = output_of("{sync} west")
    (there, back) = each(("desk", "copies"), ("copies", "desk"))
    (first, some(second)) = at_each_moment(
      "{sync_between(there, back)} west",
      () => run_command("{sync_between(back, there)} west"),
    ) else return
    expect (first.exit_code, second.exit_code) == (0, 0)
  })
}

test "a sync from full files doesn't lock their folder" with scenarios {
  with_survey(() => {
    (_, some(seen)) = at_each_moment("{sync} west", () => {
      run_command("trim --copies survey --outline west")
    }) else return

    expect not has_waited(seen)
  })
}
