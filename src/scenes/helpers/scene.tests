// Sets up the simulated machine, and runs commands on it.
import sim
import server/scenarios { CommandResult, run_command, wait, write_file }
import /src/main { main_with_fake_holes }
import ./inputs { Entry, Lines, layout_of, rectangle }

// Three inlines of four records. The second record is all zeros, so it looks just like a hole.
pub const original = "HHHaa\0\0ccddeeffgghhiijjkkllT"
pub const revised = "hhhAABBCCDDEEFFGGHHIIJJKKLLt"

pub const entry = Entry {
  header_bytes: 3,
  record_bytes: 2,
  trailer_bytes: 1,
  inlines: Lines { first: 1, last: 3 },
  crosslines: Lines { first: 10, last: 40, step: 10 },
}

pub fn write_layout(entries: [Entry]) { write_file("layout", layout_of(entries)) }

// Runs the scene on a machine that has the survey, its layout, and the outlines west and east.
pub fn with_survey(scene: fn()) {
  scenarios.run(main_with_fake_holes, autostart: false, () => {
    write_file("survey/a", original)
    write_layout([entry])
    write_file("west", rectangle(1, 2, 10, 20))
    write_file("east", rectangle(2, 3, 20, 40))
    scene()
  })
}

pub fn sync_between(from: Str, to: Str) -> Text {
  "sync --source {from} --copies {to} --layout layout --outline"
}

pub const sync = sync_between("survey", "copies")
pub const to_desk = sync_between("survey", "desk")
pub const from_desk = sync_between("desk", "copies")
pub const trim = "trim --copies copies --outline"
pub const status = "status --copies copies"
pub const verify = "verify --source survey --copies copies"

// Returns what a command prints, which has to succeed.
pub fn output_of(arguments: Str) -> Text {
  result = run_command(arguments)
  expect (result.exit_code, result.stderr) == (0, "")
  wait(5s)
  result.stdout
}

pub fn is_refused(arguments: Str, reason: Str, exit_code: Int = 1) -> Bool {
  result = run_command(arguments)
  result.exit_code == exit_code and result.stderr.contains(reason)
}

pub const altered = "the copy isn't the file that its coverage map describes"
pub const damaged = "the coverage map can't be understood"

// How a command ends if the file named a is in its way.
pub fn refusal(reason: Str, stdout: Str = "") -> CommandResult {
  stderr = "hollow: a: {reason}; move or remove the file and sync again\n"
  CommandResult { exit_code: 1, stdout, stderr }
}

pub const polygons_missed = CommandResult {
  exit_code: 2,
  stderr: "hollow: the polygons miss every file; check that inline comes before crossline\n",
}

pub const places_missed = CommandResult {
  exit_code: 2,
  stderr: "hollow: the places miss every file; check their zone, and that east comes before north\n",
}

// Runs a command once for each of its file operations, and does `meanwhile` just before that one.
// Returns the command's result, and none for the other if the command had ended by then.
pub fn at_each_moment<T: Owned>(
  command: Str,
  meanwhile: concurrent fn() -> T,
) -> (CommandResult, T?) {
  operation = each(1..=150)

  // The pause outlasts a first try at the lock, but isn't so long that the operation times out.
  results = sim.pause_at_file_operation(operation, 3s, () => run_command(command), _ => meanwhile())
  if operation == 150 { expect results.1 is none }  // So no operation was left out.
  results
}

// Gives the desk every record.
pub fn fill_desk() {
  write_file("all", rectangle(1, 3, 10, 40))
  _ = output_of("{to_desk} all")
}

pub const wide = Entry { ..Entry.grid("a", 2, 3), inlines: Lines { first: 101, last: 102 } }
pub const narrow = Entry { ..wide, name: "b", crosslines: Lines { first: 1, last: 2 } }

// Fills the desk with two files, changes the first, and fills the laptop with one inline of each.
pub fn outdate_desk() {
  write_file("survey/a", "HHa1a2a3a4a5a6")
  write_file("survey/b", "HHb1b2b3b4")
  write_layout([wide, narrow])
  write_file("all", rectangle(101, 102, 1, 3))
  expect output_of("{to_desk} all") == """
    a: holds 6 of 6 records; fetched 6 (12 B), freed 0 (0 B)
    b: holds 4 of 4 records; fetched 4 (8 B), freed 0 (0 B)

    """

  write_file("survey/a", "HHA1A2A3A4A5A6")
  write_file("line", `{"polygons":[[[101,1],[101,3]]]}`)
  expect output_of("{sync} line") == """
    a: holds 3 of 6 records; fetched 3 (6 B), freed 0 (0 B)
    b: holds 2 of 4 records; fetched 2 (4 B), freed 0 (0 B)

    """
}
