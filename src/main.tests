// These tests run the real main on a simulated machine.
import server/scenarios {
  CommandResult, read_file, read_file_bytes, remove_file, run_command, wait, write_file,
}
import ./fakes { FakeHoles }
import ./holes { Holes }

// Three inlines of four records. The second record is all zeros, so it looks just like a hole.
const original = "HHHaa\0\0ccddeeffgghhiijjkkllT"
const revised = "hhhAABBCCDDEEFFGGHHIIJJKKLLt"

const entry = `{"name":"a","header_bytes":3,"record_bytes":2,"trailer_bytes":1,`
  + `"inlines":{"first":1,"last":3},"crosslines":{"first":10,"last":40,"step":10}}`

const sync = "sync --source survey --copies copies --layout layout --outline"

fn layout_of(entries: Str) -> Text { "\{\"files\":[{entries}]}" }

fn rectangle(top: Int, bottom: Int, left: Int, right: Int) -> Text {
  "\{\"polygons\":[[[{top},{left}],[{top},{right}],[{bottom},{right}],[{bottom},{left}]]]}"
}

fn main_with_fake_holes() -> u8 {
  with Holes = FakeHoles {} { main() }
}

fn with_survey(scene: fn()) {
  scenarios.run(main_with_fake_holes, autostart: false, () => {
    write_file("survey/a", original)
    write_file("layout", layout_of(entry))
    write_file("west", rectangle(1, 2, 10, 20))
    write_file("east", rectangle(2, 3, 20, 40))
    scene()
  })
}

// Returns what a command prints, which has to succeed.
fn output_of(arguments: Str) -> Text {
  result = run_command(arguments)
  expect (result.exit_code, result.stderr) == (0, "")
  wait(5s)
  result.stdout
}

fn is_refused(arguments: Str, reason: Str) -> Bool {
  result = run_command(arguments)
  result.exit_code == 1 and result.stderr.contains(reason)
}

// The copy, with a dot for each zero.
fn shown(name: Str = "a") -> Text? { read_file("copies/{name}")?.replace("\0", ".") }

test "a copy follows its outline" with scenarios {
  with_survey(() => {
    expect output_of("{sync} west") == "a: holds 4 of 12 records; fetched 4 (8 B), freed 0 (0 B)\n"
    expect shown() == "HHHaa......eeff............T"
    expect output_of("{sync} east") == "a: holds 6 of 12 records; fetched 5 (10 B), freed 3 (6 B)\n"
    expect shown() == "HHH..........ffgghh..jjkkllT"
    expect output_of("{sync} east") == "a: holds 6 of 12 records; fetched 0 (0 B), freed 0 (0 B)\n"
  })
}

test "each file has its own layout, and one that fails doesn't stop the rest" with scenarios {
  with_survey(() => {
    write_file("survey/b", revised)
    write_file("survey/a", "short")
    write_file(
      "layout",
      layout_of(entry + "," + entry.replace(`"a"`, `"b","sorted_by":"crossline"`)),
    )
    expect is_refused("{sync} west", "a: the layout describes 28 bytes, but the source has 5")
    expect shown() is none and shown("b") == "hhhAABB..DDEE..............t"
  })
}

test "a changed source is refused, until a refresh replaces the whole copy" with scenarios {
  with_survey(() => {
    _ = output_of("{sync} west")
    write_file("survey/a", revised)
    expect is_refused("{sync} {each("west", "east")}", "the source has changed")
    expect shown() == "HHHaa......eeff............T"
    _ = output_of("{sync} east --refresh")
    expect shown() == "hhh..........FFGGHH..JJKKLLt"
    expect output_of("{sync} east --refresh").contains("fetched 0")
  })
}

test "a changed layout, an edited copy or a damaged map needs a refresh too" with scenarios {
  with_survey(() => {
    _ = output_of("{sync} west")
    (path, contents, reason) = each(
      ("layout", layout_of(entry.replace(`1,"last":3`, `3,"last":1`)), "another layout"),
      ("copies/a", copy revised, "isn't the file that its coverage map describes"),
      ("copies/a.coverage.json", copy "\{", "can't be understood"),
    )

    write_file(path, contents)
    untouched = shown()
    expect is_refused("{sync} east", reason) and shown() == untouched
    expect output_of("{sync} east --refresh").contains("fetched 6")
  })
}

test "a copy that was removed is fetched again, whatever its old map says" with scenarios {
  with_survey(() => {
    _ = output_of("{sync} west")
    remove_file("copies/a")
    expect output_of("{sync} west").contains("fetched 4")
    expect shown() == "HHHaa......eeff............T"
  })
}

test "a mistake in the folders never harms a full file" with scenarios {
  with_survey(() => {
    _ = output_of("{sync} west")
    write_file("other/a", revised)
    rest = "--copies survey --layout layout --outline east --refresh"
    expect is_refused("sync --source {each("survey", "other")} {rest}", "isn't a hollow copy")
    expect is_refused("sync --source copies {rest}", "it's a hollow copy itself")
    expect read_file("survey/a") == original and read_file("survey/a.coverage.json") is none
  })
}

test "input that can't be read changes nothing" with scenarios {
  with_survey(() => {
    _ = output_of("{sync} west")
    write_file("empty", "")
    expect run_command("{sync} empty").exit_code == 2
    expect run_command("{sync} nowhere")
      == CommandResult { exit_code: 2, stderr: "hollow: \"nowhere\": no such file or folder\n" }
    expect shown() == "HHHaa......eeff............T"
  })
}
