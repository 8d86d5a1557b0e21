// These tests run the real main on a simulated machine.
import file_details
import tasks
import server/scenarios {
  CommandResult, read_file, read_file_bytes, remove_file, run_command, write_file,
}
import ./fakes { FakeHoles, FakeSparse }
import ./holes { Holes }
import ./sparse { Sparse }
import ./scenes/helpers/disk {
  Mishap, claimed_records, copy_and_map, interrupt_a_trim, is_true_to, on_machine, saved_north,
  shown,
}
import ./scenes/helpers/inputs { Entry, rectangle, well }
import ./scenes/helpers/scene {
  at_each_moment, entry, fill_desk, from_desk, is_refused, original, output_of, revised, status,
  sync, sync_between, to_desk, trim, verify, with_survey, write_layout,
}

pub fn main_with_fake_holes() -> u8 {
  with Holes = FakeHoles {}, Sparse = FakeSparse {} { main() }
}

fn for_both(summary: Str) -> Text { "a: {summary}\nb: {summary}\n" }

test "a laptop is filled from a workstation and the survey in turn, and then fills a stick"
    with scenarios {
  with_survey(() => {
    write_file("survey/a", "HHa1a2a3a4a5a6a7a8a9axayazT")
    write_file("survey/b", "HHb1b2b3b4b5b6b7b8b9bxbybzT")
    a = Entry { ..Entry.grid("a", 3, 4), trailer_bytes: 1 }
    (b, c) = (Entry { ..a, name: "b" }, Entry { ..a, name: "c" })
    write_layout([a, b])
    write_file("area", `{"polygons":[[[1,1],[1,4],[2,4],[2,1]]]}`)
    expect output_of("{to_desk} area")
      == for_both("holds 8 of 12 records; fetched 8 (16 B), freed 0 (0 B)")

    write_file("area", `{"polygons":[[[1,2],[1,3]]]}`)
    expect output_of("{from_desk} area")
      == for_both("holds 2 of 12 records; fetched 2 (4 B), freed 0 (0 B)")
    expect shown() == "HH..a2a3..................T"

    write_file("area", `{"polygons":[[[1,2],[1,3],[3,3],[3,2]]]}`)
    expect output_of("{sync} area")
      == for_both("holds 6 of 12 records; fetched 4 (8 B), freed 0 (0 B)")

    write_file("area", `{"polygons":[[[2,1],[2,4]]]}`)
    expect output_of("trim --copies desk --outline area")
      == for_both("holds 4 of 12 records; fetched 0 (0 B), freed 4 (8 B)")

    write_layout([a, b].map(file => file.starting_at(431000.0, 6348000.0)))
    write_file("area", `{"places":[{"path":[[431000,6348025],[431075,6348025]],"within":10}]}`)
    expect output_of("{from_desk} area --refresh")
      == for_both("holds 4 of 12 records; fetched 2 (4 B), freed 4 (8 B)")
    expect output_of(verify) == for_both("holds 4 of 12 records; matches the source")

    write_file("copies/c", "HHc1c2c3c4c5c6c7c8c9cxcyczT")
    write_layout([Entry { ..a, sorted_by: "crossline" }, b, c])
    write_file("area", `{"polygons":[[[2,2],[2,3]]]}`)
    fetched = "holds 2 of 12 records; fetched 2 (4 B), freed 0 (0 B)\n"
    expect run_command("{sync_between("copies", "stick")} area --refresh") == CommandResult {
      exit_code: 1,
      stdout: "b: {fetched}c: {fetched}",
      stderr: "hollow: a: the source is a hollow copy that was made with another layout\n",
    }

    expect read_file("stick/a") is none and read_file("stick/a.coverage.json") is none
    result = run_command("verify --source desk --copies copies")
    expect (result.exit_code, result.stdout) == (1, "")
    expect result.stderr.contains("hollow copy itself")
  })
}

test "a hollow source's holes aren't taken for records, but its records of zeros are"
    with scenarios {
  with_survey(() => {
    _ = output_of("{to_desk} west")
    remove_file("survey/a")
    if each(true, false) { _ = output_of("{from_desk} west") }
    untouched = copy_and_map()
    expect is_refused("{from_desk} east {each("", "--refresh")}", "lacks 5 of the records to fetch")
    expect copy_and_map() == untouched

    _ = output_of("{from_desk} west")
    expect shown() == "HHHaa......eeff............T" and claimed_records() == [0, 1, 4, 5]
  })
}

test "a layout that isn't the hollow source's changes no copy" with scenarios {
  with_survey(() => {
    _ = output_of("{to_desk} west")
    write_layout([entry.reversed()])
    _ = output_of("{sync} west")
    untouched = copy_and_map()
    expect is_refused(
      "{from_desk} {each("west", "east")} {each("", "--refresh")}",
      "another layout",
    )
    expect copy_and_map() == untouched
  })
}

test "a hollow source's ties aren't passed on" with scenarios {
  with_survey(() => {
    write_layout([entry.tied_at(100)])
    _ = output_of("{to_desk} west")
    write_layout([entry])
    write_file("well", well(10, 100, 0))
    expect is_refused("{from_desk} well", "no ties")
    _ = output_of("{from_desk} west")
    expect saved_north() is none
  })
}

test "a folder of copies isn't its own source, however it's spelled" with scenarios {
  with_survey(() => {
    _ = output_of("{sync} west")
    write_file("point", rectangle(1, 1, 10, 10))
    untouched = copy_and_map()
    command = "{sync_between(each("copies", "./copies/"), "copies")} point {each("", "--refresh")}"
    expect is_refused(command, "it's a hollow copy itself") and copy_and_map() == untouched
  })
}

test "--allow-holes lifts the refusal of a source with holes, and no other" with scenarios {
  with_survey(() => {
    write_file("sparse/a", original)
    from_sparse = "{sync_between("sparse", "copies")} west"
    expect is_refused("{from_sparse} --refresh", "has holes") and copy_and_map() == (none, none)
    _ = output_of("{from_sparse} --allow-holes")

    command = each(from_sparse, "verify --source sparse --copies copies")
    expect is_refused(command, "has holes")
    _ = output_of("{command} --allow-holes")

    (path, contents, reason) = each(
      ("sparse/a", revised, "the source has changed"),
      ("sparse/a", "short", "the layout describes 28 bytes"),
      ("sparse/a.coverage.json", "", "hollow copy itself"),
    )

    write_file(path, contents)
    expect is_refused("{command} --allow-holes", reason)
  })
}

test "a source that has its map may have holes, and no flag makes records of them" with scenarios {
  with_survey(() => {
    _ = output_of("{sync_between("survey", "sparse")} west")
    _ = output_of("{sync_between("sparse", "copies")} west")
    expect is_refused("{sync_between("sparse", "copies")} east --allow-holes", "lacks 5")
  })
}

type Start = no_copy | other_area | changed_source

fn check_faults(start: Start) {
  with_survey(() => {
    if start is not :no_copy { _ = output_of("{sync} west") }
    latest = if start is :changed_source { revised } else { original }
    if start is :changed_source { write_file("survey/a", revised) }
    command = "{sync} east {if start is :changed_source { "--refresh" } else { "" }}"

    result = simulate(() => run_command(command))
    expect is_true_to(original) or is_true_to(latest)
    if result.exit_code == 0 { expect is_true_to(latest) and claimed_records().size == 6 }

    // The same command finishes the work, and clears away whatever was left over.
    _ = output_of(command)
    scenarios.power_loss()
    expect is_true_to(latest) and claimed_records() == [5, 6, 7, 9, 10, 11]
    expect shown()?.lower_ascii() == "hhh..........ffgghh..jjkkllt"
  })
}

test "whatever fails in a first sync, the map is true" with scenarios { check_faults(:no_copy) }

test "whatever fails as the area moves, the map is true" with scenarios {
  check_faults(:other_area)
}

test "whatever fails in a refresh, versions aren't mixed" with scenarios {
  check_faults(:changed_source)
}

test "whatever fails in a trim, the map is true" with scenarios {
  with_survey(() => {
    _ = output_of("{sync} west")
    _ = simulate(() => run_command("{trim} east"))
    expect is_true_to(original) and claimed_records().has(5)
    _ = output_of("{trim} east")
    expect shown() == "HHH..........ff............T" and claimed_records() == [5]
  })
}

test "whatever fails in a run that follows a failed one, the map is true" with scenarios {
  with_survey(() => {
    _ = output_of("{sync} west")
    simulate(() => {
      _ = run_command("{sync} east")
      _ = run_command("{sync} west")
    })

    expect is_true_to(original) and claimed_records().has(5)
  })
}

test "whatever fails as ties are corrected, what's still wanted is kept" with scenarios {
  with_survey(() => {
    write_file("well", well(20, 150, 50))
    write_layout([entry.tied_at(100)])
    _ = output_of("{sync} well")
    write_layout([entry.tied_at(0)])
    _ = simulate(() => run_command("{sync} well --refresh"))
    expect is_true_to(original) and claimed_records().has(5)

    // The map's ties are the ones that chose its records.
    expect output_of("{trim} well").contains("freed 0")
    _ = output_of("{sync} well")
    expect claimed_records() == [5, 9] and saved_north() == 0
  })
}

// Does `cp -al desk copies`.
fn link_to_desk() {
  on_machine(() => {
    io.make_folders("copies")
    for name in ["a", "a.coverage.json"] {
      file_details.make_hard_link("desk/{name}", "copies/{name}")
    }
  })
}

// This is needed since `read_file` and `remove_file` know a linked file by only one of its names.
fn unlink_folder(folder: Path) { on_machine(() => io.remove_tree(folder)) }

// Leaves the west on the desk, finished or not, and returns each command that could change it.
fn each_change_of_desk() -> Text {
  _ = output_of("{to_desk} west")
  if each(false, true) { interrupt_a_trim("desk") }
  each("trim --copies desk --outline", copy to_desk)
}

test "a copy with a second hard link is left alone, until that link is gone" with scenarios {
  with_survey(() => {
    change = each_change_of_desk()
    is_refresh = change == to_desk and each(false, true)
    if is_refresh { write_file("survey/a", revised) }
    command = "{change} {each("east", "west")} {if is_refresh { "--refresh" } else { "" }}"

    untouched = (read_file("desk/a"), read_file("desk/a.coverage.json"))
    link_to_desk()
    expect is_refused(command, "hard link")
    expect (read_file("desk/a"), read_file("desk/a.coverage.json")) == untouched

    unlink_folder("copies")
    _ = output_of(command)
  })
}

test "a folder that's linked at any moment of a change keeps all that its map claims"
    with scenarios {
  with_survey(() => {
    (_, some(_)) = at_each_moment("{each_change_of_desk()} east", () => link_to_desk()) else return
    unlink_folder("desk")
    expect copy_and_map() is (some(_), some(_)) and is_true_to(original)
  })
}

test "a hollow copy that arrives in the source folder mid-run isn't read" with scenarios {
  with_survey(() => {
    remove_file("survey/a")
    (result, _) = at_each_moment("{sync} east", () => {
      // A sync into that folder would make these two, in this order.
      write_file("survey/a.coverage.json", "")
      write_file("survey/a", "HHH{"\0".repeat(24)}T")
    })

    expect result.exit_code == 1 and claimed_records().is_empty()
  })
}

test "syncs at the same time take turns" with scenarios {
  with_survey(() => {
    results = simulate(only: [], () => {
      tasks.map_index(3, i => run_command("{sync} {if i == 1 { "east" } else { "west" }}"))
    })

    expect results.all(result => result.exit_code == 0) and is_true_to(original)
    expect (shown(), claimed_records().size) is (some("HHHaa......eeff............T"), 4)
      | (some("HHH..........ffgghh..jjkkllT"), 6)
  })
}

test "a trim waits for a sync, wherever that has got to" with scenarios {
  with_survey(() => {
    _ = output_of("{sync} west")
    (synced, some(trimmed)) =
      at_each_moment("{sync} east", () => run_command("{trim} west")) else return
    expect (synced.exit_code, trimmed.exit_code) == (0, 0) and is_true_to(original)
    expect claimed_records() == if has_waited(trimmed) { [5] } else { [5, 6, 7, 9, 10, 11] }
  })
}

fn has_waited(result: CommandResult) -> Bool { result.stderr.contains("waiting for another run") }

test "status and verify never see a change that's half made" with scenarios {
  with_survey(() => {
    _ = output_of("{sync} west")
    ((change, kept), (look, ending)) =
      each(((sync, 6), (status, "")), ((trim, 1), (verify, "; matches the source")))
    (_, some(seen)) = at_each_moment("{change} east", () => run_command(look)) else return
    expect seen.stdout
      == "a: holds {if has_waited(seen) { kept } else { 4 }} of 12 records{ending}\n"
  })
}

test "status and verify don't wait for each other" with scenarios {
  with_survey(() => {
    _ = output_of("{sync} west")
    (_, some(seen)) = at_each_moment(verify, () => run_command(status)) else return
    expect seen == CommandResult { stdout: "a: holds 4 of 12 records\n" }
  })
}

test "whatever fails in a sync from a hollow source, the map is true" with scenarios {
  with_survey(() => {
    fill_desk()
    _ = output_of("{sync} west")
    result = simulate(() => run_command("{from_desk} east"))
    expect is_true_to(original) and claimed_records().has(5)
    if result.exit_code == 0 { expect claimed_records().size == 6 }

    _ = output_of("{from_desk} east")
    expect shown() == "HHH..........ffgghh..jjkkllT"
  })
}

test "a trim of a hollow source waits for a sync that's reading it" with scenarios {
  with_survey(() => {
    fill_desk()
    (synced, some(trimmed)) = at_each_moment(
      "{from_desk} east",
      () => run_command("trim --copies desk --outline west"),
    ) else return
    expect trimmed.exit_code == 0 and is_true_to(original)
    if has_waited(trimmed) {
      expect synced.exit_code == 0 and claimed_records().size == 6
    } else {
      expect synced.stderr.contains("lacks 5") and shown() is none
    }
  })
}

test "a sync waits for its hollow source to finish growing" with scenarios {
  with_survey(() => {
    _ = output_of("{to_desk} west")
    (_, some(synced)) =
      at_each_moment("{to_desk} east", () => run_command("{from_desk} east")) else return
    expect if has_waited(synced) { synced.exit_code == 0 } else { synced.stderr.contains("lacks") }
    expect is_true_to(original)
  })
}

test "a trim that the lock doesn't keep out never gets holes claimed" with scenarios {
  with_survey(() => {
    fill_desk()
    if each(true, false) { _ = output_of("{sync} west") }
    (result, _) = at_each_moment("{from_desk} east", () => interrupt_a_trim("desk"))
    expect is_true_to(original) and not result.stderr.contains("--refresh")
    expect (result.exit_code == 0) == (claimed_records().size == 6)
  })
}

test "syncs in opposite directions don't wait for each other forever" with scenarios {
  with_survey(() => {
    _ = output_of("{to_desk} west")
    _ = output_of("{sync} west")
    (there, back) = each(("desk", "copies"), ("copies", "desk"))
    (first, some(second)) = at_each_moment(
      "{sync_between(there, back)} west",
      () => run_command("{sync_between(back, there)} west"),
    ) else return
    expect (first.exit_code, second.exit_code) == (0, 0)
  })
}

test "a sync from full files doesn't lock their folder" with scenarios {
  with_survey(() => {
    (_, some(seen)) = at_each_moment("{sync} west", () => {
      run_command("trim --copies survey --outline west")
    }) else return

    expect not has_waited(seen)
  })
}

type Line = Int where 0 <= it <= 5
type Length = Int where 0 <= it <= 2

// A rectangle, by two opposite corners. Its crosslines are in tens. If it's a place, those are its
// eastings, and its inlines are northings, in hundreds.
data Area { inlines: [Line; 2], crosslines: [Line; 2], is_place: Bool }

type Step =
  | sync_to(Area, refresh: Bool, is_from_desk: Bool)
  | sync_desk(Area)
  | trim_to(Area)
  | tie(north: Line?)
  | rewrite_source
  | remove_copy
  | spoil(Mishap)

type Steps = List<Step> where it.size <= 12

fn Area.has(self, record: Int, north: Line?) -> Bool {
  first_row: Int = if @is_place { north else return false } else { 1 }
  (down, across) = (@inlines.sorted(), @crosslines.sorted())
  down[0] <= record / 4 + first_row <= down[1] and across[0] <= record % 4 + 1 <= across[1]
}

// The exit code and the words with which a command refuses this area, if it does.
fn Area.refusal(self, north: Line?) -> (Int, Text)? {
  if all_records.any(record => @has(record, north)) { return none }
  if @is_place and north is none { (1, "no ties") } else { (2, "miss every file") }
}

fn Area.outline(self) -> Text {
  if @is_place {
    ([west, east], [south, north]) = (@crosslines, @inlines)
    corners = [(west, south), (east, south), (east, north), (west, north)]
    points = corners.map(((x, y)) => "[{x * 10},{y * 100}]")
    return "\{\"places\":[\{\"area\":[{points.join(",")}]}]}"
  }

  rectangle(@inlines[0], @inlines[1], @crosslines[0] * 10, @crosslines[1] * 10)
}

// What the source and its copy should hold. A version's bytes all differ from every other's.
data Model {
  header_bytes: Int,
  record_bytes: Int,
  trailer_bytes: Int,
  version: Int = 0,
  copied_version: Int? = none,
  records: List<Int> = [],
  // The hollow copy on the desk, which starts with every record.
  desk_version: Int = 0,
  desk_records: List<Int> = all_records,
  // Where the ties in the layout, and those in the map, put the first row, in hundreds.
  north: Line? = none,
  copied_north: Line? = none,
  // The file under the copy's name and its map, for as long as that map doesn't recognize it.
  unrecognized: (Text?, Text?)? = none,
}

fn Model.contents(self, version: Int, records: [Int]) -> List<u8> {
  List.filled_by(@header_bytes + 12 * @record_bytes + @trailer_bytes, at => {
    record = (at - @header_bytes).floor_div(@record_bytes)
    u8(if 0 <= record < 12 and not records.has(record) { 0 } else { 1 + at + version })
  })
}

fn Model.described(self) -> Entry {
  file = Entry {
    ..entry,
    header_bytes: @header_bytes,
    record_bytes: @record_bytes,
    trailer_bytes: @trailer_bytes,
  }

  if @north is some(north) { file.tied_at(north * 100) } else { file }
}

const all_records = List.filled_by(12, record => Int(record))

// Takes the step in both the model and the program.
fn Model.follow(edit self, step: Step) {
  match step {
    :sync_to(area, refresh, is_from_desk) => {
      write_file("area", area.outline())
      (version, offered) = if is_from_desk {
        (@desk_version, @desk_records)
      } else {
        (@version, all_records)
      }

      command = "{if is_from_desk { from_desk } else { sync }} area {if refresh { "--refresh" } else { "" }}"
      if area.refusal(@north) is some((exit_code, words)) {
        expect is_refused(command, words, exit_code)
        return
      }

      if @unrecognized is not none {
        expect is_refused(command, "move or remove the file")
        return
      }

      if is_from_desk and @copied_version is some(copied) and version < copied {
        expect is_refused(command, "earlier version")
        return
      }

      if @copied_version is some(copied) and copied != version and not refresh {
        expect is_refused(command, "the source has changed")
        return
      }

      wanted = all_records.filter(record => area.has(record, @north))
      fetched = wanted.filter(record => @copied_version != version or not @records.has(record))
      lacking = fetched.count(record => not offered.has(record))
      if lacking > 0 {
        expect is_refused(command, "lacks {lacking} ")
        return
      }

      expect output_of(command).contains("fetched {fetched.size} ")
      (@copied_version, @copied_north, @records) = (version, @north, wanted)
    }
    :sync_desk(area) => if area.refusal(@north) is none {
      write_file("area", area.outline())
      _ = output_of("{to_desk} area --refresh")
      @desk_version = @version
      @desk_records = all_records.filter(record => area.has(record, @north))
    }
    :trim_to(area) => {
      write_file("area", area.outline())
      is_recognized = @copied_version is not none and @unrecognized is none
      if is_recognized and area.refusal(@copied_north) is some((exit_code, words)) {
        expect is_refused("{trim} area", words, exit_code)
        return
      }

      expect (run_command("{trim} area").exit_code == 0) == is_recognized
      @records.retain(record => area.has(record, @copied_north))
    }
    :tie(north) => {
      @north = north
      write_layout([@described()])
    }
    :rewrite_source => {
      @version += 1
      write_file("survey/a", @contents(@version, all_records))
    }
    :remove_copy => if @copied_version.take() is not none {
      remove_file("copies/a")
      @unrecognized = none
    }
    :spoil(mishap) => if @copied_version is not none {
      mishap.happen()
      @unrecognized = copy_and_map()
    }
  }
}

test "any series of commands agrees with a plain model" (
  lengths: [Length; 3],
  first_north: Line?,
  steps: Steps,
) with scenarios {
  with_survey(() => {
    var model = Model {
      header_bytes: lengths[0],
      record_bytes: lengths[1] + 1,
      trailer_bytes: lengths[2],
      north: first_north,
    }

    write_file("survey/a", model.contents(0, all_records))
    write_layout([model.described()])
    fill_desk()

    for step in steps {
      model.follow(step)
      expect (run_command(verify).exit_code == 0)
        == (model.copied_version == model.version and model.unrecognized is none)
      expect read_file_bytes("survey/a") == model.contents(model.version, all_records)
      expect read_file_bytes("desk/a") == model.contents(model.desk_version, model.desk_records)
      if model.unrecognized is some(untouched) {
        expect copy_and_map() == untouched
        continue
      }

      expect read_file_bytes("copies/a")
        == model.copied_version.map(version => model.contents(version, model.records))
      if model.copied_version is not none {
        expect claimed_records() == model.records
        expect saved_north() == model.copied_north.map(north => north * 100)
      }
    }
  })
}
