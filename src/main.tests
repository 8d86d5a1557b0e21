// These tests run the real main on a simulated machine.
import tasks
import server/scenarios { CommandResult, read_file_bytes, remove_file, run_command, write_file }
import ./fakes { FakeHoles, FakeSparse }
import ./holes { Holes }
import ./sparse { Sparse }
import ./scenes/helpers/disk {
  Mishap, claimed_records, copy_and_map, is_true_to, saved_north, shown,
}
import ./scenes/helpers/inputs { Entry, rectangle, well }
import ./scenes/helpers/scene {
  at_each_moment, entry, fill_desk, from_desk, is_refused, original, output_of, revised, status,
  sync, sync_between, to_desk, trim, verify, with_survey, write_layout,
}

pub fn main_with_fake_holes() -> u8 {
  with Holes = FakeHoles {}, Sparse = FakeSparse {} { main() }
}

type Start = no_copy | other_area | changed_source

fn check_faults(start: Start) {
  with_survey(() => {
    if start is not :no_copy { _ = output_of("{sync} west") }
    latest = if start is :changed_source { revised } else { original }
    if start is :changed_source { write_file("survey/a", revised) }
    command = "{sync} east {if start is :changed_source { "--refresh" } else { "" }}"

    result = simulate(() => run_command(command))
    expect is_true_to(original) or is_true_to(latest)
    if result.exit_code == 0 { expect is_true_to(latest) and claimed_records().size == 6 }

    // The same command finishes the work, and clears away whatever was left over.
    _ = output_of(command)
    scenarios.power_loss()
    expect is_true_to(latest) and claimed_records() == [5, 6, 7, 9, 10, 11]
    expect shown()?.lower_ascii() == "hhh..........ffgghh..jjkkllt"
  })
}

test "whatever fails in a first sync, the map is true" with scenarios { check_faults(:no_copy) }

test "whatever fails as the area moves, the map is true" with scenarios {
  check_faults(:other_area)
}

test "whatever fails in a refresh, versions aren't mixed" with scenarios {
  check_faults(:changed_source)
}

test "whatever fails in a trim, the map is true" with scenarios {
  with_survey(() => {
    _ = output_of("{sync} west")
    _ = simulate(() => run_command("{trim} east"))
    expect is_true_to(original) and claimed_records().has(5)
    _ = output_of("{trim} east")
    expect shown() == "HHH..........ff............T" and claimed_records() == [5]
  })
}

test "whatever fails in a run that follows a failed one, the map is true" with scenarios {
  with_survey(() => {
    _ = output_of("{sync} west")
    simulate(() => {
      _ = run_command("{sync} east")
      _ = run_command("{sync} west")
    })

    expect is_true_to(original) and claimed_records().has(5)
  })
}

test "whatever fails as ties are corrected, what's still wanted is kept" with scenarios {
  with_survey(() => {
    write_file("well", well(20, 150, 50))
    write_layout([entry.tied_at(100)])
    _ = output_of("{sync} well")
    write_layout([entry.tied_at(0)])
    _ = simulate(() => run_command("{sync} well --refresh"))
    expect is_true_to(original) and claimed_records().has(5)

    // The map's ties are the ones that chose its records.
    expect output_of("{trim} well").contains("freed 0")
    _ = output_of("{sync} well")
    expect claimed_records() == [5, 9] and saved_north() == 0
  })
}

test "syncs at the same time take turns" with scenarios {
  with_survey(() => {
    results = simulate(only: [], () => {
      tasks.map_index(3, i => run_command("{sync} {if i == 1 { "east" } else { "west" }}"))
    })

    expect results.all(result => result.exit_code == 0) and is_true_to(original)
    expect (shown(), claimed_records().size) is (some("HHHaa......eeff............T"), 4)
      | (some("HHH..........ffgghh..jjkkllT"), 6)
  })
}

test "a trim waits for a sync, wherever that has got to" with scenarios {
  with_survey(() => {
    _ = output_of("{sync} west")
    (synced, some(trimmed)) =
      at_each_moment("{sync} east", () => run_command("{trim} west")) else return
    expect (synced.exit_code, trimmed.exit_code) == (0, 0) and is_true_to(original)
    expect claimed_records() == if has_waited(trimmed) { [5] } else { [5, 6, 7, 9, 10, 11] }
  })
}

fn has_waited(result: CommandResult) -> Bool { result.stderr.contains("waiting for another run") }

test "status and verify never see a change that's half made" with scenarios {
  with_survey(() => {
    _ = output_of("{sync} west")
    ((change, kept), (look, ending)) =
      each(((sync, 6), (status, "")), ((trim, 1), (verify, "; matches the source")))
    (_, some(seen)) = at_each_moment("{change} east", () => run_command(look)) else return
    expect seen.stdout
      == "a: holds {if has_waited(seen) { kept } else { 4 }} of 12 records{ending}\n"
  })
}

test "status and verify don't wait for each other" with scenarios {
  with_survey(() => {
    _ = output_of("{sync} west")
    (_, some(seen)) = at_each_moment(verify, () => run_command(status)) else return
    expect seen == CommandResult { stdout: "a: holds 4 of 12 records\n" }
  })
}

test "whatever fails in a sync from a hollow source, the map is true" with scenarios {
  with_survey(() => {
    fill_desk()
    _ = output_of("{sync} west")
    result = simulate(() => run_command("{from_desk} east"))
    expect is_true_to(original) and claimed_records().has(5)
    if result.exit_code == 0 { expect claimed_records().size == 6 }

    _ = output_of("{from_desk} east")
    expect shown() == "HHH..........ffgghh..jjkkllT"
  })
}

test "a trim of a hollow source waits for a sync that's reading it" with scenarios {
  with_survey(() => {
    fill_desk()
    (synced, some(trimmed)) = at_each_moment(
      "{from_desk} east",
      () => run_command("trim --copies desk --outline west"),
    ) else return
    expect trimmed.exit_code == 0 and is_true_to(original)
    if has_waited(trimmed) {
      expect synced.exit_code == 0 and claimed_records().size == 6
    } else {
      expect synced.stderr.contains("lacks 5") and shown() is none
    }
  })
}

test "a sync waits for its hollow source to finish growing" with scenarios {
  with_survey(() => {
    _ = output_of("{to_desk} west")
    (_, some(synced)) =
      at_each_moment("{to_desk} east", () => run_command("{from_desk} east")) else return
    expect if has_waited(synced) { synced.exit_code == 0 } else { synced.stderr.contains("lacks") }
    expect is_true_to(original)
  })
}

test "syncs in opposite directions don't wait for each other forever" with scenarios {
  with_survey(() => {
    _ = output_of("{to_desk} west")
    _ = output_of("{sync} west")
    (there, back) = each(("desk", "copies"), ("copies", "desk"))
    (first, some(second)) = at_each_moment(
      "{sync_between(there, back)} west",
      () => run_command("{sync_between(back, there)} west"),
    ) else return
    expect (first.exit_code, second.exit_code) == (0, 0)
  })
}

test "a sync from full files doesn't lock their folder" with scenarios {
  with_survey(() => {
    (_, some(seen)) = at_each_moment("{sync} west", () => {
      run_command("trim --copies survey --outline west")
    }) else return

    expect not has_waited(seen)
  })
}

type Line = Int where 0 <= it <= 5
type Length = Int where 0 <= it <= 2

// A rectangle, by two opposite corners. Its crosslines are in tens. If it's a place, those are its
// eastings, and its inlines are northings, in hundreds.
data Area { inlines: [Line; 2], crosslines: [Line; 2], is_place: Bool }

type Step =
  | sync_to(Area, refresh: Bool, is_from_desk: Bool)
  | sync_desk(Area)
  | trim_to(Area)
  | tie(north: Line?)
  | rewrite_source
  | remove_copy
  | spoil(Mishap)

type Steps = List<Step> where it.size <= 12

fn Area.has(self, record: Int, north: Line?) -> Bool {
  first_row: Int = if @is_place { north else return false } else { 1 }
  (down, across) = (@inlines.sorted(), @crosslines.sorted())
  down[0] <= record / 4 + first_row <= down[1] and across[0] <= record % 4 + 1 <= across[1]
}

// The exit code and the words with which a command refuses this area, if it does.
fn Area.refusal(self, north: Line?) -> (Int, Text)? {
  if all_records.any(record => @has(record, north)) { return none }
  if @is_place and north is none { (1, "no ties") } else { (2, "miss every file") }
}

fn Area.outline(self) -> Text {
  if @is_place {
    ([west, east], [south, north]) = (@crosslines, @inlines)
    corners = [(west, south), (east, south), (east, north), (west, north)]
    points = corners.map(((x, y)) => "[{x * 10},{y * 100}]")
    return "\{\"places\":[\{\"area\":[{points.join(",")}]}]}"
  }

  rectangle(@inlines[0], @inlines[1], @crosslines[0] * 10, @crosslines[1] * 10)
}

// What the source and its copy should hold. A version's bytes all differ from every other's.
data Model {
  header_bytes: Int,
  record_bytes: Int,
  trailer_bytes: Int,
  version: Int = 0,
  copied_version: Int? = none,
  records: List<Int> = [],
  // The hollow copy on the desk, which starts with every record.
  desk_version: Int = 0,
  desk_records: List<Int> = all_records,
  // Where the ties in the layout, and those in the map, put the first row, in hundreds.
  north: Line? = none,
  copied_north: Line? = none,
  // The file under the copy's name and its map, for as long as that map doesn't recognize it.
  unrecognized: (Text?, Text?)? = none,
}

fn Model.contents(self, version: Int, records: [Int]) -> List<u8> {
  List.filled_by(@header_bytes + 12 * @record_bytes + @trailer_bytes, at => {
    record = (at - @header_bytes).floor_div(@record_bytes)
    u8(if 0 <= record < 12 and not records.has(record) { 0 } else { 1 + at + version })
  })
}

fn Model.described(self) -> Entry {
  file = Entry {
    ..entry,
    header_bytes: @header_bytes,
    record_bytes: @record_bytes,
    trailer_bytes: @trailer_bytes,
  }

  if @north is some(north) { file.tied_at(north * 100) } else { file }
}

const all_records = List.filled_by(12, record => Int(record))

// Takes the step in both the model and the program.
fn Model.follow(edit self, step: Step) {
  match step {
    :sync_to(area, refresh, is_from_desk) => {
      write_file("area", area.outline())
      (version, offered) = if is_from_desk {
        (@desk_version, @desk_records)
      } else {
        (@version, all_records)
      }

      command = "{if is_from_desk { from_desk } else { sync }} area {if refresh { "--refresh" } else { "" }}"
      if area.refusal(@north) is some((exit_code, words)) {
        expect is_refused(command, words, exit_code)
        return
      }

      if @unrecognized is not none {
        expect is_refused(command, "move or remove the file")
        return
      }

      if is_from_desk and @copied_version is some(copied) and version < copied {
        expect is_refused(command, "earlier version")
        return
      }

      if @copied_version is some(copied) and copied != version and not refresh {
        expect is_refused(command, "the source has changed")
        return
      }

      wanted = all_records.filter(record => area.has(record, @north))
      fetched = wanted.filter(record => @copied_version != version or not @records.has(record))
      lacking = fetched.count(record => not offered.has(record))
      if lacking > 0 {
        expect is_refused(command, "lacks {lacking} ")
        return
      }

      expect output_of(command).contains("fetched {fetched.size} ")
      (@copied_version, @copied_north, @records) = (version, @north, wanted)
    }
    :sync_desk(area) => if area.refusal(@north) is none {
      write_file("area", area.outline())
      _ = output_of("{to_desk} area --refresh")
      @desk_version = @version
      @desk_records = all_records.filter(record => area.has(record, @north))
    }
    :trim_to(area) => {
      write_file("area", area.outline())
      is_recognized = @copied_version is not none and @unrecognized is none
      if is_recognized and area.refusal(@copied_north) is some((exit_code, words)) {
        expect is_refused("{trim} area", words, exit_code)
        return
      }

      expect (run_command("{trim} area").exit_code == 0) == is_recognized
      @records.retain(record => area.has(record, @copied_north))
    }
    :tie(north) => {
      @north = north
      write_layout([@described()])
    }
    :rewrite_source => {
      @version += 1
      write_file("survey/a", @contents(@version, all_records))
    }
    :remove_copy => if @copied_version.take() is not none {
      remove_file("copies/a")
      @unrecognized = none
    }
    :spoil(mishap) => if @copied_version is not none {
      mishap.happen()
      @unrecognized = copy_and_map()
    }
  }
}

test "any series of commands agrees with a plain model" (
  lengths: [Length; 3],
  first_north: Line?,
  steps: Steps,
) with scenarios {
  with_survey(() => {
    var model = Model {
      header_bytes: lengths[0],
      record_bytes: lengths[1] + 1,
      trailer_bytes: lengths[2],
      north: first_north,
    }

    write_file("survey/a", model.contents(0, all_records))
    write_layout([model.described()])
    fill_desk()

    for step in steps {
      model.follow(step)
      expect (run_command(verify).exit_code == 0)
        == (model.copied_version == model.version and model.unrecognized is none)
      expect read_file_bytes("survey/a") == model.contents(model.version, all_records)
      expect read_file_bytes("desk/a") == model.contents(model.desk_version, model.desk_records)
      if model.unrecognized is some(untouched) {
        expect copy_and_map() == untouched
        continue
      }

      expect read_file_bytes("copies/a")
        == model.copied_version.map(version => model.contents(version, model.records))
      if model.copied_version is not none {
        expect claimed_records() == model.records
        expect saved_north() == model.copied_north.map(north => north * 100)
      }
    }
  })
}
