// Random series of commands agree with a plain model, which shares no code with the program.
import server/scenarios { read_file_bytes, remove_file, run_command, write_file }
import ./helpers/disk { Mishap, claimed_records, copy_and_map, saved_north }
import ./helpers/inputs { Entry, rectangle }
import ./helpers/scene {
  entry, fill_desk, from_desk, is_refused, output_of, sync, to_desk, trim, verify, with_survey,
  write_layout,
}

const all_records = List.filled_by(12, record => Int(record))

type Line = Int where 0 <= it <= 5
type Length = Int where 0 <= it <= 2

// A rectangle, by two opposite corners. Its crosslines are in tens. If it's a place, those are its
// eastings, and its inlines are northings, in hundreds.
data Area { inlines: [Line; 2], crosslines: [Line; 2], is_place: Bool }

type Step =
  | sync_to(Area, refresh: Bool, is_from_desk: Bool)
  | sync_desk(Area)
  | trim_to(Area)
  | tie(north: Line?)
  | rewrite_source
  | remove_copy
  | spoil(Mishap)

type Steps = List<Step> where it.size <= 12

fn Area.has(self, record: Int, north: Line?) -> Bool {
  first_row: Int = if @is_place { north else return false } else { 1 }
  (down, across) = (@inlines.sorted(), @crosslines.sorted())
  down[0] <= record / 4 + first_row <= down[1] and across[0] <= record % 4 + 1 <= across[1]
}

// The exit code and the words with which a command refuses this area, if it does.
fn Area.refusal(self, north: Line?) -> (Int, Text)? {
  if all_records.any(record => @has(record, north)) { return none }
  if @is_place and north is none { (1, "no ties") } else { (2, "miss every file") }
}

fn Area.outline(self) -> Text {
  if @is_place {
    ([west, east], [south, north]) = (@crosslines, @inlines)
    corners = [(west, south), (east, south), (east, north), (west, north)]
    points = corners.map(((x, y)) => "[{x * 10},{y * 100}]")
    return "\{\"places\":[\{\"area\":[{points.join(",")}]}]}"
  }

  rectangle(@inlines[0], @inlines[1], @crosslines[0] * 10, @crosslines[1] * 10)
}

// What the source and its copy should hold. A version's bytes all differ from every other's.
data Model {
  header_bytes: Int,
  record_bytes: Int,
  trailer_bytes: Int,
  version: Int = 0,
  copied_version: Int? = none,
  records: List<Int> = [],
  // The hollow copy on the desk, which starts with every record.
  desk_version: Int = 0,
  desk_records: List<Int> = all_records,
  // Where the ties in the layout, and those in the map, put the first row, in hundreds.
  north: Line? = none,
  copied_north: Line? = none,
  // The file under the copy's name and its map, for as long as that map doesn't recognize it.
  unrecognized: (Text?, Text?)? = none,
}

fn Model.contents(self, version: Int, records: [Int]) -> List<u8> {
  List.filled_by(@header_bytes + 12 * @record_bytes + @trailer_bytes, at => {
    record = (at - @header_bytes).floor_div(@record_bytes)
    u8(if 0 <= record < 12 and not records.has(record) { 0 } else { 1 + at + version })
  })
}

fn Model.described(self) -> Entry {
  file = Entry {
    ..entry,
    header_bytes: @header_bytes,
    record_bytes: @record_bytes,
    trailer_bytes: @trailer_bytes,
  }

  if @north is some(north) { file.tied_at(north * 100) } else { file }
}

// Takes the step in both the model and the program.
fn Model.follow(edit self, step: Step) {
  match step {
    :sync_to(area, refresh, is_from_desk) => {
      write_file("area", area.outline())
      (version, offered) = if is_from_desk {
        (@desk_version, @desk_records)
      } else {
        (@version, all_records)
      }

      command = "{if is_from_desk { from_desk } else { sync }} area {if refresh { "--refresh" } else { "" }}"
      if area.refusal(@north) is some((exit_code, words)) {
        expect is_refused(command, words, exit_code)
        return
      }

      if @unrecognized is not none {
        expect is_refused(command, "move or remove the file")
        return
      }

      if is_from_desk and @copied_version is some(copied) and version < copied {
        expect is_refused(command, "earlier version")
        return
      }

      if @copied_version is some(copied) and copied != version and not refresh {
        expect is_refused(command, "the source has changed")
        return
      }

      wanted = all_records.filter(record => area.has(record, @north))
      fetched = wanted.filter(record => @copied_version != version or not @records.has(record))
      lacking = fetched.count(record => not offered.has(record))
      if lacking > 0 {
        expect is_refused(command, "lacks {lacking} ")
        return
      }

      expect output_of(command).contains("fetched {fetched.size} ")
      (@copied_version, @copied_north, @records) = (version, @north, wanted)
    }
    :sync_desk(area) => if area.refusal(@north) is none {
      write_file("area", area.outline())
      _ = output_of("{to_desk} area --refresh")
      @desk_version = @version
      @desk_records = all_records.filter(record => area.has(record, @north))
    }
    :trim_to(area) => {
      write_file("area", area.outline())
      is_recognized = @copied_version is not none and @unrecognized is none
      if is_recognized and area.refusal(@copied_north) is some((exit_code, words)) {
        expect is_refused("{trim} area", words, exit_code)
        return
      }

      expect (run_command("{trim} area").exit_code == 0) == is_recognized
      @records.retain(record => area.has(record, @copied_north))
    }
    :tie(north) => {
      @north = north
      write_layout([@described()])
    }
    :rewrite_source => {
      @version += 1
      write_file("survey/a", @contents(@version, all_records))
    }
    :remove_copy => if @copied_version.take() is not none {
      remove_file("copies/a")
      @unrecognized = none
    }
    :spoil(mishap) => if @copied_version is not none {
      mishap.happen()
      @unrecognized = copy_and_map()
    }
  }
}

test "any series of commands agrees with a plain model" (
  lengths: [Length; 3],
  first_north: Line?,
  steps: Steps,
) with scenarios {
  with_survey(() => {
    var model = Model {
      header_bytes: lengths[0],
      record_bytes: lengths[1] + 1,
      trailer_bytes: lengths[2],
      north: first_north,
    }

    write_file("survey/a", model.contents(0, all_records))
    write_layout([model.described()])
    fill_desk()

    for step in steps {
      model.follow(step)
      expect (run_command(verify).exit_code == 0)
        == (model.copied_version == model.version and model.unrecognized is none)
      expect read_file_bytes("survey/a") == model.contents(model.version, all_records)
      expect read_file_bytes("desk/a") == model.contents(model.desk_version, model.desk_records)
      if model.unrecognized is some(untouched) {
        expect copy_and_map() == untouched
        continue
      }

      expect read_file_bytes("copies/a")
        == model.copied_version.map(version => model.contents(version, model.records))
      if model.copied_version is not none {
        expect claimed_records() == model.records
        expect saved_north() == model.copied_north.map(north => north * 100)
      }
    }
  })
}
