// Coverage maps. Each copy has one beside it, which lists the records that it really holds.
import io
import json { Json }
import system { FileTime }
import unix { FileInfo }
import ./layout { Layout, SurveyFile }
import ./problem { Problem }
import ./source { Source, Version }
import ./spans { SpanSet }
import ./ties { Ties }

// Ties a map to the file that it describes, so that it doesn't vouch for one that took its place.
pub type Stamp =
  | finished(modified: FileTime)
  // While a copy is being updated its time keeps moving, so only its identity can be checked.
  | updating(inode: Int, created: Int?)

pub data Coverage {
  layout: Layout,
  source: Version,
  stamp: Stamp,
  records: SpanSet,
  ties: Ties? = none,  // those of the last sync, for trim to use
}

pub Coverage is Json { is_saved = true }

pub fn Coverage.survey_file(self) -> SurveyFile { SurveyFile { layout: @layout, ties: @ties } }

// Whether records from this source can join the ones that the copy has.
pub fn Coverage.is_copy_of(self, from: Source) -> Bool {
  @source == from.version and @layout == from.layout
}

// Whether the source is a hollow copy of an earlier version than this one's. A full file is the
// survey as it is now, whatever its age.
pub fn Coverage.outdates(self, from: Source) -> Bool {
  from.map is not none and from.version.changed < @source.changed
}

pub fn finished_stamp(file: io.File) -> Stamp { :finished(file.stat().modified) }

// A removed file's inode is soon reused, so this adds the time of creation, if the disk keeps it.
pub fn updating_stamp(file: io.File) -> Stamp {
  created = match FileInfo.id_of(file.handle) {
    :ok(identity) => identity.created
    :unsupported => none
    :failed(reason) => fail file.error(reason)
  }

  :updating(file.stat().inode, created)
}

pub fn Coverage.describes(self, file: io.File) -> Bool {
  stamp = if @stamp is :finished(_) { finished_stamp(file) } else { updating_stamp(file) }
  stamp == @stamp and file.size() == @layout.file_size()
}

// Whether the file under the copy's name was opened, and found to be the one that this describes.
pub spec fn Coverage.has_recognized_copy(self, folder: io.Folder) -> Bool {
  any io.Folder.open(parent, name) returned opened {
    parent.name == folder.name
      and name == @layout.name
      and any Coverage.describes(map, file) returned true {
        map == self and identical(file, opened)
      }
  }
}

// Opens the file under the copy's name, which has to be still the one that this describes.
pub fn Coverage.open_copy(self, folder: io.Folder) -> io.File {
  file = folder.open(@layout.name)
  if not @describes(file) { fail Problem.copy_altered }
  file
}

fn map_name(name: Str) -> Text { name + layout.map_suffix }

// Whether there's a map beside the file with this name, whatever that map says.
pub fn exists(folder: io.Folder, name: Str) -> Bool { folder.exists(map_name(name)) }

// Whether the map of the file with this name was looked for, and wasn't there.
pub spec fn was_found_missing(folder: io.Folder, name: Str) -> Bool {
  any io.Folder.exists(searched, sought) returned false {
    searched.name == folder.name and sought == name + layout.map_suffix
  }
}

// Returns what the copy with this name holds, or none if there's no such file. It fails if there's
// a file that no map vouches for.
pub fn load(folder: io.Folder, name: Str) -> Coverage? {
  // It returns the map that it read, and only if that lists no record past the end of the file.
  claim if succeeds and result is some(map) {
    last json.decode_saved<Coverage> returned decoded and decoded == map and map.layout.name == name
  }

  claim if succeeds and result is some(map) {
    last io.File.size returned size and size == map.layout.file_size() and every n: Int {
      if map.records.has(n) {
        map.layout.header_bytes + (n + 1) * map.layout.record_bytes <= size
      }
    }
  }

  // It succeeds only if there's no file, or the map recognizes the file that's there.
  claim if succeeds and result is none { io.Folder.open failed io.Error { reason: :missing, .. } }
  claim if succeeds and result is some(map) { map.has_recognized_copy(folder) }

  file = folder.open(name) catch e {
    if e.reason is :missing { return none }
    if e.reason is :link | :is_folder | :not_file and exists(folder, name) {
      fail Problem.copy_altered
    }

    fail e
  }

  text = folder.read(map_name(name)) catch io.Error { reason: :missing, .. } {
    fail Problem.not_a_copy
  }

  map = json.decode_saved<Coverage>(text) catch _ { fail Problem.damaged_map }
  if map.layout.name != name
      or map.records.spans.any(span => span.end > map.layout.record_count()) {
    fail Problem.damaged_map
  }

  if not map.describes(file) { fail Problem.copy_altered }
  map
}

// Whether the latest load was of this copy, and didn't refuse it.
pub spec fn was_loaded(folder: io.Folder, name: Str) -> Bool {
  last load(searched, sought) returned _ and searched.name == folder.name and sought == name
}

// Like `load`, for a copy that has to be there.
pub fn load_existing(folder: io.Folder, name: Str) -> Coverage {
  load(folder, name) else fail Problem.no_copy
}

// Returns the name of each copy that has a map in the folder.
pub fn list(folder: io.Folder) -> List<Text> {
  var names = List<Text>()
  for entry in folder.list_names() {
    if entry.strip_suffix(layout.map_suffix) is some(name) { names.push(name) }
  }

  names
}

// Describes the copies that their maps recognize. It's left to the caller to report the others.
pub fn list_recognized(folder: io.Folder) -> List<SurveyFile> {
  claim if succeeds {
    every file in result { was_recognized(file) }
  }

  var files = List<SurveyFile>()
  for name in list(folder) {
    invariant every file in files { was_recognized(file) }

    map = load_existing(folder, name) catch _ { continue }
    files.push(map.survey_file())
  }

  files
}

spec fn was_recognized(file: SurveyFile) -> Bool {
  any load returned some(map) { map.survey_file() == file }
}

// Replaces the map in one step, which has reached the disk when this returns.
pub fn save(folder: io.Folder, map: Coverage) {
  claim never uses files except [io.Folder.save]
  claim if succeeds { io.Folder.save returned _ }
  claim before io.Folder.save(parent, name, _, _, durable) {
    parent.name == folder.name and name == map.layout.name + layout.map_suffix and durable
  }

  folder.save(map_name(map.layout.name), json.encode(map) + "\n")
}

pub fn remove(folder: io.Folder, name: Str) { folder.remove(map_name(name)) }
