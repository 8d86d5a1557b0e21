// Reads a survey file, or a hollow copy of one. All the bytes that a Source gives come from one
// version of the survey file.
import file_details
import io
import system { FileTime }
import tasks
import ./coverage { Coverage }
import ./layout { Layout }
import ./problem { Problem }
import ./spans { Span }
import ./sparse

// How much of a long stretch to read at a time.
pub const piece_bytes = 1 << 20

// `changed` is the ctime, which moves even if a writer puts `modified` back. The device is left
// out, since a network disk gets a new number each time that it's mounted.
pub data Version { size: Int, inode: Int, modified: FileTime, changed: FileTime }

fn version_of(file: io.File) -> Version {
  claim if succeeds {
    any file_details.metadata_of<io.File>(asked) returned found {
      asked.name == file.name
        and (result.size, result.inode, result.modified, result.changed)
          == (found.size, found.inode, found.modified, found.changed)
    }
  }

  found = file_details.metadata_of(file)
  Version { size: found.size, inode: found.inode, modified: found.modified, changed: found.changed }
}

// Tells an open file or folder from all the others on this machine.
pub fn identity_of(opened: any file_details.Opened) -> (Int, Int) {
  found = file_details.metadata_of(opened)
  (found.inode, found.device)
}

pub type Source {
  pub readonly folder: read io.Folder,
  file: io.File,
  pub readonly layout: Layout,
  pub readonly version: Version,  // the survey file's, even if `file` is a hollow copy of it
  own_version: Version,           // that of `file`, which mustn't change while it's read
  pub readonly map: Coverage?,    // none for a full file
}
  // A hollow copy stands for the version and the layout that it was made from, whatever it holds.
  claim if @map is some(map) { map.source == @version and map.layout == @layout }

pub spec fn Source.has(self, record: Int) -> Bool {
  if @map is some(map) { map.records.has(record) } else { true }
}

// Whether none of these bytes is part of a record that the file lacks.
pub spec fn Source.has_bytes(self, start: Int, end: Int) -> Bool {
  every offset in start..end {
    if @map is some(map) { not @layout.is_unused(map.records, offset) }
  }
}

pub spec fn Source.has_no_holes(self) -> Bool { sparse.is_ruled_out(@file) }

// Opens a full file, and refuses one that has a map.
pub fn Source.open_full(
  folder: io.Folder,
  take described: Layout,
  allow_holes: Bool = false,
) -> Source {
  // The source is the file that the layout names, and it has the size that the layout describes.
  claim if succeeds {
    result.layout == old described and result.version.size == result.layout.file_size()
  }

  claim if succeeds { result.map is none and result.own_version == result.version }
  claim if succeeds { allow_holes or result.has_no_holes() }
  claim before io.Folder.open(opened, name) {
    opened.name == folder.name and name == (old described).name
  }

  // The file has no map. A copy gets its map before its name, so only a look that comes after the
  // open can show that.
  claim if succeeds {
    after io.Folder.open returned _ { coverage.was_found_missing(folder, (old described).name) }
  }

  file = folder.open(described.name)

  // A hollow copy's holes would be taken for records.
  if coverage.exists(folder, described.name) { fail Problem.source_is_hollow }

  version = version_of(file)

  // A write that's already under way, or goes through a mapping, may not move the file's times.
  if folder.is_open_for_writing(described.name) == true { fail Problem.source_is_being_written }
  if version.size != described.file_size() {
    fail Problem.wrong_size(described.file_size(), version.size)
  }

  if not allow_holes { sparse.check(file) }
  Source { folder, file, layout: described, version, own_version: version, map: none }
}

// Opens a hollow copy, to stand in for the survey file that it was made from. The caller holds the
// lock on its folder.
pub fn Source.open_hollow(folder: io.Folder, take described: Layout) -> Source {
  // Its map is the one beside the file that the layout names, and recognizes the file that's read.
  claim if succeeds {
    result.layout == old described
      and result.folder.name == folder.name
      and coverage.was_loaded(folder, result.layout.name)
      and last coverage.load returned some(loaded)
      and result.map == loaded
      and any Coverage.describes(map, file) returned true {
        map == loaded and identical(file, result.file)
      }
  }

  claim before coverage.load(_, _) { version_of returned _ }

  file = folder.open(described.name)

  // This comes first, so that any change that the map doesn't know of will show in it.
  own_version = version_of(file)
  if folder.is_open_for_writing(described.name) == true { fail Problem.source_is_being_written }

  map = load_map(folder, described.name)
  if not map.describes(file) { fail Problem.source_unrecognized }
  if map.layout != described { fail Problem.source_has_other_layout }
  Source { folder, file, layout: described, version: map.source, own_version, map }
}

// The advice for a copy that its map doesn't recognize would have the user remove the wrong file.
fn load_map(folder: io.Folder, name: Str) -> Coverage {
  coverage.load_existing(folder, name) catch Problem(_) { fail Problem.source_unrecognized }
}

// A hollow copy that was grown or trimmed is still of the same survey, so it needs no --refresh.
fn Source.change_problem(self) -> Problem {
  if @map is none { :source_changed } else { :source_in_use }
}

// Whether the two are one file, as hard links are.
pub fn Source.is_same_file(self, other: io.File) -> Bool {
  identity_of(@file) == identity_of(other)
}

// Whether zeros at these bytes are sure to be the survey's own. A hollow copy's may be holes, and
// an interrupted one's may be parts that it has lost.
pub fn Source.vouches_for(self, bytes: Span) -> Bool {
  claim if result { @is_sure_of(bytes.start, bytes.end) }

  map = @map else return true
  bytes.size() <= 0
    or (map.stamp is :finished(_) and map.records.includes(@layout.records_at(bytes)))
}

pub spec fn Source.is_sure_of(self, start: Int, end: Int) -> Bool {
  @has_bytes(start, end) and if @map is some(map) { map.stamp is :finished(_) or end <= start }
}

// Two writes in one tick of a disk's clock get the same time. So call this before the first read of
// a new version, and any write that comes after it will show.
pub fn Source.wait_for_next_tick(self) {
  has_whole_seconds = @own_version.changed.subsecond_nanos == 0
  if tasks.sleep(if has_whole_seconds { 2s } else { 20ms }) is not :woke {
    fail @file.error(:canceled)
  }
}

// Whether every read of the file has agreed with these contents.
pub spec fn Source.holds(self, contents: [u8]) -> Bool { io.holds(@file.name, contents) }

pub fn Source.read(self, span: Span) -> List<u8> {
  // A hollow copy's holes are never taken for the survey's bytes.
  proved require @has_bytes(span.start, span.end)
  claim if succeeds {
    result.size == span.size()
      and any io.File.read_exact(_, at, _) returned bytes { at == span.start and bytes == result }
  }

  claim every contents: List<u8> {
    if succeeds and @holds(contents) {
      every i, byte in result { contents.get(span.start + i) == byte }
    }
  }

  // The version is checked after the read, when no change can reach the bytes any more.
  claim before version_of(file) { identical(file, @file) and io.File.read_exact returned _ }
  claim if succeeds { last version_of returned found and found == @own_version }

  bytes = @file.read_exact(span.start, span.size()) else fail @change_problem()
  if version_of(@file) != @own_version { fail @change_problem() }
  bytes
}

// Checks the version by opening the file again, which makes NFS ask the server and not its cache.
pub fn Source.confirm_version(self) {
  claim if succeeds { last version_of returned found and found == @own_version }

  claim if succeeds and @map is not none { last coverage.load returned found and found == @map }
  claim before version_of(file) {
    any io.Folder.open(folder, name) returned opened {
      folder.name == @folder.name and name == @layout.name and identical(opened, file)
    }
  }

  if version_of(@folder.open(@layout.name)) != @own_version { fail @change_problem() }

  // The lock may not keep out a trim on another machine. That saves the map before it frees a
  // record, so it shows there even if the file's times haven't moved yet.
  if @map is some(map) and load_map(@folder, @layout.name) != map { fail Problem.source_in_use }
}

// The mode for a copy, which is open to no more people than its source, but which its owner can
// edit. It won't have the source's group or ACL, so the rest get only the rights that everyone has.
pub fn Source.mode_for_copy(self) -> Int {
  mode = file_details.metadata_of(@file).mode
  everyone = if may_have_acl(@file) { 0 } else { (mode >> 3) & mode & 0o6 }
  0o600 | (everyone << 3) | everyone
}

fn may_have_acl(file: io.File) -> Bool {
  names = file_details.attributes(file) catch e { return e.reason is not :unsupported }
  names.any(name => name.starts_with("system.") and name.contains("acl"))
}
