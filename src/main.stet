// hollow: sparse working copies of seismic surveys. README.md describes the commands.
import cli
import glue
import grants
import io
import json
import printf
import system
import ./commands
import ./coverage { Coverage }
import ./holes { HolePuncher }
import ./hollow { Update }
import ./layout { SurveyFile }
import ./outline { Outline }
import ./problem { Problem }
import ./report
import ./source { Source }
import ./source_folder
import ./spans { SpanSet }
import ./sparse { HoleFinder }

// Each command does as its command line says. It asks for the records that the outline selects, and
// uses a source with no map only if its disk reported no hole in it, or the user allowed holes.
claim before commands.sync(from, _, _, wanted, refresh, tied) {
  any cli.read<Command> returned :sync(options) {
    is_outlined(options.outline, SurveyFile { layout: from.layout, ties: tied }, wanted)
      and refresh == options.refresh
      and (from.map is not none or from.has_no_holes() or options.allow_holes)
  }
}

claim before commands.trim(held, _, _, wanted) {
  any cli.read<Command> returned :trim(options) {
    is_outlined(options.outline, held.survey_file(), wanted)
      and last coverage.load returned loaded
      and loaded == held
  }
}

claim before commands.verify(_, _, from) {
  from.has_no_holes() or any cli.read<Command> returned :verify(options) { options.allow_holes }
}

spec fn is_outlined(given: cli.File, file: SurveyFile, wanted: SpanSet) -> Bool {
  any outline.parse(text) returned area {
    was_read(given, text) and every n: Int { wanted.has(n) == area.selects(file, n) }
  }
}

spec fn was_read(given: cli.File, text: [u8]) -> Bool {
  any io.read(path, _) returned contents { path == given.path() and contents == text }
}

// Neither polygons nor places change any copy unless they hit some file, and a place changes no
// copy that lacks ties.
claim before commands.sync(_, _, _, _, _, tied) {
  every outline.parse returned area {
    (area.polygons.is_empty() or polygons_hit_layout(area))
      and (area.places.is_empty() or (tied is not none and places_hit_layout(area)))
  }
}

claim before commands.trim(held, _, _, _) {
  every outline.parse returned area {
    (area.polygons.is_empty() or polygons_hit_copy(area))
      and (area.places.is_empty() or (held.ties is not none and places_hit_copy(area)))
  }
}

spec fn polygons_hit_layout(area: Outline) -> Bool {
  any layout.parse returned files {
    any file in files { area.polygons_hit(file) }
  }
}

spec fn places_hit_layout(area: Outline) -> Bool {
  any layout.parse returned files {
    any file in files { area.places_hit(file) }
  }
}

spec fn polygons_hit_copy(area: Outline) -> Bool {
  any coverage.load returned some(map) { area.polygons_hit(map.survey_file()) }
}

spec fn places_hit_copy(area: Outline) -> Bool {
  any coverage.load returned some(map) { area.places_hit(map.survey_file()) }
}

// A map is read only after its folder was locked, and changed only after it was locked for writing.
claim before coverage.load(folder, _) {
  any io.Folder.lock(locked) returned _ { locked.name == folder.name }
}

claim before coverage.save(folder, _) {
  any io.Folder.lock(locked, _, shared) returned _ { locked.name == folder.name and not shared }
}

// These are the only ways to change a file, so no command can go round their claims.
claim never uses files except [
  files.read,
  HoleFinder,  // It only reads, but the compiler can't see into its C.
  io.Folder.open_or_create,
  io.Folder.open_to_edit,
  io.Folder.lock,
  hollow.create,
  Update.begin,
  Update.grow,
  Update.finish,
  Update.leave_unfinished,
]

// Holes are punched only by the functions whose claims say which bytes are freed, and only through
// the one that names the open file's own path.
claim never uses HolePuncher except [hollow.create, Update.begin, Update.grow]
claim never uses HolePuncher except [holes.punch]

// Only sync makes a copy, and its claims say when that may take the place of a file.
claim never uses hollow.create except [commands.sync]

// Only these two mark a copy as finished, and their claims say when an interrupted one may be.
claim never uses Update.finish except [commands.sync, commands.trim]

// Keeps sparse copies that hold one area of a survey.
type Command =
  | sync(Sync)      // make the copies hold just the outlined area
  | trim(Trim)      // free what's outside an outline, without the source
  | status(Status)  // show what each copy really holds
  | verify(Verify)  // compare what the maps claim with the source

data Sync {
  source: cli.File,   // the folder of the full files, or of hollow copies of them
  copies: cli.File,   // the folder of the hollow copies
  layout: cli.File,   // which files to copy, and how they're laid out
  outline: cli.File,  // the area to hold
  refresh: Bool,      // start a copy again if its source or its layout has changed
  allow_holes: Bool,  // accept a full file that has holes
}

data Trim {
  copies: cli.File,   // the folder of the hollow copies
  outline: cli.File,  // the area to keep
}

data Status {
  copies: cli.File,  // the folder of the hollow copies
  lines: Bool,       // list the stretches that are present
}

data Verify {
  source: cli.File,   // the folder of the full files
  copies: cli.File,   // the folder of the hollow copies
  allow_holes: Bool,  // accept a full file that has holes
}

Command is cli.Cli
Trim is cli.Cli { copies as "--copies DIR", outline as "--outline FILE" }
Status is cli.Cli { copies as "--copies DIR" }
Verify is cli.Cli { source as "--source DIR", copies as "--copies DIR" }

Sync is cli.Cli {
  source as "--source DIR"
  copies as "--copies DIR"
  layout as "--layout FILE"
  outline as "--outline FILE"
}

// A layout or an outline that can't be understood.
data BadInput { path: Text, cause: json.Error }

data NoCopies { folder: Text }

fn read_input<T: Owned>(path: Path, parse: fn([u8]) -> T fails json.Error) -> T {
  text = io.read(path)
  parse(text) catch cause { fail BadInput { path: path.display(), cause } }
}

fn complain(exit_code: u8, message: Str) -> u8 {
  io.report(exit_code, "hollow: {system.unquoted_line(message)}")
}

fn lock(copies: io.Folder, shared: Bool) -> io.Lock {
  copies.lock(wait: 1s, shared: shared) catch io.Error { reason: :busy, .. } {
    Log.line("hollow: waiting for another run to finish with these copies")
    copies.lock(shared: shared)
  }
}

// Every run takes two locks in the same order, so syncs in opposite directions can't deadlock.
fn lock_both(survey: io.Folder, copies: io.Folder) -> List<io.Lock> {
  if source.identity_of(survey) < source.identity_of(copies) {
    [lock(survey, shared: true), lock(copies, shared: false)]
  } else {
    [lock(copies, shared: false), lock(survey, shared: true)]
  }
}

// Prints what `work` says about one file, or why it failed, and returns the exit code for that
// file.
fn handle_file(name: Str, work: fn() -> Text fails Problem | io.Error | glue.LibraryError) -> u8 {
  summary = work() catch e {
    reason = match e {
      Problem(problem) => problem.message()
      io.Error(cause) => "{cause}"
      glue.LibraryError(cause) => "can't make holes in the copy: {cause.message}"
    }

    return complain(1, "{name}: {reason}")
  }

  Console.print("{printf.replace_control_chars(name)}: {summary}")
  0
}

// Does `work` on each copy in the folder, and returns the exit code.
fn handle_copies(
  copies: io.Folder,
  work: fn(Coverage) -> Text fails Problem | io.Error | glue.LibraryError,
) -> u8 {
  names = coverage.list(copies)
  if names.is_empty() { fail NoCopies { folder: copies.name } }

  var exit_code: u8 = 0
  for name in names {
    exit_code |= handle_file(name, () => work(coverage.load_existing(copies, name)))
  }

  exit_code
}

fn run_sync(options: Sync) -> u8 {
  // It returns 0 only if it has synced every file in the layout.
  claim if succeeds and result == 0 {
    any layout.parse(text) returned files {
      was_read(options.layout, text) and every file in files { was_synced(file) }
    }
  }

  files = read_input(options.layout.path(), layout.parse)
  area = read_input(options.outline.path(), outline.parse)
  area.check_hits(files)

  survey = io.Folder.open_to_read(options.source.path())
  copies = io.Folder.open_or_create(options.copies.path())
  grant = grants.writable(options.copies.path())

  kind = source_folder.kind_of(survey, copies, files)
  _locks = match kind {
    :some_hollow => lock_both(survey, copies)
    :only_full | :own_copies => [lock(copies, shared: false)]
  }

  var exit_code: u8 = 0
  for at, file in files {
    invariant exit_code != 0 or every earlier in files[..at] { was_synced(earlier) }

    code = handle_file(file.layout.name, () => {
      wanted = area.select(file)
      from = source_folder.open(survey, kind, file.layout, options.allow_holes)
      report.change(commands.sync(from, copies, grant, wanted, options.refresh, file.ties))
    })

    // Without this step, the invariant takes a long search.
    prove code != 0 or was_synced(file)
    exit_code |= code
  }

  exit_code
}

spec fn was_synced(file: SurveyFile) -> Bool {
  any commands.sync returned change { change.map.survey_file() == file }
}

fn run_trim(options: Trim) -> u8 {
  area = read_input(options.outline.path(), outline.parse)
  copies = io.Folder.open_to_edit(options.copies.path())
  grant = grants.writable(options.copies.path())
  _lock = lock(copies, shared: false)
  files = coverage.list_recognized(copies)
  area.check_hits(files)

  handle_copies(copies, map => {
    // A copy wasn't counted above if its map couldn't be read just then.
    file = map.survey_file()
    if not files.has(file) { area.check_hits(files + [file]) }
    report.change(commands.trim(map, copies, grant, area.select(file)))
  })
}

fn run_status(options: Status) -> u8 {
  copies = io.Folder.open_to_read(options.copies.path())
  _lock = lock(copies, shared: true)
  handle_copies(
    copies,
    map => report.status(map) + if options.lines { report.stretches(map) } else { "" },
  )
}

fn run_verify(options: Verify) -> u8 {
  survey = io.Folder.open_to_read(options.source.path())
  copies = io.Folder.open_to_read(options.copies.path())
  _lock = lock(copies, shared: true)
  handle_copies(copies, map => {
    // It says that a copy matches only if it compared that copy.
    claim if succeeds {
      any commands.verify(held, folder, _) returned _ { held == map and folder.name == copies.name }
    }

    commands.verify(map, copies, Source.open_full(survey, map.layout, options.allow_holes))
    "{report.status(map)}; matches the source"
  })
}

fn run(command: Command) -> u8 {
  match command {
    :sync(options) => run_sync(options)
    :trim(options) => run_trim(options)
    :status(options) => run_status(options)
    :verify(options) => run_verify(options)
  }
}

fn main() -> u8 {
  command = cli.read<Command>("hollow") catch e { return cli.report(e) }
  run(command) catch e {
    match e {
      BadInput(bad) => complain(2, "{bad.path}: {bad.cause}")
      NoCopies(empty) => complain(2, "{empty.folder} has no hollow copies")
      Problem(problem) => complain(2, problem.message())
      io.Error(cause) => complain(2, "{cause}")
    }
  }
}
