// Decides whether a sync reads each file of its source folder as a full file or as a hollow copy.
import io
import ./coverage
import ./layout { Layout, SurveyFile }
import ./source { Source }

// What the source folder was found to be as the sync began, going by the files in its layout.
pub type Kind =
  | only_full    // none of them has a map
  | some_hollow  // one has a map, so the folder has to be locked before it's read
  | own_copies   // one has a map, but this is the folder of copies itself

pub fn kind_of(survey: io.Folder, copies: io.Folder, files: [SurveyFile]) -> Kind {
  if not files.any(file => seems_hollow(survey, file.layout)) { return :only_full }
  if source.identity_of(survey) == source.identity_of(copies) { :own_copies } else { :some_hollow }
}

pub fn open(survey: io.Folder, kind: Kind, described: Layout, allow_holes: Bool) -> Source {
  claim if succeeds { result.layout == described }

  is_hollow = match kind {
    // The folder may have changed while the sync waited for its lock, so this looks again.
    :some_hollow => seems_hollow(survey, described)
    // A hollow copy that has arrived since can't be read without the lock, and a copy can't be its
    // own source. `open_full` refuses both, as it does any file that has a map.
    :only_full | :own_copies => false
  }

  if is_hollow { return Source.open_hollow(survey, described) }
  Source.open_full(survey, described, allow_holes)
}

// If this can't tell, `open_full` looks again, and reports why.
fn seems_hollow(survey: io.Folder, described: Layout) -> Bool {
  coverage.exists(survey, described.name) catch _ { false }
}
