// Finds a copy's other hard links, as `cp -al` makes. Each has a map of its own, which would go on
// claiming the records that are freed here.
import file_details
import io
import unix { Metadata }
import ./layout
import ./problem { Problem }

// Fails if the copy has a second link. Its own draft doesn't count, since on a disk such as NFS a
// rename that's killed leaves both names.
pub fn check(folder: io.Folder, name: Str) {
  claim if succeeds { are_ruled_out(folder, name) }

  found = file_details.metadata_in(folder, name) else fail Problem.no_copy
  if found.links <= 1 { return }

  draft = file_details.metadata_in(folder, name + layout.draft_suffix) else fail Problem.copy_linked
  if found.links > 2 or not draft.is_same_file(found) { fail Problem.copy_linked }
}

// Whether the copy was seen to have no other name, apart from its draft's.
pub spec fn are_ruled_out(folder: io.Folder, name: Str) -> Bool {
  any file_details.metadata_in(parent, asked) returned some(found) {
    parent.name == folder.name
      and asked == name
      and (found.links <= 1 or (found.links == 2 and was_seen_as_draft(folder, name, found)))
  }
}

spec fn was_seen_as_draft(folder: io.Folder, name: Str, found: Metadata) -> Bool {
  any file_details.metadata_in(parent, asked) returned some(draft) {
    parent.name == folder.name and asked == name + layout.draft_suffix and draft.is_same_file(found)
  }
}
