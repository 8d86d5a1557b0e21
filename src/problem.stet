// The reasons for refusing to go on. Each refuses one file, except that `polygons_miss` and
// `places_miss` stop the whole command if they're found before it starts on the files.

pub type Problem =
  | wrong_size(expected: Int, found: Int)
  | source_is_hollow
  | source_has_holes
  | holes_unknown(cause: Text)
  | source_is_being_written
  | source_changed
  | source_outdated
  | source_in_use
  | source_unrecognized
  | source_has_other_layout
  | source_lacks(records: Int)
  | source_in_doubt
  | copy_is_source
  | copy_linked
  | layout_changed
  | no_ties
  | polygons_miss
  | places_miss
  | no_copy
  | not_a_copy
  | damaged_map
  | copy_altered
  | part_lost
  | part_in_doubt
  | differs(offset: Int)

const start_again = "sync with --refresh to start the copy again"
const clear_the_way = "move or remove the file and sync again"

pub fn Problem.message(self) -> Text {
  match self {
    :wrong_size(expected, found) => "the layout describes {expected.with_commas()} bytes, but the source has {found.with_commas()}"
    :source_is_hollow => "the source has a coverage map, so it's a hollow copy itself"
    :source_has_holes => "the source has holes, so it may be a hollow copy, and may have lost its map; if it's really the survey, add --allow-holes"
    :holes_unknown(cause) => "can't look for holes in the source: {cause}"
    :source_is_being_written => "another program has the source open for writing"
    :source_changed => "the source has changed; {start_again}"
    :source_outdated => "the source is a hollow copy of an earlier version of the survey than this copy has; sync from the survey, or bring the source up to date"
    :source_in_use => "the source is a hollow copy that changed while it was read; sync again"
    :source_unrecognized =>
      "the source is a hollow copy itself, but its coverage map is damaged or doesn't describe it"
    :source_has_other_layout => "the source is a hollow copy that was made with another layout"
    :source_lacks(records) => "the source is a hollow copy that lacks {records.with_commas()} of the records to fetch; grow it, or sync from the survey"
    :source_in_doubt => "the source is an interrupted copy, and may have lost a part that's needed; finish its sync first"
    :copy_is_source =>
      "the copy and its source are one file, as with a hard link; sync into another folder"
    :copy_linked =>
      "the copy has a second hard link, which would change with it; remove one of them first"
    :layout_changed => "the copy was made with another layout; {start_again}"
    :no_ties => "the outline has places, but this file has no ties; add them to the layout and sync"
    :polygons_miss => "the polygons miss every file; check that inline comes before crossline"
    :places_miss => "the places miss every file; check their zone, and that east comes before north"
    :no_copy => "the copy is missing"
    :not_a_copy => "a file of that name has no coverage map, so it isn't a hollow copy"
    :damaged_map => "the coverage map can't be understood; {clear_the_way}"
    :copy_altered => "the copy isn't the file that its coverage map describes; {clear_the_way}"
    :part_lost => "the copy has lost a header, a trailer or a record that its coverage map claims; {clear_the_way}"
    :part_in_doubt => "the copy was interrupted, and this hollow source can't show that it has lost nothing; sync from the survey"
    :differs(offset) =>
      "the copy differs from the source at byte {offset}; remove it and sync again"
  }
}
