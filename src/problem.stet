// The reasons for refusing to go on with a file.

pub type Problem =
  | wrong_size(expected: Int, found: Int)
  | source_is_hollow
  | source_is_being_written
  | source_changed

pub fn Problem.message(self) -> Text {
  match self {
    :wrong_size(expected, found) =>
      "the layout describes {expected.with_commas()} bytes, but the source has {found.with_commas()}"
    :source_is_hollow => "the source has a coverage map, so it's a hollow copy itself"
    :source_is_being_written => "another program has the source open for writing"
    :source_changed => "the source has changed; sync with --refresh to start the copy again"
  }
}
