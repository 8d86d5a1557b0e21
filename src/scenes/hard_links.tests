// No copy is changed through a second hard link.
import file_details
import io
import server/scenarios { read_file, write_file }
import ./helpers/disk { copy_and_map, interrupt_a_trim, is_true_to, on_machine }
import ./helpers/scene {
  at_each_moment, is_refused, original, output_of, revised, to_desk, with_survey,
}

// Does `cp -al desk copies`.
fn link_to_desk() {
  on_machine(() => {
    io.make_folders("copies")
    for name in ["a", "a.coverage.json"] {
      file_details.make_hard_link("desk/{name}", "copies/{name}")
    }
  })
}

// This is needed since `read_file` and `remove_file` know a linked file by only one of its names.
fn unlink_folder(folder: Path) { on_machine(() => io.remove_tree(folder)) }

// Leaves the west on the desk, finished or not, and returns each command that could change it.
fn each_change_of_desk() -> Text {
  _ = output_of("{to_desk} west")
  if each(false, true) { interrupt_a_trim("desk") }
  each("trim --copies desk --outline", copy to_desk)
}

test "a copy with a second hard link is left alone, until that link is gone" with scenarios {
  with_survey(() => {
    change = each_change_of_desk()
    is_refresh = change == to_desk and each(false, true)
    if is_refresh { write_file("survey/a", revised) }
    command = "{change} {each("east", "west")} {if is_refresh { "--refresh" } else { "" }}"

    untouched = (read_file("desk/a"), read_file("desk/a.coverage.json"))
    link_to_desk()
    expect is_refused(command, "hard link")
    expect (read_file("desk/a"), read_file("desk/a.coverage.json")) == untouched

    unlink_folder("copies")
    _ = output_of(command)
  })
}

test "a folder that's linked at any moment of a change keeps all that its map claims"
    with scenarios {
  with_survey(() => {
    (_, some(_)) = at_each_moment("{each_change_of_desk()} east", () => link_to_desk()) else return
    unlink_folder("desk")
    expect copy_and_map() is (some(_), some(_)) and is_true_to(original)
  })
}
