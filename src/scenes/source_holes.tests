// No hole in a source is passed off as a record, unless that's allowed.
import server/scenarios { write_file }
import ./helpers/disk { copy_and_map }
import ./helpers/scene { is_refused, original, output_of, revised, sync_between, with_survey }

test "--allow-holes lifts the refusal of a source with holes, and no other" with scenarios {
  with_survey(() => {
    write_file("sparse/a", original)
    from_sparse = "{sync_between("sparse", "copies")} west"
    expect is_refused("{from_sparse} --refresh", "has holes") and copy_and_map() == (none, none)
    _ = output_of("{from_sparse} --allow-holes")

    command = each(from_sparse, "verify --source sparse --copies copies")
    expect is_refused(command, "has holes")
    _ = output_of("{command} --allow-holes")

    (path, contents, reason) = each(
      ("sparse/a", revised, "the source has changed"),
      ("sparse/a", "short", "the layout describes 28 bytes"),
      ("sparse/a.coverage.json", "", "hollow copy itself"),
    )

    write_file(path, contents)
    expect is_refused("{command} --allow-holes", reason)
  })
}

test "a source that has its map may have holes, and no flag makes records of them" with scenarios {
  with_survey(() => {
    _ = output_of("{sync_between("survey", "sparse")} west")
    _ = output_of("{sync_between("sparse", "copies")} west")
    expect is_refused("{sync_between("sparse", "copies")} east --allow-holes", "lacks 5")
  })
}
