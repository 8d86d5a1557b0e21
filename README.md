# hollow

Makes sparse working copies of seismic surveys on Linux. A copy is as long as its source, but holds
only the headers and the records in your outline, each at its original offset. The rest is holes,
which take no space. Change the outline, and it fetches what's new and frees what's unwanted.

`stet release -o out/hollow` builds it, with a C compiler. Keep the out/ folder together.

## Using it
This makes a stand-in survey, describes it, and copies a triangle:

```sh
mkdir survey
head -c $((3600 + 100 * 200 * 1240)) /dev/urandom > survey/amplitude.sgy
cat > layout.json <<END
{"files": [{
  "name": "amplitude.sgy", "header_bytes": 3600, "record_bytes": 1240,
  "inlines": {"first": 1000, "last": 1099},
  "crosslines": {"first": 2, "last": 400, "step": 2}
}]}
END
echo '{"polygons": [[[1010, 50], [1010, 150], [1060, 100]]]}' > area.json
hollow sync --source survey --copies laptop --layout layout.json --outline area.json
```

Edit the outline and run `sync` again to grow, shrink or move the area. If a run is interrupted,
run it again, and it carries on. There are three more commands:

```sh
echo '{"polygons": [[[1020, 90], [1020, 110], [1022, 100]]]}' > well.json
hollow trim --copies laptop --outline well.json  # only frees, so it needs no source
hollow status --copies laptop --lines            # shows what's really present
hollow verify --source survey --copies laptop    # compares that with the source
```

If a source has changed, `sync` leaves its copy alone and says so. Add `--refresh` to replace the
copy with one of the new version. The exit code is 1 if any file was refused or failed, and 2 if
the command couldn't start.

**A layout** lists files in the source folder. Each is a header, then a record for every node of
the grid, then an optional trailer (`trailer_bytes`). For SEG-Y, a record is a trace with its
240-byte header, or a whole gather of them. Line numbers may rise or fall. Add
`"sorted_by": "crossline"` if a crossline's records are stored together, and not an inline's.

**An outline** is any number of polygons, whose corners are `[inline, crossline]`. It selects the
nodes inside any of them, or on an edge. Two corners make a line, and one a point.

**A coverage map** is NAME.coverage.json, beside each copy. Its `records.spans` are the records
that are present, numbered from 0 in the file's order, with each `end` left out. A hole reads as
zeros, so only the map can tell it from a dead trace.

## What's proved
- An outline selects exactly the nodes that are inside one of its polygons or on an edge, however
  the file is sorted or numbered. No outline or layout can make that calculation panic.
- `sync` and `trim` ask for exactly the records that your `--outline` selects. `sync` reports
  success only if it has synced every file in your `--layout`.
- A sync that succeeds ends with a map of exactly the selected records. It fetches none that was
  present or isn't selected. A trim keeps exactly the selected records that were present.
- A new copy takes its name only after every byte of the header and trailer was written and synced.
- A record is added to a map only after every byte of it was written and synced. Each write puts
  the bytes that were just read at the offset that they came from.
- An update that succeeds has asked to free exactly the bytes of the records that it doesn't keep,
  and never a header's. A record leaves the saved map before it's freed.
- A source is read only if no map was found beside it after it was opened.
- Bytes are used only if the source's size, inode and times were unchanged after the read, and are
  added only to a copy whose map has that same version and layout. Before a map gains records, the
  source is opened again by name and checked once more.
- A file under a copy's name is replaced only with `--refresh`, and never if it was found to have
  no map, or arrived after sync found the name free. A copy that was found sound is never replaced.
- If `verify` passes a copy, every byte of its headers and of the records in its map equals the
  source's, provided that neither file changes meanwhile.
- A map is read only after the lock on its folder was taken, and saved only after it was taken for
  writing. That the lock is then kept is only tested.

The proofs start from the outline, layout or map that was parsed, and stop at the calls that read,
write, sync and punch. They cover one run, and not what a crash leaves for the next.

## What's only tested
- Parsing outlines and layouts, writing and parsing maps, and using the folders that you named.
- Recognizing a copy that was edited or replaced. Only the check of its size is proved.
- That the wait before a new copy's first read outlasts a tick of the source's clock, so that a
  later write shows. It's proved only that the wait comes first.
- That a copy's mode gives nobody more access than its source's, and that the space which a failed
  run wasted doesn't keep its copy from shrinking.
- That `trim`, `status` and `verify` visit every copy in the folder.
- That good input is accepted, what the commands print, and the other exit codes. Random series of
  commands are compared with a plain model.
- That a map stays true through a kill, a power cut, a failing or full disk, a source that's
  overwritten or a copy that's replaced mid-run, and several runs at once. These are simulated.
- The few lines of C that punch holes, on a real disk, with files of up to 1 TB. Their errors are
  injected, and a disk with no holes is simulated. No test runs on NFS.

At run time, the program is kept from writing anywhere but the `--copies` folder.

## What it relies on
- The copies' disk can punch holes, as ext4, XFS and Btrfs can. One that can't is refused.
- A change to a source shows in its size, inode, mtime or ctime. A write that's already under way
  on another machine, or by another user, may not, and nor may one through a mapping on tmpfs.
  `verify` compares the bytes themselves.
- A hollow copy stays with its map. Without one, it would be accepted as a source.
- An outside edit to a copy shows in its mtime or size. One that's made in place during a sync or
  a trim, or after an interrupted one, is found only by `verify`. So is another file that takes the
  copy's place with the same size and mtime.
