# hollow

Makes sparse working copies of seismic surveys on Linux. A copy is as long as its source, but holds
only the headers and the records in your outline, each at its original offset. The rest is holes,
which take no space. Change the outline, and it fetches what's new and frees what's unwanted.

`stet release -o out/hollow` builds it, with a C compiler. Keep the out/ folder together.

## Using it
This makes a stand-in survey, describes it, and copies a triangle:

```sh
mkdir survey
head -c $((3600 + 100 * 200 * 1240)) /dev/urandom > survey/amplitude.sgy
cat > layout.json <<END
{"files": [{
  "name": "amplitude.sgy", "header_bytes": 3600, "record_bytes": 1240,
  "inlines": {"first": 1000, "last": 1099},
  "crosslines": {"first": 2, "last": 400, "step": 2},
  "ties": [
    {"inline": 1000, "crossline": 2, "east": 431250.5, "north": 6348000},
    {"inline": 1100, "crossline": 2, "east": 432750.5, "north": 6350000},
    {"inline": 1000, "crossline": 402, "east": 435250.5, "north": 6345000}
  ]
}]}
END
echo '{"polygons": [[[1010, 50], [1010, 150], [1060, 100]]]}' > area.json
hollow sync --source survey --copies laptop --layout layout.json --outline area.json
```

Edit the outline and run `sync` again to grow, shrink or move the area. This moves it to 500 metres
round a well, and a corridor that reaches 100 metres each side of the line to another:

```sh
cat > area.json <<END
{"places": [
  {"path": [[432400, 6347500]], "within": 500},
  {"path": [[432400, 6347500], [435500, 6347800]], "within": 100}
]}
END
hollow sync --source survey --copies laptop --layout layout.json --outline area.json
```

If a run is interrupted, run `sync`, and it carries on. There are three more commands:

```sh
echo '{"places": [{"path": [[432400, 6347500]], "within": 200}]}' > well.json
hollow trim --copies laptop --outline well.json  # only frees, so it needs no source
hollow status --copies laptop --lines            # shows what's really present
hollow verify --source survey --copies laptop    # compares that with the source
```

A hollow copy can stand in for the survey file that it was made from. This puts a block on a
workstation, fills a laptop with one prospect from there, and later widens that from the survey:

```sh
echo '{"polygons": [[[1000, 2], [1000, 200], [1060, 200], [1060, 2]]]}' > block.json
hollow sync --source survey --copies workstation --layout layout.json --outline block.json
echo '{"polygons": [[[1010, 50], [1010, 90], [1030, 90], [1030, 50]]]}' > prospect.json
hollow sync --source workstation --copies laptop --layout layout.json --outline prospect.json
echo '{"polygons": [[[1010, 50], [1010, 90], [1080, 90], [1080, 50]]]}' > prospect.json
hollow sync --source survey --copies laptop --layout layout.json --outline prospect.json
```

The laptop's copy counts as one of the survey file, so switching needs no `--refresh`, however the
workstation's has been grown or trimmed. It can be a source in its turn, and one folder may have
both kinds. Ties still come from `--layout`. A file is refused, and its copy left as it was, if its
hollow source was made with another layout, or lacks a record that has to be fetched. `verify` takes
only the full survey.

`sync` and `verify` refuse a source with no map if its disk reports a hole in it, since it may be a
hollow copy that has lost its map. Written zeros aren't holes. If a survey really has holes, give
both commands `--allow-holes`.

If a source or its layout has changed, `sync` leaves the copy alone and says so. Add `--refresh` to
replace it. A file that isn't the one its map describes, such as a copy that you edited, or whose
map is damaged, is refused even with that flag. Move or remove the file, and sync again.

Even with `--refresh`, a hollow source is refused if it was made from an earlier version of the
survey than the copy was. A version is earlier if its survey file's ctime was earlier, so this
trusts the clock of the survey's machine. A full file is never refused for its age.

`sync` and `trim` refuse a copy that has a second hard link, as after `cp -al`, until that link is
gone. It can still be a source, and `status` and `verify` accept it.

Before it carries on with an interrupted copy, `sync` reads what that holds. If the header, the
trailer or a claimed record is all zeros there but not in the source, the copy is refused in the
same way. Only those that are all zeros are read from the source again. If a hollow source lacks
one of them, or was interrupted too, the file is refused until you sync it from the survey. `trim`
frees space in an interrupted copy, but leaves it for `sync` to check and finish.

The exit code is 1 if any file was refused or failed, and 2 if the command couldn't start.

**A layout** lists files in the source folder. Each is a header, then a record for every node of
the grid, then an optional trailer (`trailer_bytes`). For SEG-Y, a record is a trace with its
240-byte header, or a whole gather of them. Line numbers may rise or fall. Add
`"sorted_by": "crossline"` if a crossline's records are stored together, and not an inline's.
A grid is a full rectangle, so pad a survey that has missing traces. Layouts, outlines and maps are
always JSON.

**Ties** are optional, and place a file's grid on the ground, where it may be rotated, mirrored or
skewed. Give exactly three, which needn't be nodes of the file, but can't be in one straight line.
Adding, correcting or removing them needs no `--refresh`. Each sync leaves them, or their absence,
in the coverage map, and `trim` uses those.

**An outline** has `polygons`, `places` or both, and selects whatever any of them selects. A
polygon's corners are `[inline, crossline]`. It selects the nodes inside it, or on an edge. Two
corners make a line, and one a point.

**A place** has points that are `[east, north]`, and a distance `within`, which is in the ties' unit
and is 0 if left out. A `path` selects the nodes at most that far from it, and one point makes a
well. An `area`, such as a licence block, has its last point joined to its first, and selects its
inside too, by the even-odd rule. Coordinates and distances are rounded to hundredths, halves away
from zero, and can be up to 100,000,000 in size. Nothing else is rounded.

If an outline has a place, a file with no ties is refused. If some files have ties, and the places
select no node in any of them, as with swapped axes, nothing is changed and the exit code is 2. The
same goes for polygons that select no node in any file, whatever the places select. To leave only
headers, give empty lists.

**A coverage map** is NAME.coverage.json, beside each copy. Its `records.spans` are the records
that are present, numbered from 0 in the file's order, with each `end` left out. A hole reads as
zeros, so only the map can tell it from a dead trace.

## What's proved
The proofs start from the outline, layout or map that was parsed, and stop at the calls that read,
write, flush and punch holes. They cover one run, and not what a crash leaves for the next. They
trust a hollow source's map, and what a disk says of holes.

**Choosing records**
- An outline selects exactly the nodes that are inside one of its polygons or on an edge, or in one
  of its places or within its distance, however the file is sorted, numbered or turned. No outline
  or layout can make the calculation for polygons panic.
- A grid is placed so that it meets all three ties, with straight, parallel, evenly spaced lines.
- An outline with places changes no copy of a file that has no ties. It changes none at all unless
  a place selects a node in a file of the layout or, for `trim`, in a copy that its map recognizes.
- An outline with polygons changes no copy unless one of them selects a node in such a file or copy.
- `sync` and `trim` ask for exactly the records that your `--outline` selects. `sync` reports
  success only if it has synced every file in your `--layout`.

**Changing a copy**
- A sync that succeeds ends with a map of exactly the selected records, and fetches no others. A
  trim keeps exactly the selected records that were present.
- If the copy and its source have the same layout and the same version of the survey file, a sync
  neither frees nor fetches a record that's held and still selected. That's so even if you change
  the ties, or switch between the survey and a hollow copy of it.
- A sync that succeeds leaves the layout's ties in the map, and `trim` keeps the map's.
- A new copy takes its name only after every byte of its header and trailer was written, and flushed
  to disk.
- A record is added to a map only after every byte of it was written and flushed. Each write puts
  the bytes that were just read at the offset that they came from.
- A sync or a trim that changes a copy, and succeeds, has asked to free exactly the records that it
  doesn't keep, and never the header or trailer. A record leaves the saved map before it's freed.
- A file under a copy's name is replaced only with `--refresh`, only if its source or layout has
  changed, and only if its map recognized it, both at first and again before its removal. One that
  arrives while the name is free is never replaced.
- No copy is replaced from a hollow source whose map names an earlier ctime than the copy's does.
- `sync` and `trim` change an existing copy, or report success for it, only after seeing that it has
  no other hard link, apart from its own draft. That a link made mid-run is safe is only tested.
- A map is read only after the lock on its folder was taken, and saved only after it was taken for
  writing. That the lock is then kept is only tested.

**Reading a source**
- A source is read as a full file only if no map was found beside it after it was opened. It's read
  as a hollow copy only if its map recognizes it and has your layout, ties aside. It then counts as
  the version of the survey file that its map names.
- Without `--allow-holes`, `sync` and `verify` use a source that has no map only if its disk was
  asked, and reported no hole in it.
- Of a hollow source, only the header, the trailer and the records in its map are ever copied. No
  copy is made, replaced or shrunk unless that map has every record that's to be fetched.
- Bytes are copied only if the source's size, inode and times were unchanged after the read, and
  only to a copy whose map has the same version of the survey file, and the same layout. Before a
  map gains records, the source is opened again by name and checked once more, and so is a hollow
  source's map.

**Checking a copy.** What these say of bytes holds if neither file changes during the check.
- `sync` carries on with an interrupted copy only if each part that's all zeros there is all zeros
  in the source too. A *part* is the header, the trailer or a record in the map. A hollow source can
  confirm zeros only if it's finished and holds that part.
- That check writes nothing, and asks the source only for bytes that are zeros in the copy.
- An interrupted copy is refused as a source if its header, its trailer or any record to be fetched
  is all zeros.
- `trim` never marks an interrupted copy as finished.
- If `verify` passes a copy, every byte of its header, its trailer and the records in its map equals
  the source's. It refuses a source that has a map beside it.

## What's only tested
- Parsing outlines and layouts, rounding their numbers, writing and parsing maps, and using the
  folders that you named.
- That working out a place never panics, and is quick on a grid of 5,000 by 5,000.
- That a copy is never its own source, and that syncs in opposite directions don't deadlock.
- Recognizing a copy that was edited or replaced. Only the check of its size is proved.
- That a removed copy is fetched again whatever map was left, and a linked map's target left alone.
- That resuming reads nothing from the source for a held record that's only partly zeros.
- That the wait before a new copy's first read outlasts a tick of the source's clock, so that a
  later write shows. It's proved only that the wait comes first.
- That a copy's mode gives nobody more access than its source's, and that the space which a failed
  run wasted doesn't keep its copy from shrinking.
- That `trim`, `status` and `verify` visit every copy in the folder.
- That good input is accepted, what the commands print, and the other exit codes. Random series of
  commands are compared with a plain model.
- That a map stays true through a kill, a power cut, a failing or full disk, a source that's
  overwritten or trimmed or a copy that's replaced mid-run, and several runs at once. These are
  simulated.
- The few lines of C that punch holes and look for them, on a real disk, with files of up to 1 TB.
  Their errors are injected, and a disk with no holes is simulated. No test runs on NFS.

At run time, the program is kept from writing anywhere but the `--copies` folder. That doesn't cover
src/sparse.c, which looks for a source's holes outside any sandbox, so the proofs trust it too.

## What it relies on
- The copies' disk can punch holes, as ext4, XFS and Btrfs can. One that can't is refused.
- A change to a source shows in its size, inode, mtime or ctime. A write that's already under way
  on another machine, or by another user, may not, and nor may one through a mapping on tmpfs.
  A source on tmpfs is still accepted, as is another user's file that's mapped for writing, on any
  disk. `verify` compares the bytes themselves.
- A hollow copy stays with its map. Without one, only its holes tell it from a full file. Holes that
  were filled in, as by copying it to exFAT, or that its disk doesn't report, go unnoticed.
- A hollow source has the bytes that its map says. Damage that its map can't recognize is passed on,
  and only `verify`, with the survey, finds it. That includes another version's backup that was put
  over an interrupted source.
- A finished copy is known by its size and mtime, so that `cp -a` can move it. Another file with the
  same ones passes for it, and only `verify` can tell.
- An interrupted copy is known by its size and inode. A change in place that leaves no header,
  trailer or claimed record all zeros is found only by `verify`. If its source or layout has
  changed, it can't be checked, and `--refresh` replaces it along with any such change.
  One failed read of the source can leave a copy interrupted, though nothing was fetched or freed.
- You don't write to a copy while a sync or a trim works on it. A change in place may then be found
  only by `verify`, and work that's saved just as a refresh removes the old copy is lost.
- `trim` keeps no room in reserve. If something else has filled the disk, first free enough for a
  map.

## Known limits
- `sync` and `trim` fail if the `--copies` path has a line break. Use `--copies .` from inside it.
- A new hard link to a survey file, as from a backup by `cp -al`, makes it a later version.
- An interrupted copy with a dead trace that its hollow source lacks is told to sync from the
  survey, even if that trace is no longer wanted. Trimming the copy first works too.
- A copy that's moved by `tar` is refused, unless `--format=posix` kept its exact time. If a move
  filled in its holes, a `sync` or a `trim` with the same outline gives no space back.
- An area of thousands of points with a wide `within` is slow, and again for every file. On a grid
  of 5,000 by 5,000, one of 5,000 points within 5 km takes about 5 seconds a file.
- A run panics if its process that punches holes is killed. The maps stay true.
