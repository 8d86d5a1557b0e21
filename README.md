# hollow

A seismic survey is often too large for a laptop, and you may only need one area of it. `hollow` is
a Linux program that makes a working copy of just that area. The copy is as long as the survey file,
and has its headers and your records at their original offsets, so other programs read it as usual.
The rest of it is holes, which take no space. If you change the area, `hollow` fetches what's new
and frees what you no longer want.

## Making a copy
You need Stet and a C compiler. Run this in the project's folder, to build the program and move to
an empty folder where you can try it. If you install it elsewhere, keep the out/ folder together.

```sh
stet release -o out/hollow
export PATH="$PWD/out:$PATH"
cd "$(mktemp -d)"
```

A survey file has a record for each node of a grid, whose lines are called inlines and crosslines.
You describe that grid in a *layout*, and the area that you want in an *outline*. This makes a
stand-in survey, and copies a triangle of it to the folder named laptop:

```sh
mkdir survey
head -c $((3600 + 100 * 200 * 1240)) /dev/urandom > survey/amplitude.sgy
cat > layout.json <<END
{"files": [{
  "name": "amplitude.sgy", "header_bytes": 3600, "record_bytes": 1240,
  "inlines": {"first": 1000, "last": 1099},
  "crosslines": {"first": 2, "last": 400, "step": 2}
}]}
END
echo '{"polygons": [[[1010, 50], [1010, 150], [1060, 100]]]}' > area.json
hollow sync --source survey --copies laptop --layout layout.json --outline area.json
```

It prints this:

```text
amplitude.sgy: holds 1,301 of 20,000 records; fetched 1,301 (1.6 MB), freed 0 (0 B)
```

To grow, shrink or move the area, edit the outline and run `sync` again. If a run is interrupted,
run `sync` again too, and it carries on. There are three more commands:

```sh
echo '{"polygons": [[[1010, 90], [1010, 110], [1015, 100]]]}' > smaller.json
hollow trim --copies laptop --outline smaller.json  # only frees, so it needs no source
hollow status --copies laptop --lines               # shows what's really present
hollow verify --source survey --copies laptop       # compares that with the source
```

## Choosing an area on the ground
An outline can also give *places*, by their eastings and northings. The layout then needs three
*ties*, which say where the grid lies. This adds them, and moves the area to 500 metres round a
well, and a corridor that reaches 100 metres each side of the line to another:

```sh
cat > layout.json <<END
{"files": [{
  "name": "amplitude.sgy", "header_bytes": 3600, "record_bytes": 1240,
  "inlines": {"first": 1000, "last": 1099},
  "crosslines": {"first": 2, "last": 400, "step": 2},
  "ties": [
    {"inline": 1000, "crossline": 2, "east": 431250.5, "north": 6348000},
    {"inline": 1100, "crossline": 2, "east": 432750.5, "north": 6350000},
    {"inline": 1000, "crossline": 402, "east": 435250.5, "north": 6345000}
  ]
}]}
END
cat > area.json <<END
{"places": [
  {"path": [[432400, 6347500]], "within": 500},
  {"path": [[432400, 6347500], [435500, 6347800]], "within": 100}
]}
END
hollow sync --source survey --copies laptop --layout layout.json --outline area.json
```

## Filling one copy from another
A hollow copy can stand in for the survey file that it was made from. This puts a block on a
workstation, fills a laptop with one prospect from there, and later widens that from the survey:

```sh
echo '{"polygons": [[[1000, 2], [1000, 200], [1060, 200], [1060, 2]]]}' > block.json
hollow sync --source survey --copies workstation --layout layout.json --outline block.json
echo '{"polygons": [[[1010, 50], [1010, 90], [1030, 90], [1030, 50]]]}' > prospect.json
hollow sync --source workstation --copies laptop --layout layout.json --outline prospect.json
echo '{"polygons": [[[1010, 50], [1010, 90], [1080, 90], [1080, 50]]]}' > prospect.json
hollow sync --source survey --copies laptop --layout layout.json --outline prospect.json
```

The laptop's copy counts as one of the survey file, so you can switch sources freely, however the
workstation's has been grown or trimmed. It can be a source in its turn, and one folder may have
both full files and hollow copies. Ties always come from `--layout`.

## The files
**A layout** lists files in the source folder. Each is a header, then a record for every node of
the grid, then an optional trailer (`trailer_bytes`). For SEG-Y, a record is a trace with its
240-byte header, or a whole gather of them. Line numbers may rise or fall. Add
`"sorted_by": "crossline"` if a crossline's records are stored together, and not an inline's.
A grid is a full rectangle, so pad a survey that has missing traces. Layouts, outlines and maps are
always JSON.

**Ties** are optional, and place a file's grid on the ground, where it may be rotated, mirrored or
skewed. Give exactly three, which needn't be nodes of the file, but can't be in one straight line.
Adding, correcting or removing them needs no `--refresh`. Each sync leaves them, or their absence,
in the coverage map, and `trim` uses those.

**An outline** has `polygons`, `places` or both, and selects whatever any of them selects. A
polygon's corners are `[inline, crossline]`, in whole numbers. It selects the nodes on its edges,
and those inside it by the even-odd rule. Two corners make a line, and one a point. To leave only
the headers, give empty lists.

**A place** has points that are `[east, north]`, and a distance `within`, which is in the ties' unit
and is 0 if left out. A `path` selects the nodes at most that far from it, and one point makes a
well. An `area`, such as a licence block, has its last point joined to its first, and selects its
inside too, by the even-odd rule. Coordinates and distances are rounded to hundredths, halves away
from zero, and can be up to 100,000,000 in size. Nothing else is rounded.

**A coverage map** is NAME.coverage.json, beside each copy. Its `records.spans` are the records
that are present, numbered from 0 in the file's order, with each `end` left out. A hole reads as
zeros, so only the map can tell it from a dead trace.

## When it refuses
A file that's refused or fails doesn't stop the others, and makes the exit code 1. The exit code is
2 if the command couldn't start.

**The source or its layout has changed.** `sync` leaves the copy alone and says so. Add `--refresh`
to replace it.

**The copy isn't the file that its map describes.** You may have edited it, or its map may be
damaged. It's refused even with `--refresh`, so move or remove the file, and sync again.

**The outline misses.** If its polygons select no node in any file, as with swapped axes, nothing is
changed and the exit code is 2. The same goes for its places, if any file has ties. If an outline
has a place, each file with no ties is refused.

**The source has holes, and no map.** It may be a hollow copy that has lost its map, so `sync` and
`verify` refuse it. Written zeros aren't holes. If a survey really has holes, give both commands
`--allow-holes` on every run.

**A hollow source won't do.** The copy is left as it was if that source was made with another
layout, lacks a record that has to be fetched, or is the copy itself. Even with `--refresh`, it's
refused if it was made from an earlier version of the survey than the copy was. A full file is never
refused for its age. `verify` takes only the full survey.

**The copy has a second hard link,** as after `cp -al`. `sync` and `trim` refuse it until that link
is gone. It can still be a source, and `status` and `verify` accept it.

**An interrupted copy has lost something.** Before it carries on with one, `sync` reads what that
holds. If the header, the trailer or a claimed record is all zeros there but not in the source, you
have to move or remove the file. If a hollow source lacks such a part, or was interrupted too, you
have to sync from the survey. `trim` frees space in an interrupted copy, but leaves it for `sync` to
check and finish.

## What's proved
Stet's prover has shown that the rules in this section hold for every input, and `stet prove` checks
them again. The proofs start from the outline, layout or map that was parsed, and stop at the calls
that read, write, flush and punch holes. They cover one run, and not what a crash leaves for the
next. They trust a hollow source's map, and what a disk says of holes.

**Choosing records**
- An outline selects exactly the nodes that are inside one of its polygons or on an edge, or in one
  of its places or within its distance, however the file is sorted, numbered or turned. No outline
  or layout can make the calculation for polygons panic.
- A grid is placed so that it meets all three ties, with straight, parallel, evenly spaced lines.
- An outline with places changes no copy of a file that has no ties. It changes none at all unless
  a place selects a node in a file of the layout or, for `trim`, in a copy that its map recognizes.
- An outline with polygons changes no copy unless one of them selects a node in such a file or copy.
- `sync` and `trim` ask for exactly the records that your `--outline` selects. `sync` reports
  success only if it has synced every file in your `--layout`.

**Changing a copy**
- A sync that succeeds ends with a map of exactly the selected records, and fetches no others. A
  trim keeps exactly the selected records that were present.
- If the copy and its source have the same layout and the same version of the survey file, a sync
  neither frees nor fetches a record that's held and still selected. That's so even if you change
  the ties, or switch between the survey and a hollow copy of it.
- A sync that succeeds leaves the layout's ties in the map, and `trim` keeps the map's.
- A new copy takes its name only after every byte of its header and trailer was written, and flushed
  to disk.
- A record is added to a map only after every byte of it was written and flushed. Each write puts
  the bytes that were just read at the offset that they came from.
- A sync or a trim that changes a copy, and succeeds, has asked to free exactly the records that it
  doesn't keep, and never the header or trailer. A record leaves the saved map before it's freed.
- A file under a copy's name is replaced only with `--refresh`, only if its source or layout has
  changed, and only if its map recognized it, both at first and again before its removal. One that
  arrives while the name is free is never replaced.
- No copy is replaced from a hollow source whose map names an earlier ctime than the copy's does.
- `sync` and `trim` change an existing copy, or report success for it, only after seeing that it has
  no other hard link, apart from its own draft. That a link made mid-run is safe is only tested.
- A map is read only after the lock on its folder was taken, and saved only after it was taken for
  writing. That the lock is then kept is only tested.

**Reading a source**
- A source is read as a full file only if no map was found beside it after it was opened. It's read
  as a hollow copy only if its map recognizes it and has your layout, ties aside. It then counts as
  the version of the survey file that its map names.
- Without `--allow-holes`, `sync` and `verify` use a source that has no map only if its disk was
  asked, and reported no hole in it.
- Of a hollow source, only the header, the trailer and the records in its map are ever copied. No
  copy is made, replaced or shrunk unless that map has every record that's to be fetched.
- Bytes are copied only if the source's size, inode and times were unchanged after the read, and
  only to a copy whose map has the same version of the survey file, and the same layout. Before a
  map gains records, the source is opened again by name and checked once more, and so is a hollow
  source's map.

**Checking a copy.** What these say of bytes holds if neither file changes during the check.
- `sync` carries on with an interrupted copy only if each part that's all zeros there is all zeros
  in the source too. A *part* is the header, the trailer or a record in the map. A hollow source can
  confirm zeros only if it's finished and holds that part.
- That check writes nothing, and asks the source only for bytes that are zeros in the copy.
- An interrupted copy is refused as a source if its header, its trailer or any record to be fetched
  is all zeros.
- `trim` never marks an interrupted copy as finished.
- If `verify` passes a copy, every byte of its header, its trailer and the records in its map equals
  the source's. It refuses a source that has a map beside it.

## What's only tested
The rest is checked on examples and generated inputs, by `stet test --scripts`. The tests that run
whole commands are in src/scenes, by subject, and the scripts in test/ use a real disk.

- Outlines, layouts and maps are parsed correctly, their numbers are rounded correctly, maps are
  written correctly, and the commands use the folders that you named.
- Good input is accepted, and the commands print the right text and give the right exit codes.
  Random series of commands are compared with a plain model.
- Working out a place never panics, and is quick on a grid of 5,000 by 5,000.
- A copy is never its own source, and syncs in opposite directions don't deadlock.
- A copy that was edited or replaced is noticed. Only the check of its size is proved.
- A removed copy is fetched again whatever map was left, and a linked map's target is left alone.
- Resuming reads nothing from the source for a held record that's only partly zeros.
- The wait before a new copy's first read outlasts a tick of the source's clock, so that a later
  write shows. It's proved only that the wait comes first.
- A copy's mode gives nobody more access than its source's, and the space that a failed run wasted
  doesn't keep its copy from shrinking.
- `trim`, `status` and `verify` visit every copy in the folder, even after a damaged map.
- A map stays true through a kill, a power cut, a failing or full disk, a source that's overwritten
  or trimmed or a copy that's replaced mid-run, and several runs at once. These are simulated.
- The few lines of C that punch holes and look for them work on a real disk, with files of up to
  1 TB. Their errors are injected, and a disk with no holes is simulated. No test runs on NFS.

At run time, the program is kept from writing anywhere but the `--copies` folder. That doesn't cover
src/sparse.c, which looks for a source's holes outside any sandbox, so the proofs trust it too. A
test checks that it opens the source only to read.

## Limits
**Disks and folders**
- The copies' disk has to be able to punch holes, as ext4, XFS and Btrfs can. Any other is refused.
- Freeing records needs room to save the map first, and none is kept in reserve. If something else
  has filled the disk, free that much yourself.
- Every command creates the `--copies` folder if it's missing, since the C code's sandbox needs it.
- `sync` and `trim` fail if the `--copies` path has a line break. Use `--copies .` from inside it.
- A file's name has to leave room for its map's, so on most disks it can have up to 241 bytes.
- A copy's mode comes from its source file's, so one that only its folder kept private may give a
  copy that others can read.

**Noticing that a survey has changed**
- A change has to show in the file's size, inode, mtime or ctime. A write that's already under way
  on another machine, or by another user, may not, and nor may one through a mapping on tmpfs.
  A source on tmpfs is still accepted, as is another user's file that's mapped for writing, on any
  disk. `verify` compares the bytes themselves.
- A survey file counts as a later version even if it was only touched, moved, given another mode or
  given a new hard link, as by a backup with `cp -al`.
- One version is earlier than another if its ctime was earlier, so that trusts the clock of the
  survey's machine.

**Moving and editing copies**
- To move copies, keep their maps, holes and exact times, as `cp -a` does. `tar` needs
  `--format=posix` for that. Finish an interrupted copy with a sync first, or its map won't
  recognize it. If a move filled in the holes, a `sync` or a `trim` with the same outline gives no
  space back.
- A finished copy is known by its size and mtime. Another file with the same ones passes for it, and
  only `verify` can tell.
- Don't write to a copy while a sync or a trim works on it. A change in place may then be found only
  by `verify`, and work that's saved just as a refresh removes the old copy is lost.

**Hollow sources**
- If a hollow copy loses its map, only its holes tell it from a full file. Holes that were filled
  in, as by copying it to exFAT, or that its disk doesn't report, go unnoticed.
- Damage that a hollow source's map can't recognize is passed on, and only `verify`, with the
  survey, finds it. That includes another version's backup that was put over an interrupted source.
- A hollow source that first appears during a sync may be refused until the next one.

**Interruptions**
- An interrupted copy is known by its size and inode. A change in place that leaves no header,
  trailer or claimed record all zeros is found only by `verify`. If its source or layout has
  changed, it can't be checked, and `--refresh` replaces it along with any such change.
- One failed read of the source can leave a copy interrupted, though nothing was fetched or freed.
- An interrupted copy with a dead trace that its hollow source lacks is told to sync from the
  survey, even if that trace is no longer wanted. Trimming the copy first works too.
- A refresh that stops may leave the old copy with no records in its map, or no copy at all.
- A run panics if its process that punches holes is killed. The maps stay true.

**Speed**
- An area of thousands of points with a wide `within` is slow, and again for every file. On a grid
  of 5,000 by 5,000, one of 5,000 points within 5 km takes about 5 seconds a file.
