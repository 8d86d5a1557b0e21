# Notes

## Open questions
- SPEC.md gives no formats. Layouts, outlines and coverage maps are JSON. A grid is taken to be a
  full rectangle, so a survey with missing traces has to be padded first.
- Should a changed source be fetched again without asking? For now it's refused until the user
  passes `--refresh`, since they may be in the middle of work on the old version.
- Should a finished copy be known by more than its size and mtime? That lets `cp -a` move it, but a
  file of the same size that's written in the clock tick of the copy's last write passes for it.
- Should a sync compare an interrupted copy with its source before it carries on? That would read
  the whole area again. For now the copy is known by its inode, so if a backup is copied over it, its
  map still vouches for it, and only `verify` shows what's missing.
- Should `trim` work on a disk that something else has filled? It needs room for a new map first.
  It could keep room in reserve, or drop the old map first and risk losing the copy in a crash.
- Should a source with holes be refused? A hollow copy that has lost its map is taken for a full
  source, and its holes for records. But a real source may be sparse too.
- Should a source on tmpfs be refused? A write through a mapping may not move its times there, so
  two versions can be mixed, and only `verify` shows it.
- Should `--refresh` set an unrecognized file aside? It now replaces any file that has a map beside
  it, even a map that's left from a removed copy, or from a first sync that stopped.

## Rules that must always hold
1. Every record in my outline, and every header, is at its original offset with its original bytes.
2. The coverage map never claims a record that wasn't copied, even if it would read as zeros, and
   even after a crash, a power cut or a full disk.
3. A changed source is never mixed with records from its earlier version.
4. Changing my outline fetches only what's new, and frees only what I no longer want.
5. My sources, and any file that has no coverage map, are never changed.

## Other rules
- A source is refused if its size doesn't match its layout, if it's a symbolic link, if it has a
  coverage map beside it, or if Linux says that it's open for writing.
- A source counts as changed even if it was only touched, moved or given another mode.
- A changed layout, an altered copy or a damaged map also needs `--refresh`. That flag leaves sound
  copies alone. A copy that was removed is fetched again without it.
- A file that arrives under a copy's name during its first sync is refused, and left with no map.
- To move copies, keep their maps, holes and exact times, as `cp -a` does. Finish an interrupted
  one first, or it will need `--refresh`.
- A file that fails doesn't stop the others. `sync` leaves alone the copies that its layout doesn't
  list, and the other commands work on every copy in the folder.
- An outline may reach past the grid. One that misses it, or has no polygons, leaves only headers.
- Corners are whole line numbers. A polygon that crosses itself is filled by the even-odd rule.
- Runs on one folder of copies take turns. `status` and `verify` wait for a sync, but not each other.
- Progress is saved every 256 MiB. Freeing records needs enough room to save the map first.
- A new copy gives its group and others only the rights that its source's mode gives to both, and
  none if the source has an ACL. The permissions of the source's folder aren't looked at.
- Every command creates the `--copies` folder if it's missing, since the C code's sandbox needs it.
- Exit code 101 means that output was lost, and 141 that its pipe was closed.
- A file's name has to leave room for its map's, so on most disks it can have up to 241 bytes.
- Names that end in .coverage.json or .hollow-draft are reserved. A draft that a killed sync leaves
  is removed by the next sync that makes that copy.
