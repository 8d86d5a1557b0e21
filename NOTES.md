# Notes

## Rules that must always hold
1. Every record in my outline, and every header, is at its original offset with its original bytes.
2. The coverage map never claims a record that wasn't copied, even if it would read as zeros, and
   even after a crash, a power cut or a full disk.
3. A changed source is never mixed with records from its earlier version.
4. A record that I hold and still want is never freed or fetched again, whether I change my outline,
   change the ties, or switch between a survey file and a hollow copy of it.
5. No command, with any flag, changes my sources, or a file that no coverage map recognizes.
6. A sync never finishes an interrupted copy that has lost a record.
7. A place selects exactly the nodes in it or within its distance, however the file is numbered,
   sorted or turned.
8. No copy is changed by polygons that miss every file, by places that miss every file with ties, or
   by any place if its own file has no ties.
9. Unless I allow it, no hole that a source's disk reports is passed off as a record.
10. No copy is replaced from a hollow copy of an earlier version.

## Other rules
- A source is refused if its size doesn't match its layout, if it's a symbolic link, if it has a
  coverage map beside it that doesn't recognize it, or if Linux says that it's open for writing.
- A source with no map is refused for a hole anywhere in it, even if there's nothing to fetch, so
  `--allow-holes` is needed on every run. A source with a map is judged by that alone, since `cp -a`
  may turn its dead traces into holes.
- A survey file counts as changed even if it was only touched, moved or given another mode. A hollow
  source counts as the version that its map names.
- A copy that was removed can be fetched again from any version, whatever its leftover map says.
  That map is replaced even if it's read-only or a symbolic link, whose target is left alone.
- A copy can't be its own source, whether through one folder or a hard link.
- A hard link that's made mid-run, before anything is freed, fails that file. Its map may already
  have given up the unwanted records. A copy's own leftover draft doesn't count as a second link.
- An interrupted copy can be a source, unless its header, its trailer or a record that's needed is
  all zeros, and so may have been lost.
- An interrupted copy with a part that's all zeros is only carried on with from the survey, or from
  a finished copy that holds that part.
- A sync whose layout names a hollow source waits for any sync or trim of that folder, and they wait
  for it. If the source changes mid-run all the same, as from another machine, that file fails, and
  the next sync carries on. One that first appears mid-run may be refused until the next sync.
- A refresh that stops may leave the old copy with no records in its map, or no copy at all.
- A file that arrives under a copy's name while a sync has that name free is refused, and left with
  no map.
- A lost record gets an interrupted copy refused even if the new outline doesn't want it.
- To move copies, keep their maps, holes and exact times, as `cp -a` does. Finish an interrupted
  one with a sync first, or its map won't recognize it.
- A file that fails doesn't stop the others. `sync` leaves alone the copies that its layout doesn't
  list, and the other commands work on every copy in the folder.
- An outline may reach past the grid. If it misses one file but not another, it leaves the first
  only its headers. If both its polygons and its places miss every file, the polygons are reported.
- A distance is rounded before its sign is checked, so -0.004 is 0. Ties are rounded before they're
  checked for a straight line. No field may be null.
- Only coordinates (east and north) and distances may have exponents.
- Polygons or places don't miss if they select a node, held or not, of any file in the layout or,
  for `trim`, of any copy that its map recognizes. That's so even if that file is then refused.
- A sync saves the new ties before it frees anything by them. So if it stops after that, `trim`
  uses the new ones. A sync that refuses a file leaves its old ones.
- Corners are whole line numbers. A polygon that crosses itself is filled by the even-odd rule.
- Runs on one folder of copies take turns. `status` and `verify` wait for a sync, but not each
  other.
- Progress is saved every 256 MiB. Freeing records needs enough room to save the map first.
- A new copy gives its group and others only the rights that its source's mode gives to both, and
  none if the source has an ACL. The permissions of the source's folder aren't looked at.
- Every command creates the `--copies` folder if it's missing, since the C code's sandbox needs it.
- Exit code 101 means that output was lost, and 141 that its pipe was closed.
- A file's name has to leave room for its map's, so on most disks it can have up to 241 bytes.
- Names that end in .coverage.json or .hollow-draft are reserved. A draft that a killed sync leaves
  is removed by the next sync that makes that copy.
