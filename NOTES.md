# Notes

## Rules that must always hold
1. Every record in my outline, and every header, is at its original offset with its original bytes.
2. The coverage map never claims a record that wasn't copied, even if it would read as zeros, and
   even after a crash, a power cut or a full disk.
3. A changed source is never mixed with records from its earlier version.
4. A record that I hold and still want is never freed or fetched again, whether I change my outline,
   change the ties, or switch between a survey file and a hollow copy of it.
5. No command, with any flag, changes my sources, or a file that no coverage map recognizes.
6. A sync never finishes an interrupted copy that has lost a record.
7. A place selects exactly the nodes in it or within its distance, however the file is numbered,
   sorted or turned.
8. No copy is changed by polygons that miss every file, by places that miss every file with ties, or
   by any place if its own file has no ties.
9. Unless I allow it, no hole that a source's disk reports is passed off as a record.
10. No copy is replaced from a hollow copy of an earlier version.

## Other rules
**Sources**
- A source is refused if its size doesn't match its layout, if it's a symbolic link, if it has a
  coverage map beside it that doesn't recognize it, or if Linux says that it's open for writing.
- A source with no map is refused for a hole anywhere in it, even if there's nothing to fetch. One
  with a map is judged by that alone, since `cp -a` may turn its dead traces into holes.
- If a hollow source changes mid-run, as from another machine, that file fails, and the next sync
  carries on.

**Copies**
- `sync` works only on the files that its layout lists.
- A copy that was removed can be fetched again from any version. Its leftover map is replaced even
  if that's read-only or a symbolic link.
- A file that arrives under a copy's name while a sync has that name free is refused, and left with
  no map.
- A hard link that's made mid-run, before anything is freed, fails that file. Its map may already
  have given up the unwanted records.
- A lost record gets an interrupted copy refused even if the new outline doesn't want it.
- A sync saves the new ties before it frees anything by them. So if it stops after that, `trim`
  uses the new ones.
- A new copy gives its group and others only the rights that its source's mode gives to both, and
  none if the source has an ACL.
- Names that end in .coverage.json or .hollow-draft are reserved. A draft that a killed sync leaves
  is removed by the next sync that makes that copy.

**Outlines and layouts**
- An outline may reach past the grid. If it misses one file but not another, it leaves the first
  only its headers. If both its polygons and its places miss every file, the polygons are reported.
- One selected node keeps polygons or places from missing, even if it isn't held, or its file is
  then refused.
- A distance is rounded before its sign is checked, so -0.004 is 0. Ties are rounded before they're
  checked for a straight line.
- No field may be null, and only coordinates (east and north) and distances may have exponents.

**Runs**
- Runs on one folder take turns, and that includes a sync whose layout names a hollow source in it.
  Those that only read the folder wait for a sync into it or a trim, but not for each other.
- Progress is saved every 256 MiB.
- Exit code 101 means that output was lost, and 141 that its pipe was closed.
