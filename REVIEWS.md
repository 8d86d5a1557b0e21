# Reviews

## 2027-01-08, at ba33eb9
I found one minor bug. No record was wrong or lost outside the gaps that are listed below.

### What I tried
All of it ran on the built program, with the copies on ext4. I tried no power cut, full disk or NFS.
- 4,051 random runs of `sync`, `trim` and `verify` among a changing survey and three folders that
  fill each other, with dead traces, skewed ties and nodes on edges. Every byte, map and exit code
  agreed with a model of my own, in exact fractions.
- 3,600 syncs, five at a time and in opposite directions, some of them killed. None hung, and the
  maps stayed true. The process that punches holes ends with a killed run.
- A hollow source that was cut short, replaced, punched or parted from its map, before and during a
  sync. Links, pipes, nested folders, files that look like maps, odd names and huge exponents.
- A grid of 5,000 by 5,000 with 20,000 wells, an area of 50,000 points, or 2.5 million stretches.
  Each took under 6 seconds.

### Bugs
**1. Minor: `sync` and `trim` fail if the `--copies` path has a line break.**
- Input: README.md's first example, in bash, with `--copies $'p\nq'`.
- Right answer: the copy is made, as it is with any other ASCII character there. Linux allows the
  name, the folder is writable, and neither README.md nor NOTES.md rules it out.
- What it did: it exited 1 with "can't make holes in the copy: Permission denied". With a finished
  copy of 100 records moved to that folder, a trim to 4 failed in the same way. It freed no space,
  but left the map with 4 records, and marked as interrupted. `--copies .` works from inside.

### For the owner to decide
These follow from limits that README.md or NOTES.md names. I saw each one, and the worst is first.
1. **Should a hollow copy that has lost its map still be taken as a source?** Copy a file that holds
   4 of 100 records without its map, as `cp -a desk/*.sgy stick/` would, and sync the whole grid
   from there. It exits 0 with "holds 100 of 100 records", though 96 are holes, and `verify --source
   stick` passes. A good copy is told "the source has changed; sync with --refresh", which replaces
   its records with zeros. You accepted sources with holes before copies were used as sources.
2. **Should `--refresh` take a copy back to an older survey?** Fill a workstation, change the
   survey, fill a laptop from the survey, and sync the laptop from the workstation. It says "the
   source has changed; sync with --refresh". That exits 0, and swaps the current records for the
   outdated ones. Nothing says that it's the workstation that is out of date.
3. **Should a copy with a second hard link be changed?** After `cp -al desk laptop`, a sync from
   desk is refused. But `trim --copies laptop`, or a sync from the survey, exits 0 and frees desk's
   records too, 96 of 100 in my run. Desk's map then no longer recognizes it. If desk was
   interrupted, `status` goes on saying that it holds 42,991 records when it has 4.
4. **Should an interrupted source make a finished copy?** Back up a workstation's copy, change the
   survey, kill the refresh, and `cp -a` the backup over it. A laptop that's filled from there, and
   widened from the survey, has 6,400 records of each version. Both syncs exit 0, and `status` shows
   nothing amiss. Only `verify`, with the survey, finds it. You accepted that for the interrupted
   copy itself, but it now spreads.
5. **Should a dead trace keep an interrupted laptop from carrying on?** Kill a sync that has fetched
   an all-zero record, and trim that record from the workstation. The laptop is told to "sync from
   the survey", even if its outline no longer wants that record. Trimming the laptop first works
   without the survey, but nothing says so.
6. **Should the source folder's permissions count?** A survey file of mode 644, kept private by a
   folder of mode 700, gave a copy of mode 644 in a new folder of mode 755.

A source on tmpfs that was changed through a mapping also got two versions mixed, with exit code 0.
You have already settled that one.

## 2027-01-08, a second review, at 7cf9f7d
I looked where the review above didn't, and found three minor bugs. No record was wrong or lost
outside the gaps that are listed below. The code hasn't changed, so that review's findings stand.

### What I tried
All of it ran on the built program, with the copies on ext4. I tried no power cut or NFS, and a full
disk only as an injected error.
- 1,801 runs with an I/O error, a full disk, a kill or Ctrl-C at one system call after another, in a
  first sync, a move, a refresh, a resumed sync, a sync from a hollow source and a trim. Every map
  stayed true. A run panics if the process that punches holes is killed or can't be reached.
- 2,000 coordinates with halves, long tails and exponents, which all agreed with exact fractions.
  Outlines and layouts with repeated, misspelled and null fields, or cut short.
- Input from pipes, closed output, folders that were linked or renamed mid-run, read-only files,
  sources dated 1901 to 2446, and copies moved by `tar`.
- 4,000 files with 64 descriptors (95 s), a map of 12.5 million stretches (23 s), and wide places.
  A survey file of 20 TB is refused as too large for ext4.

### Bugs
**1. Minor: an area with many points and a wide `within` is slow, and again for every file.**
- Input: 20 files with one-byte records, all with the same ties and a rotated grid of 5,000 by 5,000
  at 12.5 metres. One `area` of 5,000 points on a circle of radius 10 km, with `"within": 5000`.
- Right answer: a few seconds. The same ground, as 5,000 points at a radius of 15 km with no
  `within`, takes 2 s, and gives the same count of records.
- What it did: it took 101 s, and then 92 s for a sync with nothing to fetch or free. One file with
  50,000 points took 56 s. The smaller outline that the places ticket names takes 0.5 to 5.5 s.

**2. Minor: a map that's left over can keep a removed copy from being fetched again.**
- Input: without root's privileges, sync, run `chmod a-w laptop/*`, remove the copy but not its map,
  and sync again. The folder is still writable.
- Right answer: the copy is made. The ticket at 11bb1d0 says that once the file is gone, "a plain
  sync fetches the copy again, whatever map was left".
- What it did: it exited 1, with the map's name and "access is denied". `--refresh` doesn't help. A
  map that's a symbolic link stops it too.

**3. Minor: a whole number with an exponent is refused.**
- Input: `{"polygons": [[[1.01e3, 50]]]}`, or `"header_bytes": 36e2` in a layout.
- Right answer: 1010 and 3600, since NOTES.md says "A number may have an exponent". If that's meant
  only of coordinates and distances, it's the note that is wrong.
- What it did: it refused them, with "must be a whole number" and "can't have an exponent".

### For the owner to decide
These follow from limits that README.md or NOTES.md names. I saw each one, and the worst is first.
1. **Should `sync` say when it can't tell whether the survey is being written?** That's so for any
   survey that another user owns, even on a local ext4 disk. I kept such a file mapped for writing,
   synced 4 records, rewrote it through the mapping, closed it, and widened the outline. That sync
   exited 0, with 4 records of the old version and 96 of the new. Only `verify` found it. With
   root's privileges, the first sync is refused.
2. **Should polygons that miss every file empty the copies?** A `trim` with inline and crossline
   swapped freed 100 of 100 records, and exited 0. Away from the survey, that can't be undone. The
   same slip in a place is refused.
3. **Should a dropped link take away the protection of my edits?** One failed read of the source
   leaves a finished copy marked as interrupted, though nothing was fetched or freed. I then
   corrected its header. The next sync marked it as finished, edit and all. After a `chmod` of the
   survey, `--refresh` wiped the correction with no warning.
4. **Should a backup of the survey outdate every copy?** `cp -al survey snapshot` changes no byte,
   but `sync` and `verify` then say "the source has changed". After a refresh from the survey, a
   laptop needs `--refresh`, and fetches everything again, at each switch between the survey and a
   workstation that was filled before the backup.
5. **Should there be a way back for a copy that was moved with other tools?** After `tar -cS`, which
   drops fractions of a second, even `verify` refuses a sound copy, and says to remove it.
   `--format=posix` works. After `cp -a --sparse=never`, a `trim` or a `sync` with the same outline
   exits 0, and gives back none of the space that the filled holes take.
