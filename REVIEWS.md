# Reviews

## 2027-01-08, at ba33eb9
I found one minor bug. No record was wrong or lost outside the gaps that are listed below.

### What I tried
All of it ran on the built program, with the copies on ext4. I tried no power cut, full disk or NFS.
- 4,051 random runs of `sync`, `trim` and `verify` among a changing survey and three folders that
  fill each other, with dead traces, skewed ties and nodes on edges. Every byte, map and exit code
  agreed with a model of my own, in exact fractions.
- 3,600 syncs, five at a time and in opposite directions, some of them killed. None hung, and the
  maps stayed true. The process that punches holes ends with a killed run.
- A hollow source that was cut short, replaced, punched or parted from its map, before and during a
  sync. Links, pipes, nested folders, files that look like maps, odd names and huge exponents.
- A grid of 5,000 by 5,000 with 20,000 wells, an area of 50,000 points, or 2.5 million stretches.
  Each took under 6 seconds.

### Bugs
**1. Minor: `sync` and `trim` fail if the `--copies` path has a line break.**
- Input: README.md's first example, in bash, with `--copies $'p\nq'`.
- Right answer: the copy is made, as it is with any other ASCII character there. Linux allows the
  name, the folder is writable, and neither README.md nor NOTES.md rules it out.
- What it did: it exited 1 with "can't make holes in the copy: Permission denied". With a finished
  copy of 100 records moved to that folder, a trim to 4 failed in the same way. It freed no space,
  but left the map with 4 records, and marked as interrupted. `--copies .` works from inside.

### For the owner to decide
These follow from limits that README.md or NOTES.md names. I saw each one, and the worst is first.
1. **Should a hollow copy that has lost its map still be taken as a source?** Copy a file that holds
   4 of 100 records without its map, as `cp -a desk/*.sgy stick/` would, and sync the whole grid
   from there. It exits 0 with "holds 100 of 100 records", though 96 are holes, and `verify --source
   stick` passes. A good copy is told "the source has changed; sync with --refresh", which replaces
   its records with zeros. You accepted sources with holes before copies were used as sources.
2. **Should `--refresh` take a copy back to an older survey?** Fill a workstation, change the
   survey, fill a laptop from the survey, and sync the laptop from the workstation. It says "the
   source has changed; sync with --refresh". That exits 0, and swaps the current records for the
   outdated ones. Nothing says that it's the workstation that is out of date.
3. **Should a copy with a second hard link be changed?** After `cp -al desk laptop`, a sync from
   desk is refused. But `trim --copies laptop`, or a sync from the survey, exits 0 and frees desk's
   records too, 96 of 100 in my run. Desk's map then no longer recognizes it. If desk was
   interrupted, `status` goes on saying that it holds 42,991 records when it has 4.
4. **Should an interrupted source make a finished copy?** Back up a workstation's copy, change the
   survey, kill the refresh, and `cp -a` the backup over it. A laptop that's filled from there, and
   widened from the survey, has 6,400 records of each version. Both syncs exit 0, and `status` shows
   nothing amiss. Only `verify`, with the survey, finds it. You accepted that for the interrupted
   copy itself, but it now spreads.
5. **Should a dead trace keep an interrupted laptop from carrying on?** Kill a sync that has fetched
   an all-zero record, and trim that record from the workstation. The laptop is told to "sync from
   the survey", even if its outline no longer wants that record. Trimming the laptop first works
   without the survey, but nothing says so.
6. **Should the source folder's permissions count?** A survey file of mode 644, kept private by a
   folder of mode 700, gave a copy of mode 644 in a new folder of mode 755.

A source on tmpfs that was changed through a mapping also got two versions mixed, with exit code 0.
You have already settled that one.
