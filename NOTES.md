# Notes

## Open questions
- SPEC.md gives no formats. Layouts, outlines and coverage maps are JSON. A grid is taken to be a
  full rectangle, so a survey with missing traces has to be padded first.
- Should a changed source be fetched again without asking? For now it's refused until the user
  passes `--refresh`, since they may be in the middle of work on the old version.

## Rules that must always hold
1. Every record in my outline, and every header, is at its original offset with its original bytes.
2. The coverage map never claims a record that wasn't copied, even if it would read as zeros, and
   even after a crash, a power cut or a full disk.
3. A changed source is never mixed with records from its earlier version.
4. Changing my outline fetches only what's new, and frees only what I no longer want.
5. My sources, and any file that isn't a hollow copy, are never changed.
