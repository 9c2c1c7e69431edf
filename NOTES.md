# Notes

## Open questions
The spec is a short brief, so these were decided without the owner.

- **What do the collars' files look like?** They're taken to be CSV with a header, one reading on
  each line, and a column of timestamps. Any other file is kept whole in a third tree, `undated/`.
- **Which time zone is meant where none is written?** UTC, in the table and in the readings. A date
  with no time in the table means the midnight that starts it, so a collar that's "removed
  2026-03-10" gives the animal none of that day's readings.
- **Hard links or symbolic links?** Symbolic. They work across disks and on originals that are
  read-only or another user's, and making one doesn't touch the original's link count or times.
- **May one animal wear two collars at once?** Yes. The spec only forbids the reverse.

## Rules that must always hold
1. Every reading lands in exactly one place: none is lost, and none is filed twice.
2. A reading goes to the animal that wore the collar at that time, and to no animal if none did. A
   reading at the instant of a handover belongs to the later period.
3. The originals stay unchanged.
4. A table that puts one collar on two animals at once is refused, and nothing changes.
5. Corrected dates rebuild only what they affect, and give the same trees as a fresh start would.
6. A run that's interrupted never leaves a reading in two places, and the next run finishes its work.
7. Nothing is deleted that can't be made again from an original.
