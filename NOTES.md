# Notes

## Open questions
The spec is a short brief, so these were decided without the owner.

- **What do the collars' files look like?** They're taken to be CSV with a header, one reading on
  each line, and a column of timestamps. Any other file is kept whole in a third tree, `undated/`.
- **Which time zone is meant where none is written?** UTC, in the table and in the readings. A date
  with no time in the table means the midnight that starts it, so a collar that's "removed
  2026-03-10" gives the animal none of that day's readings.
- **Hard links or symbolic links?** Symbolic. They work across disks and on originals that are
  read-only or another user's, and making one doesn't touch the original's link count or times.
- **May one animal wear two collars at once?** Yes. The spec only forbids the reverse.
- **Do originals grow after they're filed?** A link shows new readings at once, so until the next run
  an animal's folder can show the next animal's. Copies would avoid that, but the spec asks for links.
- **Can the same reading be in two originals,** as when a collar is downloaded twice? Each copy counts
  as a reading, and is filed. Nothing looks for repeats.
- **Do people edit the trees?** A piece with some lines deleted, such as bad fixes, is rebuilt whole,
  and the selection isn't kept. A file that's saved in the instant between refile's last look at an
  outdated piece and its deletion is lost. And if a run is interrupted after it has set a file aside,
  no later run mentions it.

## Rules that must always hold
1. Every reading lands in exactly one place: none is lost, and none is filed twice.
2. A reading goes to the animal that wore the collar at that time, and to no animal if none did. A
   reading at the instant of a handover belongs to the later period.
3. The originals stay unchanged.
4. A table that puts one collar on two animals at once is refused, and nothing changes.
5. Corrected dates rebuild only what they affect, and give the same trees as a fresh start would.
6. A run that's interrupted never leaves a reading in two places, and the next run finishes its work.
7. No data is deleted that can't be made again from an original.
8. A reading below a changed header goes to no animal until the first header returns.
9. A run that removes a missing original's link never exits with 0.

## Other rules
- The table is also refused if one animal has two overlapping rows for a collar, if a removal isn't
  later than its fitting, or if a name is empty, starts with a dot, has a slash or a control character
  below space, or is over 255 bytes. Only the first mistake is reported.
- The table is UTF-8. Its columns may be in any order, and others are ignored. So are blank lines
  below the header. Every other row needs a cell for each column.
- Column names ignore case. Animals' names and serial numbers don't.
- Times count to the microsecond, and finer digits are dropped.
- A reading's time needs its seconds, and a quoted cell can't span lines. Otherwise the line is undated.
- A file whose header has only one column is taken to have commas between its cells.
- A trailing separator's empty cell may be `""`, but one with a space in it isn't empty.
- Two readings that ran together may go unnoticed if between them they have no more cells than are
  allowed.
- A first line with a time in it, or of more than 1 MiB, isn't a header, so that whole file is undated.
- A collar that isn't in the table is unworn throughout. A collar in the table that has no files gets
  a note, which doesn't change the exit code.
- A file whose readings are all unworn, or all undated, is linked too. An empty file, or one with only
  a header, appears nowhere.
- A blank line or a repeated header stays with the line before it. A repeat has the first header's very
  bytes, apart from a byte-order mark and the line's ending, so other capitals or quotes are a change.
- Names in COLLARS that start with a dot are ignored, and so is `lost+found` at its top, whether or not
  they can be read. A link in the trees to something under such a name is set aside, unless that's seen
  to be gone. Links, pipes and files outside a collar's folder are skipped with a warning.
- If an original can't be read, or changes while it's read, the run stops before the trees change.
- An original that changed less than 2 s before a run is read again by the next run.
- A piece is read-only, and has its original's read permissions and ACL, with the same owner and
  group where the user may give them. If the group matters and can't be given, only the user can read
  the piece. Whenever an original is read again, as it is after its permissions change, a piece is
  rebuilt if a new one would have other permissions. Folders follow the umask, so restrict OUT itself
  if COLLARS is restricted.
- An outdated piece is deleted only if its original still has all of its lines, in the same order, and
  is otherwise set aside. A last line with no newline only has to be the start of one of them. A piece
  that's changed during the run is set aside too. A folder in the trees that has no files is removed,
  whoever made it.
- An outdated link is removed if it's the one that refile makes for that original, from this
  COLLARS or an earlier one, even if the original is lost. Any other link is set aside, with its
  target unchanged, so a relative one has to be moved back before it works.
- If a folder, a link or a pipe has taken an original's name, the link to it is set aside, with that
  warning and not `missing original`.
- `missing original` is printed before the trees change. So if the run is interrupted before the link
  has gone, the run that does remove it warns again.
