# Notes

## Open questions
There are none.

## Rules that must always hold
1. Every reading lands in exactly one place, byte for byte: none is lost, and none is filed twice. A track
   is a copy, and doesn't count as a second place.
2. A reading goes to the animal that wore the collar at that time, and to no animal if none did. A
   reading at the instant of a handover belongs to the later period. A reading below a changed header
   goes to no animal until the first header returns.
3. The originals stay unchanged.
4. A table that puts one collar on two animals at once is refused, and nothing changes.
5. Once data has stopped arriving, a run leaves the trees and tracks as a fresh start would, whatever came
   before it: a correction, an interrupted run or a release that filed differently. Corrected dates rebuild
   only what they affect.
6. An interrupted run never leaves a reading in two places, or in two animals' tracks. It may leave a
   track missing, but never half written.
7. No data is deleted that can't be made again from an original.
8. A run that removes a missing original's link never exits with 0.
9. Every reading filed under an animal is accounted for by exactly one row of its track, and the track
   has nothing else.
10. A row is flagged `capture` just when it's inside its period's recovery and would otherwise have no
    flag, and the hours have no other effect. A recovery starts at its fitting and lasts `recovery_hours`,
    or until its removal if that's sooner. Its first instant is inside it, and the instant at which it ends
    isn't.
11. An appended line only stops a run if it lands while that very original is being filed. A rewrite of
    the readings that a run is using stops it.

## Other rules
- The collars' files are CSV with a column of times. Any other file is kept whole in `undated/`.
- A time with no offset is in UTC. A bare date in the table is the midnight that starts it, so a collar
  that's "removed 2026-03-10" gives the animal none of that day's readings.
- Links are symbolic, and show an original's growth until the next run.
- An animal may wear two collars at once.
- A reading that's in two originals is filed from each.
- The trees aren't for editing: a piece with lines deleted is rebuilt. A file that an interrupted run
  set aside isn't mentioned again.
- The table is also refused if one animal has two overlapping rows for a collar, if a removal isn't
  later than its fitting, or if a name is empty, starts with a dot, has a slash or a control character
  below space, or is over 255 bytes. Only the first mistake is reported.
- The table is UTF-8. Its columns may be in any order, and others are ignored. So are blank lines
  below the header. Every other row needs a cell for each column.
- The table's separator is the comma, semicolon, tab or bar by which its header has the most of the four
  required columns. Only if two of them tie do the first rows have a say.
- The column `recovery_hours` is optional, and may appear only once. A cell is one to four ASCII digits,
  or empty for 0, and anything else refuses the table, with or without tracks. Only spaces may be around
  the digits, and not tabs.
- A recovery covers only its own period's readings, and not those of the animal's other collars.
  `capture` rows count among the flagged, and don't change the exit code.
- Without tracks, correcting the hours reads no original. With them, it reads those that give an animal
  readings and span a time that enters or leaves a recovery. If a reading does, its animal's other
  originals are read too.
- Column names ignore case, and the column of times matches as a track's columns do. Animals' names and
  serial numbers don't ignore case.
- Times count to the microsecond, and finer digits are dropped.
- A reading's time needs its seconds, and a quoted cell can't span lines. Otherwise the line is undated.
- A file whose header has only one column is taken to have commas between its cells.
- A trailing separator's empty cell may be `""`, but one with a space in it isn't empty.
- In the search for a header that has run into a line, a name counts if it's a whole cell by the file's own
  separator, or by commas, semicolons and tabs alike.
- A first line with a time in it, or of more than 1 MiB, isn't a header, so that whole file is undated.
- A collar that isn't in the table is unworn throughout. A collar in the table that has no files gets
  a note, which doesn't change the exit code.
- A file whose readings are all unworn, or all undated, is linked too. An empty file, or one with only
  a header, appears nowhere.
- A blank line or a repeated header stays with the line before it. A repeat has the first header's very
  bytes, apart from a byte-order mark and the line's ending, so other capitals or quotes are a change.
- Names in COLLARS that start with a dot are ignored, and so is `lost+found` at its top, whether or not
  they can be read. A link in the trees to something under such a name is set aside, unless that's seen
  to be gone. That includes links that an earlier release made into `lost+found`. Links, pipes and
  files outside a collar's folder are skipped with a warning.
- If an original can't be read, or changes while it's being filed, the run stops before the trees change.
- A track leaves out what's been appended since its original was filed, even the rest of an unfinished
  last line. A change to an original's permissions during a run with tracks may stop it, as a rewrite does.
- An original that changed less than 2 s before a run is read again by the next run.
- A piece is read-only, and has its original's read permissions and ACL, with the same owner and
  group where the user may give them. If the group matters and can't be given, only the user can read
  the piece. Whenever an original is filed again, as it is after its permissions change, a piece is
  rebuilt if a new one would have other permissions. Folders follow the umask, so restrict OUT itself
  if COLLARS is restricted.
- An outdated piece is deleted only if its original still has all of its lines, in the same order, and
  is otherwise set aside. A last line with no newline only has to be the start of one of them. A piece
  that's changed during the run is set aside too. A folder in the trees that has no files is removed,
  whoever made it.
- An outdated link is removed if it's the one that refile makes for that original, from this
  COLLARS or an earlier one, even if the original is lost. Any other link is set aside, with its
  target unchanged, so a relative one has to be moved back before it works.
- If a folder, a link or a pipe has taken an original's name, the link to it is set aside, and is
  reported as kept and not as missing.
- `missing original` is printed before the trees change. So if the run is interrupted before the link
  has gone, the run that does remove it warns again.
- `--tracks` makes the folder `tracks` even if no animal has readings. A file or a link with that name
  is set aside by `--tracks`, and is otherwise left alone.
- A track's names and values lose only outer spaces, and keep tabs. Its columns' names match by
  Unicode's simple case folding, or by ASCII's if they aren't UTF-8. An empty name is a name too.
- Originals have the same permissions if they have the same owner, group, mode and ACL. A track whose
  own permissions were changed is rebuilt.
- The originals hold a track's value if a line of that collar, at that instant, has it in that column,
  wherever the line is now filed. The time may be read from any `--time-column` that the index
  remembers. A line that's undated or has too many cells holds no values. A row with no values needs
  just a reading at its instant, and a column with no values needs nothing.
- Values compare as text there too, so once a half-downloaded `61.` is completed, the old track is set
  aside, with exit code 1.
- An animal whose name is over 251 bytes has no track, since ANIMAL.csv would be too long. Its readings
  are filed as usual, and each run that keeps tracks warns of it and exits with 1.
- A track with `capture` or another flag typed in is rebuilt, and no copy is kept.
- A file in `tracks` is only taken for a track if it can be read, begins with a track's four columns,
  and every line that isn't empty has the header's number of cells, the file's own animal and a known
  flag.
- If an outdated track has values that aren't in the originals that the run has read, its collars'
  other originals that span those times are read too, before it's set aside.
