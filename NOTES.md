# Notes

## Open questions
There are none.

## Rules that must always hold
1. Every reading lands in exactly one place, byte for byte: none is lost, and none is filed twice. A track
   is a copy, and doesn't count as a second place.
2. A reading goes to the animal that wore the collar at that time, and to no animal if none did. A
   reading at the instant of a handover belongs to the later period. A reading below a changed header
   goes to no animal until the first header returns.
3. The originals stay unchanged.
4. A table that puts one collar on two animals at once is refused, and nothing changes.
5. Once data has stopped arriving, a run leaves the trees and tracks as a fresh start would, whatever came
   before it: a correction, an interrupted run or a release that filed differently. Corrected dates rebuild
   only what they affect.
6. An interrupted run never leaves a reading in two places, or in two animals' tracks. It may leave a
   track missing, but never half written.
7. No data is deleted that can't be made again from an original.
8. A run that removes a missing original's link never exits with 0.
9. Every reading filed under an animal is accounted for by exactly one row of its track, and the track
   has nothing else.
10. A row is flagged `capture` just when it's inside its period's recovery and would otherwise have no
    flag, and the hours have no other effect. A recovery starts at its fitting and lasts `recovery_hours`,
    or until its removal if that's sooner. Its first instant is inside it, and the instant at which it ends
    isn't.
11. An appended line only stops a run if it lands while that very original is being filed. A rewrite of
    the readings that a run is using stops it.

## Other rules
### The table
- The table is UTF-8. Its columns may be in any order and any case, and others are ignored. So are blank
  lines below the header. Every other row needs a cell for each column, and a quoted cell may span lines.
- Its separator is the comma, semicolon, tab or bar by which its header has the most of the four required
  columns. Only if two of them tie do the first rows have a say.
- A bare date is the midnight that starts it, so a collar that's "removed 2026-03-10" gives the animal none
  of that day's readings.
- The table is also refused if one animal has two overlapping rows for a collar, if a removal isn't later
  than its fitting, or if a name is empty, starts with a dot, has a slash or a control character below
  space, or is over 255 bytes. Only the first mistake is reported.
- `recovery_hours` may appear only once. A cell is one to four ASCII digits, or empty for 0, and anything
  else refuses the table. Only spaces may be around the digits, and not tabs.
- An animal may wear two collars at once. Animals' names and serial numbers don't ignore case.
- A collar in the table that has no files gets a note, which doesn't change the exit code.

### The originals
- Names in COLLARS that start with a dot are ignored, and so is `lost+found` at its top, whether or not they
  can be read. Links, pipes and files outside a collar's folder are skipped with a warning.
- Neither of COLLARS and OUT may be inside the other.
- A reading that's in two originals is filed from each.
- A file whose readings are all unworn, or all undated, is linked too. An empty file, or one with only a
  header, appears nowhere.
- If an original can't be read, or changes while it's being filed, the run stops before the trees change.
- An original that changed less than 2 s before a run is read again by the next run.

### Lines, headers and damage
- Column names, including that of the column of times, match by Unicode's simple case folding. A track's
  match by ASCII's if they aren't UTF-8, and an empty name is a name too.
- A first line with a time in it, or of more than 1 MiB, isn't a header, so that whole file is undated. A
  file whose header has only one column is taken to have commas between its cells.
- A line may start with a byte-order mark. A header, or a line that has quotes, may start with two.
- Times count to the microsecond, and finer digits are dropped. A reading's time needs its seconds, and a
  quoted cell can't span lines. Otherwise the line is undated.
- A blank line or a repeated header stays with the line before it. A repeat has the first header's very
  bytes, apart from a byte-order mark and the line's ending, so other capitals or quotes are a change.
- A later line that would pass as a header, and isn't a repeat, is a changed header. It's undated, and so is
  every reading below it, until the first header is repeated.
- A line that's undated or has too many cells is a changed header too if, ignoring case, it has the name of
  the column of times anywhere, and one of the first header's names as a whole cell. A name counts if it's a
  whole cell by the file's own separator, or by commas, semicolons and tabs alike. Quotes, outer spaces and
  empty names are ignored. A line that ends with the first header's very text neither starts nor ends a
  change by this rule.
- A line with more cells than the header only keeps its time if the column of times is the header's first,
  the line has no other time, and its second cell has no `+`, `-` or `:`. Any other is undated.
- The first line below the header that's neither blank nor a repeat settles whether a file's lines may end
  in a separator. If it has exactly one more cell than the header, and that cell is empty, then any line may
  have one such cell, which isn't one too many. That cell may be `""`, but one with a space isn't empty.

### What's deleted, and what's set aside
- An outdated piece is deleted only if its original still has all of its lines, in the same order. A last
  line with no newline only has to be the start of one of them. So a piece with lines deleted is rebuilt. Any
  other is set aside, as is a file that's changed during the run.
- An outdated link is removed if it's the one that refile makes for that original, from this COLLARS or an
  earlier one, even if the original is lost. Any other link is set aside with its target unchanged, so a
  relative one has to be moved back before it works.
- If a folder, a link or a pipe has taken an original's name, the link to it is set aside, and isn't reported
  as missing. So is a link to something under an ignored name, unless that's seen to be gone.
- A run that removes a lost original's link prints `refile: missing original COLLAR/FILE` on standard error.
  It does so before the trees change, so the warning is only repeated if that run is interrupted before the
  link has gone. A file that an interrupted run set aside isn't mentioned again.
- A folder in the trees that has no files is removed, whoever made it.
- An outdated track is deleted if the originals hold all its values. Otherwise it's set aside, and so is any
  other file in `tracks`. A file is only taken for a track if it can be read, begins with a track's four
  columns, and every line that isn't empty has the header's number of cells, the file's own animal and a
  known flag.
- The originals hold a value if a line of that collar, at that instant, has it in that column, wherever the
  line is now filed. The time may be read from any `--time-column` that the index remembers. A line that's
  undated or has too many cells holds no values. A row with no values needs just a reading at its instant,
  and a column with no values needs nothing.

### Permissions
- A piece is read-only, and has its original's read permissions and ACL, with the same owner and group where
  the user may give them. If the group matters and can't be given, only the user can read the piece.
- Whenever an original is filed again, as it is after its permissions change, a piece is rebuilt if a new one
  would have other permissions. Folders follow the umask.
- A track gets its permissions as a piece does if its originals all have the same owner, group, mode and ACL.
  Otherwise only the user can read it. A track whose own permissions were changed is rebuilt.

### Tracks
- A track has commas and LF, and only cells with a comma, a quote or a CR are quoted. Rows go by time, and
  then by collar in byte order. Conflicting rows are as first met, and a `damaged` row comes last. A time has
  six decimals if it has a fraction.
- After the first four columns come those of the originals that gave it readings, except their column of
  times, as first met in byte order of COLLAR/FILE. A name keeps its first spelling. One that's twice in a
  header is two columns, and the first four never match an original's.
- Names and values lose their quotes and outer spaces, and otherwise keep their bytes, including tabs. Values
  compare as text, so once a half-downloaded `61.` is completed, the old track is set aside.
- A recovery covers only its own period's readings, and not those of the animal's other collars.
- After the other files' lines, a run prints `wrote tracks/Luna.csv (readings 6, rows 3, flagged 0)` or
  `removed tracks/Rex.csv`, by animal. `capture` rows count among the flagged. Flags don't change the exit
  code.
- `--tracks` makes the folder `tracks` even if no animal has readings. A file or a link with that name is set
  aside by `--tracks`, and is otherwise left alone.
- An animal whose name is over 251 bytes has no track, since ANIMAL.csv would be too long. Each run that
  keeps tracks warns of it and exits with 1.
- A track leaves out what's been appended since its original was filed, even the rest of an unfinished last
  line. A change to an original's permissions during a run with tracks may stop it, as a rewrite does.
- A track that's already right isn't rewritten. A correction reads only the originals that it affects, and
  those of the animals whose readings change, or enter or leave a recovery. Corrected hours affect no original
  without tracks. With them, they affect those that give an animal readings and span a time that enters or
  leaves a recovery.
- If an outdated track has values that aren't in the originals that the run has read, its collars' other
  originals that span those times are read too, before it's set aside.
