# refile

Refiles wildlife tracking data from folders per collar into folders per animal. A file that fits one
wearing period is linked, and any other is divided. Run it again whenever data arrives or a date is
corrected: it reads and rebuilds only what's affected. The originals are never changed.

    refile FITTINGS COLLARS OUT [--time-column NAME] [--tracks]

Build it with `stet release -o out/refile`.

## An example

```sh
mkdir -p collars/C101
cat > collars/C101/march.csv <<END
timestamp,lat,lon
2026-03-01T09:00:00Z,59.91,10.75
2026-03-05T12:00:00Z,61.20,11.40
2026-03-10T12:00:00Z,61.31,11.52
END
cat > fittings.csv <<END
collar,animal,fitted,removed
C101,Luna,2026-03-02,2026-03-10 12:00
C101,Rex,2026-03-10 12:00,
END
refile fittings.csv collars filed

sed -i 's/2026-03-10 12:00/2026-03-11/' fittings.csv   # The handover was a day later.
refile fittings.csv collars filed
```
```text
wrote unworn/C101/march.csv
wrote animals/Luna/C101/period-1/march.csv
wrote animals/Rex/C101/period-1/march.csv
read 1 of 1 originals: 3 made, 0 removed, 0 unchanged
removed animals/Rex/C101/period-1/march.csv
wrote animals/Luna/C101/period-1/march.csv
read 1 of 1 originals: 1 made, 1 removed, 1 unchanged
```

## What goes in
- **FITTINGS** is a CSV table with the columns `collar`, `animal`, `fitted` and `removed`. Leave
  `removed` empty while the collar is on. For a collar that fell off, give the time that it fell. A
  time is `2026-03-10`, `2026-03-10 12:00` or RFC 3339. An optional column, `recovery_hours`, says for
  how long after each fitting a track's rows are flagged `capture`. It takes one to four digits, and an
  empty cell means 0. The header settles the separator, and other columns are ignored.
- **COLLARS** has a folder for each serial number, which may have subfolders. Each file has a header
  and then one reading on each line, with commas, semicolons or tabs between the cells. The column
  `timestamp` (or `--time-column`) has a time such as `2026-03-10T12:00:00Z` or `2026-03-10 12:00:00`.
  Its name may be in any case. Hidden names are ignored, and so is `lost+found` at the top.

A time with no offset is in UTC. A reading at the instant of a handover belongs to the later period.

A later line that would pass as a header, and isn't a repeat of the first, is a changed header. It's
undated, and so is every reading below it, until the first header is repeated.

A header may also have run into the line above. So a line that's undated or has too many cells is a changed
header too if, ignoring case, it has the name of the column of times anywhere, and one of the first header's
names as a whole cell. For this, the line is split at every separator, and quotes, outer spaces and empty
names are ignored. A line that ends with the first header's very text neither starts nor ends a change by
this rule.

A line with more cells than the header only keeps its time if the column of times is the header's first,
the line has no other time, and its second cell has no `+`, `-` or `:`. Any other is undated.

But some collars end every line with a separator, and the first line below the header that's neither
blank nor a repeat of it settles that for its file. If it has exactly one more cell than the header, and
that cell is empty, then any line of the file may have one such cell, which isn't one too many. Damage to
that first line can fool this rule, either way: sound readings may be undated, or a damaged line may be
filed by the wrong time.

These rules can't catch all damage. In each of these cases, a reading may go to the wrong animal, or a
value to the wrong column, and there may be no warning:
- A later header has no column of times, or calls it something else.
- A header has run into a line that still has a time and not too many cells, or none of the first header's
  names is left as a whole cell, or it only adds columns in front of the first header's.
- A line has lost a cell, or is cut off inside a value or before its time's offset.
- Two readings have run together, and between them don't have too many cells.
- A stray separator falls inside an offset with no colon, as in `+05,30`, or inside the fraction of a time
  that has no `+` or `-` offset.

They can also undate sound readings. A damaged line that happens to have those names counts as a changed
header, as does a repeat of the header that the next reading has run into.

## What comes out
OUT has to be new, empty or from an earlier run, on a disk that has symbolic links.

| In OUT | What it holds |
|-|-|
| `animals/ANIMAL/COLLAR/period-N/FILE` | Readings from the Nth time that this animal wore this collar |
| `unworn/COLLAR/FILE` | Workshop tests, and readings after a collar came off |
| `undated/COLLAR/FILE` | Lines with no readable time, most lines with too many cells, changed headers and the readings below them, and whole files with no column of times |
| `tracks/ANIMAL.csv` | With `--tracks`, a copy of all the animal's readings, joined and in order of time |
| `set-aside/N/…` | Files that were found in those folders, but that no original accounts for, such as your own notes and links, or the pieces of a lost original. They're yours to keep or delete |
| `.refile/index` | A cache. Without it, the next run reads every original, and sets aside any links to where COLLARS used to be, and tracks that were made with another column of times |

A piece has its original's header and its own lines, byte for byte and in order. A link is symbolic
and absolute, so use `cp -rL` to send an animal's folder to someone. **A link is the original:** don't
edit it, and run refile again after an original grows, since the link shows the new readings before
they've been placed.

| Exit code | Meaning |
|-|-|
| 0 | Everything is filed |
| 1 | The trees are up to date, but something is undated, was set aside or was skipped, or an original is missing |
| 2 | The table or the command was refused, or another run is using OUT. Nothing changed |
| 3 | A file couldn't be read or written. Mend that, and run it again |

A run that removes a link whose original is no longer in COLLARS prints `refile: missing original
COLLAR/FILE` on standard error, and exits with 1. Later runs don't repeat the warning. If the disk just
wasn't mounted, mount it and run refile again.

After a crash or a failing disk, some readings may be missing from the trees until the next run, but
none is in two places.

## Tracks
`--tracks` also keeps one file for each animal that has readings. While OUT has the folder `tracks`,
every run keeps it up, with or without the option. To stop, remove the folder.

```text
animal,collar,time_utc,flag,Lat,DOP,lon
Luna,C1,2026-03-04T08:00:00Z,,61.1,3,
Luna,C1,2026-03-05T08:00:00Z,,61.2,2,11.2
```

A track is CSV with commas and LF, and only cells with a comma, a quote or a CR are quoted. After its
first four columns come those of the originals that gave it readings, except their column of times, as
first met in byte order of COLLAR/FILE. Names match whatever their case, and keep their first spelling.
A name that's twice in one header is two columns, and the first four never match an original's. Names
and values lose their quotes and outer spaces, and otherwise keep their bytes. A time has six decimals
if it has a fraction. Rows go by time, and then by collar in byte order.

One collar's readings at one instant are joined, from whatever files. Values compare as text.

| Flag | Meaning |
|-|-|
| None | No column has two different values, apart from empty ones, so this one row has them all |
| `capture` | The same, but the row is inside its period's recovery |
| `conflict` | Some column has two values. Nothing is filled in, and each distinct row appears once, as first met |
| `damaged` | Some lines had too many cells. They take no part in the join, and add this last row with no values |

A recovery starts at its fitting and lasts `recovery_hours`, or until its removal if that's sooner. Its
first instant is inside it, and the instant at which it ends isn't. It doesn't cover the readings of
another collar that the animal is wearing. Apart from the flag, the hours change nothing in a track or
in the trees.

After the other files' lines, a run prints `wrote tracks/Luna.csv (readings 6, rows 3, flagged 0)` or
`removed tracks/Rex.csv`, by animal. Flags don't change the exit code.

A track that's already right isn't rewritten, and a correction reads only the originals that it affects
and those of the animals whose readings change, or enter or leave a recovery. An outdated track is
deleted if the originals still hold all its values. Otherwise it's set aside, and so is any other file
in `tracks`. Flags aren't values, so mark rows by hand only in a copy. A track is read-only, and has its
originals' permissions if they all have the same. Otherwise only the user can read it.

Data may go on arriving during a run. With tracks or without, an appended line only stops the run, with
exit code 3, if it lands while that very original is being filed. Tracks have just the readings that the
run filed, and the next run takes up the rest. A rewrite of the readings that a track needs stops the run.

After a crash, a track may be missing until the next run, but none is half written, and no reading is in
two animals' tracks.

## Other limits
- A quote inside an unquoted cell, as in `61°12'30"N`, makes a reading undated. A first line that holds a
  reading is taken for a header if it names the column of times and has no time in the usual form.
- In the table, a misspelled `recovery_hours` is ignored like any other column. A lone `"` as a ditto mark
  opens a quoted cell, which can hide the next row.
- The permissions of folders aren't followed, and aren't kept in the trees, so restrict OUT itself. A piece
  that the user can't read stops the run.
- A linked original that's been emptied isn't reported as missing. If standard error can't be written, its
  warnings are lost.
- Damage to the index can give a wrong track, and following a moved COLLARS gets slower with every earlier
  move. For either, remove `.refile/index` after a run.
- When a new release corrects a track, the old one is set aside if it has values from lines that are now
  undated.

## How sure it is
**Proved,** with where each proof stops. The proofs start from what a line has been taken to say.
Finding the separator and the columns, reading a time, splitting a collar's line into values, judging a
line with too many cells, and recognizing a header, a blank line or a trailing separator are only tested.
So damage that isn't noticed, such as a missing cell, can still put a reading under the wrong animal, or a
value in the wrong column.
- **The table.** Each row of an accepted table becomes one period of its collar, with that row's animal
  and times, and there are no other periods. Blank rows are skipped, and a quoted cell may carry a row
  over several lines. An animal's periods with a collar are numbered by time. If every row is well
  formed, the table is refused just when two rows have one collar on at the same instant. OUT isn't
  opened until the table is accepted. Judging what's well formed is only tested.
- **Who gets a reading.** An instant belongs to an animal just when a row has it wearing that collar,
  to the later period at a handover, and to `unworn` if no row covers it.
- **Dividing a file.** If a file doesn't change while it's read, the plan for dividing it covers all of
  it. Every reading goes whole to the place for its time, or to `undated`, just once and in order. A
  file is only linked if all of it has one place. Only the first line that's neither blank nor a repeat
  of the header settles whether trailing separators are allowed. Listing the originals, picking their
  collar's periods, and writing the planned files are only tested.
- **Changed headers.** A changed header, and every reading below it until the first header returns, goes
  to `undated`. Recognizing one is only tested, whether it's on a line of its own or has run into another.
- **Joining.** Take one collar's readings at one instant. Each one that isn't damaged has all its values
  in exactly one row, and any damaged ones share one more row, with no values. There's no other row, and
  every value comes from that column of a reading. Rows are flagged `conflict` just when two undamaged
  readings have different values in a column, not counting empty ones. Gathering an animal's readings by
  instant, telling which are damaged, matching their columns, and sorting and writing the rows are only
  tested.
- **Recoveries.** Each period has its own row's hours, or 0 for an empty cell or no column, and a table
  is refused if a cell is neither empty nor one to four digits. An instant is in a recovery just when
  the collar's row says so, and the hours have no say in which animal gets it. Given whether an instant
  is in a recovery, its row is flagged `capture` just when it is and would otherwise have no flag, and
  nothing else about the rows changes. Passing that answer on from a reading to its row, counting the
  flags and refusing a second column of hours are only tested.
- **Paths.** Different originals or places never get the same path. Paths are compared as text, so OUT
  should be on a disk that tells `Rex` from `rex`.
- **Corrections.** The check that lets a run skip a file never misses a correction. If it passes, no
  instant from the file's earliest reading to its latest has changed place, or, when the file is in a
  track, has entered or left a recovery. That a run acts on this check and rebuilds just what's affected
  is only tested, as are keeping the index and noticing that a file has changed.
- **Deleting.** Apart from its drafts and its index, the program only deletes a file that has a path
  that it would make, and that it found to be one of these:
  - A link to that path's original, in this COLLARS or an earlier one. Remembering the earlier ones is
    only tested.
  - A file whose lines are all in that original, in order. A last line with no newline only has to be
    the start of one.
  - A track that has passed a search for its values in the originals. That search is only tested, and
    it doesn't protect flags or column names that were typed by hand.

  Just before the deletion, it checks that the file's inode, size and time haven't changed during the
  run. A save in the instant after that check is still lost. The index is the only file that it writes
  over.
- **Missing originals.** Before a link or a piece is deleted, its original was either listed in COLLARS
  or reported missing, and a run that has reported one doesn't exit with 0. An original that's been
  emptied or cut short doesn't count as missing. That there are no false or repeated warnings is only
  tested.
- **The order of an update.** New files, including tracks, are drafted and synced to the disk before any
  outdated file leaves, and those leave before any new one appears. That every outdated file is picked
  to leave, and that this order survives a crash, are only tested.

**Checked at run time:** the program can only read FITTINGS and COLLARS, and only write in OUT
(package.stet). No name with a slash is used for an animal's or a collar's folder.

**Only tested:**
- After generated histories, the trees, what's set aside, the counts, the missing originals and the
  exit code match a simple model, and the originals and every file that was already right keep their
  inodes and times. The histories have corrections, offsets, readings a microsecond from a handover,
  untidy files, changed headers, extra cells, originals that grow, change, move or are lost, people's
  own files and links, and a lost index.
- Through the same kind of histories, tracks match a model too, as does the count of originals that were
  read, unless a track is set aside. Those histories also correct the hours of recovery. A 64-bit hash
  tells whether an animal's readings have changed, or have entered or left a recovery.
- A kill, a power cut or a failing disk at any step never files a reading twice, or loses a file
  that's being set aside or the warning of a missing original, and the next run finishes. Nor does it
  leave a track half written, or a reading in two animals' tracks.
- Two runs at once, and an original that's rewritten or appended to at any step of a run. A 64-bit hash
  tells a rewrite from an append.
- A line that's cut off and joined to the next reading, or has a stray separator, isn't filed by the wrong
  time, and nothing is dated below a reordered header that has run into it. That's apart from the limits
  under "What goes in", and provided that the file's first row is sound, and that its rows have a cell for
  each column and either all or none of them end in an extra separator.
- A table is read the same whatever its separator, its notes and its blank lines.
- A piece follows changes to its original's owner, group, mode and ACL. A track follows its originals'
  group, mode and ACL.

On 100,000 small originals, the first run took 8 s and a correction 0.8 s, in about 120 MB. Dividing
one file of 940 MB took 4 s, in 13 MB. Memory does grow with a file's longest line below the header,
and by about 90 bytes each time that a line has a different place from the one before.

Adding tracks for those 100,000 originals took 3 s, and a correction 0.7 s, in about 185 MB. Memory also
grows with one animal's readings: a track of five million took 2 s and 710 MB to build, and 9 s and
1.2 GB to replace. The same readings, shared between 50 animals, took under 30 MB.
