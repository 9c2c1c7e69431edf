# refile

Tracking data arrives in a folder for each collar, but one collar may be worn by several animals, and one
animal may wear several collars. Given a table of fittings and removals, refile builds a folder for each
animal. It links a file that fits one wearing period, and divides any other. Run it again whenever data
arrives or a date is corrected, and it rebuilds only what's affected. It never changes the originals.

    refile FITTINGS COLLARS OUT [--time-column NAME] [--tracks]

## An example
Start at the top of this project. The first three lines build the program and move to an empty folder.

```sh
stet release -o out/refile
PATH="$PWD/out:$PATH"
cd "$(mktemp -d)"

mkdir -p collars/C101
cat > collars/C101/march.csv <<END
timestamp,lat,lon
2026-03-01T09:00:00Z,59.91,10.75
2026-03-05T12:00:00Z,61.20,11.40
2026-03-10T12:00:00Z,61.31,11.52
END
cat > fittings.csv <<END
collar,animal,fitted,removed
C101,Luna,2026-03-02,2026-03-10 12:00
C101,Rex,2026-03-10 12:00,
END
refile fittings.csv collars filed

sed -i 's/2026-03-10 12:00/2026-03-11/' fittings.csv   # The handover was a day later.
refile fittings.csv collars filed
```

The two runs print this:

```text
wrote unworn/C101/march.csv
wrote animals/Luna/C101/period-1/march.csv
wrote animals/Rex/C101/period-1/march.csv
read 1 of 1 originals: 3 made, 0 removed, 0 unchanged
removed animals/Rex/C101/period-1/march.csv
wrote animals/Luna/C101/period-1/march.csv
read 1 of 1 originals: 1 made, 1 removed, 1 unchanged
```

## What goes in
FITTINGS is a CSV table with the columns `collar`, `animal`, `fitted` and `removed`. Leave `removed` empty
while the collar is on, and give the time that it fell if it fell off. Write a time as `2026-03-10`, as
`2026-03-10 12:00` or in RFC 3339. A table that puts one collar on two animals at once is refused.

COLLARS has a folder for each serial number, which may have subfolders. Each file has a header and then
one reading on each line, with commas, semicolons or tabs between the cells. The column `timestamp`, or
the one that `--time-column` names, holds a time such as `2026-03-10T12:00:00Z` or `2026-03-10 12:00:00`.

A time with no offset is in UTC. A reading at the instant of a handover belongs to the later period.
[NOTES.md](NOTES.md) has the finer rules, such as those for damaged lines.

## What comes out
OUT has to be new, empty or from an earlier run.

| In OUT | What it holds |
|-|-|
| `animals/ANIMAL/COLLAR/period-N/FILE` | The readings from the Nth time that this animal wore this collar |
| `unworn/COLLAR/FILE` | Workshop tests, and readings from after a collar came off |
| `undated/COLLAR/FILE` | Lines whose time can't be read or trusted, and files with no column of times |
| `tracks/ANIMAL.csv` | With `--tracks`, a copy of all the animal's readings, in order of time |
| `set-aside/N/…` | Files from those folders that no original accounts for, such as your own notes. They're yours to keep or delete |
| `.refile/index` | A cache, which saves reading every original again |

A piece of a divided file has the original's header and its own lines, byte for byte and in order. A link
is symbolic and absolute, so use `cp -rL` to send an animal's folder to someone.

| Exit code | Meaning |
|-|-|
| 0 | Everything is filed. |
| 1 | OUT is up to date, but something is undated, was set aside or was skipped, or an original is missing. |
| 2 | The table or the command was refused, or another run is using OUT. Nothing changed. |
| 3 | A file couldn't be read or written, or changed while it was being read. Mend that, and run it again. |

If an original is reported missing because a disk wasn't mounted, mount it and run refile again.

## Tracks
`--tracks` also keeps one CSV file for each animal that has readings. From then on every run keeps them up,
until you remove the folder `tracks`. One collar's readings at one instant are joined, from whatever files.

```text
animal,collar,time_utc,flag,Lat,DOP,lon
Luna,C1,2026-03-04T08:00:00Z,,61.1,3,
Luna,C1,2026-03-05T08:00:00Z,,61.2,2,11.2
```

| Flag | Meaning |
|-|-|
| None | No column has two different values, apart from empty ones, so this one row has them all. |
| `capture` | The same is true, but the row is within `recovery_hours` of the fitting. That's an optional column of the table. |
| `conflict` | Some column has two values. Nothing is filled in, and each distinct row appears once. |
| `damaged` | Some lines had too many cells. They take no part in the join, and add this row with no values. |

## Limits
**Not all damage is noticed.** In these cases a reading may go to the wrong animal, or a value to the wrong
column, with no warning:
- A line has lost a cell, or is cut off inside a value or before its time's offset.
- Two readings have run together, and between them don't have too many cells.
- A stray separator falls inside an offset with no colon, as in `+05,30`, or inside the fraction of a time
  that has no `+` or `-` offset.
- A later header has no column of times, or calls it something else.
- A header has run into a line that still has a time and not too many cells. Nor is it noticed if none of
  the first header's names is left as a whole cell, or if it only adds columns in front of those.
- A file's first reading is damaged so that it seems to end in a separator.
- A first line holds a reading, but names the column of times and has no time in the usual form. It's taken
  for a header.

**Some sound readings are undated.** That happens to one with a quote inside an unquoted cell, as in
`61°12'30"N`. It can happen below a damaged line that looks like a header, below a repeated header that a
reading has run into, and in a file whose lines end in a separator but whose first reading is damaged.

**The table can hide mistakes.** A collar that isn't in it is unworn throughout, and a misspelled
`recovery_hours` is ignored. A lone `"` as a ditto mark opens a quoted cell, which can hide the next row.

**OUT isn't for editing.**
- A link is the original, so don't edit it. It shows new readings before they've been placed, so run refile
  again after an original grows.
- Mark a track's rows only in a copy, since flags and column names that you type aren't kept.
- A file that's saved over in the instant before refile deletes it is lost.

**Arriving data can stop a run.** That happens, with exit code 3, if an original grows while that very file is
being filed, or if readings that the run is using are rewritten. Other new readings wait for the next run.

**Disks and permissions matter.**
- OUT needs a disk that has symbolic links, and that tells `Rex` from `rex`.
- Pieces and tracks follow their originals' permissions, but folders don't, so restrict OUT itself. A piece
  that you can't read stops the run.
- After a crash, some readings or tracks may be missing until the next run.
- An original that's been emptied or cut short isn't reported as missing. If standard error can't be
  written, its warnings are lost.

**The index can go wrong.** Damage to it can give a wrong track, and following a moved COLLARS gets slower
with every earlier move. For either, remove `.refile/index` after a run. Without it, the next run reads every
original, and sets aside any links to where COLLARS used to be and any tracks that were made with another
column of times. When a new release corrects a track, the old one is set aside if it has values from lines
that are now undated.

**Large inputs take time and memory.** On 100,000 small originals, a first run took 8 s and a correction 1 s,
in about 130 MB, and adding tracks took 3 s, in 185 MB. Dividing a file of 940 MB took 4 s, in 13 MB. Memory
grows with a file's longest line, with how often its lines change place, and with one animal's readings: a
track of five million took 710 MB to build and 1.2 GB to replace. Correcting the hours of 200 animals that
share one such original took 40 s.

## What's proved, and what's only tested
These rules are proved, starting from what a line has been taken to say, and supposing that nothing panics.
Splitting a line, reading its time, finding its columns and recognizing damage or a header are only tested.
- **The table.** Each row of an accepted table becomes one period, with its animal, times and hours, and
  there are no others. A well-formed table is refused just when one collar is on twice at once, and OUT isn't
  opened until the table is accepted. Judging what's well formed is only tested, except for a cell of hours.
- **Who gets a reading.** An instant belongs to an animal just when a row has it wearing that collar, and
  otherwise to `unworn`. It's in a recovery just when that row says so.
- **Dividing a file.** If a file doesn't change while it's read, the plan for it sends every reading whole to
  the place for its time, or to `undated`, just once and in order. Readings below a changed header are undated
  until the first returns. A file is only linked if all of it has one place, and different originals or places
  never share a path. Listing the originals, picking their collar's periods and writing the planned files are
  only tested.
- **Joining.** Each undamaged reading has all its values in exactly one row, and no value is made up. Rows are
  flagged `conflict` and `capture` just as the table of flags says. Gathering the readings by instant, matching
  their columns, passing on which are in a recovery, and sorting and writing the rows are only tested.
- **Corrections.** The check that lets a run skip a file never misses a corrected date, or corrected hours if
  the file is in a track. Acting on that check, keeping the index and noticing that a file has changed are
  only tested.
- **Deleting.** Apart from its drafts and its index, refile only deletes its own link, a file whose text is all
  in its original, or a track that has passed a search for its values. It first checks that the file's inode,
  size and time haven't changed during the run, and it writes over nothing but the index. That search, and
  remembering where COLLARS used to be, are only tested.
- **Missing originals.** Before a link or a piece is deleted, its original was either listed or reported
  missing, and a run that reports one doesn't exit with 0. That no warning is false is only tested.
- **The order of an update.** New files are synced to the disk before any outdated file leaves, and those leave
  before any new one appears. That every outdated file is picked to leave is only tested.

While it runs, the program is only allowed to read FITTINGS and COLLARS, and to write in OUT.

The tests also compare the trees, the tracks, the counts and the exit code with a simple model, through
generated histories of corrections, damage and lost files. They try a kill, a power cut and a failing disk at
each step of a run, as well as two runs at once, originals that change during a run, and changes to
permissions. A 64-bit hash tells whether an animal's readings have changed, and a rewrite from an append.
