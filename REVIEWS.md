# Reviews

## 2027-01-09, of fab71bc

Unless a case gives its own, the table is this, the file is `collars/C1/a.csv`, and the command is
`refile fittings.csv collars filed --tracks`.

    collar,animal,fitted,removed
    C1,Luna,2026-03-02,2026-03-10
    C1,Rex,2026-03-10,

### Bugs
**1. A changed header is missed if the line above it has no newline, and the readings below it are
misread with no warning.** A download that's cut off and then appended to gives such a file:

    timestamp,received,lat
    2026-03-05 08:00:00,2026-03-0received,timestamp,lat
    2026-03-11 08:00:00,2026-03-09 08:00:00,61.1

- Right: the last reading is undated, and the exit code is 1. NOTES.md's rule 8 says that a reading
  below a changed header goes to no animal. It was taken on March 9, so by rule 2 it can't be Rex's.
- Seen: it's filed under Rex, by the time that it was received, and has no flag in his track. The exit
  code is 0, and nothing is on standard error, with or without tracks.

So does `cat` of two whole downloads, if the first has no final newline:

    timestamp,lat,lon
    2026-03-05 08:00:00,61.0,11.0timestamp,lon,lat
    2026-03-06 08:00:00,11.1,61.1

Luna's track gets `Luna,C1,2026-03-06T08:00:00Z,,11.1,61.1` under `lat,lon`, so the two are swapped,
with no flag and exit code 0. Only the joined line is flagged `damaged`. Both files are handled
rightly once there's a newline before the second header. README.md only promises to notice "a later line
that would pass as a header", but the one exception that it warns of is a header with no column of times.

**2. `--time-column` ignores case only in ASCII letters.** This one is minor, and isn't silent. Run with
`--time-column čas` on:

    Čas,lat
    2026-03-05 08:00:00,61.0

- Right: the file is linked under Luna. NOTES.md says "Column names ignore case", and a track's other
  columns do match by Unicode's folding.
- Seen: the whole file is undated, with exit code 1. `--time-column ČAS` works. Likewise, below the
  header `čas,lat,lon`, a later `Čas,lon,lat` isn't taken for a changed header. That line is undated, but
  the readings below it reach the track with `lat` and `lon` swapped.

### For the owner to decide
These are as README.md or NOTES.md says, or could fairly be wanted, but each could hurt a user. All were
tried, and all exit with 0 and no warning unless it says otherwise.
- **A line with too few cells counts as sound.** Below `id,timestamp,received,lat`, the line
  `2026-03-09 08:00:00,2026-03-11 08:00:00,61` goes to Rex, by the time that it was received. A line
  that's cut off inside `61.0` gives the track a latitude of `6`, with no flag.
- **Two readings that ran together can pass as one.** Below `timestamp,lat,lon,dop`, the line
  `2026-03-05 08:00:00,61.2026-03-12 08:00:00,62,11` is one row of Luna's, with no flag. Rex's reading is
  inside it.
- **A last line that's cut off before its offset is read as UTC.** `61,2026-03-10T01:00:00`, which was
  to end in `+02:00`, goes to Rex and not to Luna.
- **A first line that seems to have a trailing separator lets later damage through.** Below
  `id,received,timestamp,note` and a first reading that ends in `a,`, the line
  `2,,2026-03-11 08:00:00,2026-03-05 09:00:00,` goes to Rex, by the wrong time.
- **A later header that renames the column of times isn't a changed header.** With
  `received,time,lat` on a line of its own in bug 1's file, the reading goes to Rex. The exit code is 1,
  but the warning only points to the header's line.
- **Marks that are made by hand in a track are lost.** A typed `capture` or `damaged` and a deleted row
  are all undone, and no copy is set aside. Analysts mark such rows by hand today, says the ticket. This
  is NOTES.md's open question. Someone's own `tracks/template.csv`, with only the header
  `animal,collar,time_utc,flag,mine`, is deleted too.
- **A linked original that's been emptied isn't reported as missing.** Without tracks, the run only
  prints `removed …`. With them, the old track is set aside, and the exit code is 1.
- **Ditto marks in the table can hide a row.** If two rows running have just `"` in a column of notes,
  CSV makes the second part of the first's note, and that collar's readings are all unworn. So are those
  of any collar that isn't in the table.
- **A column that's called `recovery hours` is ignored,** like any unknown one, so no row is flagged.
- **A link shows an original's growth at once.** Rex's new reading was in Luna's folder until the next
  run.
- **The permissions of a collar's folder aren't followed.** With `collars/C1` at mode 700 and its files
  at 644, everyone can read their pieces and tracks.

### What else was tried, with no bug found
- 400 generated histories of 14 runs, with noisy files and changes to the table, the hours, the originals
  and their modes. Each run's trees and tracks matched a fresh start's, and each row's animal and
  `capture` flag matched the table. Another 30,000 files with stray quotes, CRs, byte-order marks and
  bytes that aren't UTF-8 caused no panic.
- Odd times, names and tables; a table from a pipe; links for OUT, its folders and a collar's folder; a
  file that becomes a folder; a copy of OUT inside COLLARS; moved and unmounted originals; a default ACL
  on OUT; four runs at once; and 23 kills, after which the next whole run was always right. All of this
  ran as root, so unreadable files weren't tried.
- Large inputs, none of which took a minute: 365 cumulative downloads, 16,000 columns, four million
  alternating lines, a line of 200 MB, and 40,000 pieces set aside. The slowest was correcting every
  wearer's hours in one original of five million readings. That took 17 s for 50 wearers and 40 s for
  200, though the first run took under 5 s.
