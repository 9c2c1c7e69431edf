# Reviews

## 2027-01-09, of fab71bc

Unless a case gives its own, the table is this, the file is `collars/C1/a.csv`, and the command is
`refile fittings.csv collars filed --tracks`.

    collar,animal,fitted,removed
    C1,Luna,2026-03-02,2026-03-10
    C1,Rex,2026-03-10,

### Bugs
**1. A changed header is missed if the line above it has no newline, and the readings below it are
misread with no warning.** A download that's cut off and then appended to gives such a file:

    timestamp,received,lat
    2026-03-05 08:00:00,2026-03-0received,timestamp,lat
    2026-03-11 08:00:00,2026-03-09 08:00:00,61.1

- Right: the last reading is undated, and the exit code is 1. NOTES.md's rule 8 says that a reading
  below a changed header goes to no animal. It was taken on March 9, so by rule 2 it can't be Rex's.
- Seen: it's filed under Rex, by the time that it was received, and has no flag in his track. The exit
  code is 0, and nothing is on standard error, with or without tracks.

So does `cat` of two whole downloads, if the first has no final newline:

    timestamp,lat,lon
    2026-03-05 08:00:00,61.0,11.0timestamp,lon,lat
    2026-03-06 08:00:00,11.1,61.1

Luna's track gets `Luna,C1,2026-03-06T08:00:00Z,,11.1,61.1` under `lat,lon`, so the two are swapped,
with no flag and exit code 0. Only the joined line is flagged `damaged`. Both files are handled
rightly once there's a newline before the second header. README.md only promises to notice "a later line
that would pass as a header", but the one exception that it warns of is a header with no column of times.

**2. `--time-column` ignores case only in ASCII letters.** This one is minor, and isn't silent. Run with
`--time-column čas` on:

    Čas,lat
    2026-03-05 08:00:00,61.0

- Right: the file is linked under Luna. NOTES.md says "Column names ignore case", and a track's other
  columns do match by Unicode's folding.
- Seen: the whole file is undated, with exit code 1. `--time-column ČAS` works. Likewise, below the
  header `čas,lat,lon`, a later `Čas,lon,lat` isn't taken for a changed header. That line is undated, but
  the readings below it reach the track with `lat` and `lon` swapped.

### For the owner to decide
These are as README.md or NOTES.md says, or could fairly be wanted, but each could hurt a user. All were
tried, and all exit with 0 and no warning unless it says otherwise.
- **A line with too few cells counts as sound.** Below `id,timestamp,received,lat`, the line
  `2026-03-09 08:00:00,2026-03-11 08:00:00,61` goes to Rex, by the time that it was received. A line
  that's cut off inside `61.0` gives the track a latitude of `6`, with no flag.
- **Two readings that ran together can pass as one.** Below `timestamp,lat,lon,dop`, the line
  `2026-03-05 08:00:00,61.2026-03-12 08:00:00,62,11` is one row of Luna's, with no flag. Rex's reading is
  inside it.
- **A last line that's cut off before its offset is read as UTC.** `61,2026-03-10T01:00:00`, which was
  to end in `+02:00`, goes to Rex and not to Luna.
- **A first line that seems to have a trailing separator lets later damage through.** Below
  `id,received,timestamp,note` and a first reading that ends in `a,`, the line
  `2,,2026-03-11 08:00:00,2026-03-05 09:00:00,` goes to Rex, by the wrong time.
- **A later header that renames the column of times isn't a changed header.** With
  `received,time,lat` on a line of its own in bug 1's file, the reading goes to Rex. The exit code is 1,
  but the warning only points to the header's line.
- **Marks that are made by hand in a track are lost.** A typed `capture` or `damaged` and a deleted row
  are all undone, and no copy is set aside. Analysts mark such rows by hand today, says the ticket. This
  is NOTES.md's open question. Someone's own `tracks/template.csv`, with only the header
  `animal,collar,time_utc,flag,mine`, is deleted too.
- **A linked original that's been emptied isn't reported as missing.** Without tracks, the run only
  prints `removed …`. With them, the old track is set aside, and the exit code is 1.
- **Ditto marks in the table can hide a row.** If two rows running have just `"` in a column of notes,
  CSV makes the second part of the first's note, and that collar's readings are all unworn. So are those
  of any collar that isn't in the table.
- **A column that's called `recovery hours` is ignored,** like any unknown one, so no row is flagged.
- **A link shows an original's growth at once.** Rex's new reading was in Luna's folder until the next
  run.
- **The permissions of a collar's folder aren't followed.** With `collars/C1` at mode 700 and its files
  at 644, everyone can read their pieces and tracks.

### What else was tried, with no bug found
- 400 generated histories of 14 runs, with noisy files and changes to the table, the hours, the originals
  and their modes. Each run's trees and tracks matched a fresh start's, and each row's animal and
  `capture` flag matched the table. Another 30,000 files with stray quotes, CRs, byte-order marks and
  bytes that aren't UTF-8 caused no panic.
- Odd times, names and tables; a table from a pipe; links for OUT, its folders and a collar's folder; a
  file that becomes a folder; a copy of OUT inside COLLARS; moved and unmounted originals; a default ACL
  on OUT; four runs at once; and 23 kills, after which the next whole run was always right. All of this
  ran as root, so unreadable files weren't tried.
- Large inputs, none of which took a minute: 365 cumulative downloads, 16,000 columns, four million
  alternating lines, a line of 200 MB, and 40,000 pieces set aside. The slowest was correcting every
  wearer's hours in one original of five million readings. That took 17 s for 50 wearers and 40 s for
  200, though the first run took under 5 s.

## 2027-01-09, a second review, of 7fca6cb

This one looked where the first didn't. The code is the same, so the first one's bugs still stand. The
table, the file and the command are as above, unless a case gives its own.

### Bugs
**1. A stray separator or a cut-off line can file a reading under the wrong animal, if the line is left
with only one time.** Here the separator falls before the offset:

    timestamp,lat
    2026-03-09T12:00:00+02:00,61.0
    2026-03-10T01:00:00,+02:00,61.1

- Right: the last reading is Luna's, since it was taken at 23:00 UTC on March 9, or else it's undated.
  README.md says that a line that's cut off and joined to the next, or has a stray separator, "isn't filed
  by the wrong time", and this file meets its conditions.
- Seen: it's filed under Rex, as 01:00 UTC. A separator anywhere in a fraction does the same, and so does
  the form that `date -Ins` prints, `2026-03-10T01:00:00,500000000+02:00`.

It also happens to a failed fix, which has no time of its own. This one was `2,2026-03-11 08:00:00,,`:

    id,received,timestamp,lat
    1,2026-03-05 09:00:00,2026-03-05 08:00:00,61.0
    2,,2026-03-11 08:00:00,,

- Right: the last line is undated, as it is without the stray comma, and the exit code is 1.
- Seen: it's filed under Rex, by the time that it was received. So is `2,203,2026-03-11 08:00:00,,`, which
  is the cut-off line `2,20` joined to a failed fix.

Each of these exits with 0 and no warning. With `--tracks`, Rex's track gets a `damaged` row at the wrong
time, and without it there's no sign at all.

**2. A valid table is refused for what's in a column that should be ignored.** This is how a spreadsheet
that uses semicolons saves a note of three lines:

    collar;animal;fitted;removed;notes
    C1;Luna;2026-03-02;;"Female, adult
    Zoletil, 5 ml
    Lame, left leg"

- Right: it's accepted, as it is without the note's last line. NOTES.md says that other columns are
  ignored, and README.md that a quoted cell may carry a row over several lines.
- Seen: `the table is refused: line 1: there's no column called collar`, with exit code 2. Nothing is filed,
  and the message gives no hint of what to mend.

A table with commas gets the same refusal if the note has semicolons in place of its commas. So did 67 of
2,000 generated tables with such notes, all of five rows or fewer. Two other inputs get it too:
- A table of 499 rows with semicolons, whose last column is `notes (sex, age, weight, drug, dose, vet)`, with
  cells such as `F, 3, 35, Zoletil, 5 ml, Kari`.
- `collar,animal,fitted,removed`, then two lines that have only a tab, and then `C1,Luna,2026-03-02,`.
  NOTES.md says that blank lines below the header are ignored.

**3. Following a moved COLLARS gets slower with every earlier move.** This one is minor. It arises if
COLLARS is a link to the latest of a series of daily snapshots. To see it, make `collars` a link to a
folder. Then 365 times, rename that folder, point the link at it, and run `refile fittings.csv collars
filed`. One original is enough for those runs. Then put in 100,000 small originals, run, move it once
more, and run again.

- Right: the last run takes about as long as it does for an OUT that has seen only that one move, since
  both replace the same 100,000 links. That's 9 s.
- Seen: it took 110 s. With a release build, the two took 13 s and 125 s. The counts were the same.

### For the owner to decide
All were tried.
- **With tracks, a run may never finish while data is arriving.** With 100,000 originals in 274 collars,
  and one reading appended to some collar each second, eight first runs out of eight stopped with exit code
  3 and `it has changed since it was read`, and filed nothing. Without tracks, three runs out of three
  finished.
- **Damage to the index can give a wrong track, with no warning.** With one bit changed in one of its
  copies of `Luna`, her track lost a reading and an empty `tracks/Muna.csv` appeared. That run and the next
  exited with 0. Removing `.refile/index` mends it.
- **A folder that's been made private in the trees doesn't stay so.** With `animals/Luna` at mode 700, a
  note in it at 644 was set aside where everyone can read it. And after her name was changed in the table
  and changed back, the folder was at 755. NOTES.md does say to restrict OUT itself.
- **A quote inside an unquoted cell makes a reading undated,** though its time is plain. `61°12'30"N`,
  `2" of snow` and `, "ok"` with a space before the quote all do it. The exit code is 1, but the warning
  says that the lines have no readable time.
- **A first line that holds a reading is taken for a header, unless it has a time in the usual form.** A
  file of just `id,5,timestamp,1772697600,lat,61.0` appears nowhere. The line
  `timestamp,lat2026-03-05 08:00,61.0` is copied to the top of both Luna's piece and Rex's. Both exit with 0.
- **A piece that the user can't read stops the run,** with exit code 3, whenever its original is read
  again. refile makes such a piece itself from someone else's original at mode 060.
- **A full disk under a log loses warnings.** With standard error sent to `/dev/full`, a missing original's
  link is removed with exit code 1, but no later run names it.

### What else was tried, with no bug found
- Permissions, as root without the capabilities that override them: unreadable originals, folders,
  `lost+found` and files of one's own in the trees; other owners and groups; read-only folders in the
  trees; parents that can't be listed; and a change at the end of an ACL of 300 users.
- An OUT from the releases before tracks and before recoveries, and going back a release and forward again.
- A hard or symbolic link to an original in place of the index, and a link to a collar's folder in place of
  the drafts. The originals stayed unchanged. OUT paths that reach into COLLARS by `..` or a dangling link
  were all refused.
- Names that aren't UTF-8, for COLLARS, a collar and a file; files dated 1901 and 2400; readings at the ends
  of the years 0 and 9999; CR-only files; a limit on the size of files; options before the paths; and tracks
  fed back in as originals.
- Two million each of quoted readings, readings at one instant and lines that resemble a header, together
  in one collar. The first run took 6 s, and a correction 11 s.
