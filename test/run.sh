#!/bin/sh
# Runs the built program, $PROGRAM, on real files. It starts in an empty folder.
set -eu

describe_originals() { find collars -printf '%p %i %n %m %s %T@ %C@\n' | sort; }
set_handover() {
  printf 'collar,animal,fitted,removed\nC1,Luna,2026-03-01,%s\nC1,Rex,%s,\n' "$1" "$1" > fittings.csv
}

odd_name=$(printf 'not utf-8 \377.csv')
mkdir -p collars/C1
printf 'timestamp\n2026-03-02 00:00:00\n' > "collars/C1/$odd_name"
printf 'timestamp\n2026-03-09 00:00:00\n2026-03-10 00:00:00\n' > collars/C1/b.csv
chmod 640 collars/C1/b.csv
describe_originals > originals
sleep 3  # A file that has only just been written isn't put in the index.

set_handover 2026-03-10
"$PROGRAM" fittings.csv collars out
[ "out/animals/Luna/C1/period-1/$odd_name" -ef "collars/C1/$odd_name" ]
printf 'timestamp\n2026-03-10 00:00:00\n' | cmp - out/animals/Rex/C1/period-1/b.csv
[ "$(stat -c %a out/animals/Rex/C1/period-1/b.csv)" = 440 ]

# A correction leaves other files alone, and takes away the folders that it empties.
stat -c '%i %z' "out/animals/Luna/C1/period-1/$odd_name" > untouched
set_handover 2026-03-11
"$PROGRAM" fittings.csv collars out
[ out/animals/Luna/C1/period-1/b.csv -ef collars/C1/b.csv ]
[ ! -e out/animals/Rex ]
stat -c '%i %z' "out/animals/Luna/C1/period-1/$odd_name" | cmp - untouched

# A link that becomes a piece is replaced, and not written through.
set_handover 2026-03-10
"$PROGRAM" fittings.csv collars out
[ ! -L out/animals/Luna/C1/period-1/b.csv ]

describe_originals | cmp - originals

# An original that's rewritten in place is noticed, even with its old size and time.
touch -r "collars/C1/$odd_name" old-time
printf 'timestamp\n2026-03-22 00:00:00\n' > "collars/C1/$odd_name"
touch -r old-time "collars/C1/$odd_name"
"$PROGRAM" fittings.csv collars out | grep -a '^read 1 of 2 originals'
[ "out/animals/Rex/C1/period-1/$odd_name" -ef "collars/C1/$odd_name" ]

# A link or a pipe of someone's own is set aside.
echo mine > vet.txt
ln -s "$PWD/vet.txt" out/animals/Luna/C1/period-1/
mkfifo out/animals/Luna/C1/period-1/pipe
status=0
"$PROGRAM" fittings.csv collars out || status=$?
[ "$status" = 1 ]
[ out/set-aside/1/animals/Luna/C1/period-1/vet.txt -ef vet.txt ]
[ -p out/set-aside/1/animals/Luna/C1/period-1/pipe ]

# Links follow the originals to a new folder.
mv collars moved
"$PROGRAM" fittings.csv moved out
[ "out/animals/Rex/C1/period-1/$odd_name" -ef "moved/C1/$odd_name" ]

# The table can come from a pipe.
cat fittings.csv | "$PROGRAM" /dev/stdin moved out | grep '0 made, 0 removed, 3 unchanged'
