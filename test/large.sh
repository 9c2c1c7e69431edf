#!/bin/sh
# Files 10,000 small originals and one of two million readings, and then corrects one date.
set -eu

awk 'BEGIN { for (c = 1; c <= 400; c++) print "collars/C" c }' | xargs mkdir -p
awk 'BEGIN {
  print "collar,animal,fitted,removed" > "fittings.csv"
  for (c = 1; c <= 400; c++) {
    print "C" c ",A" c ",2026-03-03,2026-03-10 12:00" > "fittings.csv"
    print "C" c ",B" c ",2026-03-10 12:00,2026-03-20" > "fittings.csv"
    for (day = 1; day <= 25; day++) {
      file = "collars/C" c "/" day ".csv"
      print "timestamp,collar" > file
      for (hour = 0; hour < 24; hour++) printf "2026-03-%02dT%02d:00:00Z,%d\n", day, hour, c > file
      close(file)
    }
  }

  file = "collars/C1/motion.csv"
  print "timestamp,collar" > file
  for (s = 0; s < 25 * 86400; s++) {
    printf "2026-03-%02d %02d:%02d:%02d,1\n", 1 + s / 86400, s / 3600 % 24, s / 60 % 60, s % 60 > file
  }
}'
sleep 3  # A file that has only just been written isn't put in the index.

readings_in() { find -L "$@" -type f -exec cat {} + | grep -v '^timestamp' | LC_ALL=C sort | cksum; }
all_readings=$(readings_in collars)

"$PROGRAM" fittings.csv collars out > report
[ "$(tail -n 1 report)" = 'read 10001 of 10001 originals: 10403 made, 0 removed, 0 unchanged' ]
[ "$(readings_in out/animals out/unworn)" = "$all_readings" ]

sed -i '/^C7,/s/2026-03-10 12:00/2026-03-11 06:00/' fittings.csv
"$PROGRAM" fittings.csv collars out > report
[ "$(tail -n 1 report)" = 'read 2 of 10001 originals: 3 made, 1 removed, 10400 unchanged' ]
[ "$(readings_in out/animals out/unworn)" = "$all_readings" ]
