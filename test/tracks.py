#!/usr/bin/env python3
# Checks tracks on real files: two million readings, odd names and ACLs. It starts in an empty
# folder.
import errno
import os
import pathlib
import struct
import subprocess
import time

READINGS = 20_000  # for each animal, in each of two originals
ANIMALS = 50
ACL = "system.posix_acl_access"


def stamp(second):
    return time.strftime("%Y-%m-%dT%H:%M:%SZ", time.gmtime(1_772_323_200 + second))


def set_table(first_handover, hours=""):
    starts = [0, first_handover, *range(2 * READINGS, (ANIMALS + 1) * READINGS, READINGS)]
    rows = (f"C1,A{n},{stamp(starts[n])},{stamp(starts[n + 1])},{hours}\n" for n in range(ANIMALS))
    header = "collar,animal,fitted,removed,recovery_hours\n"
    pathlib.Path("fittings.csv").write_text(header + "".join(rows))


def refile(collars, out):
    command = [os.environ["PROGRAM"], "fittings.csv", collars, out, "--tracks"]
    return subprocess.check_output(command).splitlines()[-1].decode()


def track(out, animal):
    return pathlib.Path(f"{out}/tracks/A{animal}.csv").read_text()


def expected(animal, seconds, captures=0):
    flags = ["capture"] * captures + [""] * len(seconds)
    rows = (f"A{animal},C1,{stamp(s)},{flag},61.{s},{s % 9}\n" for s, flag in zip(seconds, flags))
    return "animal,collar,time_utc,flag,lat,dop\n" + "".join(rows)


# One collar passes through all the animals, and is then recovered with everything on it.
os.makedirs("collars/C1")
with open("collars/C1/recovered.csv", "w") as recovered:
    recovered.write("timestamp;Lat;dop\n")
    for animal in range(ANIMALS):
        with open(f"collars/C1/{animal}.csv", "w") as download:
            download.write("lat,timestamp\n")
            for second in range(animal * READINGS, (animal + 1) * READINGS):
                download.write(f"61.{second},{stamp(second)}\n")
                recovered.write(f"{stamp(second)};61.{second};{second % 9}\n")
time.sleep(3)  # A file that has only just been written isn't put in the index.

set_table(READINGS)
assert refile("collars", "out") == "read 51 of 51 originals: 150 made, 0 removed, 0 unchanged"
for animal in range(ANIMALS):
    assert track("out", animal) == expected(animal, range(animal * READINGS, (animal + 1) * READINGS))

set_table(READINGS + 100)
assert refile("collars", "out") == "read 3 of 51 originals: 6 made, 0 removed, 145 unchanged"
assert track("out", 0) == expected(0, range(READINGS + 100))
assert track("out", 1) == expected(1, range(READINGS + 100, 2 * READINGS))

# Hours of recovery rewrite every track, and nothing in the trees.
set_table(READINGS + 100, hours=2)
assert refile("collars", "out") == "read 51 of 51 originals: 50 made, 0 removed, 101 unchanged"
assert track("out", 0) == expected(0, range(READINGS + 100), captures=7200)
assert track("out", 1) == expected(1, range(READINGS + 100, 2 * READINGS), captures=7200)

# Names that aren't UTF-8 go by their own bytes.
set_table(READINGS)
os.makedirs("odd/C1")
originals = [b"odd/C1/" + name for name in (b"\x80", "é".encode(), b"\xff")]
for number, path in enumerate(originals):
    with open(path, "w") as original:
        original.write(f"timestamp,x{number}\n{stamp(0)},{number}\n")
refile("odd", "small")
assert track("small", 0) == f"animal,collar,time_utc,flag,x0,x1,x2\nA0,C1,{stamp(0)},,0,1,2\n"


def allow(path, guest):
    entries = [(0x01, 6, -1), (0x02, 4, guest), (0x04, 0, -1), (0x10, 4, -1), (0x20, 0, -1)]
    os.setxattr(path, ACL, struct.pack("<I", 2) + b"".join(struct.pack("<HHi", *e) for e in entries))


try:
    for path in originals:
        allow(path, 1001)
except OSError as error:
    if error.errno != errno.EOPNOTSUPP:
        raise
    print("skipped the ACLs, since this disk has none")
    raise SystemExit

refile("odd", "small")
assert (0x02, 4, 1001) in struct.iter_unpack("<HHi", os.getxattr("small/tracks/A0.csv", ACL)[4:])

allow(originals[1], 1002)  # The modes are still the same.
refile("odd", "small")
assert os.stat("small/tracks/A0.csv").st_mode & 0o777 == 0o400
