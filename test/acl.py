#!/usr/bin/env python3
# Checks on real files that a piece follows its original's ACL. It starts in an empty folder.
import errno
import os
import pathlib
import struct
import subprocess

ACL = "system.posix_acl_access"
OWNER, GUEST, GROUP, MASK, OTHERS = 0x01, 0x02, 0x04, 0x10, 0x20
ORIGINAL = pathlib.Path("collars/C1/a.csv")
PIECE = "out/unworn/C1/a.csv"


def allow(guests):
    entries = [(OWNER, 6, -1), *((GUEST, 4, guest) for guest in guests)]
    entries += [(GROUP, 0, -1), (MASK, 4, -1), (OTHERS, 0, -1)]
    os.setxattr(ORIGINAL, ACL, struct.pack("<I", 2) + b"".join(struct.pack("<HHi", *e) for e in entries))


def guests_of(path):
    if ACL not in os.listxattr(path):
        return []
    return [who for tag, _, who in struct.iter_unpack("<HHi", os.getxattr(path, ACL)[4:]) if tag == GUEST]


def refile():
    return subprocess.check_output([os.environ["PROGRAM"], "fittings.csv", "collars", "out"], text=True)


ORIGINAL.parent.mkdir(parents=True)
ORIGINAL.write_text("timestamp\n2026-03-04 00:00:00\n2026-03-05 00:00:00\n")
pathlib.Path("fittings.csv").write_text("collar,animal,fitted,removed\nC1,Luna,2026-03-05,\n")
try:
    allow([1001])
except OSError as error:
    if error.errno != errno.EOPNOTSUPP:
        raise
    print("skipped, since this disk has no ACLs")
    raise SystemExit

# The mode is the same throughout.
for guests in [1001, 1002], [1002], [1003], []:
    if guests:
        allow(guests)
    else:
        os.removexattr(ORIGINAL, ACL)

    assert " 2 made" in refile()
    assert guests_of(PIECE) == guests
    os.remove("out/.refile/index")
    assert " 0 made" in refile()
