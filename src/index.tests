import codec
import ./division { Division }

const now = Moment.from_seconds(1_772_368_200)

fn version(changed: Moment) -> Version {
  stamp = Stamp { inode: 7, size: 100, modified: FileTime.of(now - 1h) }
  Version { stamp, changed: FileTime.of(changed) }
}

fn empty_entry() -> Entry {
  Entry.new(version(now), Survey { division: Division.new(0) }, Schedule.new(), [])
}

test "a version is settled once a disk with a 2 s clock is sure to have ticked" {
  expect version(now - 2s - 1us).is_settled(now)
  expect not version(each(now - 2s, now, now + 24h)).is_settled(now)
}

test "an original that was rewritten with its old size and time is read again" {
  entry = empty_entry()
  expect entry.is_current(version(now), Schedule.new(), Map())
  expect not entry.is_current(version(now + 1us), Schedule.new(), Map())
}

test "an index that was saved with no list of roots still vouches for its own root" {
  saved = Index { root: "/old", time_name: "timestamp" }.encode()
  expect Index.decode(saved, "/new", "timestamp").next().linked_roots == ["/old", "/new"]
}

test "entries that were made under earlier rules aren't believed" {
  var index = Index.decode([], "/collars", "timestamp").next()
  index.entries["C1/a.csv"] = empty_entry()
  expect Index.decode(index.encode(), "/collars", "timestamp") == index

  index.rules = each(0..current_rules)
  loaded = Index.decode(index.encode(), "/collars", "timestamp")
  expect loaded.entries.is_empty() and loaded.linked_roots == ["/collars"]
}

// The number is written out, so that this fails if the rules are mended and it isn't raised.
test "entries from a release that's known to have misfiled readings aren't believed" {
  var index = Index { root: "/collars", time_name: "timestamp", rules: each(0..=5) }
  index.entries["C1/a.csv"] = empty_entry()
  expect Index.decode(index.encode(), "/collars", "timestamp").entries.is_empty()
}

// The last release before `Shares` saved this. C1/a is unworn, C1/b is undated, and C1/c and C1/d
// are Rex's. Only C1/d has had its shares summed.
const earlier_index = """
  h/8GLye4LgxReIPs0KvtSXRpbWVzdGFtcAZIL2NvbGxhcnNgYUgvY29sbGFyc2BoREMxL2GHggeODsCr6bmczOboZPqh
  AsYNscmDBQd33vz6B2IbOCOkaQAYZEt1bndvcm4vQzEvYWCCwJD4ux4A4vig9UsGHgDi+KD1SwZgoQLAkPi7HgDi+KD1
  SwYeAOL4oPVLBoLGDbKugwUHd978+gdiGzgjpGkAGGRiG0gxpGkAgvms/PoJGGREQzEvYoeCB44OwKvpuZzM5uhk+qEC
  xg2xyYMFB3fe/PoHYhs4I6RpABhkTHVuZGF0ZWQvQzEvYmCCwJD4ux4A4vig9UsGHgDi+KD1SwZgoQLAkPi7HgDi+KD1
  SwYeAOL4oPVLBoLGDbKugwUHd978+gdiGzgjpGkAGGRiG0gxpGkAgvms/PoJGGREQzEvY4eCB44OwKvpuZzM5uhk+qEC
  xg2xyYMFB3fe/PoHYhs4I6RpABhkWBlhbmltYWxzL1JleC9DMS9wZXJpb2QtMS9jYILAkPi7HgDi+KD1SwYeAOL4oPVL
  BmChAsCQ+LseAOL4oPVLBh4A4vig9UsGgsYNsq6DBQd33vz6B2IbOCOkaQAYZGIbSDGkaQCC+az8+gkYZERDMS9kh4IH
  jg7Aq+m5nMzm6GT6oQLGDbHJgwUHd978+gdiGzgjpGkAGGRYGWFuaW1hbHMvUmV4L0MxL3BlcmlvZC0xL2RggsCQ+Lse
  AOL4oPVLBh4A4vig9UsGoQQkH2Ui9GH5rBgeQ1JleAoFoQLAkPi7HgDi+KD1SwYeAOL4oPVLBoLGDbKugwUHd978+gdi
  GzgjpGkAGGRiG0gxpGkAgvms/PoJGGQ=
  """

test "an earlier release's entries are still believed, with or without their shares" {
  saved = codec.from_base64(earlier_index.replace("\n", "")) else panic("that's base64")
  index = Index.decode(saved, "/collars", "timestamp")
  span = Span { first: now, last: now }
  share = Share { animal: "Rex", start: 10, end: 30, digest: 5 }

  expected: List<(Text, Text, Bool, Shares)> = [
    ("C1/a", "unworn/C1/a", false, :nothing),
    ("C1/b", "undated/C1/b", true, :nothing),
    ("C1/c", "animals/Rex/C1/period-1/c", false, :unknown),
    ("C1/d", "animals/Rex/C1/period-1/d", false, :summed([share], [span])),
  ]
  for (original, path, has_undated, shares) in expected {
    expect index.entries[original] == Entry {
      version: version(now),
      extent: Extent { size: 100, digest: 9 },
      span,
      periods: [],
      filed: [Filed { path, stamp: version(now).stamp }],
      has_undated,
      shares,
    }
  }

  expect Index.decode(index.encode(), "/collars", "timestamp") == index
}
