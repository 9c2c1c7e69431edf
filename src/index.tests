const now = Moment.from_seconds(1_772_368_200)

fn version(changed: Moment) -> Version {
  stamp = Stamp { inode: 7, size: 100, modified: FileTime.of(now - 1h) }
  Version { stamp, changed: FileTime.of(changed) }
}

test "a version is settled once a disk with a 2 s clock is sure to have ticked" {
  expect version(now - 2s - 1us).is_settled(now)
  expect not version(each(now - 2s, now, now + 24h)).is_settled(now)
}

test "an original that was rewritten with its old size and time is read again" {
  entry = Entry.new(version(now), none, Schedule.new(), [])
  expect entry.is_current(version(now), Schedule.new(), Map())
  expect not entry.is_current(version(now + 1us), Schedule.new(), Map())
}

test "an index that was saved with no list of roots still vouches for its own root" {
  saved = Index { root: "/old", time_name: "timestamp" }.encode()
  expect Index.decode(saved, "/new", "timestamp").next().linked_roots == ["/old", "/new"]
}

test "entries that were made under earlier rules aren't believed" {
  var index = Index.decode([], "/collars", "timestamp").next()
  index.entries["C1/a.csv"] = Entry.new(version(now), none, Schedule.new(), [])
  expect Index.decode(index.encode(), "/collars", "timestamp") == index

  index.rules = each(0..current_rules)
  loaded = Index.decode(index.encode(), "/collars", "timestamp")
  expect loaded.entries.is_empty() and loaded.linked_roots == ["/collars"]
}

// The number is written out, so that this fails if the rules are mended and it isn't raised.
test "entries from a release that's known to have misfiled readings aren't believed" {
  var index = Index { root: "/collars", time_name: "timestamp", rules: each(0..=5) }
  index.entries["C1/a.csv"] = Entry.new(version(now), none, Schedule.new(), [])
  expect Index.decode(index.encode(), "/collars", "timestamp").entries.is_empty()
}
