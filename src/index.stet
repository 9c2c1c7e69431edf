// What the last run found in each original, so that the next needn't read it again. This is only a
// cache. An entry is checked against the disk and the table before it's believed.
import bytes { Bytes }
import file_details
import io
import system { FileTime }
import unix { Metadata }
import ./access { Access }
import ./periods { Period, Schedule, Span }
import ./shares { Share }

// Identifies one version of a file.
pub data Stamp { inode: Int, size: Int, modified: FileTime }

pub fn Stamp.of(stat: io.Stat) -> Stamp {
  Stamp { inode: stat.inode, size: stat.size, modified: stat.modified }
}

// An original also has its time of last change, which `cp -p` and `touch` can't put back. A file in
// the trees can't use that, since renaming its draft moves it on.
pub data Version { stamp: Stamp, changed: FileTime }

pub fn Version.of(file: Metadata) -> Version {
  Version {
    stamp: Stamp { inode: file.inode, size: file.size, modified: file.modified },
    changed: file.changed,
  }
}

// Fails if a digest has shown that `file` no longer has what was filed from this version. If it's
// still this version, it's the index that's wrong, and failing would stop every run.
pub fn Version.fail_if_rewritten(self, file: io.File, has_same_digest: Bool) {
  if not has_same_digest and Version.of(file_details.metadata_of(file)) != self {
    fail file.error(:changed)
  }
}

// Two writes within one tick of the disk's clock get the same time. The coarsest clocks tick in 2
// s.
const longest_tick = 2s

// Returns true if any write after `now` is sure to make a different version.
pub fn Version.is_settled(self, now: Moment) -> Bool { @changed < FileTime.of(now - longest_tick) }

// The bytes of an original that were filed. More may have been appended since.
pub data Extent { size: Size = 0, digest: u64 = 0 }

// A file in the trees.
pub data Filed { path: Text, stamp: Stamp }

// `periods` are those that the readings were placed by, cut down to `span`. `shares` are only
// filled in by a run that keeps tracks, and only hold for these `recoveries` within `span`.
pub data Entry {
  version: Version,
  span: Span?,
  periods: List<Period>,
  filed: List<Filed>,
  shares: List<Share> = [],
  recoveries: List<Span> = [],
  extent: Extent = Extent {},
}

pub fn Entry.new(
  version: Version,
  span: Span?,
  schedule: Schedule,
  filed: [Filed],
  shares: [Share] = [],
  extent: Extent = Extent {},
) -> Entry {
  Entry {
    version,
    span,
    periods: periods_during(span, schedule),
    filed,
    shares,
    recoveries: recoveries_during(span, schedule),
    extent,
  }
}

// Returns true if the original gives an animal readings, and its shares are missing or outdated.
pub fn Entry.needs_shares(self, schedule: Schedule) -> Bool {
  if @shares.is_empty() {
    return @filed.any(filed => filed.path.starts_with("animals/"))
  }

  @recoveries != recoveries_during(@span, schedule)
}

fn periods_during(span: Span?, schedule: Schedule) -> List<Period> {
  if span is some(known) { schedule.during(known) } else { [] }
}

fn recoveries_during(span: Span?, schedule: Schedule) -> List<Span> {
  if span is some(known) { schedule.recoveries_during(known) } else { [] }
}

// Returns true if reading the original again would only make the files that are already there.
pub fn Entry.is_current(
  self,
  version: Version,
  schedule: Schedule,
  files: Map<Text, io.Stat>,
) -> Bool {
  @version == version
    and @periods == periods_during(@span, schedule)
    and @filed.all(filed => files.get(filed.path) is some(stat) and Stamp.of(stat) == filed.stamp)
}

// An entry that's still current never hides a correction.
pub proof fn current_entry_has_same_places(
  entry: Entry,
  before: Schedule,
  after: Schedule,
  version: Version,
  files: Map<Text, io.Stat>,
  span: Span,
  time: Moment,
) {
  require span.has(time)
  claim if entry == Entry.new(entry.version, span, before, entry.filed, entry.shares, entry.extent)
      and entry.is_current(version, after, files) {
    before.place_at(time) == after.place_at(time)
  }

  periods.same_during_means_same_place(before, after, span, time)
}

// Nor do shares that are still believed hide a change to a recovery.
pub proof fn believed_shares_have_same_recoveries(
  entry: Entry,
  before: Schedule,
  after: Schedule,
  span: Span,
  time: Moment,
) {
  require span.has(time), not entry.shares.is_empty()
  claim if entry == Entry.new(entry.version, span, before, entry.filed, entry.shares, entry.extent)
      and not entry.needs_shares(after) {
    before.has_recovery_at(time) == after.has_recovery_at(time)
  }
}

// A track's file, and a digest of the shares that it was built from.
pub data Built { digest: u64, stamp: Stamp, access: Access }

// Raise this whenever a new release would file an unchanged original, or build its track,
// differently.
const current_rules = 6

// Entries are by the original's path, and tracks by animal. They only hold for the same `root`,
// time column and `rules`.
//
// `linked_roots` are all the folders of originals that runs have used, which tells our own links
// from other people's after the originals have moved. `earlier_time_names` are the other columns of
// times that runs have used, which an outdated track may have been made with.
pub data Index {
  root: Text,
  time_name: Text,
  entries: Map<Text, Entry> = Map(),
  linked_roots: List<Text> = [],
  rules: Int = 0,
  earlier_time_names: List<Text> = [],
  tracks: Map<Text, Built> = Map(),
}

pub Index is Bytes { is_saved = true }

pub fn Index.encode(self) -> List<u8> { bytes.encode(self) }

// The result has no entries if `saved` is damaged, or is for other settings or rules.
pub fn Index.decode(saved: [u8], root: Str, time_name: Str) -> Index {
  empty = Index { root, time_name, rules: current_rules }
  index = bytes.try_decode<Index>(saved) else return empty
  if (index.root, index.time_name, index.rules) == (root, time_name, current_rules) { return index }

  Index {
    ..empty,
    linked_roots: index.next().linked_roots,
    earlier_time_names: (index.earlier_time_names + [index.time_name]).filter(
      name => name != time_name
    ),
  }
}

// Returns the index for a run to fill in.
pub fn Index.next(self) -> Index {
  var linked_roots = copy @linked_roots
  linked_roots.push_unique(@root)
  Index {
    root: @root,
    time_name: @time_name,
    linked_roots,
    rules: @rules,
    earlier_time_names: @earlier_time_names,
    tracks: Map(),
  }
}
