// What the last run found in each original, so that the next needn't read it again. This is only a
// cache. An entry is checked against the disk and the table before it's believed.
import bytes { Bytes }
import file_details
import io
import system { FileTime }
import unix { Metadata }
import ./access { Access }
import ./periods { Period, Schedule, Span }
import ./shares { Share }
import ./survey { Survey }

// Identifies one version of a file.
pub data Stamp { inode: Int, size: Int, modified: FileTime }

pub fn Stamp.of(stat: io.Stat) -> Stamp {
  Stamp { inode: stat.inode, size: stat.size, modified: stat.modified }
}

// An original also has its time of last change, which `cp -p` and `touch` can't put back. A file in
// the trees can't use that, since renaming its draft moves it on.
pub data Version { stamp: Stamp, changed: FileTime }

pub fn Version.of(file: Metadata) -> Version {
  Version {
    stamp: Stamp { inode: file.inode, size: file.size, modified: file.modified },
    changed: file.changed,
  }
}

// Fails if a digest has shown that `file` no longer has what was filed from this version. If it's
// still this version, it's the index that's wrong, and failing would stop every run.
pub fn Version.fail_if_rewritten(self, file: io.File, has_same_digest: Bool) {
  if not has_same_digest and Version.of(file_details.metadata_of(file)) != self {
    fail file.error(:changed)
  }
}

// Two writes within one tick of the disk's clock get the same time. The coarsest clocks tick in 2
// s.
const longest_tick = 2s

// Returns true if any write after `now` is sure to make a different version.
pub fn Version.is_settled(self, now: Moment) -> Bool { @changed < FileTime.of(now - longest_tick) }

// The bytes of an original that were filed. More may have been appended since.
pub data Extent { size: Size = 0, digest: u64 = 0 }

// A file in the trees.
pub data Filed { path: Text, stamp: Stamp }

// What an original gives the animals' tracks.
pub type Shares =
  | nothing                                      // None of its readings is an animal's.
  | unknown                                      // Only a run that keeps tracks works them out.
  | summed(List<Share>, recoveries: List<Span>)  // They only hold for these recoveries.

// `periods` are those that the readings were placed by. Like the shares' recoveries, they're cut
// down to `span`.
pub data Entry {
  version: Version,
  extent: Extent,
  span: Span?,
  periods: List<Period>,
  filed: List<Filed>,
  has_undated: Bool,
  shares: Shares,
}

pub fn Entry.new(version: Version, found: Survey, schedule: Schedule, filed: [Filed]) -> Entry {
  Entry {
    version,
    extent: Extent { size: found.division.size, digest: found.digest },
    span: found.span,
    periods: periods_during(found.span, schedule),
    filed,
    has_undated: found.division.has_place(place => place is :undated),
    shares: if found.division.has_place(place => place is :worn(_)) { :unknown } else { :nothing },
  }
}

pub fn Entry.needs_shares(self, schedule: Schedule) -> Bool {
  match @shares {
    :nothing => false
    :unknown => true
    :summed(_, recoveries) => recoveries != recoveries_during(@span, schedule)
  }
}

pub fn Entry.with_shares(take self, take shares: List<Share>, schedule: Schedule) -> Entry {
  claim result == Entry { ..old self, shares: result.shares }

  recoveries = recoveries_during(@span, schedule)
  Entry { ..self, shares: :summed(shares, recoveries) }
}

fn periods_during(span: Span?, schedule: Schedule) -> List<Period> {
  if span is some(known) { schedule.during(known) } else { [] }
}

fn recoveries_during(span: Span?, schedule: Schedule) -> List<Span> {
  if span is some(known) { schedule.recoveries_during(known) } else { [] }
}

// Returns true if reading the original again would only make the files that are already there.
pub fn Entry.is_current(
  self,
  version: Version,
  schedule: Schedule,
  files: Map<Text, io.Stat>,
) -> Bool {
  @version == version
    and @periods == periods_during(@span, schedule)
    and @filed.all(filed => files.get(filed.path) is some(stat) and Stamp.of(stat) == filed.stamp)
}

// An entry that's still current never hides a correction, whatever shares it has been given.
pub proof fn current_entry_has_same_places(
  entry: Entry,
  found: Survey,
  before: Schedule,
  after: Schedule,
  version: Version,
  files: Map<Text, io.Stat>,
  span: Span,
  time: Moment,
) {
  require found.span == span, span.has(time)
  claim if entry
        == Entry { ..Entry.new(entry.version, found, before, entry.filed), shares: entry.shares }
      and entry.is_current(version, after, files) {
    before.place_at(time) == after.place_at(time)
  }

  periods.same_during_means_same_place(before, after, span, time)
}

// Nor do shares that are still believed hide a change to a recovery.
pub proof fn believed_shares_have_same_recoveries(
  entry: Entry,
  shares: List<Share>,
  before: Schedule,
  after: Schedule,
  span: Span,
  time: Moment,
) {
  require entry.span == span, span.has(time)
  claim if not entry.with_shares(shares, before).needs_shares(after) {
    before.has_recovery_at(time) == after.has_recovery_at(time)
  }
}

// An entry as earlier releases saved it. Only its paths tell what kinds of reading it has.
data EntryV1 {
  version: Version,
  span: Span?,
  periods: List<Period>,
  filed: List<Filed>,
  shares: List<Share> = [],
  recoveries: List<Span> = [],
  extent: Extent = Extent {},
}

pub EntryV1 is Bytes

pub Entry is Bytes {
  version = 2

  fn upgrade(take old: EntryV1) -> Entry {
    has_undated = old.filed.any(filed => filed.path.starts_with("undated/"))
    shares: Shares = if not old.shares.is_empty() {
      :summed(take old.shares, take old.recoveries)
    } else if old.filed.any(filed => filed.path.starts_with("animals/")) {
      :unknown
    } else {
      :nothing
    }

    Entry {
      version: old.version,
      extent: old.extent,
      span: old.span,
      periods: take old.periods,
      filed: take old.filed,
      has_undated,
      shares,
    }
  }
}

// A track's file, and a digest of the shares that it was built from.
pub data Built { digest: u64, stamp: Stamp, access: Access }

// Raise this whenever a new release would file an unchanged original, or build its track,
// differently.
const current_rules = 6

// Entries are by the original's path, and tracks by animal. They only hold for the same `root`,
// time column and `rules`.
//
// `linked_roots` are all the folders of originals that runs have used, which tells our own links
// from other people's after the originals have moved. `earlier_time_names` are the other columns of
// times that runs have used, which an outdated track may have been made with.
pub data Index {
  root: Text,
  time_name: Text,
  entries: Map<Text, Entry> = Map(),
  linked_roots: List<Text> = [],
  rules: Int = 0,
  earlier_time_names: List<Text> = [],
  tracks: Map<Text, Built> = Map(),
}

pub Index is Bytes { is_saved = true }

pub fn Index.encode(self) -> List<u8> { bytes.encode(self) }

// The result has no entries if `saved` is damaged, or is for other settings or rules.
pub fn Index.decode(saved: [u8], root: Str, time_name: Str) -> Index {
  empty = Index { root, time_name, rules: current_rules }
  index = bytes.try_decode<Index>(saved) else return empty
  if (index.root, index.time_name, index.rules) == (root, time_name, current_rules) { return index }

  Index {
    ..empty,
    linked_roots: index.all_roots(),
    earlier_time_names: (index.earlier_time_names + [index.time_name]).filter(
      name => name != time_name
    ),
  }
}

// `root` isn't among the `linked_roots` of a new index, or of one that an early release saved.
fn Index.all_roots(self) -> List<Text> {
  var roots = copy @linked_roots
  roots.push_unique(@root)
  roots
}

// Returns the index for a run to fill in.
pub fn Index.next(self) -> Index {
  Index {
    root: @root,
    time_name: @time_name,
    linked_roots: @all_roots(),
    rules: @rules,
    earlier_time_names: @earlier_time_names,
    tracks: Map(),
  }
}
