// Works out which tracks a run has to write, and drafts them.
import io
import system
import xxh
import ./access { Access }
import ./archive { Archive }
import ./fittings { Fittings }
import ./index { Built, Entry, Stamp, Version }
import ./layout { Original }
import ./old_track { OldTrack }
import ./output { Output }
import ./periods { Span }
import ./scan { Scan }
import ./shares { Share, Sums }
import ./track { Tally, Track }

pub type Tracker {
  time_name: Text,
  originals: List<Known> = [],
  collars: Map<Text, List<Size>> = Map(),  // the positions in `originals`, by collar
  sources: Map<Text, List<Source>> = Map(),  // by animal
  pub readonly written: Map<Text, Tally> = Map(),  // the tracks that were drafted, by animal
  pub readonly untracked: List<Text> = [],  // the animals whose names are too long for a track's
}

data Known { original: Original, version: Version, span: Span? }

// What an animal gets from the original at position `at`.
data Source { at: Size, share: Share }

pub fn Tracker.new(time_name: Str) -> Tracker { Tracker { time_name } }

// Takes note of an original once it has been filed.
pub fn Tracker.add(edit self, original: Original, entry: Entry) {
  match entry.shares {
    :nothing => {}
    :unknown => panic("a run that keeps tracks works out every original's shares")
    :summed(shares, _) => for share in shares {
      @sources.get_or_insert(share.animal, []).push(Source { at: @originals.size, share })
    }
  }

  @collars.get_or_insert(original.collar, []).push(@originals.size)
  @originals.push(Known { original, version: entry.version, span: entry.span })
}

// Drafts each track that's missing or wrong, and returns the tracks for the next index. Only one
// animal's readings are in memory at a time.
pub fn Tracker.refresh(
  edit self,
  previous: Map<Text, Built>,
  edit archive: Archive,
  edit output: Output,
  table: Fittings,
) -> Map<Text, Built> {
  var tracks = Map<Text, Built>()
  for animal in @sources.keys().sorted() {
    if not layout.can_have_track(animal) {
      @untracked.push(animal)
      continue
    }

    sources = @sources[animal].sorted_by(source => system.raw_name_bytes(@path_of(source)))
    if previous.get(animal) is some(built)
        and built.digest == @digest_of(sources)
        and is_in_place(built, animal, output) {
      _ = output.keep(layout.track_path(animal))
      tracks[animal] = built
    } else {
      tracks[animal] = @rebuild(animal, sources, edit archive, edit output, table)
    }
  }

  tracks
}

fn Tracker.path_of(self, source: Source) -> Text { @originals[source.at].original.path() }

fn Tracker.digest_of(self, sources: [Source]) -> u64 {
  xxh.xxh64(sources.map(source => "{@path_of(source)}/{source.share.digest}\n").join(""))
}

fn is_in_place(built: Built, animal: Str, output: Output) -> Bool {
  file = output.open_track(layout.track_path(animal)) else return false
  Stamp.of(file.stat()) == built.stamp and Access.of(file) == built.access
}

fn Tracker.rebuild(
  edit self,
  animal: Str,
  sources: [Source],
  edit archive: Archive,
  edit output: Output,
  table: Fittings,
) -> Built {
  var track = Track.new(animal), accesses = Set<Access>()
  for source in sources {
    known = @originals[source.at]
    file = archive.open_for_readings(known.original)
    access = Access.of(file)
    var scan = Scan.open(file, @time_name, end: source.share.end) else fail file.error(:changed)
    scan.skip_to(source.share.start)
    var taken = Sums.new(access, scan.header())
    track.add(known.original.collar, table[known.original.collar], scan, edit taken)
    _ = accesses.add(access)

    // The file may have grown, but the track has to have the very readings that were filed.
    known.version.fail_if_rewritten(file, has_same_digest: taken.shares() == [source.share])
  }

  path = layout.track_path(animal)
  (contents, tally) = track.finish()
  first = @originals[sources[0].at].original
  model = if accesses.size == 1 { some(archive.open_for_readings(first)) } else { none }
  stamp = if output.has_track(path, contents, model) {
    output.keep(path)
  } else {
    @written[animal] = tally
    output.draft_track(path, contents, model)
  }

  Built { digest: @digest_of(sources), stamp, access: output.access_of_new_file(model) }
}

// Whether `file` is a track of `animal`, and the originals hold all of its values. It may have been
// made with one of the `earlier_time_names`.
pub fn Tracker.is_held(
  self,
  file: io.File,
  animal: Str,
  edit archive: Archive,
  earlier_time_names: [Text],
) -> Bool {
  var old_track = OldTrack.read(file, animal) else return false
  for collar in old_track.collars() {
    own = @collars.get(collar) else return false
    var read = List<Size>(), unread = List<Size>()
    for at in own {
      if archive.read.has(@originals[at].original) { read.push(at) } else { unread.push(at) }
    }

    // After a correction or new data, it's all in the originals that have been read already.
    @search(edit old_track, collar, read, edit archive, @time_name)
    for time_name in earlier_time_names {
      @search(edit old_track, collar, read, edit archive, time_name)
    }

    @search(edit old_track, collar, unread, edit archive, @time_name)
  }

  old_track.is_all_found()
}

fn Tracker.search(
  self,
  edit old_track: OldTrack,
  collar: Str,
  candidates: [Size],
  edit archive: Archive,
  time_name: Str,
) {
  sought = old_track.sought(collar)
  for at in candidates {
    if old_track.is_found_for(collar) { return }

    // A span is only known for this run's column of times.
    if time_name != @time_name or (@originals[at].span is some(span) and sought.meets(span)) {
      file = archive.open_for_readings(@originals[at].original)
      old_track.look_in(collar, sought, Scan.open(file, time_name) else continue)
    }
  }
}
