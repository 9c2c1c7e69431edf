// Works out which tracks a run has to write, and drafts them.
import file_details
import io
import system
import ./access { Access }
import ./archive { Archive }
import ./fittings { Fittings }
import ./index { Entry, Version }
import ./layout { Original }
import ./old_track { OldTrack }
import ./output { Output }
import ./periods { Span }
import ./scan { Scan }
import ./track { Tally, Track }

pub type Tracker {
  time_name: Text,
  originals: List<Known> = [],
  // The positions in `originals` of each collar's, and of those that give each animal readings.
  collars: Map<Text, List<Size>> = Map(),
  sources: Map<Text, List<Size>> = Map(),
  // This leaves out the originals that the run had read already.
  pub readonly originals_read: Int = 0,
  // Each animal that has readings is in one of these three.
  pub readonly kept: List<Text> = [],
  pub readonly written: Map<Text, Tally> = Map(),
  pub readonly untracked: List<Text> = [],
}

data Known { original: Original, version: Version, span: Span?, was_read: Bool }

pub fn Tracker.new(time_name: Str) -> Tracker { Tracker { time_name } }

// Takes note of an original once it has been filed.
pub fn Tracker.add(edit self, original: Original, entry: Entry, was_read: Bool) {
  for filed in entry.filed {
    if layout.parse(filed.path) is some((_, :worn(wearing))) {
      @sources.get_or_insert(wearing.animal, []).push_unique(@originals.size)
    }
  }

  @collars.get_or_insert(original.collar, []).push(@originals.size)
  @originals.push(Known { original, version: entry.version, span: entry.span, was_read })
}

// Drafts each track that's missing or wrong. Only one animal's readings are in memory at a time.
pub fn Tracker.refresh(edit self, archive: Archive, edit output: Output, table: Fittings) {
  for animal in @sources.keys().sorted() {
    if layout.can_have_track(animal) {
      @rebuild(animal, archive, edit output, table)
    } else {
      @untracked.push(animal)
    }
  }
}

fn Tracker.rebuild(edit self, animal: Str, archive: Archive, edit output: Output, table: Fittings) {
  sources = @sources[animal].sorted_by(at => system.raw_name_bytes(@originals[at].original.path()))
  var track = Track.new(animal), accesses = Set<Access>()
  for at in sources {
    collar = copy @originals[at].original.collar
    file = @open(at, archive)
    _ = accesses.add(Access.of(file))
    track.add(collar, table[collar], Scan.open(file, @time_name) else fail file.error(:changed))

    // The tracks have to agree with the trees, which were planned from this version.
    if Version.of(file_details.metadata_of(file)) != @originals[at].version {
      fail file.error(:changed)
    }
  }

  path = layout.track_path(animal)
  (contents, tally) = track.finish()
  model = if accesses.size == 1 { some(@open(sources[0], archive)) } else { none }
  if output.has_track(path, contents, model) {
    @kept.push(animal)
  } else {
    _ = output.draft_track(path, contents, model)
    @written[animal] = tally
  }
}

// Whether `file` is a track of `animal`, and the originals hold all of its values. It may have been
// made with one of the `earlier_time_names`.
pub fn Tracker.is_held(
  edit self,
  file: io.File,
  animal: Str,
  archive: Archive,
  earlier_time_names: [Text],
) -> Bool {
  var old_track = OldTrack.read(file, animal) else return false
  for collar in old_track.collars() {
    own = copy @collars.get(collar) else return false
    read = own.filter(at => @originals[at].was_read)
    unread = own.filter(at => not @originals[at].was_read)

    // After a correction or new data, it's all in the originals that have been read already.
    @search(edit old_track, collar, read, archive, @time_name)
    for time_name in earlier_time_names {
      @search(edit old_track, collar, read, archive, time_name)
    }

    @search(edit old_track, collar, unread, archive, @time_name)
  }

  old_track.is_all_found()
}

fn Tracker.search(
  edit self,
  edit old_track: OldTrack,
  collar: Str,
  candidates: [Size],
  archive: Archive,
  time_name: Str,
) {
  sought = old_track.sought(collar)
  for at in candidates {
    if old_track.is_found_for(collar) { return }

    // A span is only known for this run's column of times.
    if time_name != @time_name or (@originals[at].span is some(span) and sought.meets(span)) {
      file = @open(at, archive)
      old_track.look_in(collar, sought, Scan.open(file, time_name) else continue)
    }
  }
}

fn Tracker.open(edit self, at: Size, archive: Archive) -> io.File {
  edit known = @originals[at]
  @originals_read += Int(not known.was_read)
  known.was_read = true
  archive.open_file(known.original)
}
