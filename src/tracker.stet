// Works out which tracks a run has to write, and drafts them.
import file_details
import io
import system
import ./access { Access }
import ./archive { Archive }
import ./fittings { Fittings }
import ./index { Entry, Version }
import ./layout { Original }
import ./output { Output }
import ./scan { Scan }
import ./track { Tally, Track }

pub type Tracker {
  time_name: Text,
  originals: List<Known> = [],
  // The positions in `originals` of those that give each animal readings.
  sources: Map<Text, List<Size>> = Map(),
  // This leaves out the originals that the run had read already.
  pub readonly originals_read: Int = 0,
  // Each animal that has readings is in one of these three.
  pub readonly kept: List<Text> = [],
  pub readonly written: Map<Text, Tally> = Map(),
  pub readonly untracked: List<Text> = [],
}

data Known { original: Original, version: Version, was_read: Bool }

pub fn Tracker.new(time_name: Str) -> Tracker { Tracker { time_name } }

// Takes note of an original once it has been filed.
pub fn Tracker.add(edit self, original: Original, entry: Entry, was_read: Bool) {
  for filed in entry.filed {
    if layout.parse(filed.path) is some((_, :worn(wearing))) {
      @sources.get_or_insert(wearing.animal, []).push_unique(@originals.size)
    }
  }

  @originals.push(Known { original, version: entry.version, was_read })
}

// Drafts each track that's missing or wrong. Only one animal's readings are in memory at a time.
pub fn Tracker.refresh(edit self, archive: Archive, edit output: Output, table: Fittings) {
  for animal in @sources.keys().sorted() {
    if layout.can_have_track(animal) {
      @rebuild(animal, archive, edit output, table)
    } else {
      @untracked.push(animal)
    }
  }
}

fn Tracker.rebuild(edit self, animal: Str, archive: Archive, edit output: Output, table: Fittings) {
  sources = @sources[animal].sorted_by(at => system.raw_name_bytes(@originals[at].original.path()))
  var track = Track.new(animal), accesses = Set<Access>()
  for at in sources {
    collar = copy @originals[at].original.collar
    file = @open(at, archive)
    _ = accesses.add(Access.of(file))
    track.add(collar, table[collar], Scan.open(file, @time_name) else fail file.error(:changed))

    // The tracks have to agree with the trees, which were planned from this version.
    if Version.of(file_details.metadata_of(file)) != @originals[at].version {
      fail file.error(:changed)
    }
  }

  path = layout.track_path(animal)
  (contents, tally) = track.finish()
  model = if accesses.size == 1 { some(@open(sources[0], archive)) } else { none }
  if output.has_track(path, contents, model) {
    @kept.push(animal)
  } else {
    _ = output.draft_track(path, contents, model)
    @written[animal] = tally
  }
}

fn Tracker.open(edit self, at: Size, archive: Archive) -> io.File {
  edit known = @originals[at]
  @originals_read += Int(not known.was_read)
  known.was_read = true
  archive.open_file(known.original)
}
