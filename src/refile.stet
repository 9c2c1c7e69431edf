// Brings the output folder into line with the originals and the table.
import file_details
import io
import system
import ./archive { Archive }
import ./division { Division }
import ./excerpt { is_excerpt }
import ./fittings { Fittings }
import ./index { Entry, Filed, Index, Stamp, Version }
import ./layout { Original }
import ./output { Draft, Outdated, Output }
import ./periods { Place, Schedule }
import ./piece { Piece }
import ./shares
import ./survey
import ./track { Tally }
import ./tracker { Tracker }
import ./warnings { warn }

pub data Report {
  originals: Int,
  originals_read: Int,
  added: List<Draft>,         // This and `removed` leave out the tracks.
  removed: List<Text>,        // This leaves out the files that were replaced or set aside.
  tracks: List<TrackChange>,  // by animal
  untracked: List<Text>,      // the animals whose names are too long for a track's
  missing: List<Original>,    // These have been warned of already.
  set_aside: List<Text>,
  unchanged: Int,
  undated: List<Text>,  // the paths of the files in undated/
  strays: List<Text>,
  collars_without_files: List<Text>,
}

// `written` is none if the track was deleted and not replaced.
pub data TrackChange { animal: Text, written: Tally? }

type Job { archive: Archive, output: Output, time_name: Text, tracker: Tracker }

pub fn run(table: Fittings, take archive: Archive, take output: Output, time_name: Str) -> Report {
  claim if succeeds and result.missing.is_empty() { warn never called }

  listing = archive.list()
  var job = Job { archive, output, time_name, tracker: Tracker.new(time_name) }
  outdated = job.prepare(listing.originals, table) catch e {
    job.output.discard_drafts() catch _ {}  // If this fails too, the next run will do it.
    fail e
  }

  // Once a link has gone, no later run can tell. So this comes first, in case the run is cut short.
  missing = missing_originals(outdated.to_remove, listing.originals)
  warn_of_missing(missing)

  set_aside = job.output.commit(outdated)

  moved = Set.of(set_aside.map(move => move.from))
  added = Set.of(job.output.drafts.map(draft => draft.path))
  collars = Set.of(listing.originals.map(original => original.collar))
  removed = outdated.to_remove.filter(path => not added.has(path) and not moved.has(path))
  tracks = job.tracker.written.map((animal, tally) => TrackChange { animal, written: tally })
    + removed.filter_map(path => TrackChange {
      animal: try layout.animal_of_track(path),
      written: none,
    })

  Report {
    originals: listing.originals.size,
    originals_read: job.archive.read.size,
    added: job.output.drafts.filter(draft => not is_track(draft.path)),
    removed: removed.filter(path => not is_track(path)),
    tracks: tracks.sorted_by(change => change.animal[..]),
    untracked: job.tracker.untracked,
    missing,
    set_aside: set_aside.map(move => move.to),
    unchanged: job.output.kept.size,
    undated: (job.output.kept.keys() + added.keys()).filter(path => path.starts_with("undated/")),
    strays: listing.strays,
    collars_without_files: table.keys().filter(collar => not collars.has(collar)),
  }
}

fn is_track(path: Str) -> Bool { layout.animal_of_track(path) is not none }

// Returns the originals of `paths` that aren't among those `listed`, each once. A track has no one
// original, and is only deleted if those that were listed hold its values.
fn missing_originals(paths: [Text], listed: [Original]) -> List<Original> {
  claim every path in paths {
    is_track(path)
      or (layout.parse(path) is some((original, _))
        and (listed.has(original) or result.has(original)))
  }

  present = Set.of(listed)
  var missing = Set<Original>()
  for done, path in paths {
    invariant every earlier in paths[..done] {
      is_track(earlier)
        or (layout.parse(earlier) is some((original, _))
          and (present.has(original) or missing.has(original)))
    }

    if is_track(path) { continue }

    (original, _) = layout.parse(path) else panic("only a file with one of our paths is expendable")
    if not present.has(original) { _ = missing.add(original) }
  }

  missing.keys()
}

fn warn_of_missing(originals: [Original]) {
  claim every original in originals {
    any warn(message) returned _ { message == "missing original {original.path()}" }
  }

  for original in originals { warn("missing original {original.path()}") }
}

// Drafts the files that are missing or wrong, and finds those that must go. The trees don't change.
fn Job.prepare(edit self, originals: [Original], table: Fittings) -> Outdated {
  claim if succeeds {
    every path in result.to_remove { Job.is_expendable(_, path, _, _) returned true }
  }

  previous = @output.load_index(@archive.root, @time_name)
  var next = previous.next()
  never_fitted = Schedule.new()
  started = Clock.now()

  for original in originals {
    schedule = table.get(original.collar) else never_fitted
    entry = @refresh(original, schedule, previous.entries.get(original.path()))
    if @output.keeps_tracks { @tracker.add(original, entry) }
    if entry.version.is_settled(started) { next.entries[original.path()] = entry }
  }

  next.tracks = @tracker.refresh(previous.tracks, edit @archive, edit @output, table)

  // This comes before the commit, so that every link's root is on record. An entry is ignored until
  // its files are in place.
  if next != previous { @output.save_index(next) }
  @sort_outdated(Set.of(originals), next)
}

// Reads the original only if it, its periods or its files in the trees have changed, or if tracks
// need shares of it that are missing or outdated.
fn Job.refresh(edit self, original: Original, schedule: Schedule, known: read Entry?) -> Entry {
  // This comes before the reading, so that a write in between is noticed by the next run.
  version = @archive.version_of(original)
  if known is some(entry) and entry.is_current(version, schedule, @output.files) {
    for filed in entry.filed { _ = @output.keep(filed.path) }
    if not @needs_shares(entry, schedule) { return entry }
    return @with_shares(entry, @archive.open_for_readings(original), schedule)
  }

  source = @archive.open_for_readings(original)
  entry = source.fail_if_changed(() => {
    found = survey.of_file(source, @time_name, schedule)
    Entry.new(version, found, schedule, @want_files(original, source, found.division))
  })

  if @needs_shares(entry, schedule) { @with_shares(entry, source, schedule) } else { entry }
}

fn Job.needs_shares(self, entry: Entry, schedule: Schedule) -> Bool {
  @output.keeps_tracks and entry.needs_shares(schedule)
}

// This is outside `fail_if_changed`, so that tracks give appended lines no more chance to stop a
// run.
fn Job.with_shares(self, take entry: Entry, source: io.File, schedule: Schedule) -> Entry {
  (found, digest) = shares.of_file(source, entry.extent.size, @time_name, schedule)
  entry.version.fail_if_rewritten(source, has_same_digest: digest == entry.extent.digest)
  entry.with_shares(found, schedule)
}

// Links the original if all of its readings go to one place, and otherwise divides it.
fn Job.want_files(
  edit self,
  original: Original,
  source: io.File,
  division: Division,
) -> List<Filed> {
  // Each place gets one file, at its own path.
  claim if succeeds {
    result.size == division.places().size
      and every i, place in division.places() { result[i].path == layout.path_of(original, place) }
  }

  // A link shows the whole original, so no part of that may belong anywhere else.
  claim before Job.want_link(_, path, _) {
    every offset: Int {
      every place: Place {
        if division.sends(offset, place) { path == layout.path_of(original, place) }
      }
    }
  }

  // A piece has the bytes for its own place, and no others.
  claim before Job.want_piece(_, path, piece) {
    any layout.path_of(given, place) returned made {
      given == original
        and made == path
        and piece.header_size == division.header_size
        and piece.runs == division.runs_for(place)
    }
  }

  places = division.places()
  places.map(place => {
    path = layout.path_of(original, place)
    stamp = if places.size == 1 {
      @want_link(path, original.link_target(@archive.root))
    } else {
      @want_piece(path, Piece.new(source, division, place))
    }

    Filed { path, stamp }
  })
}

fn Job.want_link(edit self, path: Str, target: Str) -> Stamp {
  if @output.has_link(path, target) { @output.keep(path) } else { @output.draft_link(path, target) }
}

fn Job.want_piece(edit self, path: Str, piece: Piece) -> Stamp {
  if @output.has_piece(path, piece) { @output.keep(path) } else { @output.draft_piece(path, piece) }
}

// Decides what to do with each file in the trees that isn't being kept.
fn Job.sort_outdated(edit self, originals: Set<Original>, index: Index) -> Outdated {
  // No outdated file stays behind with a second copy of a reading, and no file that's kept goes.
  claim if succeeds {
    every path: Text {
      (result.to_remove.has(path) or result.to_set_aside.has(path))
        == (@output.files.has(path) and not @output.kept.has(path))
    }
  }

  claim if succeeds {
    every path in result.to_remove { Job.is_expendable(_, path, _, _) returned true }
  }

  var outdated = Outdated {}
  for path in @output.files.keys() {
    if @output.kept.has(path) { continue }

    if @is_expendable(path, originals, index) {
      outdated.to_remove.push(path)
    } else {
      outdated.to_set_aside.push(path)
    }
  }

  outdated
}

// A file in the trees may be someone's own work, or the last copy of an original that's been lost.
fn Job.is_expendable(edit self, path: Str, originals: Set<Original>, index: Index) -> Bool {
  claim identical(@output, old @output)

  // A track has to be the one of the animal that it's named for, with its values in the originals.
  claim if succeeds and result and layout.animal_of_track(path) is some(animal) {
    any Tracker.is_held(_, file, named, _, _) returned true {
      named == animal
        and any Output.open_file(_, given) returned opened {
          given == path and opened.name == file.name
        }
    }
  }

  // Any other file has a path that we'd give it, and is either our link to that original or an
  // excerpt of it.
  claim if succeeds and result and not is_track(path) {
    layout.parse(path) is some((original, _))
      and if @output.kind_at(path) == :link {
        any file_details.link_target_in(_, link) returned target {
          link == path and any root in index.linked_roots {
            target == system.raw_name_bytes(original.link_target(root))
          }
        }
      } else {
        any is_excerpt(file, source) returned true {
          (any Output.open_file(_, given) returned opened {
            given == path and opened.name == file.name
          })
            and any Archive.open_file(_, given) returned opened {
              given == original and opened.name == source.name
            }
        }
      }
  }

  if layout.animal_of_track(path) is some(animal) {
    file = @output.open_track(path) else return false
    return @tracker.is_held(file, animal, edit @archive, index.earlier_time_names)
  }

  (original, _) = layout.parse(path) else return false
  match @output.kind_at(path) {
    some(:link) => index.linked_roots.any(
      root => @output.has_link(path, original.link_target(root))
    ) and (originals.has(original) or @archive.lacks(original))
    some(:file) =>
      originals.has(original) and is_excerpt(@output.open_file(path), @archive.open_file(original))
    none => false
  }
}
