// Brings the output folder into line with the originals and the table.
import io
import ./archive { Archive }
import ./deletion
import ./division { Division }
import ./fittings { Fittings }
import ./index { Entry, Filed, Index, Stamp, Version }
import ./layout { Original }
import ./output { Outdated, Output }
import ./periods { Place, Schedule }
import ./piece { Piece }
import ./report { Made, Report, Undated }
import ./shares
import ./survey
import ./tracker { Tracker }
import ./warnings { warn }

type Job {
  archive: Archive,
  output: Output,
  time_name: Text,
  tracker: Tracker,
  made: List<Made> = [],
  undated: List<Undated> = [],
}

pub fn run(table: Fittings, take archive: Archive, take output: Output, time_name: Str) -> Report {
  claim if succeeds and result.missing.is_empty() { warn never called }

  listing = archive.list()
  var job = Job { archive, output, time_name, tracker: Tracker.new(time_name) }
  outdated = job.prepare(listing.originals, table) catch e {
    job.output.discard_drafts() catch _ {}  // If this fails too, the next run will do it.
    fail e
  }

  // Once a link has gone, no later run can tell. So this comes first, in case the run is cut short.
  missing = deletion.missing_originals(outdated.to_remove, listing.originals)
  deletion.warn_of_missing(missing)

  gone = job.output.commit(outdated)
  Report {
    listing,
    fitted_collars: table.keys(),
    originals_read: job.archive.read.size,
    made: take job.made,
    undated: take job.undated,
    tracks_written: job.tracker.written,
    untracked: job.tracker.untracked,
    gone,
    unchanged: job.output.kept.size,
    missing,
  }
}

// Drafts the files that are missing or wrong, and finds those that must go. The trees don't change.
fn Job.prepare(edit self, originals: [Original], table: Fittings) -> Outdated {
  claim if succeeds {
    every path in result.to_remove { deletion.is_expendable(path) returned true }
  }

  previous = @output.load_index(@archive.root, @time_name)
  var next = previous.next()
  never_fitted = Schedule.new()
  started = Clock.now()

  for original in originals {
    schedule = table.get(original.collar) else never_fitted
    entry = @refresh(original, schedule, previous.entries.get(original.path()))
    if entry.has_undated { @note_undated(original) }
    if @output.keeps_tracks { @tracker.add(original, entry) }
    if entry.version.is_settled(started) { next.entries[original.path()] = entry }
  }

  next.tracks = @tracker.refresh(previous.tracks, edit @archive, edit @output, table)

  // This comes before the commit, so that every link's root is on record. An entry is ignored until
  // its files are in place.
  if next != previous { @output.save_index(next) }
  deletion.sort_outdated(@output, edit @archive, Set.of(originals), @tracker, next)
}

// Reads the original only if it, its periods or its files in the trees have changed, or if tracks
// need shares of it that are missing or outdated.
fn Job.refresh(edit self, original: Original, schedule: Schedule, known: read Entry?) -> Entry {
  // This comes before the reading, so that a write in between is noticed by the next run.
  version = @archive.version_of(original)
  if known is some(entry) and entry.is_current(version, schedule, @output.files) {
    for filed in entry.filed { _ = @output.keep(filed.path) }
    if not @needs_shares(entry, schedule) { return entry }
    return @with_shares(entry, @archive.open_for_readings(original), schedule)
  }

  source = @archive.open_for_readings(original)
  entry = source.fail_if_changed(() => {
    found = survey.of_file(source, @time_name, schedule)
    Entry.new(version, found, schedule, @want_files(original, source, found.division))
  })

  if @needs_shares(entry, schedule) { @with_shares(entry, source, schedule) } else { entry }
}

fn Job.needs_shares(self, entry: Entry, schedule: Schedule) -> Bool {
  @output.keeps_tracks and entry.needs_shares(schedule)
}

// This is outside `fail_if_changed`, so that tracks give appended lines no more chance to stop a
// run.
fn Job.with_shares(self, take entry: Entry, source: io.File, schedule: Schedule) -> Entry {
  (found, digest) = shares.of_file(source, entry.extent.size, @time_name, schedule)
  entry.version.fail_if_rewritten(source, has_same_digest: digest == entry.extent.digest)
  entry.with_shares(found, schedule)
}

// Links the original if all of its readings go to one place, and otherwise divides it.
fn Job.want_files(
  edit self,
  original: Original,
  source: io.File,
  division: Division,
) -> List<Filed> {
  // Each place gets one file, at its own path.
  claim if succeeds {
    result.size == division.places().size
      and every i, place in division.places() { result[i].path == layout.path_of(original, place) }
  }

  // A link shows the whole original, so no part of that may belong anywhere else.
  claim before Job.want_link(_, path, _) {
    every offset: Int {
      every place: Place {
        if division.sends(offset, place) { path == layout.path_of(original, place) }
      }
    }
  }

  // A piece has the bytes for its own place, and no others.
  claim before Job.want_piece(_, path, piece) {
    any layout.path_of(given, place) returned made {
      given == original
        and made == path
        and piece.header_size == division.header_size
        and piece.runs == division.runs_for(place)
    }
  }

  places = division.places()
  places.map(place => {
    path = layout.path_of(original, place)
    stamp = if places.size == 1 {
      @want_link(path, original.link_target(@archive.root))
    } else {
      @want_piece(path, Piece.new(source, division, place))
    }

    Filed { path, stamp }
  })
}

fn Job.want_link(edit self, path: Str, target: Str) -> Stamp {
  if @output.has_link(path, target) { return @output.keep(path) }

  @made.push(Made { path, is_link: true })
  @output.draft_link(path, target)
}

fn Job.want_piece(edit self, path: Str, piece: Piece) -> Stamp {
  if @output.has_piece(path, piece) { return @output.keep(path) }

  @made.push(Made { path, is_link: false })
  @output.draft_piece(path, piece)
}

fn Job.note_undated(edit self, original: Original) {
  path = layout.path_of(original, :undated)
  @undated.push(Undated { path, is_new: not @output.kept.has(path) })
}
