// Tells the user what a run has done, and what needs attention.
import printf
import ./archive { Listing }
import ./layout { Original }
import ./output { Gone }
import ./track { Tally }
import ./warnings { warn }

pub data Report {
  listing: Listing,
  fitted_collars: List<Text>,
  originals_read: Int,
  made: List<Made>,
  undated: List<Undated>,
  tracks_written: Map<Text, Tally>,  // by animal
  untracked: List<Text>,             // the animals whose names are too long for a track's
  gone: Gone,
  unchanged: Int,
  missing: List<Original>,  // These have been warned of already.
}

// A new link or piece.
pub data Made { path: Text, is_link: Bool }

// A file in undated/, which may be from an earlier run.
pub data Undated { path: Text, is_new: Bool }

pub fn Report.needs_attention(self) -> Bool { not (@missing.is_empty() and @problems().is_empty()) }

// Returns a warning for each thing that needs attention, apart from the missing originals.
fn Report.problems(self) -> List<Text> {
  undated = @undated.sorted_by(file => file.is_new)
  undated.map(file => "some lines have no readable time: see {file.path}")
    + @gone.set_aside.map(path => "kept {path}, which no original accounts for")
    + @listing.strays.map(path => "skipped {path}: it isn't a regular file in a collar's folder")
    + @untracked.map(animal => "skipped the track of {animal}: that name is too long")
}

pub fn Report.print_warnings(self) {
  claim if @problems().is_empty() {
    every warn(message) returned _ { message.starts_with("note: ") }
  }

  with_files = Set.of(@listing.originals.map(original => original.collar[..]))
  for collar in @fitted_collars {
    if not with_files.has(collar) { warn("note: collar {collar} has no files yet") }
  }

  for problem in @problems() { warn(problem) }
}

// Prints a line for each change to the trees, then those for the tracks by animal, and a summary.
pub fn Report.print_changes(self) {
  var track_lines = @tracks_written.map((animal, tally) => (animal, written_line(animal, tally)))
  for path in @gone.removed {
    if layout.animal_of_track(path) is some(animal) {
      track_lines.push((animal, "removed {path}"))
    } else {
      print_line("removed {path}")
    }
  }

  for file in @made {
    print_line("{if file.is_link { "linked" } else { "wrote" }} {file.path}")
  }

  for (_, line) in track_lines.sorted() { print_line(line) }

  print_line(
    "read {@originals_read} of {@listing.originals.size} originals: "
      + "{@made.size + @tracks_written.size} made, {@gone.removed.size} removed, "
      + "{@unchanged} unchanged"
  )
}

fn written_line(animal: Str, tally: Tally) -> Text {
  counts = "readings {tally.readings}, rows {tally.rows}, flagged {tally.flagged}"
  "wrote {layout.track_path(animal)} ({counts})"
}

fn print_line(line: Str) { Console.print(printf.replace_control_chars(line)) }
