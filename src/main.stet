import cli
import file_changes
import file_details
import io
import unix { FileControl }
import ./archive { Archive }
import ./deletion
import ./fittings
import ./layout
import ./output { Output }
import ./refile
import ./table_rows
import ./warnings { warn }

// A refused table changes nothing, because nothing touches OUT until the table is accepted.
claim before Output.open(_, _) { fittings.parse returned _ }

// A file is only deleted once it's been found expendable, or if it's a draft or the index. The
// other calls that are listed here can't delete or replace a file, and only a new one can be opened
// for writing.
claim before io.Folder.remove(_, path, _) { deletion.is_expendable(path) returned true }
claim before io.Folder.remove_tree(_, path) { path == ".refile/drafts" }
claim before io.Folder.save(_, path, _) { path == ".refile/index" }

// A link or a piece is only deleted if its original was found in COLLARS, or has been reported
// missing.
claim before io.Folder.remove(_, path, _) {
  layout.animal_of_track(path) is not none
    or (layout.parse(path) is some((original, _))
      and ((any Archive.list(_) returned listing { listing.originals.has(original) })
        or any warn(message) returned _ { message == "missing original {original.path()}" }))
}

claim never uses files except [
  files.read,
  io.Folder.remove,
  io.Folder.remove_tree,
  io.Folder.save,
  io.Folder.open_or_create,
  io.Folder.lock,
  io.Folder.make_folders,
  io.Folder.remove_folder_if_empty,
  io.Folder.rename_new,
  io.Folder.sync_all,
  io.Folder.sync_tree,
  io.Folder.create_new,
  io.File.close,
  file_changes.write_from,
  file_changes.Writer.add,
  file_details.copy_permissions,
  FileControl.any_link_in,
]

// Refiles tracking data from folders per collar into folders per animal.
data Options {
  fittings: cli.File,  // a CSV table of collar, animal, fitted, removed and any recovery_hours
  collars: cli.File,  // the originals, in a folder for each serial number
  out: cli.File,  // where to build animals/, unworn/ and undated/
  time_column: Text = "timestamp",  // the column that has each reading's time
  tracks: Bool,  // also keep tracks/ANIMAL.csv, as every run does once OUT has that folder
}

Options is cli.Cli {
  fittings as "FITTINGS", collars as "COLLARS", out as "OUT", time_column as "--time-column NAME"
}

const exit_needs_attention: u8 = 1
const exit_refused: u8 = 2
const exit_failed: u8 = 3

fn stop(exit_code: u8, message: Str) -> u8 {
  warn(message)
  exit_code
}

fn run(options: Options) -> u8 {
  collars = options.collars.path()
  out = options.out.path()

  table = fittings.parse(io.read_text(options.fittings.path()))
  originals = Archive.open(collars)
  if io.is_within(out, collars) or io.is_within(collars, out) {
    return stop(exit_refused, "neither of COLLARS and OUT can be inside the other")
  }

  report = refile.run(table, originals, Output.open(out, options.tracks), options.time_column)
  report.print_changes()
  report.print_warnings()
  if report.needs_attention() { exit_needs_attention } else { 0 }
}

fn main() -> u8 {
  // With the claim at the top, a run that removes a missing original's link never exits with 0.
  claim if result == 0 {
    every warn(message) returned _ { message.starts_with("note: ") }
  }

  options = cli.read<Options>("refile") catch e { return cli.report(e) }
  run(options) catch failure {
    match failure {
      table_rows.Refusal(e) => stop(exit_refused, "the table is refused: line {e.line}: {e.reason}")
      output.Unavailable(e) => stop(exit_refused, e.message)
      io.Error(e) => stop(exit_failed, e.unquoted())
    }
  }
}
