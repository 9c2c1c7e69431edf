import cli
import io
import printf
import ./archive { Archive }
import ./fittings
import ./output { Output }
import ./refile { Report }

// Refiles tracking data from folders per collar into folders per animal.
data Options {
  fittings: cli.File,  // a CSV table with the columns collar, animal, fitted and removed
  collars: cli.File,  // the originals, in a folder for each serial number
  out: cli.File,  // where to build animals/, unworn/ and undated/
  time_column: Text = "timestamp",  // the column that has each reading's time
}

Options is cli.Cli {
  fittings as "FITTINGS", collars as "COLLARS", out as "OUT", time_column as "--time-column NAME"
}

const exit_needs_attention: u8 = 1
const exit_refused: u8 = 2
const exit_failed: u8 = 3

fn warn(message: Str) {
  io.print_error("refile: {printf.replace_control_chars(message)}")
}

fn stop(exit_code: u8, message: Str) -> u8 {
  warn(message)
  exit_code
}

fn print_change(verb: Str, path: Str) {
  Console.print("{verb} {printf.replace_control_chars(path)}")
}

fn print_changes(report: Report) {
  for path in report.removed { print_change("removed", path) }
  for draft in report.added {
    print_change(if draft.kind is :link { "linked" } else { "wrote" }, draft.path)
  }

  Console.print(
    "read {report.originals_read} of {report.originals} originals: "
      + "{report.added.size} made, {report.removed.size} removed, {report.unchanged} unchanged"
  )
}

fn print_warnings(report: Report) {
  for collar in report.collars_without_files { warn("note: collar {collar} has no files yet") }
  for path in report.undated { warn("some lines have no readable time: see {path}") }
  for path in report.set_aside { warn("kept {path}, which no original accounts for") }
  for path in report.strays {
    warn("skipped {path}: it isn't a regular file in a collar's folder")
  }
}

fn run(options: Options) -> u8 {
  collars = options.collars.path()
  out = options.out.path()

  table = fittings.parse(io.read_text(options.fittings.path()))
  originals = Archive.open(collars)
  if io.is_within(out, collars) or io.is_within(collars, out) {
    return stop(exit_refused, "neither of COLLARS and OUT can be inside the other")
  }

  report = refile.run(table, originals, Output.open(out), options.time_column)
  print_changes(report)
  print_warnings(report)
  problems = report.undated.size + report.set_aside.size + report.strays.size
  if problems == 0 { 0 } else { exit_needs_attention }
}

fn main() -> u8 {
  options = cli.read<Options>("refile") catch e { return cli.report(e) }
  run(options) catch failure {
    match failure {
      fittings.Refusal(e) => stop(exit_refused, "the table is refused: line {e.line}: {e.reason}")
      output.Unavailable(e) => stop(exit_refused, e.message)
      io.Error(e) => stop(exit_failed, e.unquoted())
    }
  }
}
