import cli
import io
import system
import ./fittings

// Refiles tracking data from folders per collar into folders per animal.
data Options {
  fittings: cli.File,  // a CSV table with the columns collar, animal, fitted and removed
}

Options is cli.Cli { fittings as "FITTINGS" }

const exit_refused: u8 = 2
const exit_failed: u8 = 3

fn stop(exit_code: u8, message: Str) -> u8 {
  io.report(exit_code, "refile: {system.unquoted_line(message)}")
}

fn run(options: Options) -> u8 {
  _ = fittings.parse(io.read_text(options.fittings.path()))
  0
}

fn main() -> u8 {
  options = cli.read<Options>("refile") catch e { return cli.report(e) }
  run(options) catch failure {
    match failure {
      fittings.Refusal(e) => stop(exit_refused, "the table is refused: line {e.line}: {e.reason}")
      io.Error(e) => stop(exit_failed, e.unquoted())
    }
  }
}
