// navwarn: the command line, the files that it names, and the exit codes.
import cli
import io
import settings
import system
import ./roster
import ./store

// Keeps the navigation warnings in force, and briefs each watch officer on what has changed.
data Options {
  folder: cli.File?,  // where the state is kept (default: $NAVWARN_DATA, or ./navwarn-data)
  command: Command,
}

Options is cli.Cli { folder as "--data FOLDER", command as "COMMAND" }

type Command =
  | setup(roster: cli.File)  // set or replace the sectors and officers

// The exit codes, apart from 0.
const refused: u8 = 1
const could_not_run: u8 = 2
const output_lost: u8 = 3

// Returns what to print.
fn run(options: Options) -> Text {
  folder = options.folder?.path() else settings.path("NAVWARN_DATA") else "navwarn-data"
  match options.command {
    :setup(file) => set_up(folder, file.path())
  }
}

fn set_up(folder: Path, file: Path) -> Text {
  watch = roster.parse(io.read(file))
  store.set_up(folder, watch)
  sectors = watch.sectors.size.with_noun("sector", "sectors")
  "Saved {sectors} and {watch.officers.size.with_noun("officer", "officers")}.\n"
}

fn report(exit_code: u8, message: Str) -> u8 {
  io.report(exit_code, "navwarn: {system.unquoted_line(message)}")
}

fn main() -> u8 {
  options = cli.read<Options>("navwarn") catch e { return cli.report(e) }
  output = run(options) catch e {
    return match e {
      roster.Refusal(refusal) => report(refused, "the roster is refused: {refusal.reason}")
      store.Unusable(problem) => report(could_not_run, "{problem}")
      io.Error(problem) => report(could_not_run, problem.unquoted())
      settings.Invalid(problem) => report(could_not_run, "{problem}")
    }
  }

  io.write_stdout(output) catch e { return report(output_lost, "the output is incomplete: {e}") }

  0
}
