// navwarn: the command line, the files that it names, and the exit codes.
import cli
import io
import settings
import system
import ./briefing { Briefing }
import ./bulletins { BadLine, Bulletin, Words }
import ./gaps { Span }
import ./numbers { Number }
import ./pages
import ./refused_lines { LineRange }
import ./register { Register, Replacement }
import ./roster
import ./shell { Invocation }
import ./station { Refusal, Station }
import ./store
import ./times { Time }

// Whatever a command saves keeps all that it has to of the state that it read.
claim before store.encode(saved) {
  last store.decode returned found and if found is some(was) { saved.may_follow(was) }
}

// The roster that's saved is the one that was read, unless the command line said `setup`. This is
// about the state and not about a method, so it holds whichever way a command goes about it.
claim before store.encode(saved) {
  (any cli.read<Options>(_, _, _, _, _) returned options { options.command is :setup(_) })
    or (last store.decode returned found
      and found is some(was)
      and identical(saved.roster, was.roster))
}

// Time alone never ends a warning for good: no command but `ingest` changes what's saved of one,
// and none is saved as canceled unless it was already, or its cancellation was read.
claim before store.encode(saved) {
  last store.decode returned found
    and if found is some(was) {
      identical(saved.register.warnings, was.register.warnings)
        or any cli.read<Options>(_, _, _, _, _) returned options { options.command is :ingest(_) }
    }
}

claim before store.encode(saved) {
  last store.decode returned found and every number: Number {
    not saved.register.is_canceled(number)
      or (found is some(was) and was.register.is_canceled(number))
      or any bulletin: Bulletin { bulletin.cancels(number) and was_read(bulletin) }
  }
}

// No warning is saved as replacing another unless it was already, or a line that said so was read
// and the other isn't a later number of its series.
claim before store.encode(saved) {
  last store.decode returned found and every said: Replacement {
    not saved.register.replacements.has(said)
      or (found is some(was) and was.register.replacements.has(said))
      or (was_read(said.bulletin()) and not said.older.is_issued_after(said.newer))
  }
}

// No refused line is saved as dismissed unless it was already, or the command line dismissed it.
claim before store.encode(saved) {
  last store.decode returned found and every number: Int {
    not saved.refused.is_dismissed(number)
      or (found is some(was) and was.refused.is_dismissed(number))
      or any cli.read<Options>(_, _, _, _, _) returned options {
        options.command is :dismiss(range) and range.has(number)
      }
  }
}

claim never uses files except [files.read, store.set_up, store.change]

// Each of these methods is reached only through the one function named. They're the innermost
// methods, so that a new method of Station can't go round them. These claims don't say which
// commands call those functions: that's only tested.
claim never uses Briefing.acknowledge except [acknowledge]
claim never uses Register.explain except [account]
claim never uses Register.receive except [ingest]

// Keeps the navigation warnings in force, and briefs each watch officer on what has changed.
data Options {
  folder: cli.File?,  // where the state is kept (default: $NAVWARN_DATA, or ./navwarn-data)
  now: Time?,  // run as if it were this time, such as 2027-01-20T16:00Z (default: the clock's)
  command: Command,
}

Options is cli.Cli {
  folder as "--data FOLDER", now as "--now TIME", command as "COMMAND"
}

type Command =
  | setup(roster: cli.File)  // set or replace the sectors and officers
  | ingest(files: Inputs)  // take in bulletins, one JSON object per line (- is standard input)
  | brief(officer: Text)  // print an officer's handover sheet
  | ack(officer: Text, sheet: Int, numbers: List<Number>)  // acknowledge a sheet, or some of it
  | list(officer: Text?)  // list the warnings in force, or those in an officer's sectors
  | missing  // list the serial numbers that have been skipped, and the refused lines
  | account(numbers: Span, reason: Words)  // explain why missing numbers will never arrive
  | dismiss(lines: LineRange)  // clear refused lines, such as 1 or 1..9, for everyone

type Inputs = List<cli.FileOrDash> where it.size > 0

// The exit codes, apart from 0.
const refused: u8 = 1
const could_not_run: u8 = 2
const output_lost: u8 = 3

data Outcome { output: Text, exit_code: u8 = 0 }

fn run(options: Options) -> Outcome {
  named_folder = options.folder?.path() else settings.path("NAVWARN_DATA")
  folder = named_folder else "navwarn-data"
  invocation = Invocation { named_folder: named_folder?.display() }
  now = options.now?.moment else Clock.now()
  match options.command {
    :setup(file) => Outcome { output: set_up(folder, file.path()) }
    :ingest(files) => ingest(folder, files, now)
    :brief(officer) => Outcome { output: brief(folder, officer, now, invocation) }
    :ack(officer, sheet, chosen) => Outcome {
      output: acknowledge(folder, officer, sheet, chosen, now, invocation),
    }
    :list(officer) => Outcome { output: list(folder, officer, now) }
    :missing => Outcome { output: missing(folder) }
    :account(span, reason) => Outcome { output: account(folder, span, reason) }
    :dismiss(range) => Outcome { output: dismiss(folder, range) }
  }
}

fn set_up(folder: Path, file: Path) -> Text {
  watch = roster.parse(io.read(file))
  store.set_up(folder, watch)
  pages.roster_saved(watch)
}

// Returns the contents without a byte-order mark.
fn read_input(file: cli.FileOrDash) -> List<u8> {
  contents = io.reader_or_stdin(file.path()).read_all()
  copy (contents.strip_prefix("\u{feff}") else contents)
}

spec fn was_read(bulletin: Bulletin) -> Bool {
  any read_input(_) returned contents { bulletins.parse_all(contents).bulletins.has(bulletin) }
}

fn ingest(folder: Path, files: [cli.FileOrDash], now: Moment) -> Outcome {
  // Every file is read, and what's saved has taken in each bulletin in them.
  claim if succeeds { store.change returned _ }
  claim before store.encode(saved) {
    (every file in files { read_input(file) returned _ })
      and every read_input(_) returned contents {
        every bulletin in bulletins.parse_all(contents).bulletins {
          saved.register.reflects(bulletin)
        }
      }
  }

  // It has every line that was refused, too.
  claim before store.encode(saved) {
    every read_input(_) returned contents {
      every bad in bulletins.parse_all(contents).bad_lines { saved.refused.has(bad.text) }
    }
  }

  // Nothing else is taken in.
  claim before Station.receive(_, pile) {
    every bulletin in pile { was_read(bulletin) }
  }

  var received = List<Bulletin>(), bad_lines = List<BadLine>(), exit_code: u8 = 0
  for at, file in files {
    invariant every bulletin in received { was_read(bulletin) }
    invariant every bulletin in received { not bulletin.cancels_later_number() }
    invariant every done in files[..at] { read_input(done) returned _ }
    invariant every read_input(_) returned contents {
      every bulletin in bulletins.parse_all(contents).bulletins { received.has(bulletin) }
    }

    invariant every read_input(_) returned contents {
      every bad in bulletins.parse_all(contents).bad_lines { bad_lines.has(bad) }
    }

    batch = bulletins.parse_all(read_input(file))
    for bad in batch.bad_lines {
      exit_code = report(refused, "{file.text()}:{bad.line_number}: not taken in: {bad.reason}")
    }

    received.append(batch.bulletins)
    bad_lines.append(batch.bad_lines)
  }

  output = store.change(folder, (edit station) => {
    station.keep_refused(bad_lines)
    effects = station.receive(received)
    pages.receipt(received, effects, station.register, now)
  })

  Outcome { output, exit_code }
}

fn brief(folder: Path, officer: Str, now: Moment, invocation: Invocation) -> Text {
  // The page is this officer's, is up to date, and is made from the very state that's saved.
  claim before store.encode(saved) {
    last pages.sheet(shown, reader, printed_at, _) returned _
      and printed_at == now
      and identical(shown, saved)
      and reader == officer
  }

  claim before store.encode(saved) {
    any Station.brief(briefed, reader, briefed_at) returned _ {
      identical(briefed, saved) and reader == officer and briefed_at == now
    }
  }

  claim if succeeds { last pages.sheet returned page and page == result }

  store.change(folder, (edit station) => {
    station.brief(officer, now)
    pages.sheet(station, officer, now, invocation)
  })
}

fn acknowledge(
  folder: Path,
  officer: Str,
  sheet: Int,
  chosen: [Number],
  now: Moment,
  invocation: Invocation,
) -> Text {
  store.change(folder, (edit station) => {
    acknowledged = station.acknowledge(officer, sheet, chosen)
    pages.acknowledgment(station, officer, acknowledged, now, invocation)
  })
}

fn list(folder: Path, officer: Str?, now: Moment) -> Text {
  station = store.load(folder)
  sectors = if officer is some(name) {
    station.sectors_of(name)
  } else {
    station.roster.all_sectors()
  }

  pages.in_force(station.register, sectors, now, only_touching: officer is not none)
}

fn missing(folder: Path) -> Text { pages.missing(store.load(folder)) }

fn account(folder: Path, span: Span, reason: Words) -> Text {
  store.change(folder, (edit station) => {
    explained = station.account(span, reason)
    pages.accounted_for(explained, station.register)
  })
}

fn dismiss(folder: Path, range: LineRange) -> Text {
  // It clears just the lines in the range that were there, and changes nothing else.
  claim if succeeds { store.change returned _ }
  claim before store.encode(saved) {
    last store.decode returned found
      and found is some(was)
      and identical(saved.register, was.register)
      and identical(saved.handovers, was.handovers)
      and saved.refused.lines.size == was.refused.lines.size
      and every number: Int {
        saved.refused.is_waiting(number)
          == (was.refused.is_waiting(number) and not range.has(number))
      }
  }

  store.change(folder, (edit station) => pages.dismissed(station.dismiss(range)))
}

fn report(exit_code: u8, message: Str) -> u8 {
  io.report(exit_code, "navwarn: {system.unquoted_line(message)}")
}

fn main() -> u8 {
  options = cli.read<Options>("navwarn") catch e { return cli.report(e) }
  outcome = run(options) catch e {
    return match e {
      roster.Refusal(refusal) => report(refused, "the roster is refused: {refusal.reason}")
      Refusal(refusal) => report(refused, "{refusal}")
      store.Unusable(problem) => report(could_not_run, "{problem}")
      io.Error(problem) => report(could_not_run, problem.unquoted())
      settings.Invalid(problem) => report(could_not_run, "{problem}")
    }
  }

  io.write_stdout(outcome.output) catch e {
    return report(output_lost, "the output is incomplete: {e}")
  }

  outcome.exit_code
}
