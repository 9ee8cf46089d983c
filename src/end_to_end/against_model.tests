// Runs generated commands, and compares what they print with src/model.tests.
import random
import server/scenarios { CommandResult, read_file, run_command, write_file }
import /src/bulletin_lines { cancel_line, warning_line }
import /src/main { failure, output_of, state_file, with_station }
import /src/model { Instant, Model, Officer, Place, Saying, Slip, Step, Term, Warning }
import /src/samples { roster_json }

fn expect_refused(command: Str) {
  saved = read_file(state_file)
  outcome = run_command(command)
  expect (outcome.exit_code, outcome.stdout) == (1, "") and read_file(state_file) == saved
}

fn garble(edit watch: Model, line: Str, printed: Str, reason: Str) {
  watch.refuse(printed, reason)
  expect run_command("ingest -", input: line)
    == CommandResult { ..failure(1, "-:1: not taken in: {reason}"), stdout: watch.missing() }
}

// Runs a command, and compares what it prints with the model.
fn take_step(edit watch: Model, step: Step) {
  now = if watch.clock is some(instant) { "--now {instant.sent()}" } else { "" }
  match step {
    :send(warning, revision, saying, place, term) => {
      receipt = watch.receive(warning, step)
      (from, until) = (term.from?.sent(), term.until?.sent())
      line = warning_line(warning.number(), revision, saying.sent, place.site().sent, from, until)
      expect output_of("{now} ingest -", line) == receipt + watch.missing()
    }
    :reissue(newer, older, saying, place, term) => {
      (from, until, replaces) = (term.from?.sent(), term.until?.sent(), older.number())
      line = warning_line(newer.number(), 0, saying.sent, place.site().sent, from, until, replaces)
      if newer.refusal_to_replace(older) is some(reason) {
        return garble(edit watch, line, line.trim(), reason)
      }

      receipt = watch.reissue(newer, older, :send(newer, 0, saying, place, term))
      expect output_of("{now} ingest -", line) == receipt + watch.missing()
    }
    :cancel(warning) => {
      receipt = watch.receive(warning, step)
      expect output_of("{now} ingest -", cancel_line(warning.number())) == receipt + watch.missing()
    }
    :garble(slip) => garble(edit watch, slip.sent, slip.printed, slip.reason)
    :dismiss(one, other) => {
      (first, last) = (min(one, other), max(one, other))
      command = "dismiss {first}..{last}"
      page = watch.dismiss(first, last) else return expect_refused(command)
      expect output_of(command) == page
    }
    :brief(officer) => expect output_of("{now} brief {officer.name}") == watch.brief(officer)
    :acknowledge(officer, only) => {
      command = "{now} ack {officer.name} {watch.sheet_number(officer)} {only?.number() else ""}"
      page = watch.acknowledge(officer, only) else return expect_refused(command)
      expect output_of(command) == page
    }
    :acknowledge_wrong_sheet(officer) =>
      expect_refused("ack {officer.name} {(watch.sheet_number(officer) - 1).abs()}")
    :list(officer) => expect output_of("{now} list {officer?.name else ""}") == watch.list(officer)
    :account(one, other) => {
      (first, last) = (min(one, other), max(one, other))
      reason = "Unused from {first} to {last}"
      command = "account SG-{first}..{last}/27 '{reason}'"
      if not watch.account(first, last, reason) { return expect_refused(command) }
      expect output_of(command).ends_with(": accounted for\n" + watch.missing())
    }
    :set_clock(instant) => watch.clock = instant
    :swap_sectors => {
      watch.is_swapped = not watch.is_swapped
      _ = output_of(if watch.is_swapped { "setup swapped" } else { "setup roster.json" })
    }
  }
}

fn play(steps: [Step]) {
  with_station(() => {
    write_file(
      "swapped",
      roster_json.replace(`"tan": ["west"], "lim": ["east"]`, `"tan": ["east"], "lim": ["west"]`),
    )
    var watch = Model()
    for step in steps { take_step(edit watch, step) }
    expect output_of("missing") == watch.missing() + watch.refused_lines() + watch.explanations()
  })
}

// Cancellations are rare here, since a few early ones would leave nothing more to happen.
fn random_step(edit rng: random.Rng, has_times: Bool) -> Step {
  warning = Warning.all[rng.below(4)]
  officer = Officer.all[rng.below(2)]
  term = if has_times { Term.all[rng.below(6)] } else { Term.always }
  match rng.below(if has_times { 63 } else { 51 }) {
    0 => :cancel(warning)
    1..=4 => :swap_sectors
    5..=18 => :send(warning, rng.below(3), Saying.all[rng.below(3)], Place.all[rng.below(7)], term)
    19..=32 => :brief(officer)
    33..=37 => :acknowledge(officer, warning)
    38..=43 => :acknowledge(officer, none)
    44 => :acknowledge_wrong_sheet(officer)
    45 => :list(officer)
    46 => :list(none)
    47..=48 => :garble(Slip.all[rng.below(4)])
    49 => :dismiss(rng.below(4) + 1, rng.below(4) + 1)
    50 => :account(rng.below(7) + 1, rng.below(7) + 1)
    else => :set_clock(Instant.all[rng.below(6)])
  }
}

fn random_reissue(edit rng: random.Rng) -> Step {
  newer: List<Warning> = [:third, :third, :next_year, :next_year, :sixth]
  older: List<Warning> = [:second, :second, :sixth, :sixth, :third]
  :reissue(
    newer[rng.below(5)],
    older[rng.below(5)],
    :marked,
    Place.all[rng.below(7)],
    Term.all[rng.below(6)],
  )
}

test "every page agrees with the model" (steps: List<Step>) with scenarios {
  set_time_limit(120s)
  play(steps + [:brief(:tan), :brief(:lim), :list(none)])
}

test "every page agrees with the model over long watches" with scenarios {
  set_time_limit(120s)
  var rng = random.new(each(0..100))
  play(List.filled_by(72, _ => random_step(edit rng, has_times: false)))
}

test "every page agrees with the model over long watches whose clock jumps about" with scenarios {
  set_time_limit(120s)
  var rng = random.new(each(0..100))
  play(List.filled_by(90, _ => random_step(edit rng, has_times: true)))
}

// Both officers start out knowing of two warnings, so that there's something to replace.
test "every page agrees with the model over watches in which warnings are reissued" with scenarios {
  set_time_limit(120s)
  var rng = random.new(each(0..150))
  opening: List<Step> = [
    :send(:second, 0, :wreck, :across, :always),
    :send(:sixth, 0, :forged, :boundary, :ending),
    :brief(:tan),
    :brief(:lim),
  ]
  play(
    opening + List.filled_by(40, _ => {
      if rng.below(5) == 0 {
        random_reissue(edit rng)
      } else {
        random_step(edit rng, has_times: true)
      }
    })
  )
}
