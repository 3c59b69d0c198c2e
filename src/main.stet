// The command line of permrepair.
import cli
import io
import system
import ./preview
import ./report { Report }
import ./rules

// Brings an archive's permissions in line with its rules.
data Options { command: Command }

type Command =
  | preview(archive: cli.File, Preview)  // show what would change, and change nothing

data Preview {
  rules: cli.File,  // the rules, one to a line: FILE-MODE FOLDER-MODE PATH
}

Options is cli.Cli { command as "COMMAND" }
Preview is cli.Cli { rules as "--rules FILE" }

const needs_attention: u8 = 1
const not_started: u8 = 2
const stopped_partway: u8 = 3

fn run(command: Command) -> Report {
  match command {
    :preview(archive, flags) => {
      preview.run(archive.path(), rules.parse(io.read_text(flags.rules.path())))
    }
  }
}

fn complain(exit_code: u8, message: Str) -> u8 {
  io.report(exit_code, "permrepair: {system.unquoted_line(message)}")
}

fn main() -> u8 {
  options = cli.read<Options>("permrepair") catch e { return cli.report(e) }
  outcome = run(options.command) catch e {
    return match e {
      rules.BadRule(bad) =>
        complain(not_started, "line {bad.line_number} of the rules: {bad.mistake.message}")
      io.Error(error) => complain(not_started, "{error}")
    }
  }

  io.with_stdout(add => add(outcome.text())) catch e {
    return complain(stopped_partway, "the report is incomplete: {e}")
  }

  if outcome.needs_attention() { needs_attention } else { 0 }
}
