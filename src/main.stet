// The command line of permrepair.
import cli
import io
import system
import ./rules

// Brings an archive's permissions in line with its rules.
data Options { command: Command }

type Command =
  | preview(archive: cli.File, Preview)  // show what would change, and change nothing

data Preview {
  rules: cli.File,  // the rules, one to a line: FILE-MODE FOLDER-MODE PATH
}

Options is cli.Cli { command as "COMMAND" }
Preview is cli.Cli { rules as "--rules FILE" }

fn preview(rules_file: Path) { _ = rules.parse(io.read_text(rules_file)) }

fn complain(exit_code: u8, message: Str) -> u8 {
  io.report(exit_code, "permrepair: {system.unquoted_line(message)}")
}

fn main() -> u8 {
  options = cli.read<Options>("permrepair") catch e { return cli.report(e) }
  :preview(_, flags) = options.command
  preview(flags.rules.path()) catch e {
    return match e {
      rules.BadRule(bad) =>
        complain(2, "line {bad.line_number} of the rules: {bad.mistake.message}")
      io.Error(error) => complain(2, "{error}")
    }
  }

  0
}
