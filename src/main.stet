// The command line of permrepair.
import cli
import file_details
import io
import system
import unix { FileControl }
import ./commands
import ./editor
import ./journal
import ./preview
import ./report { Report }
import ./rules
import ./work

// Apart from the journal, it changes nothing but modes.
claim never uses files except [
  files.read,
  journal.create,
  journal.open,
  journal.Journal.add,
  io.Folder.open_to_edit,
  io.Folder.lock,
  editor.sync_disk,
  editor.sync_folder,
  file_details.chmod,
  file_details.set_metadata,
]

claim before file_details.set_metadata(_, _, _, modified, accessed, user, group) {
  modified is none and accessed is none and user is none and group is none
}

// Every chmod goes through one of these two, which are proved to record the old mode first.
claim never uses FileControl.chmod_in except [editor.change_mode, editor.change_top_mode]
claim never uses editor.change_mode except [work.Run.make_changes]
claim never uses editor.change_top_mode except [work.Run.open_top]

// Brings an archive's permissions in line with its rules.
data Options { command: Command }

type Command =
  | preview(archive: cli.File, Preview)  // show what would change, and change nothing
  | apply(archive: cli.File, Apply)      // repair the archive, and record its old modes
  | resume(archive: cli.File, Earlier)   // finish an interrupted repair, by the rules it began with
  | undo(archive: cli.File, Earlier)     // put back the modes that a repair changed

data Preview {
  rules: cli.File,  // the rules, one to a line: FILE-MODE FOLDER-MODE PATH
}

data Apply {
  rules: cli.File,    // the rules, one to a line: FILE-MODE FOLDER-MODE PATH
  journal: cli.File,  // a new file outside the archive, for the old modes
}

data Earlier {
  journal: cli.File,  // the journal that apply wrote
}

Options is cli.Cli { command as "COMMAND" }
Preview is cli.Cli { rules as "--rules FILE" }
Apply is cli.Cli { rules as "--rules FILE", journal as "--journal FILE" }
Earlier is cli.Cli { journal as "--journal FILE" }

const needs_attention: u8 = 1
const not_started: u8 = 2
const stopped_partway: u8 = 3

fn run(command: Command) -> Report {
  // A report is passed on as it was made.
  claim every work.reach returned outcome { succeeds and result == outcome }
  claim every preview.run returned outcome { succeeds and result == outcome }

  match command {
    :preview(archive, flags) => {
      preview.run(archive.path(), rules.parse(io.read_text(flags.rules.path())))
    }
    :apply(archive, flags) => {
      commands.apply(archive.path(), io.read_text(flags.rules.path()), flags.journal.path())
    }
    :undo(archive, flags) => commands.undo(archive.path(), flags.journal.path())
    :resume(archive, flags) => commands.resume(archive.path(), flags.journal.path())
  }
}

fn describe_refusal(refusal: commands.Refusal) -> Text {
  match refusal {
    :journal_exists => "the journal already exists: name a new one, or use resume or undo"
    :journal_inside_archive => "the journal has to be outside the archive"
    :other_archive(expected) => "the journal is for another folder, which was at {expected}"
  }
}

fn describe_unusable(unusable: journal.Unusable) -> Text {
  match unusable {
    :not_a_journal => "the file after --journal isn't a journal"
    :damaged(line_number) => "line {line_number} of the journal is damaged"
  }
}

fn complain(exit_code: u8, message: Str) -> u8 {
  io.report(exit_code, "permrepair: {system.unquoted_line(message)}")
}

fn main() -> u8 {
  // A run that has a report prints all of it, or exits with 3. It exits with 0 only if all is well.
  claim every run returned outcome { result == 3 or io.printed() == outcome.text().bytes }
  claim every run returned outcome {
    result == 3
      or result == if outcome.held.is_empty() and outcome.problems.is_empty() { 0 } else { 1 }
  }

  // A run that fails never passes for one that's done, nor for one that didn't start if it did.
  claim if run called and not run returned _ { result == 2 or result == 3 }
  claim if work.reach called { result != 2 }

  options = cli.read<Options>("permrepair") catch e { return cli.report(e) }
  outcome = run(options.command) catch e {
    return match e {
      rules.BadRule(bad) =>
        complain(not_started, "line {bad.line_number} of the rules: {bad.mistake.message}")
      commands.Refusal(refusal) => complain(not_started, describe_refusal(refusal))
      journal.Unusable(unusable) => complain(not_started, describe_unusable(unusable))
      commands.Stopped(stop) =>
        complain(stopped_partway, "stopped partway, so use resume or undo: {stop.cause}")
      io.Error(error) => complain(not_started, "{error}")
    }
  }

  io.with_stdout(add => add(outcome.text())) catch e {
    return complain(stopped_partway, "the report is incomplete: {e}")
  }

  if outcome.needs_attention() { needs_attention } else { 0 }
}
