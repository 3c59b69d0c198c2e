// These tests run the real main on a simulated machine.
import file_details
import io
import sim { Sim }
import server/scenarios {
  CommandResult, current_failure, main_host, power_loss, read_file, read_file_bytes, run_command,
  write_file,
}
import unix { FakeProcess, FileControl, Process }
import ./fixtures { build, chmod, mode_of }
import ./model { Archive, Sketch, SomeMode }
import ./modes { octal }
import ./witness { Notebook, WatchedDisk, Witness }

with scenarios, Process = FakeProcess.new(), Witness = Notebook.new()

fn with_tool(scene: fn()) { scenarios.run(main, autostart: false, scene) }

fn refusal(message: Str) -> CommandResult {
  CommandResult { exit_code: 2, stderr: "permrepair: {message}\n" }
}

test "rules that are missing or wrong are refused" {
  with_tool(() => {
    expect run_command("preview archive --rules rules")
      == refusal("\"rules\": no such file or folder")

    write_file("rules", "644 755 .\n600 contracts\n")
    expect run_command("preview archive --rules rules")
      == refusal("line 2 of the rules: expected a mode for files, a mode for folders and a path")
  })
}

const theater_rules = """
  # files  folders  path
  444      555      finished
  600      700      contracts
  644      755      publicity
  644      755      pubilcity
  """

const theater = """
  755 archive/
  777 archive/contracts/
  666 archive/contracts/lead.pdf
  000 archive/finished/
  300 archive/finished/lear/
  777 archive/finished/lear/book.pdf
  700 archive/publicity/
  600 archive/publicity/poster.tif
  640 archive/publicity/still.tif
  hard archive/publicity/poster-copy.tif archive/publicity/poster.tif
  hard archive/publicity/signed.pdf archive/contracts/lead.pdf
  300 archive/workshop/
  666 archive/workshop/sketch.png
  777 elsewhere/
  666 elsewhere/diary
  hard elsewhere/still.tif archive/publicity/still.tif
  soft archive/contracts/diary ../../elsewhere/diary
  soft archive/publicity/more ../../elsewhere
  """

fn with_theater(scene: fn()) {
  with_tool(() => {
    build(theater)
    write_file("rules", theater_rules)
    scene()
  })
}

test "a preview shows the changes, the held files and the folders it can't see into" {
  with_theater(() => {
    expected = """
      Would change:
        777 -> 700  contracts/
        000 -> 555  finished/
        700 -> 755  publicity/
        600 -> 644  publicity/poster-copy.tif
          also named  publicity/poster.tif

      Held because of hard links:
        stays 666, since its names disagree
          600  contracts/lead.pdf  (line 3: 600 700 contracts)
          644  publicity/signed.pdf  (line 4: 644 755 publicity)
        stays 640, since it has 2 names, with 1 found
          644  publicity/still.tif  (line 4: 644 755 publicity)

      Can't see into yet:
        000  finished/
        300  workshop/

      Rules that decide nothing that was seen:
        line 5: 644 755 pubilcity

      4 to change, 2 held, 0 problems, 2 folders not seen into, 2 skipped.

      """
    expect run_command("preview archive --rules rules")
      == CommandResult { exit_code: 1, stdout: expected }
  })
}

// Returns a layout with the modes that its files and folders have now, and without its links.
fn modes_now(layout: Str) -> Text {
  main_host().edit_disk(disk => disk.ignores_modes = true)
  var lines = List<Text>()
  for line in layout.lines() {
    if line.words().list() is [_, name] { lines.push("{mode_of(name)} {name}") }
  }

  main_host().edit_disk(disk => disk.ignores_modes = false)
  lines.join("\n")
}

const apply = "apply archive --rules rules --journal journal"

const repaired_theater = """
  755 archive/
  700 archive/contracts/
  666 archive/contracts/lead.pdf
  555 archive/finished/
  555 archive/finished/lear/
  444 archive/finished/lear/book.pdf
  755 archive/publicity/
  644 archive/publicity/poster.tif
  640 archive/publicity/still.tif
  300 archive/workshop/
  666 archive/workshop/sketch.png
  777 elsewhere/
  666 elsewhere/diary
  """

test "a repair goes into shut folders, and leaves held files and what's outside" {
  with_theater(() => {
    outcome = run_command(apply)
    expect outcome.exit_code == 1 and outcome.stderr == ""
    expect outcome.stdout.contains("  000 -> 555  finished/\n  300 -> 555  finished/lear/\n")
    expect outcome.stdout.ends_with("\n6 changed, 2 held, 0 problems, 2 skipped.\n")
    expect modes_now(theater) == repaired_theater
    expect mode_of("journal") == "600"
  })
}

test "a link in a shut folder is found before its file is changed" {
  with_tool(() => {
    build("755 archive/\n666 archive/a\n000 archive/shut/\nhard archive/shut/b archive/a")
    (shut_rule, expected) = each(("644", "644"), ("600", "666"))
    write_file("rules", "644 keep .\n{shut_rule} keep shut")
    expect run_command("preview archive --rules rules").stdout.contains("2 names, with 1 found")
    expect run_command(apply).exit_code == if expected == "644" { 0 } else { 1 }
    expect mode_of("archive/a") == expected and mode_of("archive/shut") == "000"
  })
}

test "a changed file is listed in the place of its first name" {
  with_tool(() => {
    build("755 archive/\n666 archive/a\n666 archive/b\nhard archive/c archive/a")
    write_file("rules", "644 keep .")
    expect run_command(apply).stdout
      .starts_with("Changed:\n  666 -> 644  a\n    also named  c\n  666 -> 644  b\n")
  })
}

test "rules can shut every folder, and a later run opens them again" {
  with_tool(() => {
    layout = "777 archive/\n777 archive/a/\n777 archive/a/b"
    build(layout)
    write_file("rules", "000 000 .")
    expect run_command(apply).exit_code == 0
    expect modes_now(layout) == layout.replace("777", "000")

    write_file("rules", "777 777 .")
    expect run_command("apply archive --rules rules --journal second").exit_code == 0
    expect modes_now(layout) == layout
  })
}

test "a top that can be entered but not listed is opened when it's named by a dot" {
  with_tool(() => {
    layout = "300 archive/\n666 archive/a"
    build(layout)
    write_file("rules", "644 755 .")
    expect run_command("apply archive/. --rules rules --journal journal").exit_code == 0
    expect modes_now(layout) == "755 archive/\n644 archive/a"
  })
}

test "a run doesn't shut itself out of a journal that's named by way of the archive" {
  with_tool(() => {
    layout = "755 archive/\n755 archive/show/"
    build(layout)
    write_file("rules", "600 600 .")
    expect run_command("apply archive --rules rules --journal archive/show/../../j").exit_code == 0
    expect modes_now(layout) == layout.replace("755", "600")
  })
}

test "any name for the archive or the journal that works as a run starts works to its end" {
  with_tool(() => {
    archive = each("archive/", "archive/.", "archive/show/..", "link", "link/.", "/here/archive")
    journal = each("journal", "archive/../journal", "link/show/../../journal")
    (first, ruled) = (each("100", "755"), each("000", "300", "600"))
    layout = "{first} archive/\n{first} archive/show/"
    build("{layout}\nsoft link archive")
    write_file("rules", "keep {ruled} .")
    expect run_command("apply {archive} --rules rules --journal {journal}").exit_code == 0
    expect modes_now(layout) == layout.replace(first, ruled)

    can_enter = ruled == "300"
    expect run_command(
      if can_enter { "undo {archive} --journal {journal}" } else { undo }
    ).exit_code == 0
    expect modes_now(layout) == layout
  })
}

test "a journal that exists or is in the archive is refused" {
  with_theater(() => {
    before = modes_now(theater)
    build("soft shortcut archive/contracts")
    expect run_command("apply archive --rules rules --journal {each("archive", "shortcut")}/j")
      == refusal("the journal has to be outside the archive")

    write_file("journal", "last year's")
    expect run_command(apply)
      == refusal("the journal already exists: name a new one, or use resume or undo")
    expect read_file("journal") == "last year's"
    expect modes_now(theater) == before
  })
}

const resume = "resume archive --journal journal"

// It has a folder for each way that opening one can meet its rule: no rule, a rule for the opened
// mode, a rule that leaves it shut, and one that shuts it.
const maze = """
  000 archive/
  300 archive/unruled/
  666 archive/unruled/a
  100 archive/same/
  600 archive/same/b
  000 archive/same/sealed/
  777 archive/same/sealed/inner/
  777 archive/same/sealed/inner/c
  hard archive/same/d archive/same/b
  """

const maze_rules = "keep 100 .\nkeep keep unruled\n444 500 same\n400 000 same/sealed"

const repaired_maze = """
  100 archive/
  300 archive/unruled/
  666 archive/unruled/a
  500 archive/same/
  444 archive/same/b
  000 archive/same/sealed/
  000 archive/same/sealed/inner/
  400 archive/same/sealed/inner/c
  """

fn without_links(layout: Str) -> Text {
  layout.lines().filter(line => line.words().count() == 2).join("\n")
}

fn with_maze(scene: fn()) {
  with_tool(() => {
    write_file("rules", maze_rules)
    build(maze)
    scene()
  })
}

// Runs a command that a kill, a power cut or a failing disk may stop at any file operation.
fn run_with_faults(command: Str) {
  simulate(() => { _ = run_command(command) })
}

// What the next run has to say of a write to the journal that was cut short, or partly lost.
fn expected_warning() -> Text {
  journal = read_file_bytes("journal") else []
  intact = journal[..journal.find_or_end(0)]
  if intact.size == journal.size and intact.ends_with("\n") { return "" }
  "{commands.torn_warning(intact.count(byte => byte == '\n') + 1)}\n"
}

// Runs a command that has to succeed, and returns the maze's modes after a power cut. If the
// tool warns that it couldn't sync, this follows its advice.
fn lasting_modes_after(command: Str) -> Text {
  warning = expected_warning()
  outcome = run_command(command)
  expect outcome.exit_code == 0 and outcome.stderr == warning
  power_loss()
  if outcome.stdout.contains("This disk can't be synced.") {
    expect current_failure() == :unsupported
    expect run_command(command).exit_code == 0
  }

  modes_now(maze)
}

test "a repair that's stopped anywhere can be finished" {
  with_maze(() => {
    run_with_faults(apply)
    if read_file("journal") is none {
      expect modes_now(maze) == without_links(maze)
    } else {
      write_file("rules", "777 777 .")  // The journal has the rules that count.
      expect lasting_modes_after(resume) == repaired_maze
    }
  })
}

// Has a failing disk stop an apply just after it has opened the maze's first folders.
fn stop_while_open() {
  main_host().edit_disk(disk => disk.syncs_before_failure = 6)
  expect run_command(apply).exit_code == 3
  main_host().edit_disk(disk => disk.syncs_before_failure = none)
  expect mode_of("archive/unruled") == "700"
}

test "a resume that's stopped anywhere can be run again" {
  with_maze(() => {
    stop_while_open()
    run_with_faults(resume)
    expect lasting_modes_after(resume) == repaired_maze
  })
}

test "a folder that was moved while it stood open is reported" {
  with_maze(() => {
    stop_while_open()
    chmod("700", "archive")
    io.rename("archive/unruled", "archive/renamed")
    outcome = run_command(resume)
    expect outcome.exit_code == 1
    expect outcome.stdout.contains(
      "unruled: no longer found here, so it can't be given back its mode 300"
    )
  })
}

test "a journal is only used on its own archive" {
  with_theater(() => {
    expect run_command(apply).exit_code == 1
    wrong_folder = refusal("the journal is for another folder, which was at /here/archive")
    expect run_command("resume elsewhere --journal journal") == wrong_folder

    io.rename("archive", "moved")
    io.rename("elsewhere", "archive")
    expect run_command(resume) == wrong_folder
  })
}

const undo = "undo archive --journal journal"

test "undo puts back every mode, and says which" {
  with_maze(() => {
    expect run_command(apply).exit_code == 0
    expected = """
      Restored:
        100 -> 000  ./
        500 -> 100  same/
        444 -> 600  same/b
          also named  same/d
        000 -> 777  same/sealed/inner/
        400 -> 777  same/sealed/inner/c

      5 restored, 0 held, 0 problems.

      """
    expect run_command(undo) == CommandResult { stdout: expected }
    expect modes_now(maze) == without_links(maze)
    expect run_command(undo) == CommandResult { stdout: "0 restored, 0 held, 0 problems.\n" }
    expect lasting_modes_after(resume) == repaired_maze
  })
}

test "a damaged journal, or a file that isn't one, is refused and no mode is changed" {
  with_maze(() => {
    expect run_command(apply).exit_code == 0
    command = each(resume, undo)
    write_file("journal", (read_file("journal") else "").replace("\"same/b\"", "\"same/x\""))
    expect run_command(command) == refusal("line 5 of the journal is damaged")

    write_file("journal", maze_rules)
    expect run_command(command) == refusal("the file after --journal isn't a journal")
    expect modes_now(maze) == repaired_maze
  })
}

// Repairs one file, so that the journal has three lines, and then damages the journal.
fn repair_and_damage(damage: fn(Str) -> Text) {
  build("755 archive/\n666 archive/a")
  write_file("rules", "644 keep .")
  expect run_command(apply).exit_code == 0
  write_file("journal", damage(read_file("journal") else ""))
}

test "damage to the line before the last is refused, even if the last is damaged too" {
  with_tool(() => {
    (good, bad) = each(("]]}\n", "]]} "), ("]}\n", "]?\n"))
    repair_and_damage(journal => journal.replace(good, bad))
    damaged = read_file("journal")
    expect run_command(undo) == refusal("line 2 of the journal is damaged")
    expect read_file("journal") == damaged
  })
}

test "a journal that was cut short isn't used without a warning" {
  with_tool(() => {
    repair_and_damage(journal => journal[..journal.size - 40])
    expect run_command(undo).stderr.contains("from line 2, is incomplete")
  })
}

type Offset = Int where 0 <= it < 300
type Junk = Int where 0 <= it < 128

test "no damage to a journal goes unmentioned, and only its last write is ever dropped" (
  from_end: Offset,
  length: Offset,
  junk: Junk?,
) {
  with_tool(() => {
    repair_and_damage(journal => journal)
    whole = read_file_bytes("journal") else []
    at = max(whole.size - 1 - from_end, 0)
    var damaged = copy whole
    if junk is some(byte) {
      for index in at..min(at + 1 + length, whole.size) { damaged[index] = u8(byte) }
    } else {
      damaged.truncate(at)
    }

    // Nothing tells a journal that's cut between two lines from one whose run stopped there.
    if whole.starts_with(damaged) and damaged.ends_with("\n") { return }
    write_file("journal", damaged)
    outcome = run_command(undo)
    expect outcome.stderr != ""

    last_line = whole.split('\n').list()[2]
    if at < whole.size - 1 - last_line.size and damaged.contains(last_line[..20]) {
      expect outcome.exit_code == 2
    }

    if outcome.exit_code == 2 {
      expect read_file_bytes("journal") == damaged and mode_of("archive/a") == "644"
    }
  })
}

test "a file that can't be changed is reported, and resume opens its folder to try again" {
  with_tool(() => {
    layout = "755 archive/\n755 archive/show/\n666 archive/show/a"
    build(layout)
    write_file("rules", "444 000 show")
    FileControl.chmod_in.answer_next(each(:failed(:read_only), :done))
    outcome = run_command(apply)
    expect outcome.exit_code == 1
    expect outcome.stdout.starts_with("Changed:\n  755 -> 000  show/\n\nProblems:\n  show/a: ")
    expect modes_now(layout) == "755 archive/\n000 archive/show/\n666 archive/show/a"

    expect run_command(resume).exit_code == 0
    expect modes_now(layout) == "755 archive/\n000 archive/show/\n444 archive/show/a"
  })
}

test "a repair that's stopped anywhere can be undone" {
  with_maze(() => {
    run_with_faults(apply)
    after = if read_file("journal") is none { modes_now(maze) } else { lasting_modes_after(undo) }
    expect after == without_links(maze)
  })
}

test "an undo that's stopped anywhere can be run again" {
  with_maze(() => {
    if each(true, false) { stop_while_open() } else { expect run_command(apply).exit_code == 0 }
    run_with_faults(undo)
    expect lasting_modes_after(undo) == without_links(maze)
  })
}

test "undo leaves what has been changed, replaced or linked since the repair" {
  with_tool(() => {
    layout = "755 archive/\n666 archive/a\n666 archive/b\n666 archive/c\n300 archive/shut/"
    build(layout)
    write_file("rules", "644 keep .")
    expect run_command(apply).exit_code == 0

    chmod("600", "archive/a")
    chmod("700", "archive/shut")  // This is just the mode that the repair opened it with.
    io.rename("archive/b", "b")
    build("644 archive/b\nhard archive/shut/c archive/c")
    expected = """
      Held because of hard links:
        stays 644, since its names disagree
          666  c  (its mode before the repair)
          644  shut/c  (nothing to restore)

      Problems:
        a: changed since the repair, so it isn't given back its mode 666
        b: no longer found here, so it can't be given back its mode 666

      0 restored, 1 held, 2 problems.

      """
    expect run_command(undo) == CommandResult { exit_code: 1, stdout: expected }
    expect modes_now(layout)
      == "755 archive/\n600 archive/a\n644 archive/b\n644 archive/c\n700 archive/shut/"
  })
}

test "a file that was made private before a second repair is private again after an undo" {
  with_tool(() => {
    build("755 archive/\n666 archive/contract")
    write_file("rules", "644 keep .")
    expect run_command(apply).exit_code == 0
    expect run_command(undo).exit_code == 0
    chmod("600", "archive/contract")
    expect run_command(resume).stdout.starts_with("Changed:\n  600 -> 644  contract\n")
    expect run_command(undo).exit_code == 0
    expect mode_of("archive/contract") == "600"
  })
}

type Step = resume | undo | by_hand(SomeMode)
type Steps = List<Step> where it.size <= 8

test "whatever is done between runs, undo only takes back the latest change that a repair made" (
  is_folder: Bool,
  first: SomeMode,
  ruled: SomeMode,
  steps: Steps,
) {
  with_tool(() => {
    name = if is_folder { "archive/a/" } else { "archive/a" }
    build("755 archive/\n{octal(first.bits)} {name}")
    write_file("rules", "{octal(ruled.bits)} {octal(ruled.bits)} a")
    expect run_command(apply).exit_code == 0

    var expected = ruled, before_repair = first
    all_steps: List<Step> = steps + [:resume, :undo]
    for step in all_steps {
      match step {
        :by_hand(mode) => {
          chmod(octal(mode.bits), name)
          expected = mode
        }
        :resume => {
          expect run_command(resume).exit_code == 0
          if expected != ruled { before_repair = expected }
          expected = ruled
        }
        :undo => {
          if expected == ruled { expected = before_repair }
          is_reported = before_repair != ruled and expected != before_repair
          expect run_command(undo).exit_code == if is_reported { 1 } else { 0 }
        }
      }

      expect mode_of(name) == octal(expected.bits)
    }
  })
}

// Runs `second` while `first` is paused before each of its file operations in turn.
fn interleave(first: Str, second: Str) {
  operation = each(1..=200)
  (one, other) =
    sim.pause_at_file_operation(operation, 1s, () => run_command(first), _ => run_command(second))

  if operation == 200 { expect other is none }  // So no operation was left out.
  expect one.exit_code == 0
  expect (other else run_command(second)).exit_code == 0
}

test "two repairs at once take turns" {
  with_tool(() => {
    layout = "755 archive/\n300 archive/a/\n666 archive/a/b\n666 archive/a/c"
    build(layout)
    write_file("rules", "444 keep .")
    write_file("others", "400 keep .")
    interleave(apply, "apply archive --rules others --journal second")
    expect [layout.replace("666", "444"), layout.replace("666", "400")].has(modes_now(layout))
  })
}

test "a resume and an undo at once take turns" {
  with_maze(() => {
    stop_while_open()
    interleave(resume, undo)
    expect [copy repaired_maze, without_links(maze)].has(modes_now(maze))
  })
}

test "a link that's swapped in at any moment leads nowhere" {
  with_tool(() => {
    outside = "300 outside/\n666 outside/a"
    build("755 archive/\n300 archive/show/\n666 archive/show/a\n{outside}")
    write_file("rules", "444 555 .")
    (gone, link) = each(
      ("archive/show", "soft archive/show ../outside"),
      ("archive/show/a", "soft archive/show/a ../../outside/a"),
      ("archive/show/a", "hard archive/show/a outside/a"),
    )

    operation = each(1..=100)
    (_, swapped) = sim.pause_at_file_operation(
      operation,
      1s,
      () => run_command(apply),
      _ => {
        main_host().edit_disk(disk => disk.ignores_modes = true)
        io.rename(fixtures.path_of(gone), "moved")
        build(link)
        main_host().edit_disk(disk => disk.ignores_modes = false)
      },
    )

    if operation == 100 { expect swapped is none }
    expect modes_now(outside) == outside
  })
}

test "a second disk in the archive is repaired and synced too" {
  with_tool(() => {
    layout = "777 archive/\n777 archive/disk/\n777 archive/disk/a"
    build(layout)
    main_host().edit_disk(disk => disk.mount("archive/disk"))
    write_file("rules", "555 555 .")
    expect run_command(apply).exit_code == 0
    power_loss()
    expect modes_now(layout) == layout.replace("777", "555")
  })
}

const archivist = 1000
const stranger = 7

// Has the tool, and the files that are built after this, belong to a user and its own group.
fn log_in_as(user: Int) {
  (Process.own_user, Process.own_group) = (user, user)
  main_host().edit_disk(disk => (disk.user, disk.group) = (user, user))
}

// Gives a file or folder another owner or group, as root could, and keeps its mode.
fn give(name: Str, user: Int? = none, group: Int? = none) {
  own_user = Process.own_user
  main_host().edit_disk(disk => (disk.user, disk.ignores_modes) = (0, true))
  mode = mode_of(name)
  file_details.chown(fixtures.path_of(name), user, group)
  chmod(mode, name)
  fixtures.sync()
  main_host().edit_disk(disk => (disk.user, disk.ignores_modes) = (own_user, false))
}

test "what belongs to another account is reported and left, and the rest is repaired" {
  with_tool(() => {
    log_in_as(archivist)
    layout = "777 archive/\n777 archive/guest/\n666 archive/guest/mine\n666 archive/guest/theirs"
    build(layout)
    give("archive/guest", user: stranger)
    give("archive/guest/theirs", user: stranger)
    write_file("rules", "644 755 .")
    expected = """
      Changed:
        777 -> 755  ./
        666 -> 644  guest/mine

      Problems:
        guest: not changed, since it belongs to another account
        guest/theirs: not changed, since it belongs to another account

      2 changed, 0 held, 2 problems.

      """
    expect run_command(apply) == CommandResult { exit_code: 1, stdout: expected }
    expect modes_now(layout)
      == "755 archive/\n777 archive/guest/\n644 archive/guest/mine\n666 archive/guest/theirs"

    expect run_command(undo).exit_code == 0
    expect modes_now(layout) == layout
  })
}

test "only a member of its group sets or clears a set-group-ID bit" {
  with_tool(() => {
    log_in_as(archivist)
    layout = "2755 archive/\n2750 archive/clear\n755 archive/set/"
    build(layout)
    for name in ["archive/clear", "archive/set"] { give(name, group: stranger) }
    write_file("rules", "644 2755 .")
    is_member = each(true, false)
    if is_member { Process.own_groups = [stranger] }

    outcome = run_command(apply)
    if is_member {
      expect outcome.exit_code == 0
      expect modes_now(layout) == "2755 archive/\n644 archive/clear\n2755 archive/set/"
    } else {
      expect outcome.exit_code == 1 and outcome.stdout.count("only a member of its group") == 2
      expect modes_now(layout) == layout
    }

    expect run_command(undo).exit_code == 0
    expect modes_now(layout) == layout
  })
}

test "a folder that was opened and can't be given its rule's mode is shut again" {
  with_tool(() => {
    log_in_as(archivist)
    layout = "2755 archive/\n300 archive/shut/\n666 archive/shut/a"
    build(layout)
    give("archive/shut", group: stranger)
    write_file("rules", "644 2755 .")
    expected = """
      Changed:
        666 -> 644  shut/a

      Problems:
        shut: not changed, since only a member of its group can set its set-group-ID bit

      1 changed, 0 held, 1 problem.

      """
    expect run_command(apply) == CommandResult { exit_code: 1, stdout: expected }
    expect modes_now(layout) == layout.replace("666", "644")
  })
}

test "a shut top with another group is shut again, or isn't opened if that would lose a bit" {
  with_tool(() => {
    log_in_as(archivist)
    (top, exit_code, file) = each(("300", 1, "644"), ("2300", 3, "666"))
    layout = "{top} archive/\n666 archive/a"
    build(layout)
    give("archive", group: stranger)
    write_file("rules", "644 2755 .")
    expect run_command(apply).exit_code == exit_code
    expect modes_now(layout) == layout.replace("666", file)
  })
}

// Runs `work`, which is at most one run of the tool, and checks each chmod on its way to `goal`.
fn watched<T>(goal: Str, work: fn() -> T) -> T {
  _ = Witness.take_seen()
  outcome = work()
  main_host().edit_disk(disk => disk.ignores_modes = true)
  witness.check_run(Witness.take_seen(), witness.targets_of(goal))
  main_host().edit_disk(disk => disk.ignores_modes = false)
  outcome
}

test "a run only opens folders for their owner, and then goes from the bottom up"
    with FileControl = WatchedDisk {} {
  with_maze(() => {
    expect watched(repaired_maze, () => run_command(apply)).exit_code == 0
    expect watched(maze, () => run_command(undo)).exit_code == 0
  })
}

test "each way of being shut is opened with just the owner's right to list and enter"
    with FileControl = WatchedDisk {} {
  with_tool(() => {
    special = each(0o0000, 0o1000, 0o2000, 0o4000, 0o7000)
    (shut, open) = each(
      (0o000, 0o500),
      (0o177, 0o577),
      (0o250, 0o750),
      (0o300, 0o700),
      (0o404, 0o504),
      (0o600, 0o700),
    )

    digits = (special + shut).to_radix(8, 3)
    build("{digits} archive/\n{digits} archive/a/")
    write_file("rules", "keep keep .")
    _ = Witness.take_seen()
    expect run_command(apply).exit_code == 0
    expect Witness.take_seen().map(seen => seen.to - special) == [open, open, shut, shut]
  })
}

fn with_archive(archive: Archive, scene: fn()) {
  with_tool(() => {
    if not archive.is_root { log_in_as(archivist) }
    build(archive.layout())
    write_file("rules", archive.rules_text())
    for item in archive.items {
      match item.foreign {
        none => {}
        some(:user) => give(item.name(item.paths[0]), user: stranger)
        some(:group) => give(item.name(item.paths[0]), group: stranger)
      }
    }

    scene()
  })
}

// Returns the mode that each of the archive's items has now.
fn item_modes(archive: Archive) -> List<Int> {
  main_host().edit_disk(disk => disk.ignores_modes = true)
  modes = archive.items.map(item => fixtures.metadata_of(item.name(item.paths[0])).mode)
  main_host().edit_disk(disk => disk.ignores_modes = false)
  modes
}

// Runs a command to its end, and compares its chmods, its report and the modes with the model's.
fn check_whole_run(
  archive: Archive,
  command: model.Command,
  arguments: Str,
  was_interrupted: Bool = false,
) {
  before = item_modes(archive)
  goal = archive.modes_after(command)
  outcome = watched(goal, () => run_command(arguments))
  expect outcome == archive.outcome(command, before, outcome.stdout, was_interrupted)
  expect modes_now(goal) == goal
}

test "preview, apply, undo and resume agree with the model" (sketch: Sketch)
    with FileControl = WatchedDisk {} {
  archive = Archive(sketch)
  with_archive(archive, () => {
    before = item_modes(archive)
    _ = Witness.take_seen()
    preview = run_command("preview archive --rules rules")
    expect preview == archive.outcome(:preview, before, preview.stdout)
    expect Witness.take_seen() == [] and item_modes(archive) == before

    check_whole_run(archive, :repair, apply)
    check_whole_run(archive, :undo, undo)
    check_whole_run(archive, :repair, resume)
  })
}

type Interruption = kill | power_cut

// Few runs on the model's archives make more file operations than this.
const usual_operations = 160

// Interrupts a command before one of its file operations, unless it ends first.
fn interrupt(archive: Archive, command: model.Command, arguments: Str, how: Interruption) {
  _ = watched(
    archive.modes_after(command),
    () => sim.pause_at_file_operation(
      1 + Sim.below(usual_operations),
      1s,
      () => run_command(arguments),
      caller => if how is :kill { sim.kill(caller) } else { power_loss() },
    ),
  )
}

table Recovery | command: model.Command | arguments: Str {
  resume       | :repair                | resume
  undo         | :undo                  | undo
}

type Attempts = List<(Recovery, Interruption)> where it.size <= 3

test "however often it's interrupted, a repair can be finished or undone" (
  sketch: Sketch,
  first: Interruption,
  attempts: Attempts,
  last: Recovery,
) with FileControl = WatchedDisk {} {
  archive = Archive(sketch)
  with_archive(archive, () => {
    before = item_modes(archive)
    interrupt(archive, :repair, apply, first)
    for (recovery, how) in attempts {
      interrupt(archive, recovery.command, recovery.arguments, how)
    }

    if read_file("journal") is none {
      expect item_modes(archive) == before
      return
    }

    check_whole_run(archive, last.command, last.arguments, was_interrupted: true)

    power_loss()
    expect modes_now(archive.modes_after(:undo)) == archive.modes_after(last.command)
    check_whole_run(archive, :undo, undo)
  })
}

test "a kill anywhere in apply, and then a power cut anywhere in resume, can be undone" {
  set_time_limit(120s)
  with_tool(() => {
    layout = "755 archive/\n666 archive/a"
    build(layout)
    write_file("rules", "644 keep .")
    (kill_at, cut_at) = (each(1..=70), each(1..=60))
    (_, killed) =
      sim.pause_at_file_operation(kill_at, 1s, () => run_command(apply), caller => sim.kill(caller))
    (_, cut) = sim.pause_at_file_operation(cut_at, 1s, () => run_command(resume), _ => power_loss())

    // So no operation was left out.
    if kill_at == 70 { expect killed is none }
    if cut_at == 60 { expect cut is none }

    if read_file("journal") is not none { expect run_command(undo).exit_code == 0 }
    expect modes_now(layout) == layout
  })
}
