// What the archivist reads at the end of a run.
import system
import ./modes { octal }
import ./plan { Change, Names, Wish }
import ./rules { Rule }
import ./tree { Entry, Problem, Trouble }

pub table Action | changed_title: Str | changed_count: Str | unruled: Str {
  preview        | "Would change"     | "to change"        | "no rule"
  repair         | "Changed"          | "changed"          | "no rule"
  undo           | "Restored"         | "restored"         | "nothing to restore"
}

pub data Report {
  action: Action,
  changed: List<Change>,
  held: List<Names>,
  problems: List<Problem>,
  skipped: Int,
  shut: List<Entry> = [],
  is_synced: Bool = true,
  rules: List<Rule> = [],
  unused_rules: List<Rule> = [],
}

const unsynced_warning =
  "This disk can't be synced. If the power fails soon, use resume or undo.\n\n"

// Adds each of these problems unless its path already has one, which is then the likely cause.
pub fn Report.add_problems(edit self, more: [Problem]) {
  claim every problem in old @problems { @problems.has(problem) }

  known = Set.of(@problems.map(problem => copy problem.path))
  @problems.append(more.filter(problem => not known.has(problem.path)))
}

// Whether anything was left that may not be as the archivist wants it.
pub fn Report.needs_attention(self) -> Bool { not @held.is_empty() or not @problems.is_empty() }

pub fn Report.text(self) -> Text {
  // Each name of a held file gets a line, with its rule.
  claim every names in @held {
    every name in names { result.contains(@held_name_line(name)) }
  }

  claim every entry in @shut { result.contains(describe_shut(entry)) }
  claim every problem in @problems { result.contains(describe_problem(problem)) }

  // A folder that was only opened and shut again isn't listed.
  var changes = @changed.filter(change => change.to != change.names[0].resting)
  for edit change in changes { change.names.sort_by(name => name.entry.path[..]) }
  changes.sort_by(change => change.entry().path[..])
  var held = copy @held
  for edit names in held { names.sort_by(name => name.entry.path[..]) }
  held.sort_by(names => names[0].entry.path[..])
  shut = @shut.sorted_by(entry => entry.path[..])
  problems = @problems.sorted_by(problem => problem.path[..])
  [
    section(@action.changed_title, changes.map(describe_change)),
    section("Held because of hard links", held.map(names => @describe_held(names))),
    section("Can't see into yet", shut.map(describe_shut)),
    section("Problems", problems.map(describe_problem)),
    section("Rules that decide nothing that was seen", @unused_rules.map(describe_rule)),
    if @is_synced { "" } else { unsynced_warning },
    @summary(changes.size),
  ].join("")
}

fn section(title: Str, items: [Text]) -> Text {
  claim every item in items { result.contains(item) }

  if items.is_empty() { return "" }
  var text = "{title}:\n"
  for at, item in items {
    invariant every earlier in items[..at] { text.contains(earlier) }

    text.add("  {item}\n")
  }

  text + "\n"
}

fn Report.summary(self, change_count: Int) -> Text {
  var parts: List<Text> = ["{change_count} {@action.changed_count}", "{@held.size} held"]
  parts.push(@problems.size.with_noun("problem", "problems"))
  if not @shut.is_empty() {
    parts.push("{@shut.size.with_noun("folder", "folders")} not seen into")
  }

  if @skipped > 0 { parts.push("{@skipped} skipped") }

  "{parts.join(", ")}.\n"
}

fn describe_change(change: Change) -> Text {
  labels = change.names.map(name => label(name.entry))
  "{octal(change.names[0].resting)} -> {octal(change.to)}  {labels.join("\n    also named  ")}"
}

fn Report.describe_held(self, names: Names) -> Text {
  claim every name in names { result.contains(@held_name_line(name)) }

  first = names[0].entry
  var reasons = List<Text>()
  if plan.disagree(names) { reasons.push("its names disagree") }
  if not plan.are_all_found(names) {
    reasons.push(
      "it has {plan.name_count(first).with_noun("name", "names")}, with {names.size} found"
    )
  }

  var text = "stays {octal(first.mode)}, since {reasons.join(", and ")}"
  for name in names { text.add(@held_name_line(name)) }
  text
}

fn Report.held_name_line(self, name: Wish) -> Text {
  "\n    {octal(name.wanted())}  {label(name.entry)}  ({@describe_source(name)})"
}

fn Report.describe_source(self, wish: Wish) -> Text {
  line = wish.rule_line else {
    return if wish.asked is none { @action.unruled } else { "its mode before the repair" }
  }

  describe_rule(
    @rules.first_where(rule => rule.line_number == line) else panic("a wish's rule exists")
  )
}

fn describe_shut(entry: Entry) -> Text { "{octal(entry.mode)}  {label(entry)}" }

fn describe_rule(rule: Rule) -> Text { "line {rule.line_number}: {printable(rule.spelling())}" }

fn describe_problem(problem: Problem) -> Text {
  "{path_label(problem.path)}: {describe_trouble(problem.trouble)}"
}

fn describe_trouble(trouble: Trouble) -> Text {
  match trouble {
    :unreadable(reason) => "can't see into it: {reason}"
    :mounted_twice => "not entered, since the same folder was found under another name"
    :not_owner => "not changed, since it belongs to another account"
    :not_in_group => "not changed, since only a member of its group can set its set-group-ID bit"
    :changed_meanwhile => "not changed, since something else changed or moved it during the run"
    :replaced_during_change => "replaced just as it was changed, so check the new file's mode"
    :refused(reason) => "couldn't be changed: {reason}"
    :not_kept(actual) => "the disk didn't keep the new mode, and it's now {octal(actual)}"
    :changed_since(old_mode) =>
      "changed since the repair, so it isn't given back its mode {octal(old_mode)}"
    :not_found(old_mode) =>
      "no longer found here, so it can't be given back its mode {octal(old_mode)}"
  }
}

fn label(entry: Entry) -> Text {
  if entry.is_folder { "{path_label(entry.path)}/" } else { path_label(entry.path) }
}

fn path_label(path: Str) -> Text {
  if path.is_empty() { "." } else { printable(path) }
}

// Spells out each byte that could forge a line of the report or steer the terminal.
pub fn printable(name: Str) -> Text {
  var text = ""
  for char in name.chars {
    if char.is_unsafe_to_print() {
      for byte in system.raw_name_bytes("{char}") { text.add("\\x{byte.hex(2)}") }
    } else {
      text.push_char(char)
    }
  }

  text
}

test "line breaks, escapes and bytes that aren't UTF-8 are spelled out" {
  expect printable("Molière\n\u{1b}") == `Molière\x0a\x1b`
  expect printable(system.decode_file_name(['a', 0xe8])) == `a\xe8`
}
