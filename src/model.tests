// A plain model of the tool, on small archives in which every mode, owner, link and rule is
// generated. It shares no code with the tool.
import server/scenarios { CommandResult }

const folder_paths: List<Text> = ["", "acts", "acts/b", "acts/b/c", "b"]

pub type Place = Int where 0 <= it < 5

// None is both sticky and open for all to write in, since test/run.sh has that case.
pub table SomeMode | bits: Int {
  sealed           | 0o000
  unlisted         | 0o300
  unentered        | 0o600
  read_only        | 0o500
  private          | 0o700
  open             | 0o777
  set_user_shut    | 0o4611
  set_group        | 0o2750
  set_group_shut   | 0o2300
  sticky           | 0o1755
  sticky_shut      | 0o1070
}

pub table Scope | spelling: Str {
  everything    | "."
  acts          | "acts"
  nested        | "acts/b"
  below_top     | "*"
  one_letter    | "?"
  two_deep      | "*/*/c"
  any_b         | "**/b"
  pdfs          | "**/*.pdf"
  misspelled    | "act"
}

fn Scope.covers(self, path: Str) -> Bool {
  slashed = "/{path}/"
  match self {
    :everything => true
    :acts => slashed.starts_with("/acts/")
    :nested => slashed.starts_with("/acts/b/")
    :below_top => path != ""
    :one_letter => slashed.starts_with("/b/")
    :two_deep => slashed.starts_with("/acts/b/c/")
    :any_b => slashed.contains("/b/")
    :pdfs => path.ends_with(".pdf")
    :misspelled => false
  }
}

pub data Rule { scope: Scope, files: SomeMode?, folders: SomeMode? }

fn Rule.spelling(self) -> Text { "{spell(@files)} {spell(@folders)} {@scope.spelling}" }

fn spell(mode: SomeMode?) -> Text {
  if mode is some(chosen) { octal(chosen.bits) } else { "keep" }
}

fn octal(mode: Int) -> Text { mode.to_radix(8, 3) }

// What about a file or a folder isn't the account's own.
pub table Foreign | excuse: Str {
  user            | "it belongs to another account"
  group           | "only a member of its group can set its set-group-ID bit"
}

pub data Name { place: Place, is_pdf: Bool }

pub type Names = one(Name) | two(Name, Name) | three(Name, Name, Name) | one_outside(Name, Name?)
pub data Folder { mode: SomeMode, foreign: Foreign? }
pub data File { names: Names, mode: SomeMode, foreign: Foreign? }
pub type Rules = List<Rule> where it.size <= 4

// What a test generates.
pub data Sketch {
  top: SomeMode,
  folders: [Folder; 4],
  files: [File; 4],
  first_rule: Rule,
  more_rules: Rules,
  is_root: Bool,
}

// A file or a folder as it is at first. Its paths are those in the archive, in order.
pub data Item {
  paths: List<Text>,
  is_folder: Bool,
  mode: Int,
  foreign: Foreign? = none,
  has_name_outside: Bool = false,
}

// The name of one of an item's paths in a layout.
pub fn Item.name(self, path: Str) -> Text {
  if @is_folder and path != "" { "archive/{path}/" } else { "archive/{path}" }
}

pub data Archive { items: List<Item>, rules: List<Rule>, is_root: Bool }

pub fn Archive.new(sketch: Sketch) -> Archive {
  var items: List<Item> = [Item { paths: [""], is_folder: true, mode: sketch.top.bits }]
  for at, folder in sketch.folders {
    paths: List<Text> = [folder_paths[at + 1]]
    items.push(Item { paths, is_folder: true, mode: folder.mode.bits, foreign: folder.foreign })
  }

  for number, file in sketch.files { items.push(item_of(file, number)) }
  Archive { items, rules: [sketch.first_rule] + sketch.more_rules, is_root: sketch.is_root }
}

fn item_of(file: File, number: Int) -> Item {
  names: List<Name> = match file.names {
    :one(first) | :one_outside(first, none) => [first]
    :two(first, second) | :one_outside(first, some(second)) => [first, second]
    :three(first, second, third) => [first, second, third]
  }

  var paths = List<Text>()
  for at, name in names {
    path = "{folder_paths[name.place]}/{number}-{at}.{if name.is_pdf { "pdf" } else { "tif" }}"
    paths.push(path.trim_prefix("/"))
  }

  Item {
    paths: paths.sorted(),
    is_folder: false,
    mode: file.mode.bits,
    foreign: file.foreign,
    has_name_outside: file.names is :one_outside(_, _),
  }
}

pub fn Archive.rules_text(self) -> Text { @rules.map(rule => rule.spelling()).join("\n") }

// Returns the layout that `fixtures.build` takes.
pub fn Archive.layout(self) -> Text {
  var layout = ""
  for number, item in @items {
    first = item.name(item.paths[0])
    layout.add("{octal(item.mode)} {first}\n")
    for path in item.paths[1..] { layout.add("hard {item.name(path)} {first}\n") }
    if item.has_name_outside { layout.add("hard outside-{number} {first}\n") }
  }

  layout
}

pub table Command | title: Str     | counted: Str {
  preview         | "Would change" | "to change"
  repair          | "Changed"      | "changed"
  undo            | "Restored"     | "restored"
}

// Returns a line for each name, with the mode that it has after a repair or an undo.
pub fn Archive.modes_after(self, command: Command) -> Text {
  var lines = List<Text>()
  for item in @items {
    for path in item.paths {
      lines.push("{octal(@target(item, command))} {item.name(path)}")
    }
  }

  lines.join("\n")
}

// The mode that a command gives an item, or that a preview says it would.
fn Archive.target(self, item: Item, command: Command) -> Int {
  if command is not :undo and @fate(item, command) is :changed(to) { to } else { item.mode }
}

type Fate = left | changed(Int) | held | refused(Foreign)

fn Archive.fate(self, item: Item, command: Command) -> Fate {
  seen = @seen_paths(item, command)
  if seen.all(path => @asked(item, path) is none) { return :left }
  to = @wanted(item, seen[0])
  if seen.size < item.link_count() or seen.any(path => @wanted(item, path) != to) { return :held }
  if to == item.mode { return :left }
  if @is_root { return :changed(to) }
  match item.foreign {
    some(:user) => :refused(:user)
    some(:group) if has_group_bit(item.mode) or has_group_bit(to) => :refused(:group)
    else => :changed(to)
  }
}

fn Item.link_count(self) -> Int {
  @paths.size + if @has_name_outside { 1 } else { 0 }
}

fn has_group_bit(mode: Int) -> Bool { (mode & 0o2000) != 0 }

fn Archive.rule_at(self, path: Str) -> Int? {
  @rules.find_last_where(rule => rule.scope.covers(path))
}

fn Archive.asked(self, item: Item, path: Str) -> Int? {
  rule = @rules[try @rule_at(path)]
  (if item.is_folder { rule.folders } else { rule.files })?.bits
}

fn Archive.wanted(self, item: Item, path: Str) -> Int { @asked(item, path) else item.mode }

// The fake disk doesn't enforce the modes of another user's folders.
fn Item.is_shut(self) -> Bool {
  @is_folder and @foreign != :user and (@mode & 0o500) != 0o500
}

// Whether a folder is shut, and opening it would lose its set-group-ID bit.
fn Archive.is_stuck(self, item: Item) -> Bool {
  item.is_shut() and not @is_root and item.foreign == :group and has_group_bit(item.mode)
}

fn Archive.seen_paths(self, item: Item, command: Command) -> List<Text> {
  closed = @items.filter(each => if command is :preview { each.is_shut() } else { @is_stuck(each) })
  item.paths.filter(path => closed.all(folder => not is_below(path, folder.paths[0])))
}

fn is_below(path: Str, folder: Str) -> Bool {
  if folder == "" { path != "" } else { path.starts_with("{folder}/") }
}

// Returns what a command prints and exits with, if the items begin at the modes in `before`.
//
// Two choices are taken from the report that was `shown`: which of a file's names its problem is
// listed under, and whether a folder that looks as if it was left open is counted as that.
pub fn Archive.outcome(
  self,
  command: Command,
  before: [Int],
  shown: Str,
  was_interrupted: Bool = false,
) -> CommandResult {
  var findings = Findings {}
  for at, item in @items {
    now = before[at]
    from = if was_interrupted { @resting_mode(item, command, now, shown) } else { now }
    findings.add(self, command, item, from, shown)
  }

  var idle_rules = List<(Text, Text)>()
  for at in 0..@rules.size {
    decides = @items.any(item => @seen_paths(item, command).any(path => @rule_at(path) == at))
    if command is not :undo and not decides { idle_rules.push(("", @rule_line(at))) }
  }

  CommandResult {
    exit_code: if findings.held.is_empty() and findings.problems.is_empty() { 0 } else { 1 },
    stdout: section(command.title, findings.changes)
      + section("Held because of hard links", findings.held)
      + section("Can't see into yet", findings.shut)
      + section("Problems", findings.problems)
      + section("Rules that decide nothing that was seen", idle_rules)
      + findings.summary(command),
  }
}

// Returns the mode that a report gives as an item's old one. After an interruption, a folder may
// stand open, and then that's its first or its repaired mode.
fn Archive.resting_mode(self, item: Item, command: Command, now: Int, shown: Str) -> Int {
  to = @target(item, command)
  var possible: List<Int> = [now]
  for mode in [item.mode, @target(item, :repair)] {
    if item.is_folder and (mode | 0o500) == now { possible.push(mode) }
  }

  listed = possible.first_where(from => shown.contains("  {item.change_line(from, to)}\n"))
  listed else if possible.has(to) { to } else { now }
}

// The items of each section, with the path that they're sorted by.
data Findings {
  changes: List<(Text, Text)> = [],
  held: List<(Text, Text)> = [],
  shut: List<(Text, Text)> = [],
  problems: List<(Text, Text)> = [],
}

fn Findings.add(edit self, archive: Archive, command: Command, item: Item, from: Int, shown: Str) {
  seen = archive.seen_paths(item, command)
  path = seen.first() else return
  to = archive.target(item, command)
  if from != to { @changes.push((path, item.change_line(from, to))) }
  if archive.is_stuck(item) {
    @problems.push((path, "{path}: can't see into it: access is denied"))
  } else if command is :preview and item.is_shut() {
    @shut.push((path, "{octal(item.mode)}  {item.label(path)}"))
  }

  if command is :undo { return }
  match archive.fate(item, command) {
    :left | :changed(_) => {}
    :held => @held.push((path, archive.held_lines(item, seen)))
    :refused(foreign) => {
      named = seen.first_where(each => shown.contains("  {each}: not changed")) else path
      @problems.push((named, "{named}: not changed, since {foreign.excuse}"))
    }
  }
}

fn Findings.summary(self, command: Command) -> Text {
  var text = "{@changes.size} {command.counted}, {@held.size} held, "
  text.add(@problems.size.with_noun("problem", "problems"))
  if @shut.size > 0 {
    text.add(", {@shut.size.with_noun("folder", "folders")} not seen into")
  }

  text + ".\n"
}

fn section(title: Str, items: [(Text, Text)]) -> Text {
  if items.is_empty() { return "" }
  "{title}:\n{items.sorted_by(item => item.0[..]).map(item => "  {item.1}\n").join("")}\n"
}

fn Item.label(self, path: Str) -> Text {
  if not @is_folder { path } else if path == "" { "./" } else { "{path}/" }
}

fn Item.change_line(self, from: Int, to: Int) -> Text {
  "{octal(from)} -> {octal(to)}  {@paths.map(path => @label(path)).join("\n    also named  ")}"
}

fn Archive.rule_line(self, at: Int) -> Text { "line {at + 1}: {@rules[at].spelling()}" }

fn Archive.held_lines(self, item: Item, seen: [Text]) -> Text {
  var reasons = List<Text>()
  if Set.of(seen.map(path => @wanted(item, path))).size > 1 { reasons.push("its names disagree") }
  if seen.size < item.link_count() {
    reasons.push("it has {item.link_count()} names, with {seen.size} found")
  }

  var text = "stays {octal(item.mode)}, since {reasons.join(", and ")}"
  for path in seen {
    rule = if @rule_at(path) is some(at) { @rule_line(at) } else { "no rule" }
    text.add("\n    {octal(@wanted(item, path))}  {path}  ({rule})")
  }

  text
}
