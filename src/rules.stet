// The archivist's rules. Each line gives a mode for files, a mode for folders and a path:
//
//     444  555  productions/finished
//
// The last rule that covers a path decides it.
import ./modes { Mode }
import ./patterns { Pattern }

// A mode is none where the rule says `keep`.
pub data Rule {
  line_number: Int,
  file_mode: Mode?,
  folder_mode: Mode?,
  path: Text,
  pattern: Pattern,
}

pub table Mistake | message: Str {
  incomplete      | "expected a mode for files, a mode for folders and a path"
  bad_mode        | "a mode is three or four octal digits, such as 644, or the word keep"
  bad_path        | "a path starts at the archive's top, and has no empty, . or .. part"
}

pub data BadRule { line_number: Int, mistake: Mistake }

const blanks = ascii_set(" \t")
const byte_order_mark = "\u{feff}"

pub fn parse(text: Str) -> List<Rule> {
  var rules = List<Rule>()
  for index, untrimmed in text.trim_prefix(byte_order_mark).lines() {
    line = trim_line(untrimmed)
    if line.is_empty() or line.starts_with("#") { continue }
    line_number = index + 1
    rules.push(parse_rule(line, line_number) catch mistake {
      fail BadRule { line_number, mistake }
    })
  }

  rules
}

// Removes the white space around a line, except for a character that a backslash makes plain.
fn trim_line(untrimmed: Str) -> Str {
  line = untrimmed.trim_start()
  end = line.trim_end().size
  var at = 0
  while at < end {
    at += if line[at] == '\\' { 2 } else { 1 }
  }

  line.first_bytes(at)
}

fn parse_rule(line: Str, line_number: Int) -> Rule {
  (files, rest) = cut_word(line) else fail Mistake.incomplete
  (folders, path) = cut_word(rest) else fail Mistake.incomplete
  Rule {
    line_number,
    file_mode: parse_mode(files),
    folder_mode: parse_mode(folders),
    path,
    pattern: Pattern.parse(path) else fail Mistake.bad_path,
  }
}

// Returns the first word and what follows it, or none if nothing does.
fn cut_word(text: Str) -> (Str, Str)? {
  end = try text.find_in(blanks)
  (text[..end], text[end..].trim_start())
}

fn parse_mode(word: Str) -> Mode? {
  if word == "keep" { return none }
  modes.parse(word) else fail Mistake.bad_mode
}

// Files each rule under the plain start of its path, so that a name needn't be tried against the
// rules for every other production.
pub type Index { rules: [Rule], positions: Map<Text, List<Int>>, max_depth: Size }

pub fn Index.new(rules: [Rule]) -> Index {
  var index = Index { rules, positions: Map(), max_depth: 0 }
  for at, rule in rules {
    start = rule.pattern.plain_start()
    index.positions.get_or_insert(start.join("/"), []).push(at)
    index.max_depth = max(index.max_depth, start.size)
  }

  index
}

// Returns the rule that decides a path, which is "" for the archive's top.
pub fn Index.deciding(self, path: Str) -> read Rule? {
  names = if path.is_empty() { List<Str>() } else { path.split('/').list() }
  var found = List<Int>()
  for depth in 0..=min(names.size, @max_depth) {
    filed = @positions.get(names[..depth].join("/")) else continue
    if filed.last_where(at => @rules[at].pattern.covers(names)) is some(last) { found.push(last) }
  }

  @rules[try found.max()]
}

// Returns the rule as it's written, with single spaces.
pub fn Rule.spelling(self) -> Text {
  "{spell_mode(@file_mode)} {spell_mode(@folder_mode)} {@path}"
}

fn spell_mode(mode: Mode?) -> Text {
  if mode is some(bits) { modes.octal(bits) } else { "keep" }
}
