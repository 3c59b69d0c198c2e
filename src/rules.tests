test "comments, blank lines, tabs and a Windows editor's marks are allowed" {
  rules = parse("\u{feff}# the rules\r\n\r\n  644\t0755  .\r\nkeep 2750 Prompt Books/#1 \r\n")
  expect rules.map(rule => (rule.line_number, rule.spelling()))
    == [(3, "644 755 ."), (4, "keep 2750 Prompt Books/#1")]
}

test "a mistake is reported with its line" {
  expect parse("\n" + each("644", "644 755", "644 contracts")) fails BadRule {
    line_number: 2,
    mistake: :incomplete,
  }

  expect parse(each("64 755 a", "644 758 a", "contracts 600 700")) fails BadRule {
    line_number: 1,
    mistake: :bad_mode,
  }

  expect parse("644 755 ../a") fails BadRule { line_number: 1, mistake: :bad_path }
}

test "the last rule that covers a path decides it" {
  rules = parse("600 700 shows/lear\n444 555 shows\n600 700 **/contracts\n")
  expect Index(rules).deciding("shows/lear/book.pdf")?.line_number == 2
  expect Index(rules).deciding("shows/lear/contracts/lead.pdf")?.line_number == 3
  expect Index(rules).deciding(each("", "publicity")) is none
}

test "a star doesn't cover the archive's top" {
  rules = parse("644 755 *")
  expect Index(rules).deciding("") is none
}

test "any text is parsed or refused without a crash" (text: Text) {
  _ = parse(text) catch _ {}
}

test "a backslash keeps a space at the end of a path" {
  rules = parse("644 755 .\n600 700 contracts\\ \n")
  expect Index(rules).deciding("contracts /lead.pdf")?.line_number == 2
}

table Awkward | char: Char {
  letter      | 'a'
  accented    | 'è'
  space       | ' '
  tab         | '\t'
  backslash   | '\\'
  star        | '*'
  question    | '?'
  hash        | '#'
}

type Name = List<Awkward> where 1 <= it.size <= 4

test "any name can be written with backslashes, and its rule covers no other" (
  name: Name,
  other: Name,
) {
  escaped = name.map(part => "\\{part.char}").join("")
  rules = parse("600 700 {escaped}{each("", " \t", "/")}{each("", "\n", "\r\n")}")
  for tried in [name, other] {
    is_covered = Index(rules).deciding(tried.map(part => "{part.char}").join("")) is not none
    expect is_covered == (tried == name)
  }
}

table Piece | text: Str {
  a         | "a"
  b         | "b"
  escaped_a | `\a`
  like_a    | "a*"
  one_char  | "?"
  any_depth | "**"
}

type Pieces = List<Piece> where it.size <= 3

test "the index finds the same rule as trying each of them" (
  patterns: List<Pieces>,
  path: List<Bool>,
) {
  lines = patterns.map(pieces => "644 755 ./{pieces.map(piece => piece.text).join("/")}")
  rules = parse(lines.join("\n"))
  names = path.first_items(4).map(is_a => if is_a { Piece.a.text } else { Piece.b.text })
  expect Index(rules).deciding(names.join("/"))?.line_number
    == rules.last_where(rule => rule.pattern.covers(names))?.line_number
}
