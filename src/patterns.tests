fn covers(text: Str, path: Str) -> Bool {
  pattern = Pattern.parse(text) else panic("the test's pattern is valid")
  pattern.covers(path.split('/').filter(name => name != ""))
}

test "a pattern covers what it names and all that's below" {
  expect covers(".", each("", "a", "a/b"))
  expect covers(each("contracts", "contracts/", "./contracts"), each("contracts", "contracts/a/b"))
  expect not covers("contracts", each("", "contracts-old", "old/contracts", "Contracts"))
}

test "a star stays within one name, and two stars cross folders" {
  expect covers("shows/*/photos", "shows/.lear/photos/1.tif")
  expect not covers("shows/*/photos", "shows/1974/lear/photos")
  expect covers("**/*.pdf", each("a.pdf", "a/b/c.pdf"))
  expect covers("shows/19??", "shows/1974")
}

test "brackets, braces and escaped stars stand for themselves" {
  expect covers(`Lear [1974] {tour}`, `Lear [1974] {tour}`)
  expect covers(`M\*A\*S\*H`, "M*A*S*H")
  expect not covers(`M\*A\*S\*H`, "MASH")
}

test "a pattern can't be absolute or leave the archive" {
  expect Pattern.parse(each("", "/", "/a", "../a", "a/../b", "a//b", "a/./b")) is none
}

table Piece | text: Str {
  a         | "a"
  b         | "b"
  any_name  | "*"
  any_depth | "**"
}

// Tries every way to match, one name at a time.
fn model_covers(pieces: [Piece], names: [Str]) -> Bool {
  first = pieces.first() else return true
  if first is :any_depth and model_covers(pieces[1..], names) { return true }
  name = names.first() else return false
  if first is :any_depth { return model_covers(pieces, names[1..]) }
  (first is :any_name or first.text == name) and model_covers(pieces[1..], names[1..])
}

type Pieces = List<Piece> where 1 <= it.size <= 6

test "matching agrees with a search of every way" (pieces: Pieces, path: List<Bool>) {
  names = path.first_items(8).map(is_a => if is_a { Piece.a.text } else { Piece.b.text })
  text = pieces.map(piece => piece.text).join("/")
  expect covers(text, names.join("/")) == model_covers(pieces, names)
}
