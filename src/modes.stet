// Permission modes, as chmod takes them.

pub type Mode = Int where 0 <= it <= 0o7777

// What the owner needs to list a folder and to reach the things in it.
const owner_read_and_enter = 0o500

// Reads three or four octal digits.
pub fn parse(digits: Str) -> Mode? {
  if digits.size is not 3 | 4 { return none }
  Mode.of(try digits.parse_digits(8))
}

pub fn octal(mode: Mode) -> Text { mode.to_radix(8, 3) }

// Whether a folder with this mode keeps its owner from seeing what's in it.
pub fn is_shut(mode: Mode) -> Bool { (mode & owner_read_and_enter) != owner_read_and_enter }

// Returns the mode that a folder has while the work goes on inside it.
pub fn opened(mode: Mode) -> Mode {
  claim (result & 0o500) == 0o500

  // Nobody else gains anything, and the owner doesn't gain the right to write.
  claim (result & 0o7277) == (mode & 0o7277)

  mode | owner_read_and_enter
}

test "a mode is three or four octal digits" {
  expect parse("644") == 0o644
  expect parse("2750") == 0o2750
  expect parse(each("", "64", "648", "+44", "00644", "rw-")) is none
}

test "a mode reads back as it's shown" (mode: Mode) { expect parse(octal(mode)) == mode }

test "a folder is shut unless its owner may both list and enter it" {
  expect is_shut(each(0o000, 0o300, 0o677))
  expect not is_shut(each(0o500, 0o755))
}
