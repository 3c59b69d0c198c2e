// The paths in a rules file. A pattern covers each path that it matches, and all that is below.
import glob

// The names of the pattern, split at each `**`. In `a/**/b/c`, the head is a, and b/c is a run.
pub type Pattern { head: List<Text>, runs: List<List<Text>> }

// Returns none unless `text` is a path below the archive's top, or "." for the top itself.
pub fn Pattern.parse(text: Str) -> Pattern? {
  var pattern = Pattern { head: [], runs: [] }
  path = text.trim_suffix("/")
  if path == "." { return pattern }
  for name in path.trim_prefix("./").split('/') {
    if name is "" | "." | ".." { return none }
    if name == "**" {
      pattern.runs.push([])
    } else if edit pattern.runs.last() is some(run) {
      run.push(name)
    } else {
      pattern.head.push(name)
    }
  }

  pattern
}

const special = ascii_set(`*?\`)

// Returns the names that every path that it covers begins with, as far as they're spelled plainly.
pub fn Pattern.plain_start(self) -> [Text] {
  @head[..@head.find_where(name => name.find_in(special) is not none) else @head.size]
}

// `names` is a path below the archive's top, which itself has no names.
pub fn Pattern.covers(self, names: [Str]) -> Bool {
  if not starts_with(names, @head) { return false }

  // The earliest place for each run leaves the most room for the next, so no other is tried.
  var at = @head.size
  for run in @runs {
    while not starts_with(names[at..], run) {
      if at == names.size { return false }
      at += 1
    }

    at += run.size
  }

  true
}

fn starts_with(names: [Str], wildcards: [Text]) -> Bool {
  if names.size < wildcards.size { return false }
  for at, wildcard in wildcards {
    if not glob.matches_wildcard(wildcard, names[at]) { return false }
  }

  true
}
