// Works out the mode that's wanted for each name.
import ./history { History, Record }
import ./plan { Wish }
import ./rules { Rule }
import ./tree { Entry, Problem }

// There's a wish for each entry, and a file's has its present mode as the one to record.
pub spec fn are_for(wishes: [Wish], entries: [Entry]) -> Bool {
  wishes.size == entries.size and every at, wish in wishes {
    wish.entry == entries[at] and (wish.entry.is_folder or wish.resting == wish.entry.mode)
  }
}

pub fn by_rules(all_rules: [Rule], entries: [Entry], past: History) -> List<Wish> {
  claim are_for(result, entries)

  index = rules.Index(all_rules)
  entries.map(entry => {
    resting = past.resting_mode(entry)
    rule = index.deciding(entry.path) else return Wish { entry, resting, asked: none }
    asked = if entry.is_folder { rule.folder_mode } else { rule.file_mode }
    Wish { entry, resting, asked, rule_line: rule.line_number }
  })
}

// Returns the rules that decide none of these names, as happens when a path is misspelled.
pub fn unused_rules(all_rules: [Rule], wishes: [Wish]) -> List<Rule> {
  var used = Set<Int>()
  for wish in wishes {
    if wish.rule_line is some(line) { used.add(line) }
  }

  all_rules.filter(rule => not used.has(rule.line_number))
}

// Asks for the old mode of each name that still has the mode that the repair gave it.
pub fn by_history(entries: [Entry], past: History) -> List<Wish> {
  claim are_for(result, entries)

  entries.map(entry => {
    resting = past.resting_mode(entry)
    if past.repaired.get(history.key_of(entry)) is some(record) and record.to == resting {
      return Wish { entry, resting, asked: record.from }
    }

    Wish { entry, resting, asked: none }
  })
}

// Returns a problem for each repaired name that's gone, or that someone has given a third mode.
pub fn beyond_undoing(wishes: [Wish], past: History) -> List<Problem> {
  var problems = List<Problem>(), unseen = copy past.repaired
  for wish in wishes {
    record = unseen.swap_remove(history.key_of(wish.entry)) else continue
    if wish.resting != record.from and wish.resting != record.to {
      problems.push(Problem { path: wish.entry.path, trouble: :changed_since(record.from) })
    }
  }

  problems + unseen.values().map(not_found)
}

pub fn not_found(record: Record) -> Problem {
  Problem { path: record.key.path, trouble: :not_found(record.from) }
}
