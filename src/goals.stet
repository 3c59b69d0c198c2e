// Works out the mode that's wanted for each name.
import ./history { History }
import ./plan { Wish }
import ./rules { Rule }
import ./tree { Entry }

pub fn by_rules(all_rules: [Rule], entries: [Entry], past: History) -> List<Wish> {
  entries.map(entry => {
    resting = past.resting_mode(entry)
    rule = rules.deciding(all_rules, entry.path) else return Wish { entry, resting, asked: none }
    asked = if entry.is_folder { rule.folder_mode } else { rule.file_mode }
    Wish { entry, resting, asked, rule_line: rule.line_number }
  })
}

// Returns the rules that decide none of these names, as happens when a path is misspelled.
pub fn unused_rules(all_rules: [Rule], wishes: [Wish]) -> List<Rule> {
  var used = Set<Int>()
  for wish in wishes {
    if wish.rule_line is some(line) { used.add(line) }
  }

  all_rules.filter(rule => not used.has(rule.line_number))
}
