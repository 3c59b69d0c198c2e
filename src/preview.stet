// Shows what a repair would do, from what can be seen without opening any folder.
import unix { Process }
import ./goals
import ./history { History }
import ./plan
import ./report { Report }
import ./rules { Rule }
import ./survey

pub fn run(archive: Path, take rules: List<Rule>) -> Report uses files.read, Process {
  claim before plan.make(wishes, _) {
    last survey.look returned seen and goals.are_for(wishes, seen.entries + seen.shut)
  }

  claim if succeeds {
    last survey.look returned seen
      and result.shut == seen.shut
      and every problem in seen.problems { result.problems.has(problem) }
  }

  claim if succeeds {
    last plan.make returned planned
      and result.changed == planned.changes
      and result.held == planned.held
      and every problem in planned.problems { result.problems.has(problem) }
  }

  seen = survey.look(archive)
  wishes = goals.by_rules(rules, seen.entries + seen.shut, History())
  planned = plan.make(wishes, seen.account)
  Report {
    action: :preview,
    changed: planned.changes,
    held: planned.held,
    problems: seen.problems + planned.problems,
    skipped: seen.skipped,
    shut: seen.shut,
    unused_rules: goals.unused_rules(rules, wishes),
    rules,
  }
}
