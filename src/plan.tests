import ./tree { Identity }

const archivist = Account { user: 1000, groups: [] }

// A name of a file whose mode is 666, or of a folder if it has no extension.
fn wish(path: Str, inode: Int, asked: Mode?, links: Int = 1) -> Wish {
  identity = Identity { device: 1, inode }
  entry = Entry { path, is_folder: not path.has('.'), identity, mode: 0o666, links, owner: 1000 }
  Wish { entry, resting: 0o666, asked }
}

fn changed_paths(plan: Plan) -> List<Text> { plan.changes.map(change => change.entry().path) }

test "only what differs from its rule is changed" {
  plan = make([wish("a.txt", 1, 0o644), wish("b.txt", 2, 0o666), wish("c.txt", 3, none)], archivist)
  expect plan == Plan { changes: [Change { names: [wish("a.txt", 1, 0o644)], to: 0o644 }] }
}

test "links that agree are changed once" {
  names = [wish("a.txt", 1, 0o644, links: 2), wish("b.txt", 1, 0o644, links: 2)]
  expect make(names, archivist) == Plan { changes: [Change { names: copy names[..], to: 0o644 }] }
}

test "links that disagree are held, even if one has no rule" {
  other: Mode? = each(0o600, 0o666, none)
  names = [wish("a.txt", 1, 0o644, links: 2), wish("b.txt", 1, other, links: 2)]
  expect make(names, archivist) == Plan { held: [copy names[..]] }
}

test "a file with a link that wasn't found is held if it has a rule" {
  lone = wish("a.txt", 1, each(0o644, 0o666), links: 2)
  expect make([lone], archivist) == Plan { held: [[lone]] }
  expect make([wish("a.txt", 1, none, links: 2)], archivist) == Plan {}
}

test "the same inode on another disk is another file" {
  var other = wish("b.txt", 1, 0o644, links: 2)
  other.entry.identity.device = 2
  expect make([wish("a.txt", 1, 0o644, links: 2), other], archivist).held.size == 2
}

test "files come first, and then folders from the bottom up" {
  wishes = [wish("", 1, 0, links: 3), wish("a", 2, 0), wish("a/b", 3, 0), wish("c.d", 4, 0)]
  expect changed_paths(make(wishes, archivist)) == ["c.d", "a/b", "a", ""]
}

test "an opened folder is shut again, or recorded as staying open" {
  opened = Wish { ..wish("a", 1, each(none, 0o666)), resting: 0o266 }
  expect make([opened], archivist).changes.map(change => change.to) == [opened.asked else 0o266]
}

test "someone else's file is a problem and not a change" {
  expect make([wish("a.txt", 1, 0o644)], Account { user: 7, groups: [] })
    == Plan { problems: [Problem { path: "a.txt", trouble: :not_owner }] }
}

test "an opened folder whose rule can't be followed is a problem, and is shut again" {
  opened = Wish { ..wish("a", 1, 0o2755), resting: 0o266 }
  expect make([opened], archivist) == Plan {
    changes: [Change { names: [opened], to: 0o266 }],
    problems: [Problem { path: "a", trouble: :not_in_group }],
  }
}

test "a file whose mode changed between the survey of two names isn't taken to be right" {
  var names = [wish("a.txt", 1, 0o666, links: 2), wish("b.txt", 1, 0o666, links: 2)]
  (names[1].entry.mode, names[1].resting) = (0o600, 0o600)
  expect changed_paths(make(names, archivist)) == ["a.txt"]
}
