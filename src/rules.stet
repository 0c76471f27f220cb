// The rules that a run may switch off, to show what each is there for.

pub type Rule =
  | lock  // A lock refuses a block on another branch, unless its certificate is newer.

// Which of them are in force.
pub data Rules { lock: Bool = true }

pub fn Rules.without(dropped: [Rule]) -> Rules {
  claim every rule: Rule { result.has(rule) == not dropped.has(rule) }
  claim if dropped.is_empty() { result.are_full() }

  Rules { lock: not dropped.has(:lock) }
}

pub fn Rules.has(self, rule: Rule) -> Bool {
  match rule {
    :lock => @lock
  }
}

pub spec fn Rules.are_full(self) -> Bool { @lock }
